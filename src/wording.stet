// How times, lengths, requests and names are written for people to read.
import time
import unicode
import zone { Zone }
import ./booking { Request }
import ./minutes { Minute }

// Writes a number of minutes exactly, as in "1d2h5m".
pub fn length(total: Int) -> Text {
  if total == 0 { return "0m" }
  parts = [(total / 1440, "d"), (total / 60 % 24, "h"), (total % 60, "m")]
  parts.filter(part => part.0 > 0).map(part => "{part.0}{part.1}").join("")
}

expect [0, 45, 60, 1565, 2885].map(total => length(total)) == ["0m", "45m", "1h", "1d2h5m", "2d5m"]

pub fn request(asked: Request) -> Text { "{asked.machines} × {length(asked.limit)}" }

// An id that's too long loses its start, since the jobs of an array differ only at the end.
pub fn id(whole: Str, columns: Int) -> Text {
  // The screen draws a control character as ?, but `truncate_start` would give it no width.
  unicode.truncate_start(printable(whole), columns)
}

pub fn printable(text: Str) -> Text {
  text.char_list().map(char => if char.is_unsafe_to_print() { "?" } else { "{char}" }).join("")
}

pub fn maintenance(name: Str) -> Text {
  if name.is_empty() { "maintenance" } else { "maintenance ({name})" }
}

// The reader's time zone and the current minute, which decide how much of a date has to be shown.
pub data Calendar { zone: Zone, now: Minute }

pub fn Calendar.time(self, minute: Minute) -> Text {
  today = @zone.to_local(minutes.moment(@now)).date
  days = time.days_between(today, @zone.to_local(minutes.moment(minute)).date)
  pattern = match days {
    0 => "%H:%M"
    1..=6 => "%a %H:%M"
    -180..=180 => "%b %d %H:%M"
    else => "%Y-%m-%d"
  }

  @zone.format(pattern, minutes.moment(minute))
}

// A job is due if it should have started since the snapshot was taken.
pub fn Calendar.start(self, start: Minute?) -> Text {
  minute = start else return "never"
  if minute < @now { "due" } else if minute == @now { "now" } else { @time(minute) }
}

test "a start shows as much of its date as it needs, in the reader's zone" {
  tokyo = zone.parse_posix("JST-9") else panic("that's a zone")
  calendar = Calendar { zone: tokyo, now: 60 }
  starts: List<Minute?> = [none, 59, 60, 899, 900, 7 * 1440, 400 * 1440]
  expect starts.map(start => calendar.start(start))
    == ["never", "due", "now", "23:59", "Fri 00:00", "Jan 08 09:00", "1971-02-05"]
}
