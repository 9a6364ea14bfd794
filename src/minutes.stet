// The forecast counts in whole minutes, as batch schedulers do.
import time

// The last minute of the year 9999, after which a time can't be written.
pub const end_of_time = time.max_millis / 60_000

// A time, in minutes since 1970.
pub type Minute = Int where 0 <= it <= end_of_time

// A length of time.
pub type Minutes = Int where 1 <= it <= end_of_time

// These return none for a time that's before 1970. One after the end of time counts as that end.
pub fn rounded_down(moment: Moment) -> Minute? {
  claim moment.ms() < 0 or result is not none
  claim if result is some(minute) {
    minute * 60_000 <= moment.ms()
      and (moment.ms() < (minute + 1) * 60_000 or minute == end_of_time)
  }

  Minute.of(min(moment.ms().floor_div(60_000), end_of_time))
}

pub fn rounded_up(moment: Moment) -> Minute? {
  claim moment.ms() < 0 or result is not none
  claim if result is some(minute) {
    (minute - 1) * 60_000 < moment.ms()
      and (moment.ms() <= minute * 60_000 or minute == end_of_time)
  }

  Minute.of(min(moment.ms().ceil_div(60_000), end_of_time))
}

pub fn moment(minute: Minute) -> Moment { Moment.from_ms(minute * 60_000) }

// Reads a length such as "1h30m" or "2d", and rounds it up.
pub fn parse_length(text: Str) -> Minutes? {
  length = try time.parse_duration(text)
  Minutes.of(length.micros().ceil_div(60_000_000))
}

expect parse_length("1h30m") == 90
expect parse_length("61s") == 2
expect parse_length(each("0s", "-1h", "soon", "90", "99999y")) is none
