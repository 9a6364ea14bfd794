// What the screen shows when maintenance holds up a job, or is on a running job's machine.
import ./screens { app_for, line_from, on_friday, screen_after }
import ./snapshot { Snapshot }

// It's Friday at 09:00, and big has 22 hours of its limit left.
const bad_disk = `
  {"taken": "2027-01-08T08:59:01Z", "machines": 8,
   "running": [{"id": "big", "on": "1-8", "started": "2027-01-08T07:00:00Z", "limit": "24h"}],
   "waiting": [{"id": "w", "machines": 6, "limit": "1h"}],
   "maintenance": [{"name": "bad disk", "on": "8",
                    "start": "2027-01-08T08:30:00Z", "end": "2027-01-08T19:00:00Z"}]}
  `

// Returns the screen for that snapshot, with each of these texts replaced.
fn screen_with(changes: [(Text, Text)], keys: Str = "", size: (Int, Int) = (80, 24)) -> Text {
  var file: Text = bad_disk
  for (from, to) in changes {
    expect file.count(from) == 1
    file = file.replace(from, to)
  }

  screen_after(app_for(Snapshot.parse(file)), keys, size)
}

fn row_of_w(changes: [(Text, Text)]) -> Text? { line_from(screen_with(changes), "w ") }

test "maintenance that's under way doesn't stop a running job" {
  screen = screen_with([], each("", "t"))
  expect line_from(screen, "w ") == "w 6 × 1h Sat 07:00 Sat 07:00 big is running"
  expect screen.count("no earlier by that alone") == 2
}

test "the chart shows a machine in maintenance, and then with its job" {
  // At this width, a column is an hour.
  expect screen_with([], each("", "t"), (28, 24)).lines()[2..10] == [
    "1 ▏big                  ▒···",
    "2 ▏                     ▒···",
    "3 ▏                     ▒···",
    "4 ▏                     ▒···",
    "5 ▏                     ▒···",
    "6 ▏                     ▒···",
    "7 ▏                     ····",
    "8 /bad disk/▏           ····",
  ]
}

test "the job ends at its typical time in that forecast" {
  expect row_of_w([(`"24h"`, `"24h", "typical": "5h"`)])
    == "w 6 × 1h Sat 07:00 12:00 big is running"
}

test "a machine goes back to its job after maintenance" {
  expect row_of_w([("19:00", "10:00"), (`"machines": 6`, `"machines": 1`)])
    == "w 1 × 1h Sat 07:00 Sat 07:00 big is running"
}

test "a machine stays in maintenance after its job has ended" {
  queue = `"a", "machines": 8, "limit": "1h"}, {"id": "b", "machines": 7`
  screen = screen_with([("24h", "4h"), (`"w", "machines": 6`, queue)], each("", "t"))
  expect line_from(screen, "a ") == "a 8 × 1h 19:00 19:00 maintenance"
  expect line_from(screen, "b ") == "b 7 × 1h 11:00 11:00 big is running"
}

test "maintenance is under way if it covers the first minute, and stops the job if it's later" {
  expect row_of_w([("08:30", "09:00")]) == "w 6 × 1h Sat 07:00 Sat 07:00 big is running"
  expect row_of_w([("08:30", "09:01")]) == "w 6 × 1h 09:01 09:01 big will be stopped"
  expect row_of_w([("08:30", "10:00")]) == "w 6 × 1h 10:00 10:00 big will be stopped"
}

test "later maintenance stops the job, unless it's on the machine that's closed already" {
  (on, row) = each(
    (`"1"}, `, "w 6 × 1h 14:00 14:00 big will be stopped"),
    (`"8"}, `, "w 6 × 1h Sat 07:00 Sat 07:00 big is running"),
  )
  later = `{"start": "2027-01-08T14:00:00Z", "end": "2027-01-08T15:00:00Z", "on": ` + on
  expect row_of_w([(`{"name"`, later + `{"name"`)]) == row
}

// Lists another window after "bad disk", on the same day.
fn also(name: Str, on: Str, start: Str, end: Str) -> (Text, Text) {
  times = "\"start\": \"2027-01-08T{start}:00Z\", \"end\": \"2027-01-08T{end}:00Z\""
  bad_disk_times = `T08:30:00Z", "end": "2027-01-08T19:00:00Z"}`
  (bad_disk_times, "{bad_disk_times}, \{\"name\": \"{name}\", \"on\": \"{on}\", {times}}")
}

test "extending a repair doesn't stop the job" {
  (start, end) = each(("19:00", "23:00"), ("18:00", "23:00"), ("12:00", "13:00"))
  screen = screen_with([also("more", "8", start, end)], each("", "t"))
  expect line_from(screen, "w ") == "w 6 × 1h Sat 07:00 Sat 07:00 big is running"
}

test "a window stops the job if one of its machines was open, even for a minute" {
  (on, start) = each(("8", "19:01"), ("7-8", "19:00"))
  screen = screen_with([also("fans", on, start, "23:00")])
  expect line_from(screen, "w ") == "w 6 × 1h {start} {start} big will be stopped"
  expect screen.contains("The start may slip: big will be stopped by maintenance (fans).")
}

test "a job isn't said to be stopped if it ends by then anyway, on the basis that's shown" {
  fans = also("fans", "7-8", "19:00", "23:00")
  (times, keys, row) = each(
    (`"24h", "typical": "5h"`, "", "w 6 × 1h 19:00 12:00 big will be stopped"),
    (`"24h", "typical": "5h"`, "t", "w 6 × 1h 19:00 12:00 big is running"),
    (`"12h"`, "", "w 6 × 1h 19:00 19:00 big is running"),
  )
  screen = screen_with([fans, (`"24h"`, times)], keys)
  expect line_from(screen, "w ") == row
  expect screen.contains("may slip") == row.contains("stopped")
}

test "the maintenance that's named is the first listed of those that close an open machine" {
  // Each of these is listed before the one above it.
  windows = [
    also("pump", "1", "19:00", "20:00"),
    also("fans", "7", "19:00", "23:00"),
    also("more", "8", "19:00", "23:00"),
    also("later", "2", "19:30", "20:00"),
  ]
  expect screen_with(windows + [(`"machines": 6`, `"machines": 1`)])
    .contains("big will be stopped by maintenance (fans).")
}

test "offers and gaps leave the job's machines alone" {
  larger: List<(Text, Text)> = [(`"machines": 8`, `"machines": 10`)]
  expect row_of_w(larger) == "w 6 × 1h Sat 07:00 Sat 07:00 big is running"

  screen = screen_with(larger, each("", "t"))
  expect line_from(screen, "no earlier") == "no earlier by that alone 2 → now, 22h earlier"
  expect screen.count(" → ") == 1

  lines = screen_with(larger, each("g", "tg"), (80, 40))
    .lines()
    .map(line => line.words().list().join(" "))
  heading = lines.find("Gap opens Machines Longest time request") else panic("no gaps are listed")
  expect lines[heading + 1..heading + 5] == ["now 2 any", "Sat 07:00 4 any", "Sat 08:00 10 any", ""]
}

test "a job that has outlasted its limit keeps its machines for a minute" {
  expect row_of_w([("24h", "1h")]) == "w 6 × 1h 09:01 09:01 big is overdue"
}

test "a machine can be closed until further notice, by the last second of the year 9999" {
  forever = each("9999-12-31T23:59:59Z", "9999-12-31T23:59:59-05:00")
  expect row_of_w([("2027-01-08T19:00:00Z", forever)])
    == "w 6 × 1h Sat 07:00 Sat 07:00 big is running"
}

const dead_machine = `
  "machines": 4,
  "waiting": [{"id": "a", "machines": 4, "limit": "1h"},
              {"id": "b", "machines": 3, "limit": "1h"},
              {"id": "c", "machines": 5, "limit": "1h"}],
  "maintenance": [{"on": "4", "start": "2027-01-08T08:00:00Z", "end": "9999-12-31T23:59:59Z"}]
  `

test "a job that needs a dead machine is told so" {
  screen = screen_after(app_for(on_friday(dead_machine)), each("", "t"))
  expect line_from(screen, "a 4") == "a 4 × 1h never never endless maintenance"
  expect line_from(screen, "b 3") == "b 3 × 1h now now machines are free"
  expect line_from(screen, "c 5") == "c 5 × 1h never never too many machines"
  expect line_from(screen, "It")
    == "It needs more machines than endless maintenance leaves: 3 machines are left."
}

test "a job can still start if it fits in before endless maintenance" {
  screen = screen_after(app_for(on_friday(dead_machine.replace("T08:00", "T10:00"))), "")
  expect line_from(screen, "a 4") == "a 4 × 1h now now machines are free"
  expect line_from(screen, "b 3") == "b 3 × 1h 10:00 10:00 behind a"
}
