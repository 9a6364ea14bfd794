// What the screen shows when maintenance holds up a job, or is on a running job's machine.
import ./files { File, Running, Waiting, Window, friday }
import ./screens { app_for, line_from, screen_after, words_of }

fn window(name: Str, on: Str, start: Str, end: Str) -> Window {
  Window { name, on, start: friday(start), end: friday(end) }
}

// big has 22 hours of its limit left. Any other windows are listed after "bad disk".
fn bad_disk(others: [Window] = []) -> File {
  File {
    machines: 8,
    running: [Running { id: "big", on: "1-8", started: friday("07:00"), limit: "24h" }],
    waiting: [Waiting { id: "w", machines: 6 }],
    maintenance: [window("bad disk", "8", "08:30", "19:00")] + others,
  }
}

fn screen_of(file: File, keys: Str = "", size: (Int, Int) = (80, 24)) -> Text {
  screen_after(app_for(file.snapshot()), keys, size)
}

fn row_of_w(file: File) -> Text? { line_from(screen_of(file), "w ") }

test "maintenance that's under way doesn't stop a running job" {
  screen = screen_of(bad_disk(), each("", "t"))
  expect line_from(screen, "w ") == "w 6 × 1h Sat 07:00 Sat 07:00 big is running"
  expect screen.count("no earlier by that alone") == 2
}

test "the chart shows a machine in maintenance, and then with its job" {
  // At this width, a column is an hour.
  expect screen_of(bad_disk(), each("", "t"), (28, 24)).lines()[2..10] == [
    "1 ▏big                  ▒···",
    "2 ▏                     ▒···",
    "3 ▏                     ▒···",
    "4 ▏                     ▒···",
    "5 ▏                     ▒···",
    "6 ▏                     ▒···",
    "7 ▏                     ····",
    "8 /bad disk/▏           ····",
  ]
}

test "the job ends at its typical time in that forecast" {
  var file = bad_disk()
  file.running[0].typical = "5h"
  expect row_of_w(file) == "w 6 × 1h Sat 07:00 12:00 big is running"
}

test "a machine goes back to its job after maintenance" {
  var file = bad_disk()
  file.maintenance[0].end = friday("10:00")
  file.waiting[0].machines = 1
  expect row_of_w(file) == "w 1 × 1h Sat 07:00 Sat 07:00 big is running"
}

test "a machine stays in maintenance after its job has ended" {
  var file = bad_disk()
  file.running[0].limit = "4h"
  file.waiting = [Waiting { id: "a", machines: 8 }, Waiting { id: "b", machines: 7 }]
  screen = screen_of(file, each("", "t"))
  expect line_from(screen, "a ") == "a 8 × 1h 19:00 19:00 maintenance"
  expect line_from(screen, "b ") == "b 7 × 1h 11:00 11:00 big is running"
}

test "maintenance is under way if it covers the first minute, and stops the job if it's later" {
  (start, row) = each(
    ("09:00", "w 6 × 1h Sat 07:00 Sat 07:00 big is running"),
    ("09:01", "w 6 × 1h 09:01 09:01 big will be stopped"),
    ("10:00", "w 6 × 1h 10:00 10:00 big will be stopped"),
  )
  var file = bad_disk()
  file.maintenance[0].start = friday(start)
  expect row_of_w(file) == row
}

test "later maintenance stops the job, unless it's on the machine that's closed already" {
  (on, row) = each(
    ("1", "w 6 × 1h 14:00 14:00 big will be stopped"),
    ("8", "w 6 × 1h Sat 07:00 Sat 07:00 big is running"),
  )
  var file = bad_disk()
  file.maintenance.insert(0, Window { on, start: friday("14:00"), end: friday("15:00") })
  expect row_of_w(file) == row
}

test "extending a repair doesn't stop the job" {
  (start, end) = each(("19:00", "23:00"), ("18:00", "23:00"), ("12:00", "13:00"))
  screen = screen_of(bad_disk([window("more", "8", start, end)]), each("", "t"))
  expect line_from(screen, "w ") == "w 6 × 1h Sat 07:00 Sat 07:00 big is running"
}

test "a window stops the job if one of its machines was open, even for a minute" {
  (on, start) = each(("8", "19:01"), ("7-8", "19:00"))
  screen = screen_of(bad_disk([window("fans", on, start, "23:00")]))
  expect line_from(screen, "w ") == "w 6 × 1h {start} {start} big will be stopped"
  expect screen.contains("The start may slip: big will be stopped by maintenance (fans).")
}

test "a job isn't said to be stopped if it ends by then anyway, on the basis that's shown" {
  (limit, has_typical, keys, row) = each(
    ("24h", true, "", "w 6 × 1h 19:00 12:00 big will be stopped"),
    ("24h", true, "t", "w 6 × 1h 19:00 12:00 big is running"),
    ("12h", false, "", "w 6 × 1h 19:00 19:00 big is running"),
  )
  var file = bad_disk([window("fans", "7-8", "19:00", "23:00")])
  file.running[0].limit = limit
  if has_typical { file.running[0].typical = "5h" }
  screen = screen_of(file, keys)
  expect line_from(screen, "w ") == row
  expect screen.contains("may slip") == row.contains("stopped")
}

test "the maintenance that's named is the first listed of those that close an open machine" {
  var file = bad_disk([
    window("later", "2", "19:30", "20:00"),
    window("more", "8", "19:00", "23:00"),
    window("fans", "7", "19:00", "23:00"),
    window("pump", "1", "19:00", "20:00"),
  ])
  file.waiting[0].machines = 1
  expect screen_of(file).contains("big will be stopped by maintenance (fans).")
}

test "offers and gaps leave the job's machines alone" {
  larger = File { ..bad_disk(), machines: 10 }
  expect row_of_w(larger) == "w 6 × 1h Sat 07:00 Sat 07:00 big is running"

  screen = screen_of(larger, each("", "t"))
  expect line_from(screen, "no earlier") == "no earlier by that alone 2 → now, 22h earlier"
  expect screen.count(" → ") == 1

  lines = screen_of(larger, each("g", "tg"), (80, 40)).lines().map(line => words_of(line))
  heading = lines.find("Gap opens Machines Longest time request") else panic("no gaps are listed")
  expect lines[heading + 1..heading + 5] == ["now 2 any", "Sat 07:00 4 any", "Sat 08:00 10 any", ""]
}

test "a job that has outlasted its limit keeps its machines for a minute" {
  var file = bad_disk()
  file.running[0].limit = "1h"
  expect row_of_w(file) == "w 6 × 1h 09:01 09:01 big is overdue"
}

test "a machine can be closed until further notice, by the last second of the year 9999" {
  var file = bad_disk()
  file.maintenance[0].end = each("9999-12-31T23:59:59Z", "9999-12-31T23:59:59-05:00")
  expect row_of_w(file) == "w 6 × 1h Sat 07:00 Sat 07:00 big is running"
}

fn dead_machine(since: Str) -> File {
  File {
    machines: 4,
    waiting: [
      Waiting { id: "a", machines: 4 },
      Waiting { id: "b", machines: 3 },
      Waiting { id: "c", machines: 5 },
    ],
    maintenance: [Window { on: "4", start: friday(since), end: "9999-12-31T23:59:59Z" }],
  }
}

test "a job that needs a dead machine is told so" {
  screen = screen_of(dead_machine(since: "08:00"), each("", "t"))
  expect line_from(screen, "a 4") == "a 4 × 1h never never endless maintenance"
  expect line_from(screen, "b 3") == "b 3 × 1h now now machines are free"
  expect line_from(screen, "c 5") == "c 5 × 1h never never too many machines"
  expect line_from(screen, "It")
    == "It needs more machines than endless maintenance leaves: 3 machines are left."
}

test "a job can still start if it fits in before endless maintenance" {
  screen = screen_of(dead_machine(since: "10:00"))
  expect line_from(screen, "a 4") == "a 4 × 1h now now machines are free"
  expect line_from(screen, "b 3") == "b 3 × 1h 10:00 10:00 behind a"
}
