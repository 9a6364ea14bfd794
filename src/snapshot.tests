import ./files { File, Waiting, Window, friday }
import ./main { Printed, print_for }
import ./screens { app_for, line_from, screen_after }

// These tests are about reading the text, so they change that, and not the fields of a File.
const sample = """
  \{
    "cluster": "Tiny", "taken": "1970-01-01T01:00:30Z", "machines": 4,
    "running": [
      \{"id": "r1", "on": "1-2", "started": "1970-01-01T00:10:01Z", "limit": "2h", "typical": "1h"},
      \{"id": "r2", "on": "4", "started": "1970-01-01T02:00:00+01:00", "limit": "1d"}
    ],
    "waiting": [\{"id": "w1", "user": "ana", "name": "fold", "machines": 3, "limit": "90s"}],
    "maintenance": [\{"name": "power", "start": "1970-01-01T05:00:59Z", "end": "1970-01-01T06:00:01Z"}]
  }
  """

fn problem_with(from: Str, to: Str) -> Text {
  _ = Snapshot.parse(sample.replace(from, to)) catch e { return e.message }
  "no problem"
}

test "a snapshot is read, with each time rounded the way that leaves less room" {
  snapshot = Snapshot.parse(sample)
  expect snapshot.cluster == "Tiny" and snapshot.start == 61 and snapshot.machine_count == 4
  expect snapshot.running.map(job => (job.machines.list(), job.started, job.limit, job.typical))
    == [([0, 1], 11, 120, 60), ([3], 60, 1440, none)]
  expect snapshot.waiting == [
    WaitingJob {
      label: Label { id: "w1", user: "ana", name: "fold" },
      request: Request { machines: 3, limit: 2 },
    },
  ]

  window = snapshot.maintenance[0].slot
  expect window.start == 300 and window.end == 361 and window.machines.list() == [0, 1, 2, 3]
}

test "maintenance can be on some of the machines" {
  snapshot = Snapshot.parse(sample.replace(`"name": "power"`, `"on": "2-3"`))
  expect snapshot.maintenance[0].slot.machines.list() == [1, 2]
}

test "a misspelled list is refused, since the forecast would be wrong without it" {
  expect problem_with("maintenance", "maintainance").starts_with("maintainance ")
}

test "a snapshot that makes no sense is refused, with the reason" {
  expect problem_with(`"w1"`, `"r1"`) == "job r1 is listed twice"
  expect problem_with(`"on": "4"`, `"on": "2"`)
    == "job r2 is on a machine that another job is using"
  expect problem_with(`"on": "4"`, `"on": "5"`) == `job r2 is on "5", which isn't a list within 1-4`
  expect problem_with("+01:00", "Z") == "job r2 started after the snapshot was taken"
  expect problem_with(`"machines": 3`, `"machines": 0`)
    == "job w1 has to ask for at least 1 machine"
  expect problem_with("90s", "0s") == `job w1 has "0s" where a length such as 1h30m belongs`
  expect problem_with("T06", "T04") == "maintenance (power) has to end after it starts"
  expect problem_with("1970-01-01T00", "1969-01-01T00") == "job r1 has a time before 1970"
  expect problem_with(`"machines": 4`, `"machines": 1000001`) == "machines must be 1 to 1000000"
}

test "a job may have started just as the snapshot was taken, but maintenance has to take some time" {
  expect problem_with("T00:10:01", "T01:00:30") == "no problem"
  expect problem_with("T00:10:01", "T01:00:31") == "job r1 started after the snapshot was taken"
  expect problem_with("T06:00:01", "T05:00:59") == "maintenance (power) has to end after it starts"
}

test "a bad window that has no name is just called maintenance" {
  (on, end, problem) = each(
    ("1", "12:00", "has to end after it starts"),
    ("2", "13:00", `is on "2", which isn't a list within 1-1`),
  )
  file = File {
    machines: 1,
    maintenance: [Window { on, start: friday("12:00"), end: friday(end) }],
  }

  expect print_for("ann", file)
    == Printed { code: 1, errors: "jobstart: bad snapshot: maintenance {problem}\n" }
}

test "maintenance with no list closes every machine of a large cluster" {
  snapshot = Snapshot.parse(sample.replace(`"machines": 4`, `"machines": 1000000`))
  closed = snapshot.maintenance[0].slot.machines
  expect closed.count() == 1_000_000 and closed.last() == 999_999
}

test "a file that's only partly written is refused" {
  for size in 0..sample.size {
    expect Snapshot.parse(sample.bytes[..size]) fails Invalid { .. }
  }
}

test "damage to a snapshot never causes a panic" (at: u16, inserted: Text) {
  cut = at % sample.size
  _ = Snapshot.parse(concat([sample[..cut], inserted, sample[cut..]])) catch _ { return }
}

// Returns a running job's limit and typical time, and then a waiting job's, unless they're refused.
fn lengths_read(running: (Str, Str), waiting: (Str, Str)) -> List<Minutes?>? {
  file = sample
    .replace(`"2h", "typical": "1h"`, "\"{running.0}\", \"typical\": \"{running.1}\"")
    .replace(`"90s"}]`, "\"{waiting.0}\", \"typical\": \"{waiting.1}\"}]")
  snapshot = Snapshot.parse(file) catch _ { return none }
  (first, second) = (snapshot.running[0], snapshot.waiting[0])
  [first.limit, first.typical, second.request.limit, second.typical]
}

test "any job's typical time may be zero or more, and its limit has to be more" (amount: i8) {
  for (unit, millis) in [("ms", 1), ("s", 1000), ("m", 60_000), ("d", 86_400_000)] {
    text = "{amount}{unit}"
    whole = Minutes(max((Int(amount) * millis).ceil_div(60_000), 1))
    usual = ("5m", "5m")
    expect lengths_read(("5m", text), ("5m", text))
      == if amount >= 0 { [5, whole, 5, whole] } else { none }
    expect lengths_read((text, "5m"), usual) == if amount > 0 { [whole, 5, 5, 5] } else { none }
    expect lengths_read(usual, (text, "5m")) == if amount > 0 { [5, 5, whole, 5] } else { none }
  }
}

test "a typical time of zero counts as a minute, but a limit of zero is refused" {
  var file = File {
    machines: 1,
    waiting: [Waiting { id: "a", typical: "0s" }, Waiting { id: "b" }],
  }

  expect line_from(screen_after(app_for(file.snapshot()), ""), "b ")
    == "b 1 × 1h 10:00 09:01 behind a"
  file.waiting[0].limit = "0s"
  expect file.snapshot() fails Invalid { .. }
}

fn problem_with_field(field: Str) -> Text { problem_with(`"90s"`, `"90s", ` + field) }

test "not_before is a time, like any other" {
  expect problem_with_field(`"not_before": "9999-12-31T23:59:59Z"`) == "no problem"
  expect problem_with_field(`"not_before": "1969-01-01T00:00:00Z"`)
    == "job w1 has a time before 1970"
  expect problem_with_field(`"not_before": ` + each(`"12:00"`, `""`, "5", "true", "[]"))
    .starts_with("waiting[0].not_before ")
}

test "held is true or false" {
  expect problem_with_field(`"held": ` + each("true", "false")) == "no problem"
  expect problem_with_field(`"held": ` + each(`"true"`, "1", "[]", "null"))
    .starts_with("waiting[0].held ")
}

test "after is a list of ids" {
  expect problem_with_field(`"after": ` + each("[]", `["r1", "r1", "r*", "gone"]`)) == "no problem"
  expect problem_with_field(`"after": ` + each(`"r1"`, "[7]", "[null]", `[["r1"]]`, "true", "null"))
    .starts_with("waiting[0].after")
}

test "only a waiting job can follow another, be deferred or be held" {
  field = each(`"after": []`, `"not_before": "1970-01-01T02:00:00Z"`, `"held": false`)
  expect problem_with(`"1d"`, `"1d", ` + field).starts_with("running[1].")
}
