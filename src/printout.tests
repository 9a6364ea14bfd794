import ./clusters { Early, Generated }
import ./files { File, Running, Waiting, Window, friday }
import ./screens { app_for, screen_after }
import ./snapshot { Snapshot }

// A column of the table ends with at least two spaces, on a screen that's this wide.
fn table_rows(app: App) -> List<List<Text>> {
  screen_after(app, "", (160, 60))
    .lines()
    .map(line => line.split_text("  ").map(cell => Text(cell.trim())).filter(cell => cell != ""))
    .filter(cells => cells.get(2) is some(request) and request.contains(" × "))
}

test "the lines are that user's rows of the table, at any moment" (
  generated: Generated,
  is_anns: [Bool; 9],
  minutes_later: Early,
) {
  var snapshot = generated.snapshot()
  for index, is_hers in is_anns {
    snapshot.waiting[index].label.user = if is_hers { "ann" } else { "joanna" }
  }

  var app = app_for(snapshot)
  app.set_time(snapshot.taken + 1m * minutes_later)
  rows = table_rows(app)
  expect rows.size == 9
  for user in ["ann", "joanna"] {
    expect lines(app, user)
      == rows.filter(cells => cells[1] == user).map(cells => (cells[..1] + cells[2..]).join("\t"))
  }
}

// Each of ann's jobs has a different kind of reason, which names a job whose id has this prefix.
fn queue_with_ids(prefix: Text) -> Snapshot {
  File {
    machines: 4,
    running: [
      Running { id: "{prefix}1", on: "1", started: friday("08:00"), limit: "2h" },
      Running { id: "{prefix}2", on: "2", started: friday("07:00"), limit: "1h" },
      Running { id: "{prefix}3", on: "3-4", started: friday("08:00"), limit: "9h" },
    ],
    waiting: [
      Waiting { id: "{prefix}4", user: "ann", limit: "1d" },
      Waiting { id: "{prefix}5", user: "ann", limit: "1d" },
      Waiting { id: "{prefix}6", user: "ann" },
      Waiting { id: "{prefix}7", user: "ann" },
      Waiting { id: "{prefix}8", user: "ann", after: ["{prefix}7"] },
    ],
    maintenance: [Window { on: "3", start: friday("09:30"), end: "2027-02-01T00:00:00Z" }],
  }.snapshot()
}

test "no id is shortened, and its control characters become ?, in a reason too" {
  long = "long ".repeat(100)
  (prefix, shown) = each((long, long), ("é\t\n\r\x1b[1m", "é????[1m"))
  expect lines(app_for(queue_with_ids(prefix)), "ann") == [
    "{shown}4\t1 × 1d\t09:01\t09:01\t{shown}2 is overdue",
    "{shown}5\t1 × 1d\t09:30\t09:30\t{shown}3 will be stopped",
    "{shown}6\t1 × 1h\t10:00\t10:00\t{shown}1 is running",
    "{shown}7\t1 × 1h\t11:00\t11:00\tbehind {shown}6",
    "{shown}8\t1 × 1h\t12:00\t12:00\tafter {shown}7",
  ]
}

test "no id can add a field or a line, or send an escape to the terminal" (prefix: Text) {
  printed = lines(app_for(queue_with_ids(prefix)), "ann")
  expect printed.size == 5
  for line in printed {
    expect line.count("\t") == 4 and line.bytes.all(byte => byte == '\t' or byte >= ' ')
  }
}

test "a job that has no user has an empty one" {
  app = app_for(File { machines: 1, waiting: [Waiting { id: "a" }] }.snapshot())
  expect lines(app, "") == ["a\t1 × 1h\tnow\tnow\tmachines are free"]
  expect lines(app, "ann").is_empty()
}
