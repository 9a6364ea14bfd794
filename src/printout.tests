import json
import tasks
import ./clusters { Early, Generated, file_of }
import ./files { File, Running, Waiting, Window, friday, pipeline }
import ./main { Printed, print_for, run_in_script }
import ./screens { app_for, screen_after }
import ./snapshot { Snapshot }

// A column of the table ends with at least two spaces, on a screen that's this wide.
fn table_rows(app: App) -> List<List<Text>> {
  screen_after(app, "", (160, 60))
    .lines()
    .map(line => line.split_text("  ").map(cell => Text(cell.trim())).filter(cell => cell != ""))
    .filter(cells => cells.get(2) is some(request) and request.contains(" × "))
}

test "the lines are that user's rows of the table, at any moment" (
  generated: Generated,
  is_anns: [Bool; 9],
  minutes_later: Early,
  basis: Basis,
) {
  var snapshot = generated.snapshot()
  for index, is_hers in is_anns {
    snapshot.waiting[index].label.user = if is_hers { "ann" } else { "joanna" }
  }

  var app = app_for(snapshot)
  app.set_time(snapshot.taken + 1m * minutes_later)
  rows = table_rows(app)
  expect rows.size == 9
  if basis is :typical { app.switch_basis() }  // The lines give the reason by limits all the same.
  for user in ["ann", "joanna"] {
    expect lines(app, user)
      == rows.filter(cells => cells[1] == user).map(cells => (cells[..1] + cells[2..]).join("\t"))
  }
}

// Each of ann's jobs has a different kind of reason, which names a job whose id has this prefix.
fn queue_with_ids(prefix: Text) -> Snapshot {
  File {
    machines: 4,
    running: [
      Running { id: "{prefix}1", on: "1", started: friday("08:00"), limit: "2h" },
      Running { id: "{prefix}2", on: "2", started: friday("07:00"), limit: "1h" },
      Running { id: "{prefix}3", on: "3-4", started: friday("08:00"), limit: "9h" },
    ],
    waiting: [
      Waiting { id: "{prefix}4", user: "ann", limit: "1d" },
      Waiting { id: "{prefix}5", user: "ann", limit: "1d" },
      Waiting { id: "{prefix}6", user: "ann" },
      Waiting { id: "{prefix}7", user: "ann" },
      Waiting { id: "{prefix}8", user: "ann", after: ["{prefix}7"] },
    ],
    maintenance: [Window { on: "3", start: friday("09:30"), end: "2027-02-01T00:00:00Z" }],
  }.snapshot()
}

test "no id is shortened, and its control characters become ?, in a reason too" {
  long = "long ".repeat(100)
  (prefix, shown) = each((long, long), ("é\t\n\r\x1b[1m", "é????[1m"))
  expect lines(app_for(queue_with_ids(prefix)), "ann") == [
    "{shown}4\t1 × 1d\t09:01\t09:01\t{shown}2 is overdue",
    "{shown}5\t1 × 1d\t09:30\t09:30\t{shown}3 will be stopped",
    "{shown}6\t1 × 1h\t10:00\t10:00\t{shown}1 is running",
    "{shown}7\t1 × 1h\t11:00\t11:00\tbehind {shown}6",
    "{shown}8\t1 × 1h\t12:00\t12:00\tafter {shown}7",
  ]
}

test "no id can add a field or a line, or send an escape to the terminal" (prefix: Text) {
  printed = lines(app_for(queue_with_ids(prefix)), "ann")
  expect printed.size == 5
  for line in printed {
    expect line.count("\t") == 4 and line.bytes.all(byte => byte == '\t' or byte >= ' ')
  }
}

test "a job that has no user has an empty one" {
  app = app_for(File { machines: 1, waiting: [Waiting { id: "a" }] }.snapshot())
  expect lines(app, "") == ["a\t1 × 1h\tnow\tnow\tmachines are free"]
  expect lines(app, "ann").is_empty()
}

fn shared_pipeline() -> File {
  var file = pipeline()
  file.running[0].user = "ann"
  for edit job in file.waiting {
    job.user = if job.id == "all" { "bo" } else { "ann" }
  }

  file
}

test "--print gives the waiting jobs of just that user, letter for letter" {
  (user, output) = each(
    (
      "ann",
      "sim | 4 × 2h | 11:00 | 10:00 | after prep\nplot | 1 × 30m | 13:00 | 11:00 | after sim\n",
    ),
    ("bo", "all | 8 × 1h | 13:30 | 11:30 | behind plot\n"),
    ("Ann", ""),
    ("an", ""),
    ("ann ", ""),
    ("sim", ""),
    ("", ""),
  )
  expect print_for(user, shared_pipeline()) == Printed { output }
}

test "--print uses the reader's time zone" {
  expect run_in_script(["--replay", "--print", "bo"], shared_pipeline(), time_zone: "JST-9")
    == Printed { output: "all | 8 × 1h | 22:30 | 20:30 | behind plot\n" }
}

fn odd_starts() -> File {
  File {
    machines: 2,
    waiting: [
      Waiting { id: "k", user: "ann", after: ["h"] },
      Waiting { id: "h", user: "ann", machines: 2, held: true },
      Waiting { id: "big", user: "ann", machines: 3 },
      Waiting { id: "x", user: "ann", machines: 2, limit: "1d" },
      Waiting { id: "y", user: "ann" },
    ],
  }
}

test "--print goes by the queue's order, and words each start as the table does" {
  expected = """
    h | 2 × 1h | held | held | held
    k | 1 × 1h | held | held | after h
    big | 3 × 1h | never | never | too many machines
    x | 2 × 1d | now | now | machines are free
    y | 1 × 1h | Sat 09:00 | Sat 09:00 | behind x
    """
  expect print_for("ann", odd_starts()) == Printed { output: expected + "\n" }
}

test "--print gives a long id whole, and a tab as ?" {
  long = "assemble-the-whole-genome-2027-01-08_17"
  file = File {
    machines: 1,
    waiting: [Waiting { id: long, user: "bo" }, Waiting { id: "a\tb", user: "ann", after: [long] }],
  }

  expect print_for("ann", file)
    == Printed { output: "a?b | 1 × 1h | 10:00 | 10:00 | after {long}\n" }
}

test "--print gives no lines for a snapshot that can't be used, whoever's jobs are at fault" {
  var circle = odd_starts()
  circle.waiting[1].after = ["k"]
  errors = "jobstart: bad snapshot: job k is in a circle, and would have to follow itself\n"
  expect print_for(each("ann", "bo"), circle) == Printed { code: 1, errors }
}

fn one_job(age: Duration) -> File {
  File { taken: "{Clock.now() - age}", machines: 1, waiting: [Waiting { id: "a", user: "ann" }] }
}

test "without --replay, --print goes by the clock, but never from before the snapshot" {
  run_as_written()
  _ = tasks.sleep(30s)  // The clock begins on a whole minute, which reading the file would pass.
  (age, start) = each((0s, "now"), (24h, "due"), (-24h, "now"))
  printed = run_in_script(["--print", "ann"], one_job(age))
  expect printed.code == 0
    and printed.output == "a | 1 × 1h | {start} | {start} | machines are free\n"
}

test "--print warns of a snapshot that's old or dated ahead, unless it's a replay" {
  run_as_written()
  _ = tasks.sleep(30s)
  (age, start, warning) = each(
    (6h, "due", "Out of date: this snapshot is 6h old.\n"),
    (-6h - 10s, "now", "This snapshot is dated 6h ahead of this computer's clock.\n"),
  )
  (user, is_replay) = (each("ann", "bo"), each(false, true))
  arguments: List<Text> = if is_replay { ["--replay", "--print", user] } else { ["--print", user] }
  shown = if is_replay { "now" } else { start }
  line = if user == "ann" { "a | 1 × 1h | {shown} | {shown} | machines are free\n" } else { "" }
  expect run_in_script(arguments, one_job(age))
    == Printed { output: line, errors: if is_replay { "" } else { warning } }
}

fn behind_running(limit: Str) -> File {
  File {
    machines: 1,
    running: [Running { id: "r", on: "1", started: friday("01:00"), limit }],
    waiting: [Waiting { id: "a", user: "bo" }, Waiting { id: "b", user: "ann" }],
  }
}

test "--print warns that a start behind an overdue job may slip" {
  expect print_for("ann", behind_running(limit: "2h")) == Printed {
    output: "b | 1 × 1h | 10:01 | 10:01 | behind a\n",
    errors: "b: The start may slip: r is 6h past its limit.\n",
  }
}

const overdue_json: [u8] = embed "../examples/overdue.json"

test "README.md's example of a warning gives what it shows" {
  expect print_for("ann", json.decode_strict<File>(overdue_json)) == Printed {
    output: "a | 1 × 1h | 09:01 | 09:01 | r is overdue\n",
    errors: "a: The start may slip: r is 6h past its limit.\n",
  }
}

test "with nothing to warn of, --print leaves standard error empty" {
  printed = print_for("ann", behind_running(limit: "24h"))
  expect printed.code == 0 and printed.errors.is_empty()
}

// Every id, and the window's name, has this prefix.
fn after_stopped(prefix: Str) -> File {
  File {
    machines: 2,
    running: [Running { id: "{prefix}r", on: "1", started: friday("01:00"), limit: "24h" }],
    waiting: [Waiting { id: "{prefix}b", user: "ann", after: ["{prefix}r"] }],
    maintenance: [
      Window { name: "{prefix}fans", on: "1", start: friday("12:00"), end: friday("13:00") },
    ],
  }
}

test "--print warns that a start after a job that will be stopped may slip" {
  expect print_for("ann", after_stopped(prefix: "")) == Printed {
    output: "b | 1 × 1h | 12:00 | 12:00 | after r\n",
    errors: "b: The start may slip: r will be stopped by maintenance (fans).\n",
  }
}

test "a printed warning shortens nothing, and gives ? for a control character" {
  long = "long ".repeat(300)
  printed = print_for("ann", after_stopped(prefix: "{long}\t\n\x1b[1m"))
  shown = "{long}???[1m"
  expect printed.code == 0
  expect printed.errors
    == "{shown}b: The start may slip: {shown}r will be stopped by maintenance ({shown}fans).\n"
}

test "--print says so if only the typical start may slip, and warns of each job once" {
  file = File {
    machines: 2,
    running: [
      Running { id: "r", on: "1", started: friday("01:00"), limit: "2h" },
      Running { id: "q", on: "2", started: friday("08:00"), limit: "4h", typical: "1h30m" },
    ],
    waiting: [Waiting { id: "a", user: "bo" }, Waiting { id: "b", user: "ann", machines: 2 }],
  }

  (user, output, warning) = each(
    ("ann", "b | 2 × 1h | 12:00 | 10:01 | q is running\n", "b: The typical start may slip"),
    ("bo", "a | 1 × 1h | 09:01 | 09:01 | r is overdue\n", "a: The start may slip"),
  )
  expect print_for(user, file) == Printed { output, errors: "{warning}: r is 6h past its limit.\n" }
}

// Returns what follows "The start may slip: " on the screen, once this job is selected.
fn slip_on_screen(take app: App, position: Size, keys: Str) -> Text? {
  app.select(position)
  screen = screen_after(app, keys, (120, 24))
  (try screen.cut_text("The start may slip: ").1).cut('.').0
}

type Age = Int where -8 <= it <= 8

test "--print warns of just what the screen would, for the snapshot and for each of my jobs" (
  generated: Generated,
  is_anns: [Bool; 9],
  age: Age,
) {
  run_as_written()
  _ = tasks.sleep(30s)
  var drawn = generated.snapshot()
  for index, is_hers in is_anns {
    drawn.waiting[index].label.user = if is_hers { "ann" } else { "bo" }
  }

  taken = Clock.now() - 30s - 1m * age
  file = file_of(drawn, origin: taken - 1m * drawn.start)
  printed = run_in_script(["--print", "ann"], file)
  expect printed.code == 0

  var app = app_for(file.snapshot())
  app.set_time(Clock.now())

  // Whatever is between the header and the chart's times is a warning.
  top = screen_after(app, "").lines()[1..].map(line => Text(line.trim_end()))
  var expected = copy top[..top.find_where(line => line.contains("▏now")) else panic("no chart")]
  for position, job in app.snapshot().waiting {
    if job.label.user != "ann" { continue }
    if slip_on_screen(app, position, "") is some(why) {
      expected.push("{job.label.id}: The start may slip: {why}.")
    } else if slip_on_screen(app, position, "t") is some(why) {
      expected.push("{job.label.id}: The typical start may slip: {why}.")
    }
  }

  expect printed.errors == expected.map(line => "{line}\n").join("")
}
