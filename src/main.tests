// These tests run the real main on a fake terminal. Time is simulated, so waiting takes no time.
import sockets { FakeSignals }
import system { FakeDisk, FakeEnv, FakeLog, FakeStdin, FakeStdout }
import unix { FakeStderr, FakeTerminal }
import extra/tui
import ./clusters { Generated, fields_of }
import ./screens { app_for, screen_after }
import ./snapshot { Snapshot }

const aurora: [u8] = embed "../examples/aurora.json"

fn disk_with_snapshot() -> FakeDisk {
  var disk = FakeDisk.new()
  disk.files["now.json"] = copy aurora
  disk
}

with Env = FakeEnv { vars: Map.of_pairs([("TZ", "UTC")]), arguments: ["--replay", "now.json"] },
  Fs, Disk = disk_with_snapshot(),
  Log = FakeLog.new(),
  Signals = FakeSignals.new(),
  Stderr = FakeStderr.new(),
  Stdin = FakeStdin { input: [], stays_open: true },
  Stdout, Console = FakeStdout.new(),
  Terminal = FakeTerminal.new()

test "q quits, and the terminal is put back" {
  // If the q were lost, the program would rightly keep running.
  run_as_written()
  Stdin.after(2s, "q")
  expect main() == 0 and Terminal.mode is :normal
  expect Stdout.out.contains("Aurora")
}

test "Ctrl-C isn't a success" {
  run_as_written()
  Stdin.after(1s, "\x03")
  expect main() == 130
}

test "the terminal is put back after SIGTERM" {
  run_as_written()  // If the signal were lost, the program would rightly keep running.
  Signals.after(1s, :term)
  _ = main()
  expect Terminal.mode is :normal and Signals.exit_signal == :term
}

test "it says so if there's no terminal" {
  Terminal.attached = false
  expect main() == 1 and Log.lines.any(line => line.contains("can't use the terminal"))
}

test "it says so if the snapshot is missing" {
  run_as_written()
  Fs.files = Map()
  expect main() == 1 and Log.lines == [`jobstart: "now.json": no such file or folder`]
}

test "it says what's wrong with a bad snapshot" {
  run_as_written()
  Fs.files["now.json"] = aurora.replace("4111", "4110")
  expect main() == 1 and Log.lines == ["jobstart: bad snapshot: job 4110 is listed twice"]
}

// Runs the program while `change` changes the file, and returns what the screen ends up showing.
fn screen_after_change(change: concurrent fn()) -> Text {
  Stdin.after(4s, "\x1b[B")
  Stdin.after(6s, "t")
  var shown = ""
  tasks.all(
    () => {
      _ = tasks.sleep(3s)
      change()
      _ = tasks.sleep(7s)
      var pane = tui.Pane.new(80, 24, 0)
      _ = pane.push(Stdout.out)
      shown = pane.frame(0).text()
      Stdin.after(1s, "q")
    },
    () => expect main() == 0,
  )
  shown
}

test "a new snapshot appears while keys are being pressed" {
  run_as_written()
  screen = screen_after_change(() => io.save("now.json", aurora.replace("amara", "zelda")))
  expect screen.contains("zelda") and screen.contains("by typical run times")
}

test "a half-written snapshot leaves the last good one on the screen" {
  run_as_written()
  screen = screen_after_change(() => io.save("now.json", aurora[..100]))
  expect screen.contains("Not updated: bad snapshot") and screen.contains("amara")
}

test "the screen says when the snapshot has become old" {
  run_as_written()
  Stdin.after(6m, "q")
  expect main() == 0 and Stdout.out.contains("Out of date: this snapshot is 6m old.")
}

test "a replay of the last minute that there is keeps running" {
  run_as_written()
  Fs.files["now.json"] = concat([
    `{"taken": "9999-12-31T23:59:00Z", "machines": 2, `,
    `"waiting": [{"id": "a", "machines": 1, "limit": "1m"}]}`,
  ])
  screen = screen_after_change(() => Stdin.after(1s, "gg"))
  expect screen.contains("by typical run times") and screen.contains("too far off")
}

test "without --replay, the time is the clock's" {
  run_as_written()
  Env.arguments = ["now.json"]
  Stdin.after(1s, "q")
  expect main() == 0 and Stdout.out.contains("Out of date: this snapshot is 52d")
}

// The view can be busy for longer than it takes to read the file twice.
test "news that has piled up is all taken in, in the order that it came" {
  run_as_written()
  var source = Source.new("now.json")
  some(:outlook(first)) = source.poll() else panic("the file is good")
  io.save("now.json", aurora.replace("amara", "zelda"))
  second = source.poll() else panic("the file has changed")

  var app = App.new(first, zone.Zone.new_utc())
  Stdin.after(400ms, "q")
  _ = terminal.full_screen(time_to_stop, screen => {
    with ScreenIo = screen.io(), Inbox = Unread {} {
      Inbox.post(second)
      Inbox.post(:problem("no such file"))
      run_view(edit app, 0s)
    }
  })

  expect app.snapshot().waiting[0].label.user == "zelda" and app.problem == "no such file"
}

// Runs the program as a script would, on a snapshot with these fields. Returns its exit code and
// standard output, with " | " for each tab.
fn run_in_script(
  arguments: [Text],
  fields: Str,
  taken: Str = "2027-01-08T08:59:01Z",
) -> (u8, Text) {
  Terminal.attached = false
  Env.arguments = arguments + ["now.json"]
  Fs.files["now.json"] = concat(["\{\"taken\": \"{taken}\", ", fields, "}"])
  code = main()
  expect not Stdout.out.contains(" | ")
  (code, Stdout.out.utf8_lossy().replace("\t", " | "))
}

fn print_for(user: Str, fields: Str) -> (u8, Text) {
  run_in_script(["--replay", "--print", user], fields)
}

const pipeline = `
  "machines": 8,
  "running": [{"id": "prep", "user": "ann", "on": "1-2", "started": "2027-01-08T08:00:00Z",
               "limit": "3h", "typical": "2h"}],
  "waiting": [{"id": "sim", "user": "ann", "machines": 4, "limit": "2h", "typical": "1h", "after": ["prep"]},
              {"id": "plot", "user": "ann", "machines": 1, "limit": "30m", "after": ["sim"]},
              {"id": "all", "user": "bo", "machines": 8, "limit": "1h"}]
  `

test "--print gives the waiting jobs of just that user, letter for letter" {
  run_as_written()
  (user, output) = each(
    (
      "ann",
      "sim | 4 × 2h | 11:00 | 10:00 | after prep\nplot | 1 × 30m | 13:00 | 11:00 | after sim\n",
    ),
    ("bo", "all | 8 × 1h | 13:30 | 11:30 | behind plot\n"),
    ("Ann", ""),
    ("an", ""),
    ("ann ", ""),
    ("sim", ""),
    ("", ""),
  )
  expect print_for(user, pipeline) == (0, output) and Log.lines.is_empty()
}

test "--print uses the reader's time zone" {
  run_as_written()
  Env.vars["TZ"] = "JST-9"
  expect print_for("bo", pipeline) == (0, "all | 8 × 1h | 22:30 | 20:30 | behind plot\n")
}

const odd_starts = `
  "machines": 2,
  "waiting": [{"id": "k", "user": "ann", "machines": 1, "limit": "1h", "after": ["h"]},
              {"id": "h", "user": "ann", "machines": 2, "limit": "1h", "held": true},
              {"id": "big", "user": "ann", "machines": 3, "limit": "1h"},
              {"id": "x", "user": "ann", "machines": 2, "limit": "1d"},
              {"id": "y", "user": "ann", "machines": 1, "limit": "1h"}]
  `

test "--print goes by the queue's order, and words each start as the table does" {
  run_as_written()
  expected = """
    h | 2 × 1h | held | held | held
    k | 1 × 1h | held | held | after h
    big | 3 × 1h | never | never | too many machines
    x | 2 × 1d | now | now | machines are free
    y | 1 × 1h | Sat 09:00 | Sat 09:00 | behind x
    """
  expect print_for("ann", odd_starts) == (0, expected + "\n")
}

test "--print gives a long id whole, and a tab as ?" {
  run_as_written()
  long = "assemble-the-whole-genome-2027-01-08_17"
  fields = `
    "machines": 1,
    "waiting": [{"id": "LONG", "user": "bo", "machines": 1, "limit": "1h"},
                {"id": "a\tb", "user": "ann", "machines": 1, "limit": "1h", "after": ["LONG"]}]
    `.replace("LONG", long)
  expect print_for("ann", fields) == (0, "a?b | 1 × 1h | 10:00 | 10:00 | after {long}\n")
}

test "--print gives no lines for a snapshot that can't be used, whoever's jobs are at fault" {
  run_as_written()
  circle = odd_starts.replace(`"held": true`, `"held": true, "after": ["k"]`)
  expect print_for(each("ann", "bo"), circle) == (1, "")
  expect Log.lines
    == ["jobstart: bad snapshot: job k is in a circle, and would have to follow itself"]
}

const one_job =
  `"machines": 1, "waiting": [{"id": "a", "user": "ann", "machines": 1, "limit": "1h"}]`

test "without --replay, --print goes by the clock, but never from before the snapshot" {
  run_as_written()
  _ = tasks.sleep(30s)  // The clock begins on a whole minute, which reading the file would pass.
  (age, start) = each((0s, "now"), (24h, "due"), (-24h, "now"))
  expect run_in_script(["--print", "ann"], one_job, taken: "{Clock.now() - age}")
    == (0, "a | 1 × 1h | {start} | {start} | machines are free\n")
}

test "--print warns of a snapshot that's old or dated ahead, unless it's a replay" {
  run_as_written()
  _ = tasks.sleep(30s)
  (age, start, warning) = each(
    (6h, "due", "Out of date: this snapshot is 6h old.\n"),
    (-6h - 10s, "now", "This snapshot is dated 6h ahead of this computer's clock.\n"),
  )
  (user, is_replay) = (each("ann", "bo"), each(false, true))
  arguments: List<Text> = if is_replay { ["--replay", "--print", user] } else { ["--print", user] }
  shown = if is_replay { "now" } else { start }
  line = if user == "ann" { "a | 1 × 1h | {shown} | {shown} | machines are free\n" } else { "" }
  expect run_in_script(arguments, one_job, taken: "{Clock.now() - age}") == (0, line)
  expect Stderr.bytes.utf8() == if is_replay { "" } else { warning }
}

const behind_overdue = `
  "machines": 1,
  "running": [{"id": "r", "on": "1", "started": "2027-01-08T01:00:00Z", "limit": "2h"}],
  "waiting": [{"id": "a", "user": "bo", "machines": 1, "limit": "1h"},
              {"id": "b", "user": "ann", "machines": 1, "limit": "1h"}]
  `

test "--print warns that a start behind an overdue job may slip" {
  run_as_written()
  expect print_for("ann", behind_overdue) == (0, "b | 1 × 1h | 10:01 | 10:01 | behind a\n")
  expect Stderr.bytes.utf8() == "b: The start may slip: r is 6h past its limit.\n"
}

test "with nothing to warn of, --print leaves standard error empty" {
  run_as_written()
  expect print_for("ann", behind_overdue.replace("2h", "24h")).0 == 0
  expect Stderr.bytes.is_empty() and Log.lines.is_empty()
}

const after_stopped = `
  "machines": 2,
  "running": [{"id": "r", "on": "1", "started": "2027-01-08T01:00:00Z", "limit": "24h"}],
  "waiting": [{"id": "b", "user": "ann", "machines": 1, "limit": "1h", "after": ["r"]}],
  "maintenance": [{"name": "fans", "on": "1", "start": "2027-01-08T12:00:00Z",
                   "end": "2027-01-08T13:00:00Z"}]
  `

test "--print warns that a start after a job that will be stopped may slip" {
  run_as_written()
  expect print_for("ann", after_stopped) == (0, "b | 1 × 1h | 12:00 | 12:00 | after r\n")
  expect Stderr.bytes.utf8() == "b: The start may slip: r will be stopped by maintenance (fans).\n"
}

test "a printed warning shortens nothing, and gives ? for a control character" {
  run_as_written()
  long = "long ".repeat(300)
  var fields: Text = after_stopped
  for name in ["b", "r", "fans"] {
    fields = fields.replace("\"{name}\"", "\"{long}" + `\t\n\u001b[1m` + "{name}\"")
  }

  expect print_for("ann", fields).0 == 0
  shown = "{long}???[1m"
  expect Stderr.bytes.utf8()
    == "{shown}b: The start may slip: {shown}r will be stopped by maintenance ({shown}fans).\n"
}

test "--print says so if only the typical start may slip, and warns of each job once" {
  run_as_written()
  fields = `
    "machines": 2,
    "running": [{"id": "r", "on": "1", "started": "2027-01-08T01:00:00Z", "limit": "2h"},
                {"id": "q", "on": "2", "started": "2027-01-08T08:00:00Z", "limit": "4h",
                 "typical": "1h30m"}],
    "waiting": [{"id": "a", "user": "bo", "machines": 1, "limit": "1h"},
                {"id": "b", "user": "ann", "machines": 2, "limit": "1h"}]
    `
  (user, line, warning) = each(
    ("ann", "b | 2 × 1h | 12:00 | 10:01 | q is running\n", "b: The typical start may slip"),
    ("bo", "a | 1 × 1h | 09:01 | 09:01 | r is overdue\n", "a: The start may slip"),
  )
  expect print_for(user, fields) == (0, line)
  expect Stderr.bytes.utf8() == "{warning}: r is 6h past its limit.\n"
}

// Returns what follows "The start may slip: " on the screen, once this job is selected.
fn slip_on_screen(take app: App, position: Size, keys: Str) -> Text? {
  app.select(position)
  screen = screen_after(app, keys, (120, 24))
  (try screen.cut_text("The start may slip: ").1).cut('.').0
}

type Age = Int where -8 <= it <= 8

test "--print warns of just what the screen would, for the snapshot and for each of my jobs" (
  generated: Generated,
  is_anns: [Bool; 9],
  age: Age,
) {
  run_as_written()
  _ = tasks.sleep(30s)
  var drawn = generated.snapshot()
  for index, is_hers in is_anns {
    drawn.waiting[index].label.user = if is_hers { "ann" } else { "bo" }
  }

  taken = Clock.now() - 30s - 1m * age
  fields = fields_of(drawn, origin: taken - 1m * drawn.start)
  expect run_in_script(["--print", "ann"], fields, "{taken}").0 == 0

  var app = app_for(Snapshot.parse(io.read("now.json")))
  app.set_time(Clock.now())

  // Whatever is between the header and the chart's times is a warning.
  top = screen_after(app, "").lines()[1..].map(line => Text(line.trim_end()))
  var expected = copy top[..top.find_where(line => line.contains("▏now")) else panic("no chart")]
  for position, job in app.snapshot().waiting {
    if job.label.user != "ann" { continue }
    if slip_on_screen(app, position, "") is some(why) {
      expected.push("{job.label.id}: The start may slip: {why}.")
    } else if slip_on_screen(app, position, "t") is some(why) {
      expected.push("{job.label.id}: The typical start may slip: {why}.")
    }
  }

  expect Stderr.bytes.utf8() == expected.map(line => "{line}\n").join("")
}

const summing_up = `
  "machines": 2,
  "waiting": [{"id": "7_sum", "user": "bo", "machines": 1, "limit": "1h", "after": ["7_*"]},
              {"id": "7_1", "user": "bo", "machines": 1, "limit": "1h"},
              {"id": "7_2", "user": "bo", "machines": 1, "limit": "2h"},
              {"id": "a", "user": "ann", "machines": 1, "limit": "1h"}]
  `

test "a job that's after its own array follows the rest of it" {
  run_as_written()
  expected = """
    7_1 | 1 × 1h | now | now | machines are free
    7_2 | 1 × 2h | now | now | machines are free
    7_sum | 1 × 1h | 11:00 | 11:00 | after 7_2
    """
  expect print_for("bo", summing_up) == (0, expected + "\n")
}

test "such a job takes nobody's forecast away, even if it's held" {
  run_as_written()
  fields = summing_up.replace(`["7_*"]`, each(`["7_*"]`, `["7_*"], "held": true`))
  expect print_for("ann", fields) == (0, "a | 1 × 1h | 10:00 | 10:00 | behind 7_1\n")
}

test "a job that names its own id, or two that are each after their array, are still a circle" {
  run_as_written()
  fields = each(
    summing_up.replace(`["7_*"]`, `["7_*", "7_sum"]`),
    summing_up.replace(`"7_1",`, `"7_1", "after": ["7_*"],`),
  )
  expect print_for("ann", fields) == (1, "")
  expect Log.lines.size == 1 and Log.lines[0].contains("is in a circle")
}
