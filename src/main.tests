// These tests run the real main on a fake terminal. Time is simulated, so waiting takes no time.
import sockets { FakeSignals }
import system { FakeDisk, FakeEnv, FakeLog, FakeStdin, FakeStdout }
import unix { FakeStderr, FakeTerminal }
import extra/tui
import ./files { File, Waiting, aurora_json }
import ./screens { down }

fn disk_with(snapshot: [u8]) -> FakeDisk {
  var disk = FakeDisk.new()
  disk.files["now.json"] = copy snapshot
  disk
}

with Env = FakeEnv { vars: Map.of_pairs([("TZ", "UTC")]), arguments: ["--replay", "now.json"] },
  Fs, Disk = disk_with(aurora_json),
  Log = FakeLog.new(),
  Signals = FakeSignals.new(),
  Stderr = FakeStderr.new(),
  Stdin = FakeStdin { input: [], stays_open: true },
  Stdout, Console = FakeStdout.new(),
  Terminal = FakeTerminal.new()

test "q quits, and the terminal is put back" {
  // If the q were lost, the program would rightly keep running.
  run_as_written()
  Stdin.after(2s, "q")
  expect main() == 0 and Terminal.mode is :normal
  expect Stdout.out.contains("Aurora")
}

test "Ctrl-C isn't a success" {
  run_as_written()
  Stdin.after(1s, "\x03")
  expect main() == 130
}

test "the terminal is put back after SIGTERM" {
  run_as_written()  // If the signal were lost, the program would rightly keep running.
  Signals.after(1s, :term)
  _ = main()
  expect Terminal.mode is :normal and Signals.exit_signal == :term
}

test "it says so if there's no terminal" {
  Terminal.attached = false
  expect main() == 1 and Log.lines.any(line => line.contains("can't use the terminal"))
}

test "it says so if the snapshot is missing" {
  run_as_written()
  Fs.files = Map()
  expect main() == 1 and Log.lines == [`jobstart: "now.json": no such file or folder`]
}

test "it says what's wrong with a bad snapshot" {
  run_as_written()
  Fs.files["now.json"] = aurora_json.replace("4111", "4110")
  expect main() == 1 and Log.lines == ["jobstart: bad snapshot: job 4110 is listed twice"]
}

// Runs the program while `change` changes the file, and returns what the screen ends up showing.
fn screen_after_change(change: concurrent fn()) -> Text {
  Stdin.after(4s, down)
  Stdin.after(6s, "t")
  var shown = ""
  tasks.all(
    () => {
      _ = tasks.sleep(3s)
      change()
      _ = tasks.sleep(7s)
      var pane = tui.Pane.new(80, 24, 0)
      _ = pane.push(Stdout.out)
      shown = pane.frame(0).text()
      Stdin.after(1s, "q")
    },
    () => expect main() == 0,
  )
  shown
}

test "a new snapshot appears while keys are being pressed" {
  run_as_written()
  screen = screen_after_change(() => io.save("now.json", aurora_json.replace("amara", "zelda")))
  expect screen.contains("zelda") and screen.contains("by typical run times")
}

test "a half-written snapshot leaves the last good one on the screen" {
  run_as_written()
  screen = screen_after_change(() => io.save("now.json", aurora_json[..100]))
  expect screen.contains("Not updated: bad snapshot") and screen.contains("amara")
}

test "the screen says when the snapshot has become old" {
  run_as_written()
  Stdin.after(6m, "q")
  expect main() == 0 and Stdout.out.contains("Out of date: this snapshot is 6m old.")
}

test "a replay of the last minute that there is keeps running" {
  run_as_written()
  file = File {
    taken: "9999-12-31T23:59:00Z",
    machines: 2,
    waiting: [Waiting { id: "a", limit: "1m" }],
  }

  Fs.files["now.json"] = file.text().into_bytes()
  screen = screen_after_change(() => Stdin.after(1s, "gg"))
  expect screen.contains("by typical run times") and screen.contains("too far off")
}

test "without --replay, the time is the clock's" {
  run_as_written()
  Env.arguments = ["now.json"]
  Stdin.after(1s, "q")
  expect main() == 0 and Stdout.out.contains("Out of date: this snapshot is 52d")
}

// The view can be busy for longer than it takes to read the file twice.
test "news that has piled up is all taken in, in the order that it came" {
  run_as_written()
  var source = Source.new("now.json")
  some(:outlook(first)) = source.poll() else panic("the file is good")
  io.save("now.json", aurora_json.replace("amara", "zelda"))
  second = source.poll() else panic("the file has changed")

  var app = App.new(first, zone.Zone.new_utc())
  Stdin.after(400ms, "q")
  _ = terminal.full_screen(time_to_stop, screen => {
    with ScreenIo = screen.io(), Inbox = Unread {} {
      Inbox.post(second)
      Inbox.post(:problem("no such file"))
      run_view(edit app, 0s)
    }
  })

  expect app.snapshot().waiting[0].label.user == "zelda" and app.problem == "no such file"
}

// All that a run gave. `output` has " | " for each tab.
pub data Printed { code: u8 = 0, output: Text = "", errors: Text = "" }

// Runs the program on this file as a script would, with no terminal and fakes of its own.
pub fn run_in_script(arguments: [Text], file: File, time_zone: Str = "UTC") -> Printed {
  run_as_written()
  vars = Map.of_pairs([(Text("TZ"), Text(time_zone))])
  with Env = FakeEnv { vars, arguments: arguments + ["now.json"] },
      Fs, Disk = disk_with(file.text()),
      Log = FakeLog.new(),
      Signals = FakeSignals.new(),
      Stderr = FakeStderr.new(),
      Stdin = FakeStdin { input: [], stays_open: true },
      Stdout, Console = FakeStdout.new(),
      Terminal = FakeTerminal.new() {
    Terminal.attached = false
    code = main()
    expect not Stdout.out.contains(" | ")
    Printed {
      code,
      output: Stdout.out.utf8_lossy().replace("\t", " | "),
      errors: Stderr.bytes.utf8_lossy() + Log.lines.map(line => "{line}\n").join(""),
    }
  }
}

pub fn print_for(user: Str, file: File) -> Printed {
  run_in_script(["--replay", "--print", user], file)
}
