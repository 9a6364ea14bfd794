// jobstart FILE
//
// Shows when a cluster's waiting jobs will start, from a snapshot of its queue.
import cli
import io
import screen_io { ScreenIo }
import system
import terminal
import zone
import extra/term_ui as ui
import ./app { App }
import ./outlook { Outlook }
import ./snapshot { Snapshot }
import ./view

// Forecasts when a cluster's waiting jobs will start, from the snapshot in FILE.
data Options {
  file: cli.File,
  replay: Bool,  // start the clock at the time of the snapshot, to look at an old one
}

Options is cli.Cli { file as "FILE" }

// How long the program has to finish after a signal such as SIGTERM.
const time_to_stop = 5s

// Takes over the terminal, runs the view until it ends, and then puts the terminal back.
fn run_on_screen(edit app: App, clock_offset: Duration) -> ui.Ending {
  (ending, received) = terminal.full_screen(time_to_stop, screen => with ScreenIo = screen.io() {
    ui.run(edit app, (edit draft, edit provider) => with ui.View = edit provider {
      if ui.every("clock", 1s) { draft.set_time(Clock.now() + clock_offset) }
      view.show(edit draft)
    })
  })

  // If a signal stopped the program, it exits by that signal once main has returned.
  if received is some(signal) { Signals.exit_with_signal(signal) }
  ending
}

fn main() -> u8 {
  options = cli.read<Options>("jobstart") catch e { return cli.report(e) }
  local = zone.local(system.time_zone()) catch e { return io.report(2, "jobstart: {e}") }
  bytes = io.read(options.file.path()) catch e { return io.report(1, "jobstart: {e}") }
  first = Snapshot.parse(bytes) catch e {
    return io.report(1, "jobstart: bad snapshot: {system.unquoted_line(e.message)}")
  }

  clock_offset = if options.replay { first.taken - Clock.now() } else { 0s }
  var app = App.new(Frozen.of(Outlook.of(first)), local)
  app.set_time(Clock.now() + clock_offset)
  ending = run_on_screen(edit app, clock_offset) catch e {
    return io.report(1, "jobstart: can't use the terminal: {e}")
  }

  match ending {
    :quit => 0
    :interrupted => 130  // as a shell reports Ctrl-C
  }
}
