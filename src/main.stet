// jobstart [--print USER] FILE
//
// Shows when a cluster's waiting jobs will start, from a snapshot of its queue.
import cli
import io
import screen_io { ScreenIo }
import system
import tasks
import terminal
import zone
import extra/term_ui as ui
import ./app { App }
import ./printout
import ./source { News, Source }
import ./view

// Forecasts when a cluster's waiting jobs will start, from the snapshot in FILE.
data Options {
  file: cli.File,
  replay: Bool,  // start the clock at the time of the snapshot, to look at an old one
  print: Text?,  // print this user's waiting jobs and exit, as in: jobstart --print ann now.json
}

Options is cli.Cli { file as "FILE", print as "--print USER" }

// How long the program has to finish after a signal such as SIGTERM.
const time_to_stop = 5s

// News waits here, on its way from the task that reads the file to the view.
shared port Inbox = Unread { post, collect }

type Unread { news: List<News> = [] }

fn Unread.post(edit self, take news: News) { @news.push(news) }

fn Unread.collect(edit self) -> List<News> { replace(edit @news, []) }

const tick = 250ms

fn run_view(edit app: App, clock_offset: Duration) -> ui.Ending {
  ui.run(edit app, (edit draft, edit provider) => with ui.View = edit provider {
    if ui.every("tick", tick) {
      for news in take Inbox.collect() { draft.receive(news) }
      draft.set_time(Clock.now() + clock_offset)
    }

    view.show(edit draft)
  })
}

fn watch(take source: Source) { source.watch(news => Inbox.post(news)) }

// Takes over the terminal, runs the view until it ends, and then puts the terminal back.
fn run_on_screen(edit app: App, source: Source, clock_offset: Duration) -> ui.Ending {
  (ending, received) = terminal.full_screen(time_to_stop, screen => {
    with ScreenIo = screen.io(), Inbox = Unread {} {
      tasks.cancel_when(() => run_view(edit app, clock_offset), () => watch(source))
    }
  })

  // If a signal stopped the program, it exits by that signal once main has returned.
  if received is some(signal) { Signals.exit_with_signal(signal) }
  ending
}

fn main() -> u8 {
  options = cli.read<Options>("jobstart") catch e { return cli.report(e) }
  local = zone.local(system.time_zone()) catch e { return io.report(2, "jobstart: {e}") }
  var source = Source.new(options.file.path())
  first = match source.poll() else panic("the first read is always news") {
    :outlook(outlook) => outlook
    :problem(message) => return io.report(1, "jobstart: {system.unquoted_line(message)}")
  }

  clock_offset = if options.replay { first.snapshot.taken - Clock.now() } else { 0s }
  var app = App.new(first, local)
  if options.print is some(user) {
    // With the offset, a replay would already have moved on a little, and "now" could become "due".
    app.set_time(if options.replay { app.snapshot().taken } else { Clock.now() })

    // These come first, since a reader such as `head` ends the program once it has enough lines.
    for warning in printout.warnings(app, user) { io.print_error(warning) }
    for line in printout.lines(app, user) { Console.print(line) }
    return 0
  }

  app.set_time(Clock.now() + clock_offset)
  ending = run_on_screen(edit app, source, clock_offset) catch e {
    return io.report(1, "jobstart: can't use the terminal: {e}")
  }

  match ending {
    :quit => 0
    :interrupted => 130  // as a shell reports Ctrl-C
  }
}
