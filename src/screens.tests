// Runs the view with no terminal.
import zone { Zone }
import extra/term_ui as ui
import extra/tui { Frame }
import ./app { App }
import ./outlook { Outlook }
import ./snapshot { Snapshot }
import ./view

const aurora_json: [u8] = embed "../examples/aurora.json"

pub const down = "\x1b[B"

pub fn aurora() -> Snapshot { Snapshot.parse(aurora_json) }

// Reads a snapshot that has these fields, and in which "now" is Friday at 09:00.
pub fn on_friday(fields: Str) -> Snapshot {
  Snapshot.parse(`{"taken": "2027-01-08T08:59:01Z", ` + fields + "}")
}

pub fn app_for(take snapshot: Snapshot) -> App {
  App.new(Frozen.of(Outlook.of(snapshot)), Zone.new_utc())
}

pub fn render(edit session: ui.Session, edit app: App) -> Frame {
  session.render((edit provider) => with ui.View = edit provider { view.show(edit app) })
}

// Returns the text on the screen after these keys are typed.
pub fn screen_after(take app: App, keys: Str, size: (Int, Int) = (80, 24)) -> Text {
  var session = ui.Session.new(size)
  session.send_keys(keys)
  render(edit session, edit app).text()
}

// Returns the first line that begins this way, with single spaces between its words.
pub fn line_from(screen: Str, beginning: Str) -> Text? {
  screen.lines()
    .map(line => line.words().list().join(" "))
    .first_where(line => line.starts_with(beginning))
}
