// Runs the view with no terminal.
import zone { Zone }
import extra/term_ui as ui
import extra/tui { Frame }
import ./app { App }
import ./files { aurora_json }
import ./outlook { Outlook }
import ./snapshot { Snapshot }
import ./view

pub const down = "\x1b[B"

pub fn aurora() -> Snapshot { Snapshot.parse(aurora_json) }

pub fn app_for(take snapshot: Snapshot) -> App {
  App.new(Frozen.of(Outlook.of(snapshot)), Zone.new_utc())
}

pub fn render(edit session: ui.Session, edit app: App) -> Frame {
  session.render((edit provider) => with ui.View = edit provider { view.show(edit app) })
}

// Returns the text on the screen after these keys are typed.
pub fn screen_after(take app: App, keys: Str, size: (Int, Int) = (80, 24)) -> Text {
  var session = ui.Session.new(size)
  session.send_keys(keys)
  render(edit session, edit app).text()
}

// Returns the first line that begins this way, with single spaces between its words.
pub fn line_from(screen: Str, beginning: Str) -> Text? {
  screen.lines()
    .map(line => line.words().list().join(" "))
    .first_where(line => line.starts_with(beginning))
}

// Returns the screen's words, so that it doesn't matter where an explanation is wrapped.
pub fn words_after(snapshot: Snapshot, keys: Str) -> Text {
  screen_after(app_for(snapshot), keys).words().list().join(" ")
}

// Returns each job's row in the queue, without its request. The screen is tall enough for them all.
pub fn rows_after(snapshot: Snapshot, keys: Str = "") -> List<Text> {
  screen_after(app_for(snapshot), keys, (80, 40)).lines().filter_map(line => {
    words = line.words().list()
    if words.get(2) == "×" and words[0] != "Trying" {
      (words[..1] + words[4..]).join(" ")
    } else {
      none
    }
  })
}

// Returns the offers on the screen, such as "4 → 11:00".
pub fn offers_after(snapshot: Snapshot, keys: Str) -> List<Text> {
  screen = screen_after(app_for(snapshot), keys)
  words = screen.words().list()
  var offers = List<Text>()
  for index, word in words {
    if word == "→" {
      offers.push(words[index - 1..index + 2].join(" ").trim_suffix(","))
    }
  }

  offers
}
