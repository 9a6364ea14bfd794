// Runs the view with no terminal.
import zone { Zone }
import extra/term_ui as ui
import extra/tui { Frame }
import ./app { App }
import ./files { aurora_json }
import ./forecast { Basis }
import ./outlook { Outlook }
import ./phrases
import ./reasons { Reasons }
import ./snapshot { Snapshot }
import ./source { News }
import ./view

pub const down = "\x1b[B"

// Sizes of screen. Most rules about what's in sight hold from 60 by 20, and some from 80 by 24.
pub type Columns = Int where 20 <= it <= 130
pub type Rows = Int where 20 <= it <= 50
pub type ColumnsFrom60 = Columns where it >= 60
pub type ColumnsFrom80 = Columns where it >= 80
pub type RowsFrom24 = Rows where it >= 24

pub fn aurora() -> Snapshot { Snapshot.parse(aurora_json) }

pub fn app_for(take snapshot: Snapshot, basis: Basis = :limits) -> App {
  var app = App.new(Frozen.of(Outlook.of(snapshot)), Zone.new_utc())
  if basis != app.basis { app.switch_basis() }
  app
}

pub fn news_of(take snapshot: Snapshot) -> News { :outlook(Frozen.of(Outlook.of(snapshot))) }

pub fn render(edit session: ui.Session, edit app: App) -> Frame {
  session.render((edit provider) => with ui.View = edit provider { view.show(edit app) })
}

// Returns the text on the screen after these keys are typed.
pub fn screen_after(take app: App, keys: Str, size: (Int, Int) = (80, 24)) -> Text {
  var session = ui.Session.new(size)
  session.send_keys(keys)
  render(edit session, edit app).text()
}

// Puts single spaces between the words, so that it doesn't matter where a sentence is wrapped.
pub fn words_of(screen: Str) -> Text { screen.words().list().join(" ") }

// Returns the first line that begins this way, with single spaces between its words.
pub fn line_from(screen: Str, beginning: Str) -> Text? {
  screen.lines().map(line => words_of(line)).first_where(line => line.starts_with(beginning))
}

pub fn words_after(snapshot: Snapshot, keys: Str) -> Text {
  words_of(screen_after(app_for(snapshot), keys))
}

// Returns each job's row in the queue, without its request. The screen is tall enough for them all.
pub fn rows_after(snapshot: Snapshot, keys: Str = "") -> List<Text> {
  screen_after(app_for(snapshot), keys, (80, 40)).lines().filter_map(line => {
    words = line.words().list()
    if words.get(2) == "×" and words[0] != "Trying" {
      (words[..1] + words[4..]).join(" ")
    } else {
      none
    }
  })
}

// Returns what a job's row gives as its reason, with room for a long id.
pub fn short_reason(app: App, position: Size) -> Text {
  var reasons = Reasons.of(app.snapshot(), app.forecast())
  phrases.reason_text(edit reasons, position, columns: 80)
}

// Returns the offers on the screen, such as "4 → 11:00".
pub fn offers_after(snapshot: Snapshot, keys: Str) -> List<Text> {
  screen = screen_after(app_for(snapshot), keys)
  words = screen.words().list()
  var offers = List<Text>()
  for index, word in words {
    if word == "→" {
      offers.push(words[index - 1..index + 2].join(" ").trim_suffix(","))
    }
  }

  offers
}
