// Finding a job, and telling it from others whose ids are much like its own.
import extra/term_ui as ui
import ./clusters { cluster, waits }
import ./files { File, Waiting }
import ./screens { ColumnsFrom60, app_for, down, render, screen_after }

fn array_after(keys: Str) -> Text {
  waiting = ["a", "12345679_10", "12345679_11", "12345679_1"].map(id => Waiting { id })
  screen_after(app_for(File { machines: 1, waiting }.snapshot()), keys)
}

test "an id that's too long for its column loses its start" {
  rows = array_after("").lines().filter(line => line.contains("1 × 1h"))
  expect rows.map(row => row.words().first()) == ["a", "…5679_10", "…5679_11", "…45679_1"]
}

test "a whole id finds its own job, even if that's selected already" {
  keys = each("", down, down.repeat(3)) + each("/12345679_1\r", "/ 12345679_1 \r")
  expect array_after(keys).contains("12345679_1  start: 12:00")
  expect array_after("{keys}n").contains("12345679_10  start: 10:00")
}

test "part of an id finds the next job that has it" {
  expect array_after("/5679_1\r").contains("12345679_10  start: 10:00")
}

// With so few letters, ids often contain each other, or differ only in case.
table Letter | text: Str {
  lower      | "a"
  upper      | "A"
  digit      | "1"
  space      | " "
}

test "whatever else is waiting, and whatever is selected, a whole id finds its own job" (
  spellings: [(Letter, Letter?, Letter?); 6],
  selected: u8,
) {
  ids = Set.of(spellings.map(((a, b, c)) => "{a.text}{b?.text else ""}{c?.text else ""}")).keys()
  for position, id in ids {
    var app = app_for(cluster(1, [], ids.map(other => waits(other, 1, 10))))
    app.select(selected % ids.size)
    var session = ui.Session.new((80, 24))
    session.send_keys("/{id}\r")
    _ = render(edit session, edit app)
    expect app.selected == position and not app.search.is_open
  }
}

test "whatever comes first in an id, its row shows how it ends" (
  word: Text,
  repeats: u8,
  task: u8,
  columns: ColumnsFrom60,
) {
  id = "{word.repeat(repeats % 20)}x_{task}"
  screen = screen_after(app_for(cluster(1, [], [waits(id, 1, 10)])), "", (columns, 24))
  row = screen.lines().first_where(line => line.contains(" 1 × 10m ")) else panic("it has no row")
  expect row.contains("x_{task} ")
}

test "control characters and wide ones count toward an id's width" {
  id = each("\x18", "\t", "\n", "界").repeat(9) + "x_100"
  expect screen_after(app_for(cluster(1, [], [waits(id, 1, 10)])), "")
    .lines()
    .any(line => line.contains("x_100 ") and line.contains(" 1 × 10m "))
}
