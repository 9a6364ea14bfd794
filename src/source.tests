import system { FakeDisk }
import ./clusters { cluster }
import ./files { File, Running, friday }
import ./screens { app_for, aurora, line_from, screen_after, words_of }

with Fs, Disk = FakeDisk.new()

fn good_file(machines: Int = 4) -> List<u8> { File { machines }.text().into_bytes() }

test "a file is news only when it has changed, or has come back" {
  run_as_written()
  var source = Source.new("now.json")
  Fs.files["now.json"] = good_file()
  expect source.poll() is some(:outlook(_))
  expect source.poll() is none

  Fs.files = Map()
  expect source.poll() is some(:problem(_))
  Fs.files["now.json"] = good_file()
  expect source.poll() is some(:outlook(_))

  Fs.files["now.json"] = copy good_file()[..20]
  expect source.poll() is some(:problem(_))
}

type Content = four_machines | five_machines | cut_short | empty | missing

// Returns the number of machines, if it's a good snapshot.
fn put_in_file(content: Content) -> Int? {
  match content {
    :four_machines => Fs.files["now.json"] = good_file()
    :five_machines => Fs.files["now.json"] = good_file(machines: 5)
    :cut_short => Fs.files["now.json"] = copy good_file()[..20]
    :empty => Fs.files["now.json"] = []
    :missing => Fs.files = Map()
  }

  if content is :four_machines { 4 } else if content is :five_machines { 5 } else { none }
}

test "whatever happens to the file, the last good snapshot is shown, with a warning if it's not the file's" (
  contents: List<Content>,
) {
  run_as_written()
  var source = Source.new("now.json"), app = app_for(cluster(1)), last_good = 1
  for content in contents.first_items(12) {
    machines = put_in_file(content)
    last_good = machines else last_good
    if source.poll() is some(news) { app.receive(news) }

    expect app.snapshot().machine_count == last_good
    expect screen_after(app, "").contains("Not updated") == (machines is none)
  }
}

test "a disk that fails doesn't leave an old snapshot or a warning behind once it works again" (
  contents: [Content; 3],
) {
  var source = Source.new("now.json"), app = app_for(cluster(1))
  simulate(
    () => for content in contents {
      machines = put_in_file(content)
      if source.poll() is some(news) { app.receive(news) }
      expect app.problem is not none or app.snapshot().machine_count == machines
    }
  )

  run_as_written()
  machines = put_in_file(contents[2])
  if source.poll() is some(news) { app.receive(news) }
  expect (if app.problem is none { app.snapshot().machine_count } else { none }) == machines
}

fn count_news(edit heard: Int) {
  var source = Source.new("now.json")
  source.watch(_ => heard += 1)
}

test "a change is seen within two seconds" {
  run_as_written()
  _ = put_in_file(:four_machines)
  var heard = 0
  _ = tasks.cancel_when_with(
    edit heard,
    () => tasks.sleep(2100ms),
    (edit lent) => count_news(edit lent),
  )
  expect heard == 1
}

// Returns the screen ten minutes after a good snapshot, once the file has become this.
fn screen_with_bad_file(file: File) -> Text {
  var app = app_for(aurora())
  app.receive(news_from(file.text()))
  app.set_time(aurora().taken + 10m)
  screen_after(app, "")
}

fn file_with_job_on(machines: [Text], limit: Str = "1h") -> File {
  job = Running { id: "r", on: machines.join(","), started: friday("08:00"), limit }
  File { machines: 500, running: [job] }
}

test "a bad file with a long list of machines leaves the queue on the screen" {
  screen = screen_with_bad_file(file_with_job_on(List.filled_by(24, i => "node{i.zero_pad(3)}")))
  expect screen.contains("Not updated") and screen.contains("Out of date")
  expect line_from(screen, "4110 amara") is not none
}

test "the screen says what's wrong with a long list of machines" {
  screen = screen_with_bad_file(file_with_job_on(List.filled_by(251, i => "{2 * i + 1}")))
  expect words_of(screen).contains(`501", which isn't a list within 1-500`)
}

test "the screen says what's wrong with a list or a length, however long that is" (
  good_items: u8,
  repeats: u8,
) {
  mistake = "?{"1 ".repeat(repeats)}"
  items = List.filled_by(good_items, i => "{i + 1}")
  (file, reason) = each(
    (file_with_job_on(items + [mistake]), "isn't a list within 1-500"),
    (file_with_job_on(["1"], limit: mistake), "where a length such as 1h30m belongs"),
  )
  screen = words_of(screen_with_bad_file(file))
  expect screen.contains(`"?`) and screen.contains(reason)
}
