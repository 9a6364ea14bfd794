// Jobs that get no start, whatever room there is.
import ./files { File, Waiting, friday }
import ./screens { app_for, down, news_of, offers_after, rows_after, words_after }

fn pair() -> File {
  File {
    machines: 2,
    waiting: [Waiting { id: "h", machines: 2, held: true }, Waiting { id: "x", machines: 2 }],
  }
}

test "a held job shows held, takes no machines and has nothing to try" {
  var file = pair()
  if each(false, true) { file.waiting[0].not_before = friday("12:00") }
  snapshot = file.snapshot()
  expect rows_after(snapshot, each("", "t")) == ["h held held held", "x now now machines are free"]
  expect words_after(snapshot, "").contains("h start: held (no typical run time) It is held.")
  expect offers_after(snapshot, "").is_empty()
  expect words_after(snapshot, each("s", "f")) == words_after(snapshot, "")
}

test "being held comes before asking for too much" {
  var file = pair()
  file.waiting[0].machines = 3
  snapshot = file.snapshot()
  expect rows_after(snapshot)[0] == "h held held held" and offers_after(snapshot, "").is_empty()
}

test "a trial ends when its job is put on hold" {
  var file = pair()
  file.waiting[0] = Waiting { id: "h", machines: 2, not_before: friday("12:00") }
  var app = app_for(file.snapshot())
  app.try_cut(:time)
  expect app.trial is not none
  app.receive(news_of(pair().snapshot()))
  expect app.trial is none and app.start() is none
}

fn chain() -> File {
  File {
    machines: 2,
    waiting: [
      Waiting { id: "h", machines: 2, held: true },
      Waiting { id: "k", after: ["h"] },
      Waiting { id: "m", after: ["k"] },
      Waiting { id: "x", machines: 2 },
    ],
  }
}

fn too_large() -> File {
  var file = chain()
  file.waiting[0] = Waiting { id: "h", machines: 3 }
  file
}

test "the jobs that follow a held one show held too" {
  expect rows_after(chain().snapshot()) == [
    "h held held held",
    "k held held after h",
    "m held held after k",
    "x now now machines are free",
  ]
  expect words_after(chain().snapshot(), down.repeat(2)).contains(
    "m start: held (no typical run time) It comes after k, in a chain led by h, which is held."
  )
}

test "the jobs that follow one that never starts show never too" {
  expect rows_after(too_large().snapshot()) == [
    "h never never too many machines",
    "k never never after h",
    "m never never after k",
    "x now now machines are free",
  ]
  expect words_after(too_large().snapshot(), down)
    .contains("It comes after h, which asks for more machines")
}

test "a job that's left without a start has nothing to try" {
  snapshot = each(chain(), too_large()).snapshot()
  selecting = down.repeat(each(1, 2))
  expect offers_after(snapshot, selecting).is_empty()
  expect words_after(snapshot, selecting + each("s", "f")) == words_after(snapshot, selecting)
}

test "a job that follows both kinds shows held, and names the first that does" {
  var file = too_large()
  file.waiting[1] = Waiting { id: "k", held: true }
  file.waiting[2].after = ["k", "h"]
  expect rows_after(file.snapshot())[2] == "m held held after k"
}
