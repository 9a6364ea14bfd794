// Jobs that get no start, whatever room there is.
import ./outlook { Outlook }
import ./screens { app_for, down, offers_after, on_friday, rows_after, words_after }

const pair = `
  "machines": 2,
  "waiting": [{"id": "h", "machines": 2, "limit": "1h", "held": true},
              {"id": "x", "machines": 2, "limit": "1h"}]
  `

test "a held job shows held, takes no machines and has nothing to try" {
  snapshot = on_friday(
    pair.replace(`"held"`, each(`"held"`, `"not_before": "2027-01-08T12:00:00Z", "held"`))
  )
  expect rows_after(snapshot, each("", "t")) == ["h held held held", "x now now machines are free"]
  expect words_after(snapshot, "").contains("h start: held (no typical run time) It is held.")
  expect offers_after(snapshot, "").is_empty()
  expect words_after(snapshot, each("s", "f")) == words_after(snapshot, "")
}

test "being held comes before asking for too much" {
  snapshot = on_friday(pair.replace(`"h", "machines": 2`, `"h", "machines": 3`))
  expect rows_after(snapshot)[0] == "h held held held" and offers_after(snapshot, "").is_empty()
}

test "a trial ends when its job is put on hold" {
  var app = app_for(on_friday(pair.replace(`"held": true`, `"not_before": "2027-01-08T12:00:00Z"`)))
  app.try_cut(:time)
  expect app.trial is not none
  app.receive(:outlook(Frozen.of(Outlook.of(on_friday(pair)))))
  expect app.trial is none and app.start() is none
}

const chain = `
  "machines": 2,
  "waiting": [{"id": "h", "machines": 2, "limit": "1h", "held": true},
              {"id": "k", "machines": 1, "limit": "1h", "after": ["h"]},
              {"id": "m", "machines": 1, "limit": "1h", "after": ["k"]},
              {"id": "x", "machines": 2, "limit": "1h"}]
  `

fn too_large() -> Text {
  chain.replace(`2, "limit": "1h", "held": true`, `3, "limit": "1h"`)
}

test "the jobs that follow a held one show held too" {
  expect rows_after(on_friday(chain)) == [
    "h held held held",
    "k held held after h",
    "m held held after k",
    "x now now machines are free",
  ]
  expect words_after(on_friday(chain), down.repeat(2)).contains(
    "m start: held (no typical run time) It comes after k, in a chain led by h, which is held."
  )
}

test "the jobs that follow one that never starts show never too" {
  expect rows_after(on_friday(too_large())) == [
    "h never never too many machines",
    "k never never after h",
    "m never never after k",
    "x now now machines are free",
  ]
  expect words_after(on_friday(too_large()), down)
    .contains("It comes after h, which asks for more machines")
}

test "a job that's left without a start has nothing to try" {
  snapshot = on_friday(each(copy chain, too_large()))
  selecting = down.repeat(each(1, 2))
  expect offers_after(snapshot, selecting).is_empty()
  expect words_after(snapshot, selecting + each("s", "f")) == words_after(snapshot, selecting)
}

test "a job that follows both kinds shows held, and names the first that does" {
  fields = too_large().replace(`["h"]`, `[], "held": true`).replace(`["k"]`, `["k", "h"]`)
  expect rows_after(on_friday(fields))[2] == "m held held after k"
}
