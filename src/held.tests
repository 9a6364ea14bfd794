// Jobs that get no start, whatever room there is.
import ./outlook { Outlook }
import ./screens { app_for, offers_after, on_friday, rows_after, words_after }

const pair = `
  "machines": 2,
  "waiting": [{"id": "h", "machines": 2, "limit": "1h", "held": true},
              {"id": "x", "machines": 2, "limit": "1h"}]
  `

test "a held job shows held, takes no machines and has nothing to try" {
  snapshot = on_friday(
    pair.replace(`"held"`, each(`"held"`, `"not_before": "2027-01-08T12:00:00Z", "held"`))
  )
  expect rows_after(snapshot, each("", "t")) == ["h held held held", "x now now machines are free"]
  expect words_after(snapshot, "").contains("h start: held (no typical run time) It is held.")
  expect offers_after(snapshot, "").is_empty()
  expect words_after(snapshot, each("s", "f")) == words_after(snapshot, "")
}

test "being held comes before asking for too much" {
  snapshot = on_friday(pair.replace(`"h", "machines": 2`, `"h", "machines": 3`))
  expect rows_after(snapshot)[0] == "h held held held" and offers_after(snapshot, "").is_empty()
}

test "a trial ends when its job is put on hold" {
  var app = app_for(on_friday(pair.replace(`"held": true`, `"not_before": "2027-01-08T12:00:00Z"`)))
  app.try_cut(:time)
  expect app.trial is not none
  app.receive(:outlook(Frozen.of(Outlook.of(on_friday(pair)))))
  expect app.trial is none and app.start() is none
}
