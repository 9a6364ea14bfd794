// Jobs that may not start before some time.
import ./files { File, Waiting, Window, friday }
import ./screens { down, offers_after, rows_after, words_after }

fn night(not_before: Str = friday("12:00:01")) -> File {
  File {
    machines: 4,
    waiting: [
      Waiting { id: "night", machines: 4, limit: "2h", not_before },
      Waiting { id: "a", machines: 4, limit: "3h" },
      Waiting { id: "b", machines: 4, limit: "2m" },
    ],
  }
}

test "a deferred job starts at its not_before, and the jobs behind may fill the gap before it" {
  snapshot = night().snapshot()
  expect rows_after(snapshot)
    == ["night 12:01 12:01 deferred", "a now now fits a gap", "b 14:01 14:01 behind night"]
  expect offers_after(snapshot, "").is_empty()
  expect words_after(snapshot, "").contains("It is deferred until 12:01.")
  expect words_after(snapshot, "{down}{down}")
    .contains("It is behind night, which is deferred until 12:01.")
  expect words_after(snapshot, each("s", "f", "sfsf")).contains("Start: 12:01, no earlier.")
}

test "a deferred job that has to wait longer says why, and when it's ready" {
  closure = Window { start: friday("13:00"), end: friday("15:00") }
  snapshot = File { ..night(), maintenance: [closure] }.snapshot()
  expect rows_after(snapshot)
    == ["night 15:00 15:00 maintenance", "a now now fits a gap", "b 12:00 12:00 behind a"]
  expect offers_after(snapshot, "") == ["59m → 12:01"]
  expect words_after(snapshot, "")
    .contains("It is ready at 12:01, but can't fit in before maintenance.")
}

test "a not_before that has passed, or is the first minute, has no effect" {
  snapshot = night(friday(each("08:00", "09:00"))).snapshot()
  expect rows_after(snapshot)[0] == "night now now machines are free"
  expect words_after(snapshot, "").contains("It can start at once.")
}

test "a job that's deferred to the end of time is too far off" {
  snapshot = night("9999-12-31T23:59:59Z").snapshot()
  expect rows_after(snapshot)[0] == "night never never too far off"
  expect words_after(snapshot, "s").contains("Start: never.")
}
