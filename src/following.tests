// Jobs that start only once others have ended.
import ./screens { down, offers_after, on_friday, rows_after, words_after }
import ./snapshot { Snapshot }

const prep =
  `{"id": "prep", "on": "1-2", "started": "2027-01-08T08:00:00Z", "limit": "3h", "typical": "2h"}`

fn pipeline() -> Snapshot {
  on_friday(
    `
      "machines": 8,
      "running": [PREP],
      "waiting": [{"id": "sim", "machines": 4, "limit": "2h", "typical": "1h", "after": ["prep"]},
                  {"id": "plot", "machines": 1, "limit": "30m", "after": ["sim"]},
                  {"id": "all", "machines": 8, "limit": "1h"}]
      `.replace("PREP", prep)
  )
}

test "each step of a pipeline starts as the one before it ends, on each basis" {
  expect rows_after(pipeline(), each("", "t"))
    == ["sim 11:00 10:00 after prep", "plot 13:00 11:00 after sim", "all 13:30 11:30 behind plot"]
  expect offers_after(pipeline(), each("", down)).is_empty()
  expect offers_after(pipeline(), down.repeat(2)) == ["7 → 13:00", "6 → now"]
}

test "an explanation goes back through both kinds of link" {
  expect words_after(pipeline(), "").contains("It comes after running job prep.")
  expect words_after(pipeline(), down.repeat(2))
    .contains("It is behind plot, in a chain led by sim, which comes after running job prep.")
}

test "a job that has to wait once it's ready is offered and tried only from then" {
  snapshot = on_friday(
    `
      "machines": 8,
      "running": [PREP, {"id": "long", "on": "3-6", "started": "2027-01-08T08:00:00Z", "limit": "7h"}],
      "waiting": [{"id": "sim", "machines": 6, "limit": "2h", "after": ["prep"]}]
      `.replace("PREP", prep)
  )
  expect rows_after(snapshot) == ["sim 15:00 15:00 long is running"]
  expect words_after(snapshot, "")
    .contains("It is ready at 11:00, but waits for running job long to end.")
  expect words_after(snapshot, "t").contains("It is ready at 10:00, but")
  expect offers_after(snapshot, "") == ["4 → 11:00"]
  expect words_after(snapshot, "f").contains("Trying 4 × 2h. Start: 11:00,")
  expect words_after(snapshot, "ff").contains("Trying 2 × 2h. Start: 11:00,")
}

const out_of_order = `
  "machines": 1,
  "waiting": [{"id": "c", "machines": 1, "limit": "1h", "after": ["b"]},
              {"id": "a", "machines": 1, "limit": "1h"},
              {"id": "b", "machines": 1, "limit": "1h"},
              {"id": "d", "machines": 1, "limit": "1h"}]
  `

test "the table is in the queue's order" {
  expect rows_after(on_friday(out_of_order)) == [
    "a now now machines are free",
    "b 10:00 10:00 behind a",
    "c 11:00 11:00 after b",
    "d 12:00 12:00 behind c",
  ]
}

test "an entry that matches no job counts as finished" {
  fields = out_of_order.replace(`["b"]`, each(`["gone"]`, `["gone_*"]`))
  expect rows_after(on_friday(fields))[0] == "c now now machines are free"
}

fn array(second_limit: Str) -> Text {
  `
    "machines": 4,
    "running": [{"id": "7_1", "on": "1", "started": "2027-01-08T08:00:00Z", "limit": "4h"}],
    "waiting": [{"id": "7_2", "machines": 1, "limit": "LIMIT"},
                {"id": "70_1", "machines": 1, "limit": "5h"},
                {"id": "sum", "machines": 1, "limit": "1h", "after": ["7_*"]}]
    `.replace("LIMIT", second_limit)
}

test "a job that follows an array waits for the last of it, and in a tie names a running job" {
  (limit, row) = each(
    ("1h", "sum 12:00 12:00 after 7_1"),
    ("3h", "sum 12:00 12:00 after 7_1"),
    ("4h", "sum 13:00 13:00 after 7_2"),
  )
  expect rows_after(on_friday(array(limit)))
    == ["7_2 now now machines are free", "70_1 now now machines are free", row]
}

test "a job that's after its own array follows the others, and is still followed as one of it" {
  fields = array("1h").replace(`"7_2",`, `"7_2", "after": ["7_*"],`)
  expect rows_after(on_friday(fields))
    == ["7_2 12:00 12:00 after 7_1", "70_1 now now fits a gap", "sum 13:00 13:00 after 7_2"]
}

test "the id of the job that's followed keeps its end" {
  fields = out_of_order.replace(`"b"`, `"nightly-build-12345679_1"`)
  expect rows_after(on_friday(fields))[2] == "c 11:00 11:00 after …uild-12345679_1"
}
