// Finding a job, and telling it from others whose ids are much like its own.
import ./screens { app_for, down, on_friday, screen_after }

const array = `
  "machines": 1,
  "waiting": [{"id": "a", "machines": 1, "limit": "1h"},
              {"id": "12345679_10", "machines": 1, "limit": "1h"},
              {"id": "12345679_11", "machines": 1, "limit": "1h"},
              {"id": "12345679_1", "machines": 1, "limit": "1h"}]
  `

fn array_after(keys: Str) -> Text { screen_after(app_for(on_friday(array)), keys) }

test "an id that's too long for its column loses its start" {
  rows = array_after("").lines().filter(line => line.contains("1 × 1h"))
  expect rows.map(row => row.words().first()) == ["a", "…5679_10", "…5679_11", "…45679_1"]
}

test "a whole id finds its own job, even if that's selected already" {
  keys = each("", down, down.repeat(3)) + each("/12345679_1\r", "/ 12345679_1 \r")
  expect array_after(keys).contains("12345679_1  start: 12:00")
  expect array_after("{keys}n").contains("12345679_10  start: 10:00")
}

test "part of an id finds the next job that has it" {
  expect array_after("/5679_1\r").contains("12345679_10  start: 10:00")
}
