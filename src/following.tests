// Jobs that start only once others have ended.
import ./files { File, Running, Waiting, friday, pipeline }
import ./screens { down, offers_after, rows_after, words_after }

test "each step of a pipeline starts as the one before it ends, on each basis" {
  snapshot = pipeline().snapshot()
  expect rows_after(snapshot, each("", "t"))
    == ["sim 11:00 10:00 after prep", "plot 13:00 11:00 after sim", "all 13:30 11:30 behind plot"]
  expect offers_after(snapshot, each("", down)).is_empty()
  expect offers_after(snapshot, down.repeat(2)) == ["7 → 13:00", "6 → now"]
}

test "an explanation goes back through both kinds of link" {
  snapshot = pipeline().snapshot()
  expect words_after(snapshot, "").contains("It comes after running job prep.")
  expect words_after(snapshot, down.repeat(2))
    .contains("It is behind plot, in a chain led by sim, which comes after running job prep.")
}

test "a job that has to wait once it's ready is offered and tried only from then" {
  var file = pipeline()
  file.running.push(Running { id: "long", on: "3-6", started: friday("08:00"), limit: "7h" })
  file.waiting = [Waiting { id: "sim", machines: 6, limit: "2h", after: ["prep"] }]
  snapshot = file.snapshot()
  expect rows_after(snapshot) == ["sim 15:00 15:00 long is running"]
  expect words_after(snapshot, "")
    .contains("It is ready at 11:00, but waits for running job long to end.")
  expect words_after(snapshot, "t").contains("It is ready at 10:00, but")
  expect offers_after(snapshot, "") == ["4 → 11:00"]
  expect words_after(snapshot, "f").contains("Trying 4 × 2h. Start: 11:00,")
  expect words_after(snapshot, "ff").contains("Trying 2 × 2h. Start: 11:00,")
}

fn out_of_order() -> File {
  File {
    machines: 1,
    waiting: [
      Waiting { id: "c", after: ["b"] },
      Waiting { id: "a" },
      Waiting { id: "b" },
      Waiting { id: "d" },
    ],
  }
}

test "the table is in the queue's order" {
  expect rows_after(out_of_order().snapshot()) == [
    "a now now machines are free",
    "b 10:00 10:00 behind a",
    "c 11:00 11:00 after b",
    "d 12:00 12:00 behind c",
  ]
}

test "an entry that matches no job counts as finished" {
  var file = out_of_order()
  file.waiting[0].after = [each("gone", "gone_*")]
  expect rows_after(file.snapshot())[0] == "c now now machines are free"
}

fn array(second_limit: Str) -> File {
  File {
    machines: 4,
    running: [Running { id: "7_1", on: "1", started: friday("08:00"), limit: "4h" }],
    waiting: [
      Waiting { id: "7_2", limit: second_limit },
      Waiting { id: "70_1", limit: "5h" },
      Waiting { id: "sum", after: ["7_*"] },
    ],
  }
}

test "a job that follows an array waits for the last of it, and in a tie names a running job" {
  (limit, row) = each(
    ("1h", "sum 12:00 12:00 after 7_1"),
    ("3h", "sum 12:00 12:00 after 7_1"),
    ("4h", "sum 13:00 13:00 after 7_2"),
  )
  expect rows_after(array(limit).snapshot())
    == ["7_2 now now machines are free", "70_1 now now machines are free", row]
}

test "a job that's after its own array follows the others, and is still followed as one of it" {
  var file = array("1h")
  file.waiting[0].after = ["7_*"]
  expect rows_after(file.snapshot())
    == ["7_2 12:00 12:00 after 7_1", "70_1 now now fits a gap", "sum 13:00 13:00 after 7_2"]
}

test "the id of the job that's followed keeps its end" {
  long = "nightly-build-12345679_1"
  var file = out_of_order()
  file.waiting[0].after = [long]
  file.waiting[2].id = long
  expect rows_after(file.snapshot())[2] == "c 11:00 11:00 after …uild-12345679_1"
}
