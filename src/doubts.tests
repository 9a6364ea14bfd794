// What the screen and --print say when a start depends on a running job that may not end on time.
import ./app { App }
import ./clusters { Generated, follows }
import ./files { File, Running, Waiting, Window, friday }
import ./forecast { Basis }
import ./main { Printed, print_for }
import ./screens {
  ColumnsFrom80, RowsFrom24, app_for, down, line_from, news_of, rows_after, screen_after,
  short_reason, words_after, words_of,
}
import ./snapshot { Label, Maintenance }

// r has been running for 8 hours.
fn stuck(limit: Str) -> File {
  File {
    machines: 4,
    running: [Running { id: "r", on: "1-4", started: friday("01:00"), limit }],
    waiting: [Waiting { id: "w", machines: 4 }, Waiting { id: "x", machines: 4 }],
  }
}

fn screen_with_limit(limit: Str, keys: Str) -> Text {
  screen_after(app_for(stuck(limit).snapshot()), keys)
}

test "a job that's past its limit is overdue, and the starts behind it may slip" {
  (limit, past) = each(("2h", "6h"), ("7h59m", "1m"))
  screen = screen_with_limit(limit, each("", "t") + each("", down))
  expect screen.contains("1 running (1 overdue), 2 waiting")
  expect line_from(screen, "w 4") == "w 4 × 1h 09:01 09:01 r is overdue"
  expect line_from(screen, "x 4") == "x 4 × 1h 10:01 10:01 behind w"
  expect screen.contains("The start may slip: r is {past} past its limit.")
}

test "a job whose limit runs out at the first minute isn't overdue" {
  screen = screen_with_limit("8h", each("", "t") + each("", down))
  expect screen.contains("1 running, 2 waiting")
  expect line_from(screen, "w 4") == "w 4 × 1h 09:01 09:01 r is running"
  expect line_from(screen, "x 4") == "x 4 × 1h 10:01 10:01 behind w"
  expect not screen.contains("overdue") and not screen.contains("slip")
}

// Returns what should be said of this running job, if its end is in doubt: its reason, and why a
// start may slip. The generated jobs all started at minute 0.
fn expected_doubt(app: App, index: Size) -> (Text, Text)? {
  snapshot = app.snapshot()
  job = snapshot.running[index]
  id = job.label.id
  if job.limit < snapshot.start {
    return ("{id} is overdue", "{id} is {snapshot.start - job.limit}m past its limit.")
  }

  end = app.forecast().running[index].end
  if end == Forecast.of(Snapshot { ..snapshot, maintenance: [] }, app.basis).running[index].end {
    return none
  }

  window = snapshot.maintenance.first_where(window => job.machines.list().any(machine => {
    closes_at(window, machine, end)
      and not snapshot.maintenance.any(other => closes_at(other, machine, end - 1))
  })) else panic("only maintenance stops a job")

  ("{id} will be stopped", "{id} will be stopped by maintenance ({window.name}).")
}

fn closes_at(window: Maintenance, machine: Size, minute: Int) -> Bool {
  window.slot.start <= minute < window.slot.end and window.slot.machines.has(machine)
}

// Returns the doubts about the running jobs that end just as this job starts, and that it follows
// or gets a machine from.
fn direct_doubts(app: App, position: Size) -> List<(Text, Text)> {
  var doubts = List<(Text, Text)>()
  mine = app.forecast().waiting[position] else return doubts
  for index, job in app.snapshot().running {
    if app.forecast().running[index].end == mine.start
        and (job.machines.has_any(mine.machines)
          or follows(app.snapshot().waiting[position], job.label.id))
        and expected_doubt(app, index) is some(doubt) {
      doubts.push(doubt)
    }
  }

  doubts
}

// Returns those, and the same for every job that it's behind or after, however long the chain.
fn all_doubts(app: App, position: Size) -> List<(Text, Text)> {
  var doubts = direct_doubts(app, position)
  mine = app.forecast().waiting[position] else return doubts
  for ahead, place in app.forecast().waiting[..position] {
    is_followed = follows(app.snapshot().waiting[position], app.snapshot().waiting[ahead].label.id)
    if place is some(slot)
        and slot.end == mine.start
        and (is_followed or slot.machines.has_any(mine.machines)) {
      doubts.append(all_doubts(app, ahead))
    }
  }

  doubts
}

test "I'm told that my start may slip, and why, just when my wait goes back to a doubtful job" (
  generated: Generated,
  basis: Basis,
) {
  var app = app_for(generated.snapshot(), basis)
  overdue = app.snapshot().running.count(job => job.limit < app.snapshot().start)
  for position in 0..app.snapshot().waiting.size {
    app.select(position)
    screen = screen_after(app, "")
    expect screen.contains(
      if overdue > 0 { "running ({overdue} overdue), 9" } else { "running, 9" }
    )

    doubts = all_doubts(app, position)
    expect screen.contains("start may slip") == not doubts.is_empty()
    said = doubts.first_where(doubt => screen.contains("The start may slip: {doubt.1}"))
    expect doubts.is_empty() or said is not none

    // Of the reasons that are about room, only maintenance comes before a doubtful job. If the
    // reason names a doubtful job, the warning names the same one.
    why = short_reason(app, position)
    if why.strip_prefix("after ") is some(id) {
      if doubts.any(doubt => doubt.0.starts_with("{id} ")) {
        expect said is some(doubt) and doubt.0.starts_with("{id} ")
      }
    } else if not direct_doubts(app, position).is_empty()
        and why != "maintenance"
        and why != "deferred" {
      expect said?.0 == why
    } else {
      expect not doubts.any(doubt => doubt.0 == why)
    }
  }
}

fn Label.lengthen(edit self, more: Str) {
  @id.add(more)
  @user.add(more)
  @name.add(more)
}

test "no name, warning or trial puts it out of sight that my start may slip" (
  generated: Generated,
  word: Text,
  repeats: u8,
  size: (ColumnsFrom80, RowsFrom24),
) {
  long = "{word}x".repeat(repeats)
  var snapshot = generated.snapshot()
  snapshot.cluster = long
  for edit job in snapshot.running { job.label.lengthen(long) }
  for edit job in snapshot.waiting { job.label.lengthen(long) }
  for edit window in snapshot.maintenance { window.name.add(long) }

  var app = app_for(snapshot)
  app.receive(:problem(long))
  for position in 0..snapshot.waiting.size {
    if all_doubts(app, position).is_empty() { continue }
    app.select(position)
    for keys in ["", "sf"] {
      expect words_of(screen_after(app, keys, size)).contains("start may slip")
    }
  }
}

test "a long id leaves room for the doubt about its job" {
  var file = stuck(limit: "2h")
  file.running[0].id = "nightly-".repeat(30) + "12345679_1"
  screen = screen_after(app_for(file.snapshot()), "")
  expect line_from(screen, "w 4") == "w 4 × 1h 09:01 09:01 …12345679_1 is overdue"
  expect screen.contains("12345679_1 is 6h past its")
}

fn followed() -> File {
  File {
    machines: 4,
    running: [Running { id: "r", on: "1", started: friday("01:00"), limit: "2h" }],
    waiting: [Waiting { id: "a", after: ["r"] }, Waiting { id: "b", after: ["a"] }],
  }
}

test "the steps after an overdue job may slip" {
  snapshot = followed().snapshot()
  expect rows_after(snapshot) == ["a 09:01 09:01 after r", "b 10:01 10:01 after a"]
  expect words_after(snapshot, each("", down))
    .contains("The start may slip: r is 6h past its limit.")
}

test "the steps after a job that will be stopped may slip, though they don't use its machine" {
  var file = followed()
  file.running[0].limit = "24h"
  file.maintenance = [
    Window { name: "fans", on: "1", start: friday("14:00"), end: friday("15:00") },
  ]
  snapshot = file.snapshot()
  expect rows_after(snapshot) == ["a 14:00 14:00 after r", "b 15:00 15:00 after a"]
  expect words_after(snapshot, each("", down))
    .contains("The start may slip: r will be stopped by maintenance (fans).")
}

test "the warning passes between two waiting jobs that share no machine" {
  var file = followed()
  file.maintenance = [Window { on: "1", start: friday("10:01"), end: friday("15:00") }]
  snapshot = file.snapshot()
  expect Forecast.of(snapshot, :limits).waiting.map(place => place?.machines.list()) == [[0], [1]]
  expect words_after(snapshot, down).contains("The start may slip: r is 6h past its limit.")
  expect words_after(snapshot, "{down}s").contains("Its own start may slip.")

  // The reason now names a healthy job that ends at the same minute as a.
  file.running.insert(0, Running { id: "p", on: "2", started: friday("08:01"), limit: "2h" })
  file.waiting[1].after.push("p")
  tied = file.snapshot()
  expect rows_after(tied)[1] == "b 10:01 10:01 after p"
  expect words_after(tied, down).contains("The start may slip: r is 6h past its limit.")
}

test "a job that follows an overdue one, but waits for something later, isn't warned" {
  var file = followed()
  file.waiting[0].not_before = friday("12:00")
  snapshot = file.snapshot()
  expect rows_after(snapshot) == ["a 12:00 12:00 deferred", "b 13:00 13:00 after a"]
  expect not words_after(snapshot, each("", down)).contains("slip")
}

test "of several overdue jobs, the warning names the one at the head of the chain" {
  (is_after_r2, why) = each((true, "r2 is 3h past its limit"), (false, "r1 is 6h past its limit"))
  file = File {
    machines: 2,
    running: [
      Running { id: "r1", on: "1", started: friday("01:00"), limit: "2h" },
      Running { id: "r2", on: "2", started: friday("01:00"), limit: "5h" },
    ],
    waiting: [
      Waiting { id: "a", user: "bo", machines: 2, after: if is_after_r2 { ["r2"] } else { [] } },
      Waiting { id: "b", user: "ann" },
    ],
  }

  expect print_for("ann", file) == Printed {
    output: "b | 1 × 1h | 10:01 | 10:01 | behind a\n",
    errors: "b: The start may slip: {why}.\n",
  }

  expect words_after(file.snapshot(), down).contains("The start may slip: {why}.")
}

fn deferred_until(time: Str) -> File {
  File {
    machines: 2,
    running: [Running { id: "r", on: "1-2", started: friday("08:00"), limit: "24h" }],
    waiting: [Waiting { id: "a", user: "ann", not_before: friday(time) }],
    maintenance: [Window { on: "1", start: friday("12:00"), end: friday("13:00") }],
  }
}

test "a deferred job is warned if it takes a machine just as that's taken from a stopped job" {
  warning = "The start may slip: r will be stopped by maintenance."
  expect print_for("ann", deferred_until("12:00"))
    == Printed { output: "a | 1 × 1h | 12:00 | 12:00 | deferred\n", errors: "a: {warning}\n" }
  expect words_after(deferred_until("12:00").snapshot(), "")
    .contains("{warning} It is deferred until 12:00.")

  expect print_for("ann", deferred_until("12:01"))
    == Printed { output: "a | 1 × 1h | 12:01 | 12:01 | deferred\n" }
  expect not words_after(deferred_until("12:01").snapshot(), "").contains("slip")
}

test "each basis has its own warning, and --print gives just the one by limits" {
  file = File {
    machines: 2,
    running: [
      Running { id: "p", on: "1", started: friday("08:00"), limit: "24h", typical: "2h" },
      Running { id: "q", on: "2", started: friday("08:00"), limit: "24h" },
    ],
    waiting: [Waiting { id: "a", user: "ann", after: ["p", "q"] }],
    maintenance: [
      Window { name: "fans", on: "1", start: friday("14:00"), end: friday("15:00") },
      Window { name: "pump", on: "2", start: friday("12:00"), end: friday("13:00") },
    ],
  }

  by_limits = "The start may slip: p will be stopped by maintenance (fans)."
  expect print_for("ann", file)
    == Printed { output: "a | 1 × 1h | 14:00 | 12:00 | after p\n", errors: "a: {by_limits}\n" }
  expect words_after(file.snapshot(), "").contains(by_limits)

  by_typical = words_after(file.snapshot(), "t")
  expect by_typical.contains("14:00 12:00 after q")
  expect by_typical.contains("The start may slip: q will be stopped by maintenance (pump).")
}

test "a job that has no start isn't warned, though it follows an overdue job" {
  file = File {
    machines: 2,
    running: [Running { id: "r", on: "1", started: friday("01:00"), limit: "2h" }],
    waiting: [
      Waiting { id: "h", user: "ann", held: true, after: ["r"] },
      Waiting { id: "k", user: "ann", after: ["r", "h"] },
      Waiting { id: "big", user: "ann", machines: 3, after: ["r"] },
    ],
  }

  expected = """
    h | 1 × 1h | held | held | held
    k | 1 × 1h | held | held | after h
    big | 3 × 1h | never | never | too many machines
    """
  expect print_for("ann", file) == Printed { output: expected + "\n" }
  expect not words_after(file.snapshot(), down.repeat(each(0..3))).contains("slip")
  expect words_after(file.snapshot(), down.repeat(2))
    .contains("It is ready at 09:01, but asks for more machines than the 2 that exist.")
}

test "the warning keeps up with each new snapshot, selected job and basis" (
  generated: [Generated; 2],
  steps: [(Size?, Bool); 6],
) {
  var app = app_for(generated[0].snapshot())
  for index, (position, switches_basis) in steps {
    match position {
      some(chosen) => app.select(chosen % app.snapshot().waiting.size)
      none => app.receive(news_of(generated[index % 2].snapshot()))
    }

    if switches_basis { app.switch_basis() }

    screen = screen_after(app, "")
    doubts = all_doubts(app, app.selected)
    expect screen.contains("start may slip") == not doubts.is_empty()
    expect doubts.is_empty() or doubts.any(doubt => screen.contains("may slip: {doubt.1}"))
  }
}
