// What the screen says when a start depends on a running job that may not end on time.
import ./app { App }
import ./clusters { Generated }
import ./details
import ./forecast { Basis, Forecast }
import ./screens { app_for, down, line_from, on_friday, screen_after }
import ./snapshot { Label, Maintenance, Snapshot }

// r has been running for 8 hours.
const stuck = `
  "machines": 4,
  "running": [{"id": "r", "on": "1-4", "started": "2027-01-08T01:00:00Z", "limit": "LIMIT"}],
  "waiting": [{"id": "w", "machines": 4, "limit": "1h"}, {"id": "x", "machines": 4, "limit": "1h"}]
  `

fn screen_with_limit(limit: Str, keys: Str) -> Text {
  screen_after(app_for(on_friday(stuck.replace("LIMIT", limit))), keys)
}

test "a job that's past its limit is overdue, and the starts behind it may slip" {
  (limit, past) = each(("2h", "6h"), ("7h59m", "1m"))
  screen = screen_with_limit(limit, each("", "t") + each("", down))
  expect screen.contains("1 running (1 overdue), 2 waiting")
  expect line_from(screen, "w 4") == "w 4 × 1h 09:01 09:01 r is overdue"
  expect line_from(screen, "x 4") == "x 4 × 1h 10:01 10:01 behind w"
  expect screen.contains("The start may slip: r is {past} past its limit.")
}

test "a job whose limit runs out at the first minute isn't overdue" {
  screen = screen_with_limit("8h", each("", "t") + each("", down))
  expect screen.contains("1 running, 2 waiting")
  expect line_from(screen, "w 4") == "w 4 × 1h 09:01 09:01 r is running"
  expect line_from(screen, "x 4") == "x 4 × 1h 10:01 10:01 behind w"
  expect not screen.contains("overdue") and not screen.contains("slip")
}

// Returns what should be said of this running job, if its end is in doubt: its reason, and why a
// start may slip. The generated jobs all started at minute 0.
fn doubt_about(app: App, index: Size) -> (Text, Text)? {
  snapshot = app.snapshot()
  job = snapshot.running[index]
  id = job.label.id
  if job.limit < snapshot.start {
    return ("{id} is overdue", "{id} is {snapshot.start - job.limit}m past its limit.")
  }

  end = app.forecast().running[index].end
  if end == Forecast.of(Snapshot { ..snapshot, maintenance: [] }, app.basis).running[index].end {
    return none
  }

  window = snapshot.maintenance.first_where(window => job.machines.list().any(machine => {
    closes_at(window, machine, end)
      and not snapshot.maintenance.any(other => closes_at(other, machine, end - 1))
  })) else panic("only maintenance stops a job")

  ("{id} will be stopped", "{id} will be stopped by maintenance ({window.name}).")
}

fn closes_at(window: Maintenance, machine: Size, minute: Int) -> Bool {
  window.slot.start <= minute < window.slot.end and window.slot.machines.has(machine)
}

// Returns the doubts about the running jobs that give up a machine to this job just as it starts.
fn direct_doubts(app: App, position: Size) -> List<(Text, Text)> {
  var doubts = List<(Text, Text)>()
  mine = app.forecast().waiting[position] else return doubts
  for index, job in app.snapshot().running {
    if app.forecast().running[index].end == mine.start
        and job.machines.has_any(mine.machines)
        and doubt_about(app, index) is some(doubt) {
      doubts.push(doubt)
    }
  }

  doubts
}

// Returns those, and the same for every job that it's behind, however long the chain.
fn all_doubts(app: App, position: Size) -> List<(Text, Text)> {
  var doubts = direct_doubts(app, position)
  mine = app.forecast().waiting[position] else return doubts
  for ahead, place in app.forecast().waiting[..position] {
    if place is some(slot) and slot.end == mine.start and slot.machines.has_any(mine.machines) {
      doubts.append(all_doubts(app, ahead))
    }
  }

  doubts
}

test "I'm told that my start may slip, and why, just when my wait goes back to a doubtful job" (
  generated: Generated,
  basis: Basis,
) {
  var app = app_for(generated.snapshot())
  if basis is :typical { app.switch_basis() }
  overdue = app.snapshot().running.count(job => job.limit < app.snapshot().start)
  for position in 0..app.snapshot().waiting.size {
    app.select(position)
    screen = screen_after(app, "")
    expect screen.contains(
      if overdue > 0 { "running ({overdue} overdue), 9" } else { "running, 9" }
    )

    doubts = all_doubts(app, position)
    expect screen.contains("start may slip") == not doubts.is_empty()
    said = doubts.first_where(doubt => screen.contains("The start may slip: {doubt.1}"))
    expect doubts.is_empty() or said is not none

    // Only maintenance comes before a doubtful job as the reason, and both name the same job.
    why = details.short_reason(app, position, 80)
    if not direct_doubts(app, position).is_empty() and why != "maintenance" {
      expect said?.0 == why
    } else {
      expect not doubts.any(doubt => doubt.0 == why)
    }
  }
}

type Columns = Int where 80 <= it <= 130
type Rows = Int where 24 <= it <= 50

fn Label.lengthen(edit self, more: Str) {
  @id.add(more)
  @user.add(more)
  @name.add(more)
}

test "no name, warning or trial puts it out of sight that my start may slip" (
  generated: Generated,
  word: Text,
  repeats: u8,
  size: (Columns, Rows),
) {
  long = "{word}x".repeat(repeats)
  var snapshot = generated.snapshot()
  snapshot.cluster = long
  for edit job in snapshot.running { job.label.lengthen(long) }
  for edit job in snapshot.waiting { job.label.lengthen(long) }
  for edit window in snapshot.maintenance { window.name.add(long) }

  var app = app_for(snapshot)
  app.receive(:problem(long))
  for position in 0..snapshot.waiting.size {
    if all_doubts(app, position).is_empty() { continue }
    app.select(position)
    for keys in ["", "sf"] {
      expect screen_after(app, keys, size).words().list().join(" ").contains("start may slip")
    }
  }
}

test "a long id leaves room for the doubt about its job" {
  id = "nightly-".repeat(30) + "12345679_1"
  snapshot = on_friday(stuck.replace("LIMIT", "2h").replace(`"r"`, "\"{id}\""))
  screen = screen_after(app_for(snapshot), "")
  expect line_from(screen, "w 4") == "w 4 × 1h 09:01 09:01 …12345679_1 is overdue"
  expect screen.contains("12345679_1 is 6h past its")
}
