import ./clusters { Generated, closes, cluster, follows, runs, waits }
import ./minutes { end_of_time }
import ./screens { app_for, short_reason }

fn explained(app: App) -> Text {
  var reasons = Reasons.of(app.snapshot(), app.forecast())
  explanation(app, edit reasons)
}

test "a wait is explained back to its first cause" {
  queue = [
    waits("a", 2, 10),
    waits("b", 2, 10),
    waits("c", 2, 10),
    waits("d", 1, 5),
    waits("e", 1, 99),
    waits("f", 3, 1),
  ]
  var app = app_for(cluster(2, [runs("r", [0], 60)], queue, [closes("power", [0, 1], 100, 120)]))
  var said = List<(Text, Text)>()
  for position in 0..queue.size {
    app.select(position)
    said.push((short_reason(app, position), explained(app)))
  }

  expect said == [
    ("r is running", "It waits for running job r to end."),
    ("behind a", "It is behind a, which waits for running job r to end."),
    ("behind b", "It is behind b, in a chain led by a, which waits for running job r to end."),
    ("fits a gap", "It can start at once. It passes 3 jobs and delays none."),
    ("maintenance", "It can't fit in before maintenance (power)."),
    ("too many machines", "It asks for more machines than the 2 that exist."),
  ]
}

test "maintenance may have begun already" {
  app = app_for(cluster(1, [], [waits("a", 1, 10)], [closes("", [0], 0, 20)]))
  expect explained(app) == "It waits for maintenance to end."
}

test "a job that gets no start is told what's really in its way" (
  generated: Generated,
  is_endless: [Bool; 2],
  too_long: u8,
) {
  var snapshot = generated.snapshot(), dead = Set<Size>()
  snapshot.waiting[too_long % snapshot.waiting.size].request.limit = end_of_time
  for index in 0..snapshot.maintenance.size {
    if not is_endless[index] { continue }
    snapshot.maintenance[index].slot.end = end_of_time
    dead.extend(snapshot.maintenance[index].slot.machines.list())
  }

  left = snapshot.machine_count - dead.size
  count = if left == 1 { "1 machine is" } else { "{left} machines are" }
  var app = app_for(snapshot), unstarted = List<Text>()
  for position, job in snapshot.waiting {
    app.select(position)
    why = short_reason(app, position)
    if app.start() is not none {
      expect why != "too many machines" and why != "endless maintenance" and why != "too far off"
    } else if job.is_held {
      expect why == "held"
    } else if unstarted.any(id => follows(job, id)) {
      expect unstarted.any(id => follows(job, id) and why == "after {id}")
    } else if job.request.machines > snapshot.machine_count {
      expect why == "too many machines"
    } else if job.request.machines > left {
      expect why == "endless maintenance" and explained(app).ends_with(": {count} left.")
    } else {
      expect why == "too far off"
    }

    if app.start() is none { unstarted.push(job.label.id) }
  }
}
