import ./clusters { Generated, closes, cluster, follows, runs, waits }
import ./forecast { Basis }
import ./minutes { end_of_time }

fn reason(snapshot: Snapshot, forecast: Forecast, position: Size) -> Reason {
  var reasons = Reasons.of(snapshot, forecast)
  reasons.at(position)
}

test "each kind of wait has its reason" {
  queue = [
    waits("wide", 2, 10),
    waits("next", 2, 10),
    waits("short", 1, 60),
    waits("long", 1, 100),
    waits("huge", 3, 1),
    waits("endless", 1, end_of_time),
  ]
  snapshot = cluster(2, [runs("r", [0], 60)], queue, [closes("power", [0, 1], 100, 120)])
  forecast = Forecast.of(snapshot, :limits)
  var reasons = Reasons.of(snapshot, forecast)
  expect List.filled_by(6, position => reasons.at(position))
    == [:running(0), :ahead(0), :ready, :maintenance(0), :too_large, :out_of_time]
  expect reasons.head_of_chain(1) == Head { position: 0, reason: :running(0) }
  expect List.filled_by(6, position => reasons.jobs_passed(position)) == [0, 0, 2, 0, 0, 0]
}

// The four reasons that come before the others, in their order.
fn reason_apart_from_room(snapshot: Snapshot, forecast: Forecast, position: Size) -> Reason? {
  job = snapshot.waiting[position]
  if job.is_held { return :held }

  waiting = positions(snapshot.waiting.size).filter(i => follows(job, snapshot.waiting[i].label.id))
  unstarted = waiting.first_where(i => forecast.ready[i] is :held)
    else waiting.first_where(i => forecast.waiting[i] is none)
  if unstarted is some(index) { return :after(index) }

  start = try forecast.waiting[position]?.start
  running = positions(snapshot.running.size)
    .filter(i => follows(job, snapshot.running[i].label.id) and forecast.running[i].end == start)
  first =
    running.first_where(i => doubt_about(snapshot, forecast, i) is not none) else running.first()
  if first is some(index) { return :after_running(index) }
  if waiting.first_where(i => forecast.waiting[i]?.end == start) is some(index) {
    return :after(index)
  }

  if start == job.not_before and start > snapshot.start { :deferred(start) } else { none }
}

fn positions(size: Size) -> List<Size> { List.filled_by(size, position => Size(position)) }

test "a job never waits for one that's behind it, or that's on other machines" (
  generated: Generated,
  basis: Basis,
) {
  snapshot = generated.snapshot()
  forecast = Forecast.of(snapshot, basis)
  for position, place in forecast.waiting {
    why = reason(snapshot, forecast, position)
    if reason_apart_from_room(snapshot, forecast, position) is some(expected) {
      expect why == expected
      continue
    }

    expect (why is :too_large) == (place is none)
    expect (why is :ready) == (place?.start == snapshot.start)
    if why is :ahead(other) { expect other < position }

    slot = place else continue
    cause = match why {
      :maintenance(index) => snapshot.maintenance[index].slot
      :running(index) => forecast.running[index].slots.first_where(
        part => part.machines.has_any(slot.machines)
      ) else panic("that job never has those machines")
      :ahead(index) => forecast.waiting[index] else panic("that job never starts")
      :held | :after(_) | :after_running(_) | :deferred(_) => panic("it only waits for room")
      :ready | :too_large | :endless_maintenance(_) | :out_of_time => continue
    }

    expect cause.end == slot.start and cause.machines.count_shared(slot.machines) > 0
  }
}

fn last_reason(snapshot: Snapshot) -> Reason {
  reason(snapshot, Forecast.of(snapshot, :limits), snapshot.waiting.size - 1)
}

test "in a tie, maintenance comes first, then a running job, then a job ahead" {
  (running, windows) = ([runs("r", [0], 10)], [closes("m", [1], 0, 10)])
  expect last_reason(cluster(3, running, [waits("a", 1, 10), waits("b", 3, 1)], windows))
    == :maintenance(0)
  expect last_reason(cluster(2, running, [waits("a", 1, 10), waits("b", 2, 1)])) == :running(0)
}

test "a job doesn't pass one that starts at the same time" {
  snapshot = cluster(2, [], [waits("a", 1, 10), waits("b", 1, 10)])
  expect Reasons.of(snapshot, Forecast.of(snapshot, :limits)).jobs_passed(1) == 0
}

test "a job's reason, and the head of its chain, don't depend on what was asked before" (
  generated: Generated,
  basis: Basis,
  choices: [u8; 9],
) {
  snapshot = generated.snapshot()
  forecast = Forecast.of(snapshot, basis)
  var reasons = Reasons.of(snapshot, forecast)
  for choice in choices {
    position = choice % snapshot.waiting.size
    var head: Size = position
    while reason(snapshot, forecast, head) is :ahead(other) | :after(other) { head = other }
    expect reasons.head_of_chain(position)
      == Head { position: head, reason: reason(snapshot, forecast, head) }
    expect reasons.at(position) == reason(snapshot, forecast, position)
  }
}
