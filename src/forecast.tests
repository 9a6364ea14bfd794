import ./clusters { Early, Generated, closes, cluster, follows, runs, waits, without_typical_times }

fn starts(snapshot: Snapshot, basis: Basis = :limits) -> List<Minute?> {
  Forecast.of(snapshot, basis).waiting.map(place => place?.start)
}

test "a short job fills a gap, and a longer one waits its turn" {
  queue = [waits("wide", 4, 100), waits("long", 2, 61), waits("short", 2, 60)]
  expect starts(cluster(4, [runs("r", [0, 1], 60)], queue)) == [60, 160, 0]
}

test "a job that wouldn't finish before maintenance waits until after it" {
  queue = [waits("long", 1, 61), waits("short", 1, 60)]
  expect starts(cluster(1, [], queue, [closes("power", [0], 60, 90)])) == [90, 0]
}

test "a job that's larger than the cluster never starts, and holds nobody up" {
  expect starts(cluster(2, [], [waits("huge", 3, 10), waits("next", 2, 10)])) == [none, 0]
}

test "a running job is stopped by maintenance on any of its machines" {
  snapshot = cluster(2, [runs("r", [0, 1], 100)], [waits("w", 1, 5)], [closes("m", [1], 40, 50)])
  expect Forecast.of(snapshot, :limits).running[0].end == 40 and starts(snapshot) == [40]
}

test "a job that has outlasted its typical time or its limit still has its machines" {
  snapshot = cluster(1, [runs("r", [0], 100, typical: 30)], [waits("w", 1, 5)])
  expect starts(Snapshot { ..snapshot, start: 29 }, :typical) == [30]
  expect starts(Snapshot { ..snapshot, start: 30 }, :typical) == [100]
  expect starts(Snapshot { ..snapshot, start: 500 }, each(Basis.all)) == [501]
}

test "a job that's typically short still needs room for its limit" {
  queue = [waits("a", 1, 100, typical: 10), waits("b", 1, 100)]
  snapshot = cluster(1, [], queue, [closes("m", [0], 60, 90)])
  expect starts(snapshot, :typical) == [90, 100]
  expect starts(snapshot, :limits) == [90, 190]
}

// The plain version is a grid with a cell for each machine and minute. It accepts the forecast's
// choice among the free machines, and works everything else out for itself.
const grid_minutes = 200

type Grid { taken: List<List<Bool>> }

fn Grid.is_clear(self, machine: Size, start: Int, end: Int) -> Bool {
  not @taken[machine][start..end].has(true)
}

fn Grid.fill(edit self, machines: [Size], start: Int, end: Int) {
  for machine in machines {
    for minute in start..end { @taken[machine][minute] = true }
  }
}

fn Grid.first_start(self, from: Int, machines: Int, limit: Int) -> Int? {
  for start in from..grid_minutes - limit {
    if @taken.count(row => not row[start..start + limit].has(true)) >= machines { return start }
  }

  none
}

test "the forecast agrees with a grid that's filled minute by minute" (
  generated: Generated,
  basis: Basis,
) {
  snapshot = generated.snapshot()
  forecast = Forecast.of(snapshot, basis)
  var grid = Grid { taken: List.filled(snapshot.machine_count, List.filled(grid_minutes, false)) }
  for window in snapshot.maintenance {
    grid.fill(window.slot.machines.list(), window.slot.start, window.slot.end)
  }

  var ends = Map<Text, Minute>()
  for index, job in snapshot.running {
    var end = max(job.limit, snapshot.start + 1)
    if basis is :typical and job.typical is some(usual) and snapshot.start < usual < end {
      end = usual
    }

    for minute in reverse snapshot.start + 1..end {
      is_stopped = job.machines.list().any(machine => {
        grid.is_clear(machine, minute - 1, minute)
          and not grid.is_clear(machine, minute, minute + 1)
      })

      if is_stopped { end = minute }
    }

    stay = forecast.running[index]
    expect stay.end == end
    for minute in 0..grid_minutes {
      held = stay.slots.filter(slot => slot.start <= minute < slot.end)
      machines = held.flat_map(slot => slot.machines.list()).sorted()
      expect machines == job.machines.list().filter(machine => {
        snapshot.start <= minute < end and grid.is_clear(machine, minute, minute + 1)
      })
    }

    grid.fill(job.machines.list(), snapshot.start, end)
    ends[job.label.id] = stay.end
  }

  var held_ids = List<Text>(), stranded_ids = List<Text>()
  for index, job in snapshot.waiting {
    limit = job.request.limit
    is_held = job.is_held or held_ids.any(id => follows(job, id))
    expect (forecast.ready[index] is :held) == is_held
    if is_held { held_ids.push(job.label.id) }
    is_stranded = stranded_ids.any(id => follows(job, id))
    if forecast.waiting[index] is none { stranded_ids.push(job.label.id) }
    if is_held or is_stranded {
      expect forecast.waiting[index] is none
      continue
    }

    var ready = max(snapshot.start, job.not_before)
    for id, end in ends {
      if follows(job, id) { ready = max(ready, end) }
    }

    expect forecast.ready[index] == :at(ready)
    expect forecast.waiting[index]?.start == grid.first_start(ready, job.request.machines, limit)

    slot = forecast.waiting[index] else continue
    length = if basis is :typical and job.typical is some(usual) and usual < limit {
      usual
    } else {
      limit
    }

    expect slot.end - slot.start == length and slot.machines.list().size == job.request.machines
    expect slot.machines.list()
      .all(machine => grid.is_clear(machine, slot.start, slot.start + limit))
    grid.fill(slot.machines.list(), slot.start, slot.end)
    ends[job.label.id] = slot.end
  }
}

test "the jobs behind mine make no difference to my start" (generated: Generated, basis: Basis) {
  snapshot = generated.snapshot()
  all_starts = starts(snapshot, basis)
  for size in 0..snapshot.waiting.size {
    expect starts(Snapshot { ..snapshot, waiting: snapshot.waiting[..size] }, basis)
      == all_starts[..size]
  }
}

test "the room for a job gives it the same machines, and has the same gaps, as if it were last" (
  generated: Generated,
  basis: Basis,
) {
  snapshot = generated.snapshot()
  forecast = Forecast.of(snapshot, basis)
  for position, job in snapshot.waiting {
    room = forecast.room_for(position)
    found = room.earliest(job.request, forecast.ready[position].first_minute())
    expect found?.machines.list() == forecast.waiting[position]?.machines.list()

    left =
      Forecast.of(Snapshot { ..snapshot, waiting: snapshot.waiting[..position] }, basis).vacancy
    expect room.gaps(snapshot.machine_count) == left.gaps(snapshot.machine_count)
  }
}

test "the jobs that show held make no difference to any other job" (
  generated: Generated,
  basis: Basis,
) {
  snapshot = generated.snapshot()
  forecast = Forecast.of(snapshot, basis)
  var others = List<WaitingJob>(), places = List<Slot?>()
  for position, job in snapshot.waiting {
    if forecast.ready[position] is :held { continue }
    others.push(job)
    places.push(forecast.waiting[position])
  }

  expect Forecast.of(Snapshot { ..snapshot, waiting: others }, basis).waiting == places
}

test "typical run times make no difference to the forecast by limits" (generated: Generated) {
  snapshot = generated.snapshot()
  expect starts(snapshot) == starts(without_typical_times(snapshot))
}

test "splitting a closure into windows that touch or overlap changes no job's end or start" (
  generated: Generated,
  basis: Basis,
  cut: Early,
  overlap: Early,
) {
  whole = generated.snapshot()
  var split = Snapshot { ..whole, maintenance: [] }
  for window in whole.maintenance {
    Slot { start, end, machines } = window.slot
    middle = start + cut % (end - start)
    split.maintenance.push(closes("rest", machines.list(), middle, end))
    split.maintenance.push(closes("first", machines.list(), start, min(middle + overlap % 3, end)))
  }

  (before, after) = (Forecast.of(whole, basis), Forecast.of(split, basis))
  expect after.waiting == before.waiting
  for index, stay in after.running {
    own = before.running[index]
    expect stay.end == own.end and stay.slots == own.slots
    expect (stay.stopped_by is none) == (own.stopped_by is none)
  }
}
