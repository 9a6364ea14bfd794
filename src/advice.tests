import bitset { BitSet }
import ./clusters { Early, Generated, cluster, runs, waits }
import ./forecast { Basis }
import ./minutes { Minutes, end_of_time }

fn offer(machines: Int, limit: Minutes, start: Minute) -> Offer {
  Offer { request: Request { machines, limit }, start }
}

// The wide job starts at 60 and ends at 160. Two machines are idle until then, and a third from 20.
fn advice_at(now: Minute) -> Advice {
  running = [runs("r1", [0], 60), runs("r2", [1], 20)]
  snapshot = cluster(4, running, [waits("wide", 4, 100), waits("mine", 3, 50)])
  Advice.of(snapshot, Forecast.of(snapshot, :limits), 1, now)
}

test "a job is offered a shorter time, or fewer machines" {
  mine = Request { machines: 3, limit: 50 }
  expect advice_at(0).offers(mine, :time) == [offer(3, 40, 20)]
  expect advice_at(0).offers(mine, :machines) == [offer(2, 50, 0)]
}

test "no offer relies on time that has passed" {
  mine = Request { machines: 3, limit: 50 }
  expect advice_at(30).offers(mine, :time) == [offer(3, 30, 30)]
  expect advice_at(30).offers(mine, :machines).is_empty()
}

test "a cut that doesn't help by itself is a half" {
  mine = Request { machines: 3, limit: 70 }
  expect advice_at(0).next_cut(mine, :machines) == Request { machines: 2, limit: 70 }
  expect advice_at(0).next_cut(mine, :time) == Request { machines: 3, limit: 40 }
}

test "no smaller request is put on a machine that's in use" (generated: Generated, basis: Basis) {
  snapshot = generated.snapshot()
  forecast = Forecast.of(snapshot, basis)
  for position in 0..snapshot.waiting.size {
    advice = Advice.of(snapshot, forecast, position, snapshot.start)
    for gap in advice.gaps {
      slot = advice.slot_for(gap.request) else panic("a gap has room for its own request")
      for index, job in snapshot.running {
        if not slot.machines.has_any(job.machines) { continue }
        expect slot.start >= forecast.running[index].end and slot.start > snapshot.start
      }
    }
  }
}

// Makes the whole forecast again, with one job's request changed, and returns that job's start. If
// that's before `now`, it's too late for it, so each minute from `now` on is tried in turn.
fn start_if_changed(
  take snapshot: Snapshot,
  basis: Basis,
  position: Size,
  request: Request,
  now: Minute,
) -> Minute? {
  snapshot.waiting[position].request = request
  forecast = Forecast.of(snapshot, basis)
  var start = try forecast.waiting[position]?.start
  if start >= now { return start }

  in_the_way = snapshot.maintenance.map(window => window.slot)
    + forecast.running.flat_map(stay => stay.slots)
    + forecast.waiting[..position].filter_map(place => place)
  start = now
  while busy_during(in_the_way, start, request.limit) + request.machines > snapshot.machine_count {
    start += 1
  }

  start
}

fn busy_during(slots: [Slot], start: Minute, length: Minutes) -> Size {
  var busy = BitSet.new()
  for slot in slots {
    if slot.start < start + length and start < slot.end { busy.add_all(slot.machines) }
  }

  busy.count()
}

// This is tried at the snapshot's own minute, and then once the clock has moved on.
test "the offers are just what forecasting every smaller request would find" (
  generated: Generated,
  basis: Basis,
  cut: Cut,
  choice: u8,
  elapsed: Early,
) {
  snapshot = generated.snapshot()
  position = choice % snapshot.waiting.size
  asked = snapshot.waiting[position].request
  forecast = Forecast.of(snapshot, basis)
  for now in [snapshot.start, snapshot.start + 1 + elapsed] {
    advice = Advice.of(snapshot, forecast, position, now)
    var expected = List<Offer>()
    var best = start_if_changed(snapshot, basis, position, asked, now) else end_of_time
    for amount in reverse 1..if cut is :time { asked.limit } else { asked.machines } {
      request = if cut is :time {
        Request { ..asked, limit: amount }
      } else {
        Request { ..asked, machines: amount }
      }

      start = start_if_changed(snapshot, basis, position, request, now)
      expect advice.slot_for(request)?.start == start
      if start is some(minute) and minute < best {
        expected.push(Offer { request, start: minute })
        best = minute
      }
    }

    expect advice.offers(asked, cut) == expected
  }
}

test "an offer may take the machines of a job that's behind and due, since that hasn't been seen to start" {
  queue = [waits("wide", 2, 10), waits("mine", 1, 100), waits("behind", 1, 60)]
  snapshot = cluster(2, [runs("r", [0], 60)], queue)
  forecast = Forecast.of(snapshot, :limits)
  expect forecast.waiting.map(place => place?.start) == [60, 70, 0]
  expect Advice.of(snapshot, forecast, 1, 3).offers(queue[1].request, :time) == [offer(1, 57, 3)]
}
