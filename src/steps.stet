// The forecast as it is after each job has been placed, which the proofs that compare two forecasts
// go by. Nothing here is ever run.
//
// Every result here is optional, though no code here gives none. A recursive spec function can't
// suppose that a step returns, since that may run out of memory. But to a proof, an optional result
// is none whenever its call doesn't return. See `stet doc PROVE-MORE.grows`.
part of forecast

// The forecast once these running jobs have been placed.
spec fn started(snapshot: Snapshot, jobs: [RunningJob], basis: Basis) -> Forecast? {
  claim if result is some(forecast) { forecast.waiting.is_empty() }

  (empty, closed) = try without_jobs(snapshot)
  job = jobs.last() else return empty
  before = try started(snapshot, jobs[..jobs.size - 1], basis)
  (end, stopped_by) = running_end(snapshot, closed, job, basis)
  before.with_running(Slot { start: snapshot.start, end, machines: job.machines }, stopped_by)
}

// The forecast once all the running jobs have been placed, and then these waiting ones.
spec fn played(
  snapshot: Snapshot,
  queue: [WaitingJob],
  ready: [Readiness],
  basis: Basis,
) -> Forecast? {
  require ready.size == queue.size
  claim if result is some(forecast) {
    forecast.waiting.size == queue.size
      and started(snapshot, snapshot.running, basis) is some(start)
      and identical(forecast.running, start.running)
  }

  job = queue.last() else return started(snapshot, snapshot.running, basis)
  last = queue.size - 1
  before = try played(snapshot, queue[..last], ready[..last], basis)
  before.with_waiting(job.request, run_time(basis, job.request.limit, job.typical), ready[last])
}

// The forecast before any job is placed, and the machines that each window newly closes.
fn without_jobs(snapshot: Snapshot) -> (Forecast, List<BitSet>)? {
  vacancy = in_service(snapshot)
  closed = newly_closed(snapshot.maintenance, vacancy)
  (Forecast { running: [], waiting: [], ready: [], vacancy }, closed)
}

fn Forecast.with_running(self, slot: Slot, stopped_by: Size?) -> Forecast? {
  var next = copy self
  next.add_running(slot, stopped_by)
  next
}

fn Forecast.with_waiting(self, request: Request, length: Minutes, ready: Readiness) -> Forecast? {
  require length <= request.limit

  var next = copy self
  next.add_waiting(request, length, ready)
  next
}

// The forecast is what playing the whole queue gives, and each job is ready when it should be.
spec fn Forecast.is_played_from(self, snapshot: Snapshot, basis: Basis) -> Bool {
  @waiting.size == snapshot.waiting.size
    and @running.size == snapshot.running.size
    and played(snapshot, snapshot.waiting, @ready, basis) is some(same)
    and identical(same, self)
    and every i, job in snapshot.waiting { @ahead_of(snapshot, i).readiness_is(job, @ready[i]) }
}

// The forecast as it was once `count` waiting jobs had been placed.
spec fn Forecast.as_of(self, snapshot: Snapshot, basis: Basis, count: Int) -> Forecast? {
  require 0 <= count <= snapshot.waiting.size and count <= @ready.size

  played(snapshot, snapshot.waiting[..count], @ready[..count], basis)
}

proof fn later_jobs_change_nothing(
  snapshot: Snapshot,
  basis: Basis,
  forecast: Forecast,
  count: Int,
) {
  require forecast.is_played_from(snapshot, basis) and 0 <= count <= snapshot.waiting.size
  claim forecast.as_of(snapshot, basis, count) is some(front)
    and identical(front.waiting, forecast.waiting[..count])
  decreases snapshot.waiting.size - count

  if count < snapshot.waiting.size {
    later_jobs_change_nothing(snapshot, basis, forecast, count + 1)
  }
}
