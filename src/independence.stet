// Proofs of what a forecast doesn't depend on. Nothing here is ever run.
part of forecast

// The jobs behind mine make no difference to when or where it starts, whatever they are.
pub proof fn jobs_behind_make_no_difference(
  first: Snapshot,
  second: Snapshot,
  basis: Basis,
  mine: Size,
) {
  require identical(second, Snapshot { ..first, waiting: second.waiting })
  require mine < first.waiting.size and mine < second.waiting.size
  require identical(first.waiting[..mine + 1], second.waiting[..mine + 1])
  claim identical(Forecast.of(first, basis).waiting[mine], Forecast.of(second, basis).waiting[mine])

  same_start(first, second, first.running, second.running, basis)
  same_play(first, second, first.waiting[..mine + 1], second.waiting[..mine + 1], basis)
  later_jobs_change_nothing(first, first.waiting, basis, mine)
  later_jobs_change_nothing(second, second.waiting, basis, mine)
}

// The typical run times make no difference to any part of the forecast by limits.
pub proof fn typical_times_make_no_difference(first: Snapshot, second: Snapshot) {
  require identical(second, Snapshot { ..first, running: second.running, waiting: second.waiting })
  require first.running.size == second.running.size and first.waiting.size == second.waiting.size
  require every i, job in first.running {
    identical(second.running[i], RunningJob { ..job, typical: second.running[i].typical })
  }

  require every i, job in first.waiting {
    identical(second.waiting[i], WaitingJob { ..job, typical: second.waiting[i].typical })
  }

  claim identical(Forecast.of(first, :limits), Forecast.of(second, :limits))

  same_start(first, second, first.running, second.running, :limits)
  same_play(first, second, first.waiting, second.waiting, :limits)
}

// It makes no difference to a running job's end, or to which machines are in service, how the
// closures are split into windows.
pub proof fn splitting_makes_no_difference(first: Snapshot, second: Snapshot, basis: Basis) {
  require identical(second, Snapshot { ..first, maintenance: second.maintenance })
  require every machine: Int, minute: Int {
    (any window in first.maintenance { window.slot.covers(machine, minute) })
      == any window in second.maintenance { window.slot.covers(machine, minute) }
  }

  claim every index in 0..first.running.size {
    Forecast.of(first, basis).running[index].end == Forecast.of(second, basis).running[index].end
  }

  claim every machine: Int, minute: Int {
    is_in_service(first, machine, minute) == is_in_service(second, machine, minute)
  }

  prove every job in first.running, minute: Int {
    maintenance_begins(first, job, minute) == maintenance_begins(second, job, minute)
  }
}

// These two are the forecast once some running jobs have been placed, and then some waiting ones.
// They're none if a step wouldn't return.
spec fn started(snapshot: Snapshot, jobs: [RunningJob], basis: Basis) -> Forecast? {
  claim if result is some(forecast) { forecast.waiting.is_empty() }

  job = jobs.last() else return without_jobs(snapshot)
  before = try started(snapshot, jobs[..jobs.size - 1], basis)
  closed = newly_closed(snapshot.maintenance, (try without_jobs(snapshot)).vacancy)
  (end, stopped_by) = running_end(snapshot, closed, job, basis)
  before.with_running(Slot { start: snapshot.start, end, machines: job.machines }, stopped_by)
}

spec fn played(snapshot: Snapshot, queue: [WaitingJob], basis: Basis) -> Forecast? {
  claim if result is some(forecast) {
    forecast.waiting.size == queue.size
      and started(snapshot, snapshot.running, basis) is some(start)
      and identical(forecast.running, start.running)
  }

  job = queue.last() else return started(snapshot, snapshot.running, basis)
  before = try played(snapshot, queue[..queue.size - 1], basis)
  ready = before.readiness_of(snapshot, queue[..queue.size - 1], job)
  before.with_waiting(job.request, run_time(basis, job.request.limit, job.typical), ready)
}

// When this job is ready, if it's just behind `ahead`.
spec fn Forecast.readiness_of(
  self,
  snapshot: Snapshot,
  ahead: [WaitingJob],
  job: WaitingJob,
) -> Readiness {
  require snapshot.running.size <= @running.size and ahead.size <= @waiting.size

  other = ahead.last() else return after_running(snapshot.start, snapshot.running, @running, job)
  before = @readiness_of(snapshot, ahead[..ahead.size - 1], job)
  end = @end_of(ahead.size - 1)
  if job.follows(other.groups) and end.rank() > before.rank() { end } else { before }
}

spec fn after_running(
  start: Minute,
  jobs: [RunningJob],
  stays: [Stay],
  job: WaitingJob,
) -> Readiness {
  require jobs.size <= stays.size

  other = jobs.last() else return if job.is_held { :held } else { :at(max(start, job.not_before)) }
  before = after_running(start, jobs[..jobs.size - 1], stays, job)
  end = stays[jobs.size - 1].end
  if job.follows(other.groups) and end > before.rank() { :at(end) } else { before }
}

fn without_jobs(snapshot: Snapshot) -> Forecast? {
  Forecast { running: [], waiting: [], ready: [], vacancy: in_service(snapshot) }
}

fn Forecast.with_running(self, slot: Slot, stopped_by: Size?) -> Forecast? {
  var next = copy self
  next.add_running(slot, stopped_by)
  next
}

fn Forecast.with_waiting(self, request: Request, length: Minutes, ready: Readiness) -> Forecast? {
  require length <= request.limit

  var next = copy self
  next.add_waiting(request, length, ready)
  next
}

proof fn later_jobs_change_nothing(
  snapshot: Snapshot,
  queue: [WaitingJob],
  basis: Basis,
  mine: Int,
) {
  require 0 <= mine < queue.size
  claim if played(snapshot, queue, basis) is some(all) {
    played(snapshot, queue[..mine + 1], basis) is some(front)
      and identical(all.waiting[mine], front.waiting[mine])
  }

  if mine + 1 < queue.size {
    later_jobs_change_nothing(snapshot, queue[..queue.size - 1], basis, mine)
  }
}

proof fn same_start(
  first: Snapshot,
  second: Snapshot,
  jobs: [RunningJob],
  others: [RunningJob],
  basis: Basis,
) {
  require identical(second, Snapshot { ..first, running: second.running, waiting: second.waiting })
  require jobs.size == others.size and every i, job in jobs {
    identical(job.machines, others[i].machines)
      and undisturbed_end(job, basis, first.start) == undisturbed_end(others[i], basis, first.start)
  }

  claim identical(started(first, jobs, basis), started(second, others, basis))

  if jobs.size > 0 {
    last = jobs.size - 1
    same_start(first, second, jobs[..last], others[..last], basis)
  }
}

proof fn same_play(
  first: Snapshot,
  second: Snapshot,
  jobs: [WaitingJob],
  others: [WaitingJob],
  basis: Basis,
) {
  require identical(started(first, first.running, basis), started(second, second.running, basis))
  require jobs.size == others.size and every i, job in jobs {
    job.request == others[i].request
      and supposed_length(job, basis) == supposed_length(others[i], basis)
  }

  claim identical(played(first, jobs, basis), played(second, others, basis))

  if jobs.size > 0 {
    same_play(first, second, jobs[..jobs.size - 1], others[..jobs.size - 1], basis)
  }
}
