// When a job is ready, and the proof that it never starts sooner. Nothing here is ever run.
part of forecast

// A job that gets a start isn't held, and doesn't start before its `not_before`, or until every
// running job and every job ahead that it follows has ended.
pub proof fn no_start_is_too_soon(snapshot: Snapshot, basis: Basis, mine: Size) {
  require mine < snapshot.waiting.size
  claim if Forecast.of(snapshot, basis) returns forecast and forecast.waiting[mine] is some(slot) {
    forecast.may_start(snapshot, mine, slot.start)
  }

  if Forecast.of(snapshot, basis) returns forecast and forecast.waiting[mine] is some(slot) {
    may_start_once_ready(snapshot, basis, forecast, mine, slot.start)
  }
}

// The same goes for any request that's tried for it.
pub proof fn no_trial_is_too_soon(
  snapshot: Snapshot,
  basis: Basis,
  mine: Size,
  now: Minute,
  request: Request,
) {
  require mine < snapshot.waiting.size
  claim if Forecast.of(snapshot, basis) returns forecast
      and Advice.of(snapshot, forecast, mine, now) returns advice
      and advice.slot_for(request) is some(slot) {
    forecast.may_start(snapshot, mine, slot.start)
  }

  if Forecast.of(snapshot, basis) returns forecast
      and Advice.of(snapshot, forecast, mine, now) returns advice
      and advice.slot_for(request) is some(slot) {
    prove every machine: Int {
      if slot.machines.has(machine) { advice.room.is_free(machine, slot.start) }
    }

    may_start_once_ready(snapshot, basis, forecast, mine, slot.start)
  }
}

spec fn Forecast.may_start(self, snapshot: Snapshot, mine: Size, start: Minute) -> Bool {
  job = snapshot.waiting[mine]
  not job.is_held
    and max(snapshot.start, job.not_before) <= start
    and (every i, other in snapshot.running {
      if job.follows(other.groups) { @running[i].end <= start }
    })
    and every i in 0..mine {
      if job.follows(snapshot.waiting[i].groups) { @waiting[i] is some(slot) and slot.end <= start }
    }
}

spec fn Ahead.is_after_running(self, job: WaitingJob, index: Int) -> Bool {
  @snapshot.running.get(index) is some(other) and job.follows(other.groups)
}

spec fn Ahead.is_after_waiting(self, job: WaitingJob, index: Int) -> Bool {
  @snapshot.waiting.get(index) is some(other) and job.follows(other.groups)
}

// A job shows held if it's held, or follows one that shows held. Otherwise it's stranded if it
// follows one with no start, and else it's ready at the last of the times that it waits for.
spec fn Ahead.readiness_is(self, job: WaitingJob, ready: Readiness) -> Bool {
  opaque
  is_held = job.is_held or any i, other in @ready { @is_after_waiting(job, i) and other is :held }
  is_stranded = any i, place in @waiting { @is_after_waiting(job, i) and place is none }
  match ready {
    :held => is_held
    :stranded => not is_held and is_stranded
    :at(minute) => not is_held
      and not is_stranded
      and @waits_until(job, minute)
      and every other: Minute {
        if @waits_until(job, other) { other <= minute }
      }
  }
}

spec fn Ahead.waits_until(self, job: WaitingJob, minute: Minute) -> Bool {
  minute == @snapshot.start
    or minute == job.not_before
    or (any i, stay in @running { @is_after_running(job, i) and stay.end == minute })
    or any i, place in @waiting { @is_after_waiting(job, i) and place?.end == minute }
}

// `ends` has the last end of each group's jobs.
spec fn Ahead.is_summed_up_by(self, ends: GroupEnds) -> Bool {
  opaque
  @ready.size == @waiting.size
    and (every group: Group { ends.of(group) == :at(0) or @has_end(group, ends.of(group)) })
    and (every i, stay in @running, group: Group {
      if @runs_in(group, i) { stay.end <= ends.of(group).rank() }
    })
    and every i in 0..@waiting.size, group: Group {
      if @waits_in(group, i) { @end_of(i).rank() <= ends.of(group).rank() }
    }
}

spec fn Ahead.runs_in(self, group: Group, index: Int) -> Bool {
  @snapshot.running.get(index) is some(job) and job.groups.has(group)
}

spec fn Ahead.waits_in(self, group: Group, index: Int) -> Bool {
  @snapshot.waiting.get(index) is some(job) and job.groups.has(group)
}

spec fn Ahead.has_end(self, group: Group, end: Readiness) -> Bool {
  (any i, stay in @running { @runs_in(group, i) and end == :at(stay.end) })
    or any i in 0..@waiting.size { @waits_in(group, i) and end == @end_of(i) }
}

spec fn Ahead.end_of(self, index: Int) -> Readiness {
  if @ready.get(index) is some(:held) { return :held }
  if @waiting.get(index) is some(some(slot)) { :at(slot.end) } else { :stranded }
}

proof fn may_start_once_ready(
  snapshot: Snapshot,
  basis: Basis,
  forecast: Forecast,
  mine: Size,
  start: Minute,
) {
  require forecast.is_played_from(snapshot, basis) and mine < snapshot.waiting.size
  require forecast.ready[mine] is :at(ready) and ready <= start
  claim forecast.may_start(snapshot, mine, start)

  (job, ahead) = (snapshot.waiting[mine], forecast.ahead_of(snapshot, mine))
  prove every i, other in snapshot.running {
    if job.follows(other.groups) { ahead.waits_until(job, forecast.running[i].end) }
  }

  prove every i in 0..mine {
    if job.follows(snapshot.waiting[i].groups) {
      ahead.waiting[i] is some(slot) and ahead.waits_until(job, slot.end)
    }
  }
}

proof fn latest_is_right(ahead: Ahead, ends: GroupEnds, job: WaitingJob) {
  require ahead.is_summed_up_by(ends)
  claim ahead.readiness_is(job, ends.readiness_of(job, ahead.snapshot.start))
}
