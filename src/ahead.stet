// What the claims ask of a waiting job's readiness and its start. Nothing here is ever run.
part of forecast

// All that a waiting job has to fit around: the maintenance, the running jobs and those ahead of
// it.
spec data Ahead {
  snapshot: Snapshot,
  running: List<Stay>,
  waiting: List<Slot?>,
  ready: List<Readiness>,
}

spec fn Forecast.ahead_of(self, snapshot: Snapshot, position: Int) -> Ahead {
  require 0 <= position <= @waiting.size

  Ahead { snapshot, running: @running, waiting: @waiting[..position], ready: @ready[..position] }
}

spec fn Ahead.leaves(self, machine: Int, minute: Int) -> Bool {
  is_in_service(@snapshot, machine, minute)
    and not (any stay in @running { stay.covers(machine, minute) })
    and not any_covers(@waiting, machine, minute)
}

spec fn Ahead.leaves_room(self, slot: Slot, length: Int) -> Bool {
  every machine: Int, minute: Int {
    if slot.machines.has(machine) and slot.start <= minute < slot.start + length {
      @leaves(machine, minute)
    }
  }
}

// There's room in `place` for the request's whole limit, and from `ready` on there's none sooner on
// any choice of machines. It's none only if there's never any room from then on.
spec fn Ahead.first_room_is(self, request: Request, ready: Readiness, place: Slot?) -> Bool {
  opaque
  :at(from) = ready else return place is none
  (place is none
      or (place is some(slot) and from <= slot.start and @leaves_room(slot, request.limit)))
    and every other: Slot {
      if other.suits(request) and from <= other.start and @leaves_room(other, request.limit) {
        place is some(slot) and slot.start <= other.start
      }
    }
}

spec fn Ahead.is_after_running(self, job: WaitingJob, index: Int) -> Bool {
  @snapshot.running.get(index) is some(other) and job.follows(other.groups)
}

spec fn Ahead.is_after_waiting(self, job: WaitingJob, index: Int) -> Bool {
  @snapshot.waiting.get(index) is some(other) and job.follows(other.groups)
}

// A job shows held if it's held, or follows one that shows held. Otherwise it's stranded if it
// follows one with no start, and else it's ready at the last of the times that it waits for.
spec fn Ahead.readiness_is(self, job: WaitingJob, ready: Readiness) -> Bool {
  opaque
  is_held = job.is_held or any i, other in @ready { @is_after_waiting(job, i) and other is :held }
  is_stranded = any i, place in @waiting { @is_after_waiting(job, i) and place is none }
  match ready {
    :held => is_held
    :stranded => not is_held and is_stranded
    :at(minute) => not is_held
      and not is_stranded
      and @waits_until(job, minute)
      and every other: Minute {
        if @waits_until(job, other) { other <= minute }
      }
  }
}

spec fn Ahead.waits_until(self, job: WaitingJob, minute: Minute) -> Bool {
  minute == @snapshot.start
    or minute == job.not_before
    or (any i, stay in @running { @is_after_running(job, i) and stay.end == minute })
    or any i, place in @waiting { @is_after_waiting(job, i) and place?.end == minute }
}

// `ends` has the last end of each group's jobs.
spec fn Ahead.is_summed_up_by(self, ends: GroupEnds) -> Bool {
  opaque
  @ready.size == @waiting.size
    and (every group: Group { ends.of(group) == :at(0) or @has_end(group, ends.of(group)) })
    and (every i, stay in @running, group: Group {
      if @runs_in(group, i) { stay.end <= ends.of(group).rank() }
    })
    and every i in 0..@waiting.size, group: Group {
      if @waits_in(group, i) { @end_of(i).rank() <= ends.of(group).rank() }
    }
}

spec fn Ahead.runs_in(self, group: Group, index: Int) -> Bool {
  @snapshot.running.get(index) is some(job) and job.groups.has(group)
}

spec fn Ahead.waits_in(self, group: Group, index: Int) -> Bool {
  @snapshot.waiting.get(index) is some(job) and job.groups.has(group)
}

spec fn Ahead.has_end(self, group: Group, end: Readiness) -> Bool {
  (any i, stay in @running { @runs_in(group, i) and end == :at(stay.end) })
    or any i in 0..@waiting.size { @waits_in(group, i) and end == @end_of(i) }
}

spec fn Ahead.end_of(self, index: Int) -> Readiness {
  if @ready.get(index) is some(:held) { return :held }
  if @waiting.get(index) is some(some(slot)) { :at(slot.end) } else { :stranded }
}

proof fn latest_is_right(ahead: Ahead, ends: GroupEnds, job: WaitingJob) {
  require ahead.is_summed_up_by(ends)
  claim ahead.readiness_is(job, ends.readiness_of(job, ahead.snapshot.start))
}
