// Plays the queue forward. Each job in turn gets the first room that the jobs ahead of it have
// left once it's ready, and keeps it. So a job passes others only by using a gap that none of them
// could.
part ahead, following, independence, running, steps, terms, trials

import bitset { BitSet }
import sorted
import ./advice { Advice }
import ./booking { Request, Slot, all_take_time, any_covers, never_double_book }
import ./counting { size_of }
import ./minutes { Minute, Minutes, end_of_time }
import ./pipelines { Group }
import ./readiness { GroupEnds, Readiness }
import ./snapshot { Maintenance, RunningJob, Snapshot, WaitingJob, are_apart }
import ./vacancy { Vacancy }

// How long a forecast supposes that jobs run for.
pub type Basis = limits | typical

// A running job keeps its machines until `end`. Its slots last until then, and leave out each
// machine for as long as that's in maintenance. If it would otherwise end later,
// `stopped_by` is the position of the maintenance that stops it.
pub data Stay { end: Minute, stopped_by: Size?, slots: List<Slot> }

// `running` and `waiting` have an item for each of the snapshot's jobs, in its order. A waiting job
// that can never start has no slot. `ready` says when each could start if there were room.
pub type Forecast {
  pub readonly running: List<Stay>,
  pub readonly waiting: List<Slot?>,
  pub readonly ready: List<Readiness>,
  pub readonly vacancy: Vacancy,
}
  claim @ready.size == @waiting.size
  claim every i, place in @waiting { place is none or @ready[i] is :at(_) }
  claim never_double_book(@waiting)
  claim all_take_time(@waiting)
  claim every machine: Int, minute: Int {
    not (any_covers(@waiting, machine, minute) and @vacancy.is_free(machine, minute))
  }

pub fn Forecast.of(snapshot: Snapshot, basis: Basis) -> Forecast {
  // A SortedMap panics at 2^48 entries. Memory would run out long before, but nothing limits the
  // jobs and the windows, so a proof can't rule out that many openings.
  claim never panics except [sorted.SortedMap.count_one_more]
  claim terminates

  // No machine has two jobs at once, and one that doesn't exist has none.
  claim every machine: Int, minute: Int {
    result.jobs_on(machine, minute) <= Int(0 <= machine < snapshot.machine_count)
  }

  // No job is on a machine during its maintenance.
  claim every window in snapshot.maintenance, machine: Int, minute: Int {
    if window.slot.covers(machine, minute) { result.jobs_on(machine, minute) == 0 }
  }

  // A machine is free just when it's in service and no job has it.
  claim every machine: Int, minute: Int {
    result.vacancy.is_free(machine, minute)
      == (is_in_service(snapshot, machine, minute) and result.jobs_on(machine, minute) == 0)
  }

  claim result.running.size == snapshot.running.size
    and result.waiting.size == snapshot.waiting.size
  claim every position, job in snapshot.waiting { is_served(job, result.waiting[position], basis) }

  claim every position, job in snapshot.waiting {
    result.ahead_of(snapshot, position).readiness_is(job, result.ready[position])
  }

  // Once it's ready, each job starts as soon as the jobs ahead of it leave it room.
  claim every position, job in snapshot.waiting {
    result.ahead_of(snapshot, position)
      .first_room_is(job.request, result.ready[position], result.waiting[position])
  }

  claim every index, job in snapshot.running {
    is_right_end(snapshot, job, basis, result.running[index].end)
  }

  claim every index, job in snapshot.running {
    is_right_stop(snapshot, job, basis, result.running[index].end, result.running[index].stopped_by)
  }

  // Reading a snapshot makes sure of the condition.
  claim if are_apart(snapshot.running) {
    every index, job in snapshot.running { result.running[index].is_on_machines_of(job, snapshot) }
  }

  // A machine that's in use isn't given away before the job on it ends.
  claim result.spares(snapshot.running)

  // The lemmas that compare two forecasts start from this.
  claim played(snapshot, snapshot.waiting, result.ready, basis) is some(same)
    and identical(same, result)

  var forecast = Forecast.of_running(snapshot, basis)
  var ends = forecast.running_ends(snapshot)
  for position, job in snapshot.waiting {
    invariant forecast.waiting.size == position
    invariant every i in 0..position { is_served(snapshot.waiting[i], forecast.waiting[i], basis) }
    invariant every machine: Int, minute: Int {
      forecast.capacity(machine, minute) == Int(is_in_service(snapshot, machine, minute))
    }

    invariant every machine: Int, minute: Int {
      forecast.vacancy.is_free(machine, minute)
        == forecast.ahead_of(snapshot, position).leaves(machine, minute)
    }

    // A job's readiness can be read from `ends`, without looking at the jobs that it follows.
    invariant forecast.ahead_of(snapshot, position).is_summed_up_by(ends)

    // A job's room depends only on what's ahead of it, which later jobs leave as it was.
    invariant every i, place in forecast.waiting {
      forecast.ahead_of(snapshot, i)
        .first_room_is(snapshot.waiting[i].request, forecast.ready[i], place)
    }

    invariant played(snapshot, snapshot.waiting[..position], forecast.ready, basis) is some(same)
      and identical(same, forecast)

    spec before = forecast
    proof latest_is_right(forecast.ahead_of(snapshot, position), ends, job)

    ready = ends.readiness_of(job, snapshot.start)
    forecast.add_waiting(job.request, run_time(basis, job.request.limit, job.typical), ready)
    forecast.add_end(snapshot, position, edit ends)

    prove before.ahead_of(snapshot, position)
      .first_room_is(job.request, ready, forecast.waiting[position])
    prove every i in 0..position + 1 {
      identical(forecast.ahead_of(snapshot, i), before.ahead_of(snapshot, i))
    }
  }

  forecast
}

// A scheduler can't know that a job will end early. So on either basis the job needs room for its
// whole limit, though it keeps the machines only for its run time.
fn Forecast.add_waiting(edit self, request: Request, length: Minutes, ready: Readiness) {
  require length <= request.limit

  // The jobs that are ahead of this one keep their times and their machines.
  claim @waiting.size == (old @waiting).size + 1 and @ready == old @ready + [ready]
  claim identical(@waiting[..@waiting.size - 1], old @waiting) and identical(@running, old @running)
  claim every machine: Int, minute: Int {
    @capacity(machine, minute) == (old self).capacity(machine, minute)
  }

  claim every machine: Int, minute: Int {
    if @gives_away(machine, minute) { (old self).gives_away(machine, minute) }
  }

  claim if @waiting[@waiting.size - 1] is some(slot) {
    size_of(slot.machines) == request.machines and slot.end == slot.start + length
  }

  @ready.push(ready)
  :at(from) = ready else return @waiting.push(none)
  room = @vacancy.earliest(request, from) else return @waiting.push(none)
  slot = Slot { ..room, end: room.start + length }
  @vacancy.reserve(slot)
  @waiting.push(slot)
}

pub fn run_time(basis: Basis, limit: Minutes, typical: Minutes?) -> Minutes {
  claim result <= limit
  claim if basis is :limits { result == limit }

  match basis {
    :limits => limit
    :typical => min(typical else limit, limit)
  }
}

fn Forecast.running_ends(self, snapshot: Snapshot) -> GroupEnds {
  proved require @running.size == snapshot.running.size
  claim @ahead_of(snapshot, 0).is_summed_up_by(result)

  var ends = GroupEnds.new()
  for index, job in snapshot.running {
    invariant Ahead {
      snapshot,
      running: @running[..index],
      waiting: [],
      ready: [],
    }.is_summed_up_by(ends)

    ends.add(job.groups, :at(@running[index].end))
  }

  ends
}

// Adds the end of the job at this position, which has just been placed.
fn Forecast.add_end(self, snapshot: Snapshot, position: Size, edit ends: GroupEnds) {
  proved require position < @waiting.size and position < snapshot.waiting.size
  proved require @ahead_of(snapshot, position).is_summed_up_by(ends)
  claim @ahead_of(snapshot, position + 1).is_summed_up_by(ends)

  ends.add(snapshot.waiting[position].groups, @end_of(position))
}

// Returns when a job that follows just this one would be ready.
pub fn Forecast.end_of(self, position: Size) -> Readiness {
  if @waiting[position] is some(slot) { return :at(slot.end) }
  if @ready[position] is :held { :held } else { :stranded }
}

// Returns the room that the job at this position found, which is all that the jobs ahead of it
// left.
pub fn Forecast.room_for(self, position: Size) -> Vacancy {
  claim every machine: Int, minute: Int {
    result.is_free(machine, minute)
      == (@vacancy.is_free(machine, minute) or any_covers(@waiting[position..], machine, minute))
  }

  @vacancy.without(@waiting[position..])
}
