// Plays the queue forward. Each job in turn gets the first room that the jobs ahead of it have
// left once it's ready, and keeps it. So a job passes others only by using a gap that none of them
// could.
part following, independence, trials

import bitset { BitSet }
import sorted
import ./advice { Advice }
import ./booking { Request, Slot, all_take_time, any_covers, never_double_book }
import ./counting { size_of }
import ./minutes { Minute, Minutes, end_of_time }
import ./pipelines { Group }
import ./readiness { GroupEnds, Readiness }
import ./snapshot { Maintenance, RunningJob, Snapshot, WaitingJob, are_apart }
import ./vacancy { Vacancy }

// How long a forecast supposes that jobs run for.
pub type Basis = limits | typical

pub fn run_time(basis: Basis, limit: Minutes, typical: Minutes?) -> Minutes {
  claim result <= limit
  claim if basis is :limits { result == limit }

  match basis {
    :limits => limit
    :typical => min(typical else limit, limit)
  }
}

// A running job keeps its machines until `end`. Its slots last until then, and leave out each
// machine for as long as that's in maintenance. If it would otherwise end later,
// `stopped_by` is the position of the maintenance that stops it.
pub data Stay { end: Minute, stopped_by: Size?, slots: List<Slot> }

spec fn Stay.covers(self, machine: Int, minute: Int) -> Bool {
  any slot in @slots { slot.covers(machine, minute) }
}

// `running` and `waiting` have an item for each of the snapshot's jobs, in its order. A waiting job
// that can never start has no slot. `ready` says when each could start if there were room.
pub type Forecast {
  pub readonly running: List<Stay>,
  pub readonly waiting: List<Slot?>,
  pub readonly ready: List<Readiness>,
  pub readonly vacancy: Vacancy,
}
  claim @ready.size == @waiting.size
  claim every i, place in @waiting { place is none or @ready[i] is :at(_) }
  claim never_double_book(@waiting)
  claim all_take_time(@waiting)
  claim every machine: Int, minute: Int {
    not (any_covers(@waiting, machine, minute) and @vacancy.is_free(machine, minute))
  }

// Returns when a job that follows just this one would be ready.
pub fn Forecast.end_of(self, position: Size) -> Readiness {
  if @waiting[position] is some(slot) { return :at(slot.end) }
  if @ready[position] is :held { :held } else { :stranded }
}

// How many jobs have this machine at this minute.
pub spec fn Forecast.jobs_on(self, machine: Int, minute: Int) -> Int {
  @running.count(stay => stay.covers(machine, minute)) + @waiting_on(machine, minute)
}

spec fn Forecast.waiting_on(self, machine: Int, minute: Int) -> Int {
  @waiting.count(place => place is some(slot) and slot.covers(machine, minute))
}

// The machine is given to a waiting job, or is free to be shown as a gap.
spec fn Forecast.gives_away(self, machine: Int, minute: Int) -> Bool {
  @waiting_on(machine, minute) > 0 or @vacancy.is_free(machine, minute)
}

// None of these running jobs' machines is given away before the job on it ends.
spec fn Forecast.spares(self, jobs: [RunningJob]) -> Bool {
  jobs.size <= @running.size and every index, job in jobs, machine: Int, minute: Int {
    if job.machines.has(machine) and minute < @running[index].end {
      not @gives_away(machine, minute)
    }
  }
}

// Each machine is free or has a job, so placing a job leaves this as it was.
spec fn Forecast.capacity(self, machine: Int, minute: Int) -> Int {
  @jobs_on(machine, minute) + Int(@vacancy.is_free(machine, minute))
}

pub spec fn is_in_service(snapshot: Snapshot, machine: Int, minute: Int) -> Bool {
  0 <= machine < snapshot.machine_count
    and snapshot.start <= minute < end_of_time
    and every window in snapshot.maintenance { not window.slot.covers(machine, minute) }
}

// A waiting job runs for as long as it asks, or for its typical time if that counts and is shorter.
spec fn supposed_length(job: WaitingJob, basis: Basis) -> Int {
  if basis is :typical and job.typical is some(usual) and usual < job.request.limit {
    usual
  } else {
    job.request.limit
  }
}

// A job that gets a start has as many machines as it asks for, for as long as it's supposed to run.
pub spec fn is_served(job: WaitingJob, place: Slot?, basis: Basis) -> Bool {
  if place is some(slot) {
    size_of(slot.machines) == job.request.machines
      and slot.end - slot.start == supposed_length(job, basis)
  } else {
    true
  }
}

// All that a waiting job has to fit around: the maintenance, the running jobs and those ahead of
// it.
spec data Ahead {
  snapshot: Snapshot,
  running: List<Stay>,
  waiting: List<Slot?>,
  ready: List<Readiness>,
}

spec fn Forecast.ahead_of(self, snapshot: Snapshot, position: Int) -> Ahead {
  require 0 <= position <= @waiting.size

  Ahead { snapshot, running: @running, waiting: @waiting[..position], ready: @ready[..position] }
}

spec fn Ahead.leaves(self, machine: Int, minute: Int) -> Bool {
  is_in_service(@snapshot, machine, minute)
    and not (any stay in @running { stay.covers(machine, minute) })
    and not any_covers(@waiting, machine, minute)
}

spec fn Ahead.leaves_room(self, slot: Slot, length: Int) -> Bool {
  every machine: Int, minute: Int {
    if slot.machines.has(machine) and slot.start <= minute < slot.start + length {
      @leaves(machine, minute)
    }
  }
}

// There's room in `place` for the request's whole limit, and from `ready` on there's none sooner on
// any choice of machines. It's none only if there's never any room from then on.
spec fn Ahead.first_room_is(self, request: Request, ready: Readiness, place: Slot?) -> Bool {
  opaque
  :at(from) = ready else return place is none
  (place is none
      or (place is some(slot) and from <= slot.start and @leaves_room(slot, request.limit)))
    and every other: Slot {
      if other.suits(request) and from <= other.start and @leaves_room(other, request.limit) {
        place is some(slot) and slot.start <= other.start
      }
    }
}

// One of the job's machines goes from open to closed at this minute.
spec fn maintenance_begins(snapshot: Snapshot, job: RunningJob, minute: Int) -> Bool {
  any machine: Int {
    job.machines.has(machine)
      and is_in_service(snapshot, machine, minute - 1)
      and not is_in_service(snapshot, machine, minute)
  }
}

// Left alone, a running job ends at the first of these that's still to come: its typical time, if
// that counts and is below its limit, then its limit, and then a minute from now.
spec fn undisturbed_end(job: RunningJob, basis: Basis, now: Int) -> Int {
  age = now - job.started
  if basis is :typical and job.typical is some(usual) and age < usual < job.limit {
    job.started + usual
  } else if age < job.limit {
    job.started + job.limit
  } else {
    now + 1
  }
}

// A running job lasts at least a minute, if there's one left. After that, it's stopped when one of
// its machines goes from open to closed, and nothing else cuts it short.
spec fn is_right_end(snapshot: Snapshot, job: RunningJob, basis: Basis, end: Int) -> Bool {
  expected = min(undisturbed_end(job, basis, snapshot.start), end_of_time)
  min(snapshot.start + 1, end_of_time) <= end <= expected
    and (end == expected or maintenance_begins(snapshot, job, end))
    and every minute in snapshot.start + 1..end { not maintenance_begins(snapshot, job, minute) }
}

// A job is said to be stopped just when it ends early, and by the first listed window that closes
// one of its machines then.
spec fn is_right_stop(
  snapshot: Snapshot,
  job: RunningJob,
  basis: Basis,
  end: Int,
  stopped_by: Size?,
) -> Bool {
  windows = snapshot.maintenance
  is_early = end < min(undisturbed_end(job, basis, snapshot.start), end_of_time)
  index = stopped_by else return not is_early
  is_early
    and index < windows.size
    and stops_at(snapshot, windows[index], job, end)
    and every i in 0..index { not stops_at(snapshot, windows[i], job, end) }
}

spec fn stops_at(snapshot: Snapshot, window: Maintenance, job: RunningJob, minute: Int) -> Bool {
  window.slot.start == minute and any machine: Int {
    job.machines.has(machine) and newly_closes(snapshot, window, machine)
  }
}

// The window begins on this machine, and doesn't just carry on a closure.
spec fn newly_closes(snapshot: Snapshot, window: Maintenance, machine: Int) -> Bool {
  window.slot.covers(machine, window.slot.start)
    and is_in_service(snapshot, machine, window.slot.start - 1)
}

// A running job is on its own machines and no others, from the first minute until it ends, except
// while they're in maintenance.
spec fn Stay.is_on_machines_of(self, job: RunningJob, snapshot: Snapshot) -> Bool {
  every machine: Int, minute: Int {
    @covers(machine, minute)
      == (job.machines.has(machine) and minute < @end and is_in_service(snapshot, machine, minute))
  }
}

pub fn Forecast.of(snapshot: Snapshot, basis: Basis) -> Forecast {
  // A SortedMap panics at 2^48 entries, which is where a List counts as out of memory.
  claim never panics except [sorted.SortedMap.count_one_more]
  claim terminates

  // No machine has two jobs at once, and one that doesn't exist has none.
  claim every machine: Int, minute: Int {
    result.jobs_on(machine, minute) <= Int(0 <= machine < snapshot.machine_count)
  }

  // No job is on a machine during its maintenance.
  claim every window in snapshot.maintenance, machine: Int, minute: Int {
    if window.slot.covers(machine, minute) { result.jobs_on(machine, minute) == 0 }
  }

  // A machine is free just when it's in service and no job has it.
  claim every machine: Int, minute: Int {
    result.vacancy.is_free(machine, minute)
      == (is_in_service(snapshot, machine, minute) and result.jobs_on(machine, minute) == 0)
  }

  claim result.running.size == snapshot.running.size
    and result.waiting.size == snapshot.waiting.size
  claim every position, job in snapshot.waiting { is_served(job, result.waiting[position], basis) }

  claim every position, job in snapshot.waiting {
    result.ahead_of(snapshot, position).readiness_is(job, result.ready[position])
  }

  // Once it's ready, each job starts as soon as the jobs ahead of it leave it room.
  claim every position, job in snapshot.waiting {
    result.ahead_of(snapshot, position)
      .first_room_is(job.request, result.ready[position], result.waiting[position])
  }

  claim every index, job in snapshot.running {
    is_right_end(snapshot, job, basis, result.running[index].end)
  }

  claim every index, job in snapshot.running {
    is_right_stop(snapshot, job, basis, result.running[index].end, result.running[index].stopped_by)
  }

  // Reading a snapshot makes sure of the condition.
  claim if are_apart(snapshot.running) {
    every index, job in snapshot.running { result.running[index].is_on_machines_of(job, snapshot) }
  }

  // A machine that's in use isn't given away before the job on it ends.
  claim result.spares(snapshot.running)

  // The lemmas that compare two forecasts start from this.
  claim played(snapshot, snapshot.waiting, result.ready, basis) is some(same)
    and identical(same, result)

  var forecast = Forecast.of_running(snapshot, basis)
  var ends = forecast.running_ends(snapshot)
  for position, job in snapshot.waiting {
    invariant forecast.waiting.size == position
    invariant every i in 0..position { is_served(snapshot.waiting[i], forecast.waiting[i], basis) }
    invariant every machine: Int, minute: Int {
      forecast.capacity(machine, minute) == Int(is_in_service(snapshot, machine, minute))
    }

    invariant every machine: Int, minute: Int {
      forecast.vacancy.is_free(machine, minute)
        == forecast.ahead_of(snapshot, position).leaves(machine, minute)
    }

    // A job's readiness can be read from `ends`, without looking at the jobs that it follows.
    invariant forecast.ahead_of(snapshot, position).is_summed_up_by(ends)

    // A job's room depends only on what's ahead of it, which later jobs leave as it was.
    invariant every i, place in forecast.waiting {
      forecast.ahead_of(snapshot, i)
        .first_room_is(snapshot.waiting[i].request, forecast.ready[i], place)
    }

    invariant played(snapshot, snapshot.waiting[..position], forecast.ready, basis) is some(same)
      and identical(same, forecast)

    spec before = forecast
    ready = ends.readiness_of(job, snapshot.start)
    proof latest_is_right(forecast.ahead_of(snapshot, position), ends, job)
    forecast.add_waiting(job.request, run_time(basis, job.request.limit, job.typical), ready)
    forecast.add_end(snapshot, position, edit ends)
    prove before.ahead_of(snapshot, position)
      .first_room_is(job.request, ready, forecast.waiting[position])
    prove every i in 0..position + 1 {
      identical(forecast.ahead_of(snapshot, i), before.ahead_of(snapshot, i))
    }
  }

  forecast
}

// A job that the cluster is large enough for always gets a start, if it could finish in time by
// beginning at a minute when it's ready and all that's ahead of it is over.
pub proof fn no_job_is_forgotten(snapshot: Snapshot, basis: Basis, position: Size, quiet: Minute) {
  require position < snapshot.waiting.size

  spec request = snapshot.waiting[position].request
  spec forecast = Forecast.of(snapshot, basis)

  require request.machines <= snapshot.machine_count
  require snapshot.start <= quiet <= end_of_time - request.limit
  require forecast.ready[position] is :at(ready) and ready <= quiet
  require every window in snapshot.maintenance { window.slot.end <= quiet }
  require every stay in forecast.running, slot in stay.slots { slot.end <= quiet }
  require every place in forecast.waiting[..position] { (place?.end else 0) <= quiet }

  claim forecast.waiting[position] is some(slot) and slot.start <= quiet

  machines = BitSet.new().complement(snapshot.machine_count)
  counting.all_are_counted(machines, snapshot.machine_count)
  whole = Slot { start: quiet, end: quiet + request.limit, machines }
  prove whole.suits(request)
    and forecast.ahead_of(snapshot, position).leaves_room(whole, request.limit)
}

// The forecast before any waiting job is placed.
fn Forecast.of_running(snapshot: Snapshot, basis: Basis) -> Forecast {
  claim result.running.size == snapshot.running.size and result.waiting.is_empty()
  claim result.spares(snapshot.running)
  claim every machine: Int, minute: Int {
    result.capacity(machine, minute) == Int(is_in_service(snapshot, machine, minute))
  }

  claim every index, job in snapshot.running {
    is_right_end(snapshot, job, basis, result.running[index].end)
  }

  claim every index, job in snapshot.running {
    is_right_stop(snapshot, job, basis, result.running[index].end, result.running[index].stopped_by)
  }

  claim if are_apart(snapshot.running) {
    every index, job in snapshot.running { result.running[index].is_on_machines_of(job, snapshot) }
  }

  claim started(snapshot, snapshot.running, basis) is some(same) and identical(same, result)

  var forecast = Forecast { running: [], waiting: [], ready: [], vacancy: in_service(snapshot) }
  closed = newly_closed(snapshot.maintenance, forecast.vacancy)
  for index, job in snapshot.running {
    invariant started(snapshot, snapshot.running[..index], basis) is some(same)
      and identical(same, forecast)
    invariant forecast.running.size == index and forecast.waiting.is_empty()
    invariant forecast.spares(snapshot.running[..index])
    invariant every i in 0..index {
      is_right_end(snapshot, snapshot.running[i], basis, forecast.running[i].end)
    }

    invariant every i, stay in forecast.running {
      is_right_stop(snapshot, snapshot.running[i], basis, stay.end, stay.stopped_by)
    }

    invariant every machine: Int, minute: Int {
      if minute < snapshot.start { not forecast.vacancy.is_free(machine, minute) }
    }

    invariant if are_apart(snapshot.running) {
      every i in 0..index {
        forecast.running[i].is_on_machines_of(snapshot.running[i], snapshot)
      }
    }

    invariant every machine: Int, minute: Int {
      forecast.vacancy.is_free(machine, minute)
        == (is_in_service(snapshot, machine, minute) and every i in 0..index {
          not (snapshot.running[i].machines.has(machine) and minute < forecast.running[i].end)
        })
    }

    (end, stopped_by) = running_end(snapshot, closed, job, basis)
    forecast.add_running(Slot { start: snapshot.start, end, machines: job.machines }, stopped_by)
  }

  forecast
}

fn Forecast.running_ends(self, snapshot: Snapshot) -> GroupEnds {
  proved require @running.size == snapshot.running.size
  claim @ahead_of(snapshot, 0).is_summed_up_by(result)

  var ends = GroupEnds.new()
  for index, job in snapshot.running {
    invariant Ahead {
      snapshot,
      running: @running[..index],
      waiting: [],
      ready: [],
    }.is_summed_up_by(ends)

    ends.add(job.groups, :at(@running[index].end))
  }

  ends
}

// Adds the end of the job at this position, which has just been placed.
fn Forecast.add_end(self, snapshot: Snapshot, position: Size, edit ends: GroupEnds) {
  proved require position < @waiting.size and position < snapshot.waiting.size
  proved require @ahead_of(snapshot, position).is_summed_up_by(ends)
  claim @ahead_of(snapshot, position + 1).is_summed_up_by(ends)

  ends.add(snapshot.waiting[position].groups, @end_of(position))
}

fn in_service(snapshot: Snapshot) -> Vacancy {
  claim every machine: Int, minute: Int {
    result.is_free(machine, minute) == is_in_service(snapshot, machine, minute)
  }

  var vacancy = Vacancy.new(snapshot.machine_count, snapshot.start)
  for index, window in snapshot.maintenance {
    invariant every machine: Int, minute: Int {
      vacancy.is_free(machine, minute)
        == (0 <= machine < snapshot.machine_count
          and snapshot.start <= minute < end_of_time
          and every done in snapshot.maintenance[..index] { not done.slot.covers(machine, minute) })
    }

    vacancy.reserve(window.slot)
  }

  vacancy
}

// Returns when a running job should end, if no maintenance stops it. One that has outlasted its
// typical time may run to its limit, and one that has outlasted that is about to be stopped.
pub fn expected_end(job: RunningJob, basis: Basis, now: Minute) -> Minute {
  claim result == min(undisturbed_end(job, basis, now), end_of_time)

  usual_end = job.started + run_time(basis, job.limit, job.typical)
  end = if usual_end > now { usual_end } else { max(job.started + job.limit, now + 1) }
  min(end, end_of_time)
}

spec fn are_newly_closed(snapshot: Snapshot, sets: [BitSet]) -> Bool {
  sets.size == snapshot.maintenance.size
    and every index, window in snapshot.maintenance, machine: Int {
      sets[index].has(machine) == newly_closes(snapshot, window, machine)
    }
}

// Returns, for each window, its machines that were in service until it began.
fn newly_closed(windows: [Maintenance], service: Vacancy) -> List<BitSet> {
  windows.map(window => service.machines_free_just_before(window.slot))
}

// A running job is stopped when one of its machines goes from open to closed, after the first
// minute. Returns its end, and the window that stops it. `closed` is what `newly_closed` gives,
// which is the same for every job.
fn running_end(
  snapshot: Snapshot,
  closed: [BitSet],
  job: RunningJob,
  basis: Basis,
) -> (Minute, Size?) {
  proved require are_newly_closed(snapshot, closed)
  claim is_right_end(snapshot, job, basis, result.0)
  claim is_right_stop(snapshot, job, basis, result.0, result.1)

  var end = expected_end(job, basis, snapshot.start)
  var stopped_by: Size? = none
  spec expected = end
  for index, window in snapshot.maintenance {
    invariant min(snapshot.start + 1, end_of_time) <= end <= expected
    invariant end == expected or maintenance_begins(snapshot, job, end)
    invariant every i in 0..index {
      not (snapshot.start < snapshot.maintenance[i].slot.start < end
        and closed[i].has_any(job.machines))
    }

    if snapshot.start < window.slot.start < end and closed[index].has_any(job.machines) {
      (end, stopped_by) = (window.slot.start, index)
    }
  }

  (end, stopped_by)
}

fn Forecast.add_running(edit self, slot: Slot, stopped_by: Size?) {
  claim every machine: Int, minute: Int {
    @capacity(machine, minute) == (old self).capacity(machine, minute)
  }

  @running.push(Stay { end: slot.end, stopped_by, slots: @vacancy.free_parts(slot) })
  @vacancy.reserve(slot)
}

// A scheduler can't know that a job will end early. So on either basis the job needs room for its
// whole limit, though it keeps the machines only for its run time.
fn Forecast.add_waiting(edit self, request: Request, length: Minutes, ready: Readiness) {
  require length <= request.limit

  // The jobs that are ahead of this one keep their times and their machines.
  claim @waiting.size == (old @waiting).size + 1 and @ready == old @ready + [ready]
  claim identical(@waiting[..@waiting.size - 1], old @waiting) and identical(@running, old @running)
  claim every machine: Int, minute: Int {
    @capacity(machine, minute) == (old self).capacity(machine, minute)
  }

  claim every machine: Int, minute: Int {
    if @gives_away(machine, minute) { (old self).gives_away(machine, minute) }
  }

  claim if @waiting[@waiting.size - 1] is some(slot) {
    size_of(slot.machines) == request.machines and slot.end == slot.start + length
  }

  @ready.push(ready)
  :at(from) = ready else return @waiting.push(none)
  room = @vacancy.earliest(request, from) else return @waiting.push(none)
  slot = Slot { ..room, end: room.start + length }
  @vacancy.reserve(slot)
  @waiting.push(slot)
}

// Returns the room that the job at this position found, which is all that the jobs ahead of it
// left.
pub fn Forecast.room_for(self, position: Size) -> Vacancy {
  claim every machine: Int, minute: Int {
    result.is_free(machine, minute)
      == (@vacancy.is_free(machine, minute) or any_covers(@waiting[position..], machine, minute))
  }

  @vacancy.without(@waiting[position..])
}
