// The terms in which the forecast's claims are put, apart from those in ahead.stet. Each says
// plainly what the code should do, so keep it apart from that code. Nothing here is ever run.
part of forecast

spec fn Stay.covers(self, machine: Int, minute: Int) -> Bool {
  any slot in @slots { slot.covers(machine, minute) }
}

// How many jobs have this machine at this minute.
pub spec fn Forecast.jobs_on(self, machine: Int, minute: Int) -> Int {
  @running.count(stay => stay.covers(machine, minute)) + @waiting_on(machine, minute)
}

spec fn Forecast.waiting_on(self, machine: Int, minute: Int) -> Int {
  @waiting.count(place => place is some(slot) and slot.covers(machine, minute))
}

// The machine is given to a waiting job, or is free to be shown as a gap.
spec fn Forecast.gives_away(self, machine: Int, minute: Int) -> Bool {
  @waiting_on(machine, minute) > 0 or @vacancy.is_free(machine, minute)
}

// None of these running jobs' machines is given away before the job on it ends.
spec fn Forecast.spares(self, jobs: [RunningJob]) -> Bool {
  jobs.size <= @running.size and every index, job in jobs, machine: Int, minute: Int {
    if job.machines.has(machine) and minute < @running[index].end {
      not @gives_away(machine, minute)
    }
  }
}

// Each machine is free or has a job, so placing a job leaves this as it was.
spec fn Forecast.capacity(self, machine: Int, minute: Int) -> Int {
  @jobs_on(machine, minute) + Int(@vacancy.is_free(machine, minute))
}

pub spec fn is_in_service(snapshot: Snapshot, machine: Int, minute: Int) -> Bool {
  0 <= machine < snapshot.machine_count
    and snapshot.start <= minute < end_of_time
    and every window in snapshot.maintenance { not window.slot.covers(machine, minute) }
}

// A waiting job runs for as long as it asks, or for its typical time if that counts and is shorter.
spec fn supposed_length(job: WaitingJob, basis: Basis) -> Int {
  if basis is :typical and job.typical is some(usual) and usual < job.request.limit {
    usual
  } else {
    job.request.limit
  }
}

// A job that gets a start has as many machines as it asks for, for as long as it's supposed to run.
pub spec fn is_served(job: WaitingJob, place: Slot?, basis: Basis) -> Bool {
  if place is some(slot) {
    size_of(slot.machines) == job.request.machines
      and slot.end - slot.start == supposed_length(job, basis)
  } else {
    true
  }
}

// One of the job's machines goes from open to closed at this minute.
spec fn maintenance_begins(snapshot: Snapshot, job: RunningJob, minute: Int) -> Bool {
  any machine: Int {
    job.machines.has(machine)
      and is_in_service(snapshot, machine, minute - 1)
      and not is_in_service(snapshot, machine, minute)
  }
}

// Left alone, a running job ends at the first of these that's still to come: its typical time, if
// that counts and is below its limit, then its limit, and then a minute from now.
spec fn undisturbed_end(job: RunningJob, basis: Basis, now: Int) -> Int {
  age = now - job.started
  if basis is :typical and job.typical is some(usual) and age < usual < job.limit {
    job.started + usual
  } else if age < job.limit {
    job.started + job.limit
  } else {
    now + 1
  }
}

// A running job lasts at least a minute, if there's one left. After that, it's stopped when one of
// its machines goes from open to closed, and nothing else cuts it short.
spec fn is_right_end(snapshot: Snapshot, job: RunningJob, basis: Basis, end: Int) -> Bool {
  expected = min(undisturbed_end(job, basis, snapshot.start), end_of_time)
  min(snapshot.start + 1, end_of_time) <= end <= expected
    and (end == expected or maintenance_begins(snapshot, job, end))
    and every minute in snapshot.start + 1..end { not maintenance_begins(snapshot, job, minute) }
}

// A job is said to be stopped just when it ends early, and by the first listed window that closes
// one of its machines then.
spec fn is_right_stop(
  snapshot: Snapshot,
  job: RunningJob,
  basis: Basis,
  end: Int,
  stopped_by: Size?,
) -> Bool {
  windows = snapshot.maintenance
  is_early = end < min(undisturbed_end(job, basis, snapshot.start), end_of_time)
  index = stopped_by else return not is_early
  is_early
    and index < windows.size
    and stops_at(snapshot, windows[index], job, end)
    and every i in 0..index { not stops_at(snapshot, windows[i], job, end) }
}

spec fn stops_at(snapshot: Snapshot, window: Maintenance, job: RunningJob, minute: Int) -> Bool {
  window.slot.start == minute and any machine: Int {
    job.machines.has(machine) and newly_closes(snapshot, window, machine)
  }
}

// The window begins on this machine, and doesn't just carry on a closure.
spec fn newly_closes(snapshot: Snapshot, window: Maintenance, machine: Int) -> Bool {
  window.slot.covers(machine, window.slot.start)
    and is_in_service(snapshot, machine, window.slot.start - 1)
}

// A running job is on its own machines and no others, from the first minute until it ends, except
// while they're in maintenance.
spec fn Stay.is_on_machines_of(self, job: RunningJob, snapshot: Snapshot) -> Bool {
  every machine: Int, minute: Int {
    @covers(machine, minute)
      == (job.machines.has(machine) and minute < @end and is_in_service(snapshot, machine, minute))
  }
}

spec fn are_newly_closed(snapshot: Snapshot, sets: [BitSet]) -> Bool {
  sets.size == snapshot.maintenance.size
    and every index, window in snapshot.maintenance, machine: Int {
      sets[index].has(machine) == newly_closes(snapshot, window, machine)
    }
}
