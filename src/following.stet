// Proofs that no job starts before it's ready, and that none is forgotten once it is. Nothing here
// is ever run.
part of forecast

// A job that gets a start isn't held, and doesn't start before its `not_before`, or until every
// running job and every job ahead that it follows has ended.
pub proof fn no_start_is_too_soon(snapshot: Snapshot, basis: Basis, mine: Size) {
  require mine < snapshot.waiting.size
  claim if Forecast.of(snapshot, basis) returns forecast and forecast.waiting[mine] is some(slot) {
    forecast.may_start(snapshot, mine, slot.start)
  }

  if Forecast.of(snapshot, basis) returns forecast and forecast.waiting[mine] is some(slot) {
    may_start_once_ready(snapshot, basis, forecast, mine, slot.start)
  }
}

// The same goes for any request that's tried for it.
pub proof fn no_trial_is_too_soon(
  snapshot: Snapshot,
  basis: Basis,
  mine: Size,
  now: Minute,
  request: Request,
) {
  require mine < snapshot.waiting.size
  claim if Forecast.of(snapshot, basis) returns forecast
      and Advice.of(snapshot, forecast, mine, now) returns advice
      and advice.slot_for(request) is some(slot) {
    forecast.may_start(snapshot, mine, slot.start)
  }

  if Forecast.of(snapshot, basis) returns forecast
      and Advice.of(snapshot, forecast, mine, now) returns advice
      and advice.slot_for(request) is some(slot) {
    prove every machine: Int {
      if slot.machines.has(machine) { advice.room.is_free(machine, slot.start) }
    }

    may_start_once_ready(snapshot, basis, forecast, mine, slot.start)
  }
}

// A job that the cluster is large enough for always gets a start, if it could finish in time by
// beginning at a minute when it's ready and all that's ahead of it is over.
pub proof fn no_job_is_forgotten(snapshot: Snapshot, basis: Basis, position: Size, quiet: Minute) {
  require position < snapshot.waiting.size

  spec request = snapshot.waiting[position].request
  spec forecast = Forecast.of(snapshot, basis)

  require request.machines <= snapshot.machine_count
  require snapshot.start <= quiet <= end_of_time - request.limit
  require forecast.ready[position] is :at(ready) and ready <= quiet
  require every window in snapshot.maintenance { window.slot.end <= quiet }
  require every stay in forecast.running, slot in stay.slots { slot.end <= quiet }
  require every place in forecast.waiting[..position] { (place?.end else 0) <= quiet }

  claim forecast.waiting[position] is some(slot) and slot.start <= quiet

  machines = BitSet.new().complement(snapshot.machine_count)
  counting.all_are_counted(machines, snapshot.machine_count)
  whole = Slot { start: quiet, end: quiet + request.limit, machines }
  prove whole.suits(request)
    and forecast.ahead_of(snapshot, position).leaves_room(whole, request.limit)
}

spec fn Forecast.may_start(self, snapshot: Snapshot, mine: Size, start: Minute) -> Bool {
  job = snapshot.waiting[mine]
  not job.is_held
    and max(snapshot.start, job.not_before) <= start
    and (every i, other in snapshot.running {
      if job.follows(other.groups) { @running[i].end <= start }
    })
    and every i in 0..mine {
      if job.follows(snapshot.waiting[i].groups) { @waiting[i] is some(slot) and slot.end <= start }
    }
}

proof fn may_start_once_ready(
  snapshot: Snapshot,
  basis: Basis,
  forecast: Forecast,
  mine: Size,
  start: Minute,
) {
  require forecast.is_played_from(snapshot, basis) and mine < snapshot.waiting.size
  require forecast.ready[mine] is :at(ready) and ready <= start
  claim forecast.may_start(snapshot, mine, start)

  (job, ahead) = (snapshot.waiting[mine], forecast.ahead_of(snapshot, mine))
  prove every i, other in snapshot.running {
    if job.follows(other.groups) { ahead.waits_until(job, forecast.running[i].end) }
  }

  prove every i in 0..mine {
    if job.follows(snapshot.waiting[i].groups) {
      ahead.waiting[i] is some(slot) and ahead.waits_until(job, slot.end)
    }
  }
}
