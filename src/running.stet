// The start of a forecast: the maintenance, and when each running job ends.
part of forecast

// The forecast before any waiting job is placed.
fn Forecast.of_running(snapshot: Snapshot, basis: Basis) -> Forecast {
  claim result.running.size == snapshot.running.size and result.waiting.is_empty()
  claim result.spares(snapshot.running)
  claim every machine: Int, minute: Int {
    result.capacity(machine, minute) == Int(is_in_service(snapshot, machine, minute))
  }

  claim every index, job in snapshot.running {
    is_right_end(snapshot, job, basis, result.running[index].end)
  }

  claim every index, job in snapshot.running {
    is_right_stop(snapshot, job, basis, result.running[index].end, result.running[index].stopped_by)
  }

  claim if are_apart(snapshot.running) {
    every index, job in snapshot.running { result.running[index].is_on_machines_of(job, snapshot) }
  }

  claim started(snapshot, snapshot.running, basis) is some(same) and identical(same, result)

  var forecast = Forecast { running: [], waiting: [], ready: [], vacancy: in_service(snapshot) }
  closed = newly_closed(snapshot.maintenance, forecast.vacancy)
  for index, job in snapshot.running {
    invariant started(snapshot, snapshot.running[..index], basis) is some(same)
      and identical(same, forecast)
    invariant forecast.running.size == index and forecast.waiting.is_empty()
    invariant forecast.spares(snapshot.running[..index])
    invariant every i in 0..index {
      is_right_end(snapshot, snapshot.running[i], basis, forecast.running[i].end)
    }

    invariant every i, stay in forecast.running {
      is_right_stop(snapshot, snapshot.running[i], basis, stay.end, stay.stopped_by)
    }

    invariant every machine: Int, minute: Int {
      if minute < snapshot.start { not forecast.vacancy.is_free(machine, minute) }
    }

    invariant if are_apart(snapshot.running) {
      every i in 0..index {
        forecast.running[i].is_on_machines_of(snapshot.running[i], snapshot)
      }
    }

    invariant every machine: Int, minute: Int {
      forecast.vacancy.is_free(machine, minute)
        == (is_in_service(snapshot, machine, minute) and every i in 0..index {
          not (snapshot.running[i].machines.has(machine) and minute < forecast.running[i].end)
        })
    }

    (end, stopped_by) = running_end(snapshot, closed, job, basis)
    forecast.add_running(Slot { start: snapshot.start, end, machines: job.machines }, stopped_by)
  }

  forecast
}

fn in_service(snapshot: Snapshot) -> Vacancy {
  claim every machine: Int, minute: Int {
    result.is_free(machine, minute) == is_in_service(snapshot, machine, minute)
  }

  var vacancy = Vacancy.new(snapshot.machine_count, snapshot.start)
  for index, window in snapshot.maintenance {
    invariant every machine: Int, minute: Int {
      vacancy.is_free(machine, minute)
        == (0 <= machine < snapshot.machine_count
          and snapshot.start <= minute < end_of_time
          and every done in snapshot.maintenance[..index] { not done.slot.covers(machine, minute) })
    }

    vacancy.reserve(window.slot)
  }

  vacancy
}

// Returns when a running job should end, if no maintenance stops it. One that has outlasted its
// typical time may run to its limit, and one that has outlasted that is about to be stopped.
pub fn expected_end(job: RunningJob, basis: Basis, now: Minute) -> Minute {
  claim result == min(undisturbed_end(job, basis, now), end_of_time)

  usual_end = job.started + run_time(basis, job.limit, job.typical)
  end = if usual_end > now { usual_end } else { max(job.started + job.limit, now + 1) }
  min(end, end_of_time)
}

// Returns, for each window, its machines that were in service until it began.
fn newly_closed(windows: [Maintenance], service: Vacancy) -> List<BitSet> {
  windows.map(window => service.machines_free_just_before(window.slot))
}

// A running job is stopped when one of its machines goes from open to closed, after the first
// minute. Returns its end, and the window that stops it. `closed` is what `newly_closed` gives,
// which is the same for every job.
fn running_end(
  snapshot: Snapshot,
  closed: [BitSet],
  job: RunningJob,
  basis: Basis,
) -> (Minute, Size?) {
  proved require are_newly_closed(snapshot, closed)
  claim is_right_end(snapshot, job, basis, result.0)
  claim is_right_stop(snapshot, job, basis, result.0, result.1)

  var end = expected_end(job, basis, snapshot.start)
  var stopped_by: Size? = none
  spec expected = end
  for index, window in snapshot.maintenance {
    invariant min(snapshot.start + 1, end_of_time) <= end <= expected
    invariant end == expected or maintenance_begins(snapshot, job, end)
    invariant every i in 0..index {
      not (snapshot.start < snapshot.maintenance[i].slot.start < end
        and closed[i].has_any(job.machines))
    }

    if snapshot.start < window.slot.start < end and closed[index].has_any(job.machines) {
      (end, stopped_by) = (window.slot.start, index)
    }
  }

  (end, stopped_by)
}

fn Forecast.add_running(edit self, slot: Slot, stopped_by: Size?) {
  claim every machine: Int, minute: Int {
    @capacity(machine, minute) == (old self).capacity(machine, minute)
  }

  @running.push(Stay { end: slot.end, stopped_by, slots: @vacancy.free_parts(slot) })
  @vacancy.reserve(slot)
}
