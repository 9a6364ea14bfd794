import ./clusters { Generated }
import ./forecast { Basis }

// The plain version goes back from one job, and gathers all that its wait goes back to.
fn first_cause_going_back(snapshot: Snapshot, forecast: Forecast, position: Size) -> Size? {
  var reached: List<(WaitingJob, Slot)> = [
    (snapshot.waiting[position], try forecast.waiting[position]),
  ]
  for index, place in reverse forecast.waiting[..position] {
    job = snapshot.waiting[index]
    if place is some(slot) and is_awaited(reached, slot.end, slot.machines, job.groups) {
      reached.push((job, slot))
    }
  }

  for index, job in snapshot.running {
    if doubt_about(snapshot, forecast, index) is not none
        and is_awaited(reached, forecast.running[index].end, job.machines, job.groups) {
      return index
    }
  }

  none
}

fn is_awaited(by: [(WaitingJob, Slot)], end: Minute, machines: BitSet, groups: [Group]) -> Bool {
  by.any(
    ((job, slot)) => slot.start == end and (slot.machines.has_any(machines) or job.follows(groups))
  )
}

test "going forward through the queue finds the doubtful job that going back from each job does" (
  generated: Generated,
  basis: Basis,
  is_asked: [Bool; 9],
) {
  snapshot = generated.snapshot()
  forecast = Forecast.of(snapshot, basis)
  var reasons = Reasons.of(snapshot, forecast)
  causes = Causes.of(snapshot, forecast)
  queue = List.filled_by(snapshot.waiting.size, position => Size(position))
  blamed = queue.map(position => {
    first = first_cause_going_back(snapshot, forecast, position)
    expect causes.by_position[position] == first
    if reasons.head_of_chain(position).reason is :running(head) | :after_running(head)
        and doubt_about(snapshot, forecast, head) is not none {
      head
    } else {
      first
    }
  })

  expect queue.map(position => causes.may_slip(position)) == blamed.map(cause => cause is not none)
  for asked in [queue, queue.filter(position => is_asked[position])] {
    var fresh = Reasons.of(snapshot, forecast)
    expect asked.map(position => causes.slip_at(edit fresh, position)?.cause)
      == asked.map(position => blamed[position])
  }
}

// The generated clusters have too few jobs for any of their machines to be filed by word.
test "however many jobs end together, machines lead to the first of those that leave them" (
  owners: [u8; 100],
  wanted: [u8; 3],
) {
  // Each job has a few machines that are far apart, and several jobs share each word.
  var jobs = List.filled(3 * many_sets, BitSet.new())
  for index, owner in owners { jobs[(owner + index) % jobs.size].add(10 * index) }

  var left = LeftMachines {}
  for cause, machines in reverse jobs { left.add(machines, cause) }
  for count in 0..=wanted.size {
    machines = BitSet.of(wanted[..count].map(choice => 5 * Size(choice)))
    expect left.first_cause(machines) == jobs.find_where(job => job.has_any(machines))
  }

  for cause, machines in jobs {
    if not machines.is_empty() { expect left.first_cause(machines) == cause }
  }
}
