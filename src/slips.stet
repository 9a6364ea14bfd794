// Whose starts may slip, and because of which running job.
import bitset { BitSet }
import ./doubts { doubt_about }
import ./forecast { Forecast }
import ./minutes { Minute }
import ./pipelines { Group }
import ./probe { Probe }
import ./reasons { Reason, Reasons }
import ./snapshot { Snapshot, WaitingJob }
import ./vacancy { Slot }

// Returns the running job that this reason names, if its end is in doubt.
pub fn doubtful_job_named(snapshot: Snapshot, forecast: Forecast, why: Reason) -> Size? {
  :running(index) | :after_running(index) = why else return none
  if doubt_about(snapshot, forecast, index) is none { none } else { index }
}

// Returns a doubtful running job that this job's wait goes back to. A reason gives only one cause,
// but any of those in a tie could delay the start, so this follows them all.
pub fn doubtful_cause(snapshot: Snapshot, forecast: Forecast, position: Size) -> Size? {
  var needs = Needs { machines: Map(), groups: Set() }
  needs.add(snapshot.waiting[position], try forecast.waiting[position])
  for index, place in reverse forecast.waiting[..position] {
    job = snapshot.waiting[index]
    if place is some(slot) and needs.waits_for(slot.end, slot.machines, job.groups) {
      needs.add(job, slot)
    }
  }

  for index, job in snapshot.running {
    if doubt_about(snapshot, forecast, index) is not none
        and needs.waits_for(forecast.running[index].end, job.machines, job.groups) {
      return index
    }
  }

  none
}

// The machines that some jobs take, and the groups that they follow, by the minute when they start.
type Needs { machines: Map<Minute, BitSet>, groups: Set<(Minute, Group)> }

fn Needs.add(edit self, job: WaitingJob, slot: Slot) {
  @machines.get_or_insert(slot.start, BitSet.new()).add_all(slot.machines)
  for group in job.after { @groups.add((slot.start, group)) }
}

fn Needs.waits_for(self, end: Minute, machines: BitSet, groups: [Group]) -> Bool {
  (@machines.get(end) is some(wanted) and wanted.has_any(machines))
    or groups.any(group => @groups.has((end, group)))
}

// For each position, returns the doubtful job that's named at the head of its chain, or else what
// `doubtful_cause` gives. That goes back through the queue for one job, and this forward for all.
pub fn doubtful_causes_at(edit reasons: Reasons, positions: [Size]) -> List<Size?> {
  snapshot = reasons.snapshot
  forecast = reasons.forecast
  last = positions.max() else return []
  var ends = DoubtfulEnds { machines: Map(), groups: Map() }
  for index, job in snapshot.running {
    if doubt_about(snapshot, forecast, index) is not none {
      ends.add(forecast.running[index].end, job.machines, job.groups, cause: index)
    }
  }

  var causes = Map<Size, Size>(), named = Map<Size, Size>()
  for position, job in snapshot.waiting[..last + 1] {
    slot = forecast.waiting[position] else continue
    cause = ends.first_cause(job, slot) else continue
    ends.add(slot.end, slot.machines, job.groups, cause)
    causes[position] = cause
    at_head = match reasons.at(position) {
      :ahead(other) | :after(other) => named.get(other)
      why => doubtful_job_named(snapshot, forecast, why)
    }

    if at_head is some(index) { named[position] = index }
  }

  positions.map(position => named.get(position) else causes.get(position))
}

// The machines that some jobs leave, and the groups that they're in, by the minute when they end.
// Each goes with the first doubtful job that its end goes back to.
type DoubtfulEnds { machines: Map<Minute, Map<Size, BitSet>>, groups: Map<(Minute, Group), Size> }

fn DoubtfulEnds.add(edit self, end: Minute, machines: BitSet, groups: [Group], cause: Size) {
  @machines.get_or_insert(end, Map()).get_or_insert(cause, BitSet.new()).add_all(machines)
  for group in groups {
    @groups[(end, group)] = min(@groups.get((end, group)) else cause, cause)
  }
}

fn DoubtfulEnds.first_cause(self, job: WaitingJob, slot: Slot) -> Size? {
  var first = job.after.filter_map(group => @groups.get((slot.start, group))).min()
  probe = Probe.of(slot.machines)
  for cause, machines in @machines.get(slot.start) else return first {
    if cause <= (first else cause) and probe.meets(machines) { first = cause }
  }

  first
}
