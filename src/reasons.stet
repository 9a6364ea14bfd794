// Why each job is waiting.
import bitset { BitSet }
import ./counting
import ./forecast { Forecast }
import ./minutes { Minute, Minutes, end_of_time }
import ./pipelines { Group }
import ./probe { Probe }
import ./readiness { Readiness }
import ./snapshot { RunningJob, Snapshot, WaitingJob }
import ./vacancy { Slot }

// Each `Size` is a position in one of the snapshot's lists.
pub type Reason =
  | ready
  | held
  | after_running(Size)
  | after(Size)
  | deferred(until: Minute)
  | too_large
  | endless_maintenance(machines_left: Int)
  | out_of_time  // It couldn't finish before the year 10000.
  | maintenance(Size)
  | running(Size)
  | ahead(Size)

pub fn reason(snapshot: Snapshot, forecast: Forecast, position: Size) -> Reason {
  start = forecast.waiting[position]?.start
  endings = Endings.of(snapshot, forecast, position, end => end == start)
  reason_given(snapshot, forecast, endings, position)
}

// Gives the same as `reason` for each position, but indexes the queue only once.
pub fn reasons_at(snapshot: Snapshot, forecast: Forecast, positions: [Size]) -> List<Reason> {
  endings = Endings.of(snapshot, forecast, positions.max() else return [], _ => true)
  positions.map(position => reason_given(snapshot, forecast, endings, position))
}

// Positions in one of the snapshot's lists, in order.
type ByEnd = Map<Minute, List<Size>>

// What ends when, which saves searching the snapshot at each link of a chain. For a group and an
// end, `first_of_group` has the first job in the queue that has both.
type Endings {
  maintenance: ByEnd = Map(),
  running: ByEnd = Map(),
  waiting: ByEnd = Map(),
  first_of_group: Map<(Group, Readiness), Size> = Map(),
}

// This covers the job at this position and all that are ahead of it, if they start at a minute
// that's wanted, or have no start.
fn Endings.of(
  snapshot: Snapshot,
  forecast: Forecast,
  position: Size,
  is_wanted: fn(Minute) -> Bool,
) -> Endings {
  var endings = Endings {}
  for index, window in snapshot.maintenance {
    end = window.slot.end
    if is_wanted(end) { endings.maintenance.get_or_insert(end, []).push(index) }
  }

  for index, stay in forecast.running {
    if is_wanted(stay.end) { endings.running.get_or_insert(stay.end, []).push(index) }
  }

  for index, job in snapshot.waiting[..position] {
    ending = forecast.end_of(index)
    if ending is :at(end) {
      if not is_wanted(end) { continue }
      endings.waiting.get_or_insert(end, []).push(index)
    }

    for group in job.groups {
      _ = endings.first_of_group.get_or_insert((group, ending), index)
    }
  }

  endings
}

// A job starts as soon as it can. So unless it has only just become ready, something leaves one of
// its machines just then, and that's what it's waiting for.
fn reason_given(
  snapshot: Snapshot,
  forecast: Forecast,
  endings: Endings,
  position: Size,
) -> Reason {
  if snapshot.waiting[position].is_held { return :held }
  :at(ready) = forecast.ready[position] else {
    return last_followed(snapshot, forecast, endings, position)
      else panic("it follows a job with no start")
  }

  wanted = snapshot.waiting[position].request.machines
  if wanted > snapshot.machine_count { return :too_large }
  slot = forecast.waiting[position] else {
    left = machines_left(snapshot)
    return if wanted > left { :endless_maintenance(left) } else { :out_of_time }
  }

  if slot.start == snapshot.start { return :ready }
  if slot.start == ready {
    return last_followed(snapshot, forecast, endings, position) else :deferred(ready)
  }

  probe = Probe.of(slot.machines)
  for index in endings.maintenance.get(slot.start) else [] {
    if probe.meets(snapshot.maintenance[index].slot.machines) { return :maintenance(index) }
  }

  running = endings.awaited(snapshot, forecast, slot.start, job => probe.meets(job.machines))
  if running is some(index) { return :running(index) }

  for index in endings.waiting.get(slot.start) else [] {
    if forecast.waiting[index] is some(other) and index < position and probe.meets(other.machines) {
      return :ahead(index)
    }
  }

  panic("a job only waits for something that's in its way")
}

// Of the jobs that this one follows, returns one that decides when it's ready, if any does.
fn last_followed(
  snapshot: Snapshot,
  forecast: Forecast,
  endings: Endings,
  position: Size,
) -> Reason? {
  (job, ready) = (snapshot.waiting[position], forecast.ready[position])
  if ready is :at(end)
      and endings.awaited(snapshot, forecast, end, other => job.follows(other.groups))
        is some(index) {
    return :after_running(index)
  }

  :after(try job.after.filter_map(group => endings.first_of_group.get((group, ready))).min())
}

// Returns the first running job that ends at this minute and is being waited for, but prefers one
// whose end is in doubt.
fn Endings.awaited(
  self,
  snapshot: Snapshot,
  forecast: Forecast,
  end: Minute,
  is_awaited: fn(RunningJob) -> Bool,
) -> Size? {
  ending = try @running.get(end)
  ending.first_where(index => {
    doubt_about(snapshot, forecast, index) is not none and is_awaited(snapshot.running[index])
  }) else ending.first_where(index => is_awaited(snapshot.running[index]))
}

// Returns how many machines have no maintenance that never ends.
fn machines_left(snapshot: Snapshot) -> Int {
  var lost = BitSet.new()
  for window in snapshot.maintenance {
    if window.slot.end == end_of_time { lost.add_all(window.slot.machines) }
  }

  snapshot.machine_count - counting.count(lost)
}

// Follows the jobs that wait for each other back to the one at the front of that chain, and returns
// its position.
pub fn head_of_chain(snapshot: Snapshot, forecast: Forecast, position: Size) -> Size {
  endings = Endings.of(snapshot, forecast, position, _ => true)
  var head = position
  while reason_given(snapshot, forecast, endings, head) is :ahead(other) | :after(other) {
    head = other
  }

  head
}

// Why a running job may not end when the forecast says.
pub type Doubt =
  | overdue(Minutes)  // It's this far past its limit.
  | stopped(Size)     // It would go on, but for this maintenance.

pub fn doubt_about(snapshot: Snapshot, forecast: Forecast, index: Size) -> Doubt? {
  if forecast.running[index].stopped_by is some(window) { return :stopped(window) }
  :overdue(try snapshot.running[index].overdue_by(snapshot.start))
}

// Returns the running job that this reason names, if its end is in doubt.
pub fn doubtful_job_named(snapshot: Snapshot, forecast: Forecast, why: Reason) -> Size? {
  :running(index) | :after_running(index) = why else return none
  if doubt_about(snapshot, forecast, index) is none { none } else { index }
}

// Returns a doubtful running job that this job's wait goes back to. A reason gives only one cause,
// but any of those in a tie could delay the start, so this follows them all.
pub fn doubtful_cause(snapshot: Snapshot, forecast: Forecast, position: Size) -> Size? {
  var needs = Needs { machines: Map(), groups: Set() }
  needs.add(snapshot.waiting[position], try forecast.waiting[position])
  for index, place in reverse forecast.waiting[..position] {
    job = snapshot.waiting[index]
    if place is some(slot) and needs.waits_for(slot.end, slot.machines, job.groups) {
      needs.add(job, slot)
    }
  }

  for index, job in snapshot.running {
    if doubt_about(snapshot, forecast, index) is not none
        and needs.waits_for(forecast.running[index].end, job.machines, job.groups) {
      return index
    }
  }

  none
}

// The machines that some jobs take, and the groups that they follow, by the minute when they start.
type Needs { machines: Map<Minute, BitSet>, groups: Set<(Minute, Group)> }

fn Needs.add(edit self, job: WaitingJob, slot: Slot) {
  @machines.get_or_insert(slot.start, BitSet.new()).add_all(slot.machines)
  for group in job.after { @groups.add((slot.start, group)) }
}

fn Needs.waits_for(self, end: Minute, machines: BitSet, groups: [Group]) -> Bool {
  (@machines.get(end) is some(wanted) and wanted.has_any(machines))
    or groups.any(group => @groups.has((end, group)))
}

// For each position, returns the doubtful job that's named at the head of its chain, or else what
// `doubtful_cause` gives. That goes back through the queue for one job, and this forward for all.
pub fn doubtful_causes_at(
  snapshot: Snapshot,
  forecast: Forecast,
  positions: [Size],
) -> List<Size?> {
  last = positions.max() else return []
  var ends = DoubtfulEnds { machines: Map(), groups: Map() }
  for index, job in snapshot.running {
    if doubt_about(snapshot, forecast, index) is not none {
      ends.add(forecast.running[index].end, job.machines, job.groups, cause: index)
    }
  }

  endings = Endings.of(snapshot, forecast, last, _ => true)
  var causes = Map<Size, Size>(), named = Map<Size, Size>()
  for position, job in snapshot.waiting[..last + 1] {
    slot = forecast.waiting[position] else continue
    cause = ends.first_cause(job, slot) else continue
    ends.add(slot.end, slot.machines, job.groups, cause)
    causes[position] = cause
    at_head = match reason_given(snapshot, forecast, endings, position) {
      :ahead(other) | :after(other) => named.get(other)
      why => doubtful_job_named(snapshot, forecast, why)
    }

    if at_head is some(index) { named[position] = index }
  }

  positions.map(position => named.get(position) else causes.get(position))
}

// The machines that some jobs leave, and the groups that they're in, by the minute when they end.
// Each goes with the first doubtful job that its end goes back to.
type DoubtfulEnds { machines: Map<Minute, Map<Size, BitSet>>, groups: Map<(Minute, Group), Size> }

fn DoubtfulEnds.add(edit self, end: Minute, machines: BitSet, groups: [Group], cause: Size) {
  @machines.get_or_insert(end, Map()).get_or_insert(cause, BitSet.new()).add_all(machines)
  for group in groups {
    @groups[(end, group)] = min(@groups.get((end, group)) else cause, cause)
  }
}

fn DoubtfulEnds.first_cause(self, job: WaitingJob, slot: Slot) -> Size? {
  var first = job.after.filter_map(group => @groups.get((slot.start, group))).min()
  probe = Probe.of(slot.machines)
  for cause, machines in @machines.get(slot.start) else return first {
    if cause <= (first else cause) and probe.meets(machines) { first = cause }
  }

  first
}

// Returns how many jobs that are ahead in the queue will start after this one.
pub fn jobs_passed(forecast: Forecast, position: Size) -> Size {
  slot = forecast.waiting[position] else return 0
  forecast.waiting[..position].count(place => place is some(other) and other.start > slot.start)
}
