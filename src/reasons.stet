// Why each job is waiting.
import bitset { BitSet }
import ./counting
import ./doubts { doubt_about }
import ./forecast { Forecast }
import ./minutes { Minute, end_of_time }
import ./pipelines { Group }
import ./probe { Probe }
import ./readiness { Readiness }
import ./snapshot { Snapshot }

// Each `Size` is a position in one of the snapshot's lists.
pub type Reason =
  | ready
  | held
  | after_running(Size)
  | after(Size)
  | deferred(until: Minute)
  | too_large
  | endless_maintenance(machines_left: Int)
  | out_of_time  // It couldn't finish before the year 10000.
  | maintenance(Size)
  | running(Size)
  | ahead(Size)

// The job at the front of a chain of jobs that wait for each other, and what that one waits for.
pub data Head { position: Size, reason: Reason }

// Positions in one of the snapshot's lists.
type ByEnd = Map<Minute, List<Size>>

// Explains one forecast. It keeps an index of what ends when, so ask the same one about many jobs.
// The queue is indexed only as far as it's been asked about, and `heads` has an item for each of
// those jobs. For a group and an end, `first_of_group` has the first job that has both.
pub type Reasons {
  pub readonly snapshot: read Snapshot,
  pub readonly forecast: read Forecast,
  maintenance: ByEnd = Map(),
  running: ByEnd = Map(),
  waiting: ByEnd = Map(),
  first_of_group: Map<(Group, Readiness), Size> = Map(),
  heads: List<Head?> = [],
}

pub fn Reasons.of(snapshot: Snapshot, forecast: Forecast) -> Reasons {
  var reasons = Reasons { snapshot, forecast }
  for index, window in snapshot.maintenance {
    reasons.maintenance.get_or_insert(window.slot.end, []).push(index)
  }

  // In a tie, a job whose end is in doubt comes first.
  for is_doubtful in [true, false] {
    for index, stay in forecast.running {
      if (doubt_about(snapshot, forecast, index) is not none) != is_doubtful { continue }
      reasons.running.get_or_insert(stay.end, []).push(index)
    }
  }

  reasons
}

fn Reasons.index_through(edit self, position: Size) {
  for index in @heads.size..position + 1 {
    ending = @forecast.end_of(index)
    if ending is :at(end) { @waiting.get_or_insert(end, []).push(index) }
    for group in @snapshot.waiting[index].groups {
      _ = @first_of_group.get_or_insert((group, ending), index)
    }

    @heads.push(none)
  }
}

// A job starts as soon as it can. So unless it has only just become ready, something leaves one of
// its machines just then, and that's what it's waiting for.
pub fn Reasons.at(edit self, position: Size) -> Reason {
  @index_through(position)
  job = @snapshot.waiting[position]
  if job.is_held { return :held }
  :at(ready) = @forecast.ready[position] else {
    return @last_followed(position) else panic("it follows a job with no start")
  }

  if job.request.machines > @snapshot.machine_count { return :too_large }
  slot = @forecast.waiting[position] else {
    left = machines_left(@snapshot)
    return if job.request.machines > left { :endless_maintenance(left) } else { :out_of_time }
  }

  if slot.start == @snapshot.start { return :ready }
  if slot.start == ready { return @last_followed(position) else :deferred(ready) }

  probe = Probe.of(slot.machines)
  for index in @maintenance.get(slot.start) else [] {
    if probe.meets(@snapshot.maintenance[index].slot.machines) { return :maintenance(index) }
  }

  for index in @running.get(slot.start) else [] {
    if probe.meets(@snapshot.running[index].machines) { return :running(index) }
  }

  for index in @waiting.get(slot.start) else [] {
    if @forecast.waiting[index] is some(other)
        and index < position
        and probe.meets(other.machines) {
      return :ahead(index)
    }
  }

  panic("a job only waits for something that's in its way")
}

// Of the jobs that this one follows, returns one that decides when it's ready, if any does.
fn Reasons.last_followed(self, position: Size) -> Reason? {
  job = @snapshot.waiting[position]
  ready = @forecast.ready[position]
  if ready is :at(end) {
    for index in @running.get(end) else [] {
      if job.follows(@snapshot.running[index].groups) { return :after_running(index) }
    }
  }

  :after(try job.after.filter_map(group => @first_of_group.get((group, ready))).min())
}

// Goes back from this job through "behind" and "after". The jobs on the way remember the answer, so
// that no link is followed twice.
pub fn Reasons.head_of_chain(edit self, position: Size) -> Head {
  @index_through(position)
  var links = List<Size>(), next = position
  while @heads[next] is none {
    match @at(next) {
      :ahead(other) | :after(other) => links.push(replace(edit next, other))
      reason => @heads[next] = Head { position: next, reason }
    }
  }

  head = @heads[next] else panic("the loop ends at a job that has one")
  for link in links { @heads[link] = head }
  head
}

// Returns how many machines have no maintenance that never ends.
fn machines_left(snapshot: Snapshot) -> Int {
  var lost = BitSet.new()
  for window in snapshot.maintenance {
    if window.slot.end == end_of_time { lost.add_all(window.slot.machines) }
  }

  snapshot.machine_count - counting.count(lost)
}

// Returns how many jobs that are ahead in the queue will start after this one.
pub fn Reasons.jobs_passed(self, position: Size) -> Size {
  slot = @forecast.waiting[position] else return 0
  @forecast.waiting[..position].count(place => place is some(other) and other.start > slot.start)
}
