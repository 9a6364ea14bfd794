// Whose starts may slip, and which running job is to blame. The screen and `--print` both ask here.
//
// A job's wait goes back to each job that ends just as it starts, and either leaves it a machine or
// is one that it follows, and on through those jobs' own waits. Its start may slip if that reaches
// a running job whose end is in doubt.
import bitset { BitSet }
import ./booking { Slot }
import ./doubts { Doubt, doubt_about }
import ./forecast { Forecast }
import ./minutes { Minute }
import ./pipelines { Group }
import ./reasons { Reasons }
import ./snapshot { Snapshot, WaitingJob }

// A doubtful job's position among the running ones.
type Cause = Size

pub data Slip { cause: Cause, doubt: Doubt }

// For each waiting job, the first listed doubtful job that its wait goes back to, if there is one.
pub type Causes { by_position: List<Cause?> }

// Passes each doubt forward through the queue. A job that ends when none starts is in nobody's
// wait.
pub fn Causes.of(snapshot: Snapshot, forecast: Forecast) -> Causes {
  starts = Set.of(forecast.waiting.filter_map(place => place?.start))
  var ends = DoubtfulEnds {}
  for index, job in snapshot.running {
    end = forecast.running[index].end
    if doubt_about(snapshot, forecast, index) is not none and starts.has(end) {
      ends.add(end, job.machines, job.groups, cause: index)
    }
  }

  var by_position: List<Cause?> = List.filled(forecast.waiting.size, none)
  for position, place in forecast.waiting {
    slot = place else continue
    job = snapshot.waiting[position]
    cause = ends.first_awaited_by(job, slot) else continue
    by_position[position] = cause
    if starts.has(slot.end) { ends.add(slot.end, slot.machines, job.groups, cause) }
  }

  Causes { by_position }
}

// The warning agrees with the explanation if it can. So it blames the running job at the head of
// the chain if that's doubtful, and else the first listed that the wait goes back to.
pub fn Causes.slip_at(self, edit reasons: Reasons, position: Size) -> Slip? {
  cause = try @by_position[position]
  if reasons.head_of_chain(position).reason is :running(head) | :after_running(head)
      and doubt_about(reasons.snapshot, reasons.forecast, head) is some(doubt) {
    return Slip { cause: head, doubt }
  }

  Slip {
    cause,
    doubt: doubt_about(reasons.snapshot, reasons.forecast, cause) else panic("a cause is doubtful"),
  }
}

pub fn Causes.may_slip(self, position: Size) -> Bool { @by_position[position] is not none }

// The machines that some jobs leave, and the groups that they're in, by the minute when they end.
// Each goes with the first listed doubtful job that its end goes back to.
type DoubtfulEnds {
  machines: Map<Minute, LeftMachines> = Map(),
  groups: Map<(Minute, Group), Cause> = Map(),
}

fn DoubtfulEnds.add(edit self, end: Minute, machines: BitSet, groups: [Group], cause: Cause) {
  from machines

  @machines.get_or_insert(end, LeftMachines {}).add(machines, cause)
  for group in groups {
    @groups[(end, group)] = min(@groups.get((end, group)) else cause, cause)
  }
}

fn DoubtfulEnds.first_awaited_by(self, job: WaitingJob, slot: Slot) -> Cause? {
  var first = @machines.get(slot.start)?.first_cause(slot.machines)
  for group in job.after { first = earlier(first, @groups.get((slot.start, group))) }
  first
}

fn earlier(first: Cause?, second: Cause?) -> Cause? {
  if (first, second) is (some(a), some(b)) { min(a, b) } else { first else second }
}

// The machines that jobs leave at one minute. Thousands of jobs can end together, and as many
// start, which is too many to compare each with each. So once there are this many sets, the rest
// are filed by their words. A machine is left only once, so at most 64 jobs share a word.
const many_sets = 16

type LeftMachines {
  sets: List<(read BitSet, Cause)> = [],
  by_word: Map<Size, List<(u64, Cause)>> = Map(),
}

fn LeftMachines.add(edit self, machines: BitSet, cause: Cause) {
  from machines

  if @sets.size < many_sets { return @sets.push((machines, cause)) }
  for (index, word) in used_words(machines) {
    @by_word.get_or_insert(index, []).push((word, cause))
  }
}

fn LeftMachines.first_cause(self, machines: BitSet) -> Cause? {
  wanted = used_words(machines)
  var first: Cause? = none
  for (set, cause) in @sets {
    words = set.key()
    if wanted.any(((index, word)) => index < words.size and words[index] & word != 0) {
      first = earlier(first, cause)
    }
  }

  for (index, word) in wanted {
    for (left, cause) in @by_word.get(index) else [] {
      if left & word != 0 { first = earlier(first, cause) }
    }
  }

  first
}

// A set has a word for every 64 machines. Returns those that aren't empty, with their positions.
fn used_words(machines: BitSet) -> List<(Size, u64)> {
  var used = List<(Size, u64)>()
  for index, word in machines.key() {
    if word != 0 { used.push((index, word)) }
  }

  used
}
