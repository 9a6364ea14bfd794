// Whose starts may slip, and which running job is to blame. The screen and `--print` both ask here.
//
// A job's wait goes back to each job that ends just as it starts, and either leaves it a machine or
// is one that it follows, and on through those jobs' own waits. Its start may slip if that reaches
// a running job whose end is in doubt.
import bitset { BitSet }
import ./booking { Slot }
import ./doubts { Doubt, doubt_about }
import ./forecast { Forecast }
import ./minutes { Minute }
import ./pipelines { Group }
import ./reasons { Reasons }
import ./snapshot { Snapshot, WaitingJob }

// A doubtful job's position among the running ones.
type Cause = Size

pub data Slip { cause: Cause, doubt: Doubt }

pub fn slip_at(edit reasons: Reasons, position: Size) -> Slip? {
  snapshot = reasons.snapshot
  forecast = reasons.forecast
  blame(edit reasons, position, () => first_causes(snapshot, forecast, [position]).get(position))
}

// Gives the same as `slip_at` for each position, but goes through the queue once for them all.
pub fn slips_at(edit reasons: Reasons, positions: [Size]) -> List<Slip?> {
  causes = first_causes(reasons.snapshot, reasons.forecast, positions)
  positions.map(position => {
    first = try causes.get(position)
    blame(edit reasons, position, () => first)
  })
}

// The warning agrees with the explanation if it can. So it blames the running job at the head of
// the chain if that's doubtful, and else the first listed that the wait goes back to.
fn blame(edit reasons: Reasons, position: Size, first_cause: fn() -> Cause?) -> Slip? {
  if reasons.head_of_chain(position).reason is :running(head) | :after_running(head)
      and doubt_about(reasons.snapshot, reasons.forecast, head) is some(doubt) {
    return Slip { cause: head, doubt }
  }

  cause = try first_cause()
  Slip {
    cause,
    doubt: doubt_about(reasons.snapshot, reasons.forecast, cause) else panic("a cause is doubtful"),
  }
}

// Passes each doubt forward through the queue. Returns, by position, the first listed doubtful job
// that a wait goes back to. Only the answers for these positions can be relied on.
fn first_causes(snapshot: Snapshot, forecast: Forecast, positions: [Size]) -> Map<Size, Cause> {
  var causes = Map<Size, Cause>(), ends = DoubtfulEnds {}
  places = forecast.waiting[..(positions.max() else return causes) + 1]
  minutes = minutes_that_matter(places, positions)
  for index, job in snapshot.running {
    end = forecast.running[index].end
    if doubt_about(snapshot, forecast, index) is not none and minutes.has(end) {
      ends.add(end, job.machines, job.groups, cause: index)
    }
  }

  for position, place in places {
    slot = place else continue
    job = snapshot.waiting[position]
    cause = ends.first_awaited_by(job, slot) else continue
    causes[position] = cause
    if minutes.has(slot.end) { ends.add(slot.end, slot.machines, job.groups, cause) }
  }

  causes
}

// A job that ends at any other minute can't be in these jobs' waits. Passing over it changes no
// answer, and keeps the screen quick when much of the queue is in doubt.
fn minutes_that_matter(places: [Slot?], positions: [Size]) -> Set<Minute> {
  var minutes = Set.of(positions.filter_map(position => places[position]?.start))
  for place in reverse places {
    if place is some(slot) and minutes.has(slot.end) { minutes.add(slot.start) }
  }

  minutes
}

// The machines that some jobs leave, and the groups that they're in, by the minute when they end.
// Each goes with the first listed doubtful job that its end goes back to.
type DoubtfulEnds {
  machines: Map<Minute, LeftMachines> = Map(),
  groups: Map<(Minute, Group), Cause> = Map(),
}

fn DoubtfulEnds.add(edit self, end: Minute, machines: BitSet, groups: [Group], cause: Cause) {
  from machines

  @machines.get_or_insert(end, LeftMachines {}).add(machines, cause)
  for group in groups {
    @groups[(end, group)] = min(@groups.get((end, group)) else cause, cause)
  }
}

fn DoubtfulEnds.first_awaited_by(self, job: WaitingJob, slot: Slot) -> Cause? {
  var first = @machines.get(slot.start)?.first_cause(slot.machines)
  for group in job.after { first = earlier(first, @groups.get((slot.start, group))) }
  first
}

fn earlier(first: Cause?, second: Cause?) -> Cause? {
  if (first, second) is (some(a), some(b)) { min(a, b) } else { first else second }
}

// The machines that jobs leave at one minute. Thousands of jobs can end together, and as many
// start, which is too many to compare each with each. So once there are this many sets, the rest
// are filed by their words. A machine is left only once, so at most 64 jobs share a word.
const many_sets = 16

type LeftMachines {
  sets: List<(read BitSet, Cause)> = [],
  by_word: Map<Size, List<(u64, Cause)>> = Map(),
}

fn LeftMachines.add(edit self, machines: BitSet, cause: Cause) {
  from machines

  if @sets.size < many_sets { return @sets.push((machines, cause)) }
  for (index, word) in used_words(machines) {
    @by_word.get_or_insert(index, []).push((word, cause))
  }
}

fn LeftMachines.first_cause(self, machines: BitSet) -> Cause? {
  wanted = used_words(machines)
  var first: Cause? = none
  for (set, cause) in @sets {
    words = set.key()
    if wanted.any(((index, word)) => index < words.size and words[index] & word != 0) {
      first = earlier(first, cause)
    }
  }

  for (index, word) in wanted {
    for (left, cause) in @by_word.get(index) else [] {
      if left & word != 0 { first = earlier(first, cause) }
    }
  }

  first
}

// A set has a word for every 64 machines. Returns those that aren't empty, with their positions.
fn used_words(machines: BitSet) -> List<(Size, u64)> {
  var used = List<(Size, u64)>()
  for index, word in machines.key() {
    if word != 0 { used.push((index, word)) }
  }

  used
}
