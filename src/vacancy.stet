// Which machines are free at each minute, and the search for room among them.
import bitset { BitSet }
import ./counting { count, size_of }
import ./minutes { Minute, Minutes, end_of_time }

// Some machines, from `start` until just before `end`. Machines are numbered from 0.
pub data Slot { start: Minute, end: Minute, machines: BitSet }

pub spec fn Slot.covers(self, machine: Int, minute: Int) -> Bool {
  @start <= minute < @end and @machines.has(machine)
}

pub data Request { machines: Int, limit: Minutes } where machines >= 1

pub fn Request.is_within(self, other: Request) -> Bool {
  @machines <= other.machines and @limit <= other.limit
}

// The slot has enough machines for this request, for just as long as it asks.
pub spec fn Slot.suits(self, request: Request) -> Bool {
  @end == @start + request.limit and size_of(@machines) >= request.machines
}

// A stretch of time in which the same machines are free.
data Step { start: Minute, end: Minute, free: BitSet }

spec fn Step.covers(self, machine: Int, minute: Int) -> Bool {
  @start <= minute < @end and @free.has(machine)
}

fn Step.remove(edit self, machines: BitSet) {
  claim @start == old @start and @end == old @end
  claim every machine: Int {
    @free.has(machine) == ((old @free).has(machine) and not machines.has(machine))
  }

  @free.remove_all(machines)
}

pub type Vacancy { steps: List<Step> }
  claim @steps.size > 0 and @steps[@steps.size - 1].end == end_of_time
  claim every i in 1..@steps.size { @steps[i - 1].end == @steps[i].start }
  claim every i in 0..@steps.size, j in 0..@steps.size {
    if i < j { @steps[i].end <= @steps[j].start }
  }
  claim every step in @steps {
    step.start < step.end or (step.start == step.end and @steps.size == 1)
  }

pub spec fn Vacancy.is_free(self, machine: Int, minute: Int) -> Bool {
  any step in @steps { step.covers(machine, minute) }
}

pub spec fn Vacancy.has_room(self, slot: Slot) -> Bool {
  every machine: Int, minute: Int {
    if slot.covers(machine, minute) { @is_free(machine, minute) }
  }
}

// No step runs across this minute, and it isn't before the first.
spec fn Vacancy.is_split_at(self, minute: Int) -> Bool {
  @steps[0].start <= minute and every step in @steps { not step.start < minute < step.end }
}

// Steps begin and end with this slot, as they do once it has been reserved.
pub spec fn Vacancy.is_split_for(self, slot: Slot) -> Bool {
  slot.start < slot.end and @is_split_at(slot.start) and @is_split_at(slot.end)
}

// Every machine is free from `start` on.
pub fn Vacancy.new(machine_count: Size, start: Minute) -> Vacancy {
  claim every machine: Int, minute: Int {
    result.is_free(machine, minute)
      == (0 <= machine < machine_count and start <= minute < end_of_time)
  }

  free = BitSet.new().complement(machine_count)
  Vacancy { steps: [Step { start, end: end_of_time, free }] }
}

// Makes sure that no step runs across this minute.
fn Vacancy.split(edit self, at: Minute) {
  claim every machine: Int, minute: Int {
    @is_free(machine, minute) == (old self).is_free(machine, minute)
  }

  claim every step in @steps { not step.start < at < step.end }
  claim @steps[0].start == (old @steps)[0].start
  claim every minute: Int {
    if (old self).is_split_at(minute) { @is_split_at(minute) }
  }

  index = @steps.find_where(step => step.start < at < step.end) else return
  later = Step { ..@steps[index], start: at }
  @steps[index].end = at
  @steps.insert(index + 1, later)
}

pub fn Vacancy.reserve(edit self, slot: Slot) {
  claim every machine: Int, minute: Int {
    @is_free(machine, minute)
      == ((old self).is_free(machine, minute) and not slot.covers(machine, minute))
  }

  claim every other: Slot {
    if (old self).is_split_for(other) { @is_split_for(other) }
  }

  claim if slot.start < slot.end and (old self).has_room(slot) and size_of(slot.machines) > 0 {
    @is_split_for(slot)
  }

  prove if slot.start < slot.end and @has_room(slot) and size_of(slot.machines) > 0 {
    @steps[0].start <= slot.start
  } by {
    room_is_in_steps(self, slot, 0, 0)
  }

  @split(slot.start)
  @split(slot.end)
  spec before = @steps
  for index in 0..@steps.size {
    invariant every i in 0..@steps.size {
      @steps[i].start == before[i].start and @steps[i].end == before[i].end
    }

    invariant every i in 0..@steps.size, machine: Int {
      @steps[i].free.has(machine)
        == (before[i].free.has(machine)
          and not (i < index and slot.covers(machine, before[i].start)))
    }

    if slot.start <= @steps[index].start < slot.end { @steps[index].remove(slot.machines) }
  }
}

pub spec fn any_covers(places: [Slot?], machine: Int, minute: Int) -> Bool {
  any place in places { place is some(slot) and slot.covers(machine, minute) }
}

pub spec fn never_overlap(places: [Slot?]) -> Bool {
  every i, first in places, j, second in places, machine: Int, minute: Int {
    if first is some(a)
        and second is some(b)
        and a.covers(machine, minute)
        and b.covers(machine, minute) {
      i == j
    }
  }
}

// Undoes these reservations.
pub fn Vacancy.without(self, places: [Slot?]) -> Vacancy {
  proved require never_overlap(places)
  proved require every place in places {
    if place is some(slot) { @is_split_for(slot) }
  }

  claim every machine: Int, minute: Int {
    result.is_free(machine, minute)
      == (@is_free(machine, minute) or any_covers(places, machine, minute))
  }

  starting = positions_by_time(places, :start)
  ending = positions_by_time(places, :end)
  var vacancy = Vacancy.new(0, @steps[0].start), released = BitSet.new()
  for at, step in @steps {
    invariant at == @steps.size or vacancy.steps[vacancy.steps.size - 1].start <= @steps[at].start
    invariant every machine: Int {
      at == @steps.size
        or released.has(machine) == any_covers(places, machine, @steps[at].start - 1)
    }

    invariant every machine: Int, minute: Int {
      if at == @steps.size or minute < @steps[at].start {
        vacancy.is_free(machine, minute)
          == (@is_free(machine, minute) or any_covers(places, machine, minute))
      }
    }

    released.remove_all(machines_of(places, ending.get(step.start) else []))
    released.add_all(machines_of(places, starting.get(step.start) else []))
    prove every machine: Int {
      released.has(machine) == any_covers(places, machine, step.start)
    }

    prove every machine: Int, minute: Int {
      if step.start <= minute < step.end {
        any_covers(places, machine, minute) == released.has(machine)
          and @is_free(machine, minute) == step.free.has(machine)
      }
    }

    var free = copy step.free
    free.add_all(released)
    vacancy.set_free_from(step.start, free)
  }

  vacancy
}

type Edge = start | end

fn Slot.time_of(self, edge: Edge) -> Minute {
  if edge is :start { @start } else { @end }
}

fn positions_by_time(places: [Slot?], edge: Edge) -> Map<Minute, List<Size>> {
  claim every minute: Minute, position: Size {
    (result.get(minute) else []).has(position)
      == (position < places.size
        and places[position] is some(slot)
        and slot.time_of(edge) == minute)
  }

  var positions = Map<Minute, List<Size>>()
  for index, place in places {
    invariant every minute: Minute, position: Size {
      (positions.get(minute) else []).has(position)
        == (position < index and places[position] is some(slot) and slot.time_of(edge) == minute)
    }

    if place is some(slot) { positions.get_or_insert(slot.time_of(edge), []).push(index) }
  }

  positions
}

fn machines_of(places: [Slot?], positions: [Size]) -> BitSet {
  claim every machine: Int {
    result.has(machine) == any i, place in places {
      positions.has(i) and place is some(slot) and slot.machines.has(machine)
    }
  }

  var machines = BitSet.new()
  for position in positions {
    if places[position] is some(slot) { machines.add_all(slot.machines) }
  }

  machines
}

// Makes these the machines that are free from `start` on. That only adds a step if they differ.
fn Vacancy.set_free_from(edit self, start: Minute, take free: BitSet) {
  proved require start == @steps[@steps.size - 1].start
    or @steps[@steps.size - 1].start < start < end_of_time
  claim @steps[@steps.size - 1].start <= start
  claim every machine: Int, minute: Int {
    @is_free(machine, minute)
      == if minute < start {
        (old self).is_free(machine, minute)
      } else {
        minute < end_of_time and (old free).has(machine)
      }
  }

  last = @steps.size - 1
  if @steps[last].start == start {
    @steps[last].free = free
  } else if @steps[last].free.key() != free.key() {
    @steps[last].end = start
    @steps.push(Step { start, end: end_of_time, free })
  }
}

// Returns what's left once the time is `now`.
pub fn Vacancy.since(self, now: Minute) -> Vacancy {
  claim every machine: Int, minute: Int {
    result.is_free(machine, minute) == (minute >= now and @is_free(machine, minute))
  }

  first = @steps.find_where(step => step.end >= now) else panic("the last step never ends")
  var steps = copy @steps[first..]
  steps[0].start = max(steps[0].start, now)
  if steps.size > 1 and steps[0].end == now { _ = steps.remove(0) }
  Vacancy { steps }
}

// Returns what's free of this slot, in order of time. A new part begins whenever that changes.
pub fn Vacancy.free_parts(self, slot: Slot) -> List<Slot> {
  claim every machine: Int, minute: Int {
    (any part in result { part.covers(machine, minute) })
      == (slot.covers(machine, minute) and @is_free(machine, minute))
  }

  var parts = List<Slot>()
  var left_out = BitSet.new()  // The slot's machines that aren't in the last part.
  for index, step in @steps {
    invariant every machine: Int, minute: Int {
      (any part in parts { part.covers(machine, minute) })
        == (slot.covers(machine, minute)
          and any done in @steps[..index] { done.covers(machine, minute) })
    }

    invariant if parts.last() is some(last) {
      index > 0
        and last.start < last.end
        and last.end == min(@steps[index - 1].end, slot.end)
        and last.start >= slot.start
        and slot.machines.has_all(last.machines)
        and every machine: Int {
          left_out.has(machine) == (slot.machines.has(machine) and not last.machines.has(machine))
        }
    }

    (start, end) = (max(step.start, slot.start), min(step.end, slot.end))
    if start >= end { continue }

    if edit parts.last() is some(last)
        and step.free.has_all(last.machines)
        and not step.free.has_any(left_out) {
      last.end = end
    } else {
      var machines = copy slot.machines
      machines.retain_all(step.free)
      left_out = copy slot.machines
      left_out.remove_all(machines)
      if left_out.is_empty() { left_out = BitSet.new() }  // An emptied set is slow to search.
      parts.push(Slot { start, end, machines })
    }
  }

  parts
}

// Returns the machines that this slot takes, and that are free in the minute before it.
pub fn Vacancy.free_until(self, slot: Slot) -> BitSet {
  claim every machine: Int {
    result.has(machine) == (slot.covers(machine, slot.start) and @is_free(machine, slot.start - 1))
  }

  if slot.end <= slot.start { return BitSet.new() }
  before = @steps.first_where(step => step.start < slot.start <= step.end) else return BitSet.new()
  var machines = copy slot.machines
  machines.retain_all(before.free)
  if machines.is_empty() { BitSet.new() } else { machines }  // An emptied set is slow to search.
}

// Returns the first slot, from `ready` on, in which enough machines stay free for the whole of the
// request.
pub fn Vacancy.earliest(self, request: Request, ready: Minute = 0) -> Slot? {
  claim never panics
  claim terminates
  claim if result is some(slot) {
    slot.end == slot.start + request.limit and size_of(slot.machines) == request.machines
  }

  claim if result is some(slot) { ready <= slot.start and @has_room(slot) }

  // No choice of machines would let it start sooner, and it's none only if there's no room at all.
  claim every other: Slot {
    if other.suits(request) and ready <= other.start and @has_room(other) {
      result is some(slot) and slot.start <= other.start
    }
  }

  prove every other: Slot {
    if other.suits(request) and @has_room(other) { @steps[0].start <= other.start }
  } by {
    room_is_in_steps(self, other, 0, 0)
  }

  var first = @steps.partition_point(step => step.end <= ready)
  while first < @steps.size {
    invariant every other: Slot {
      if other.suits(request) and ready <= other.start and @has_room(other) {
        first < @steps.size and @steps[first].start <= other.start
      }
    }

    start = max(@steps[first].start, ready)
    end = try Minute.of(start + request.limit)
    last = @steps.partition_point(step => step.end < end)
    match @free_throughout(first, last, request.machines) {
      :too_few_from(index) => {
        prove every other: Slot {
          if other.suits(request) and ready <= other.start and @has_room(other) {
            index + 1 < @steps.size and @steps[index + 1].start <= other.start
          }
        } by {
          room_is_in_steps(self, other, index, last)
        }

        first = index + 1
      }
      :enough(candidates) => {
        machines = @tightest(candidates, request.machines, first)
        return Slot { start, end, machines }
      }
    }
  }

  none
}

// These machines are free in all of the steps from `first` to `last`.
spec fn Vacancy.keeps_free(self, machines: BitSet, first: Int, last: Int) -> Bool {
  every i, step in @steps, machine: Int {
    if first <= i <= last and machines.has(machine) { step.free.has(machine) }
  }
}

// Free room lies within the steps, and its machines are free in each step that it touches.
proof fn room_is_in_steps(vacancy: Vacancy, room: Slot, first: Int, last: Int) {
  require vacancy.has_room(room) and room.start < room.end and size_of(room.machines) > 0
  require 0 <= first <= last < vacancy.steps.size
  claim vacancy.steps[0].start <= room.start < vacancy.steps[vacancy.steps.size - 1].end
  claim if room.start < vacancy.steps[first].end and vacancy.steps[last].start < room.end {
    vacancy.keeps_free(room.machines, first, last)
  }

  prove every machine: Int {
    if room.machines.has(machine) { vacancy.is_free(machine, room.start) }
  }

  prove every step in vacancy.steps, machine: Int {
    if room.start < step.end and step.start < room.end and room.machines.has(machine) {
      step.free.has(machine)
    }
  } by {
    prove vacancy.is_free(machine, max(step.start, room.start))
  }
}

type Search = enough(BitSet) | too_few_from(Size)

// Finds the machines that are free in all of the steps from `first` to `last`. It works backward,
// since a shortage among the later steps also rules out every start up to them.
fn Vacancy.free_throughout(self, first: Size, last: Size, wanted: Int) -> Search {
  require first <= last < @steps.size
  claim if result is :enough(machines) { size_of(machines) >= wanted }
  claim if result is :enough(machines) {
    every machine: Int, minute: Int {
      if machines.has(machine) and @steps[first].start <= minute < @steps[last].end {
        @is_free(machine, minute)
      }
    }
  }

  claim if result is :too_few_from(index) {
    first <= index <= last and every other: BitSet {
      if @keeps_free(other, index, last) { size_of(other) < wanted }
    }
  }

  var machines = copy @steps[last].free
  for index in reverse first..last + 1 {
    invariant every machine: Int {
      machines.has(machine)
        or any i in min(index, last)..last + 1 { not @steps[i].free.has(machine) }
    }

    invariant every machine: Int, minute: Int {
      if machines.has(machine)
          and index <= last
          and @steps[index].start <= minute < @steps[last].end {
        @is_free(machine, minute)
      }
    }

    machines.retain_all(@steps[index].free)
    if count(machines) < wanted {
      prove every other: BitSet {
        if @keeps_free(other, index, last) { size_of(other) < wanted }
      } by {
        counting.part_is_no_larger(other, machines)
      }

      return :too_few_from(index)
    }
  }

  :enough(machines)
}

// Chooses among the machines that a job could start on at step `first`, so as to leave long gaps
// for other jobs. It prefers those that were busy most recently, and then those that are needed
// soonest.
fn Vacancy.tightest(self, candidates: BitSet, wanted: Int, first: Size) -> BitSet {
  require first < @steps.size
  proved require 0 <= wanted <= size_of(candidates)
  claim candidates.has_all(result) and size_of(result) == wanted

  var choice = Choice { chosen: BitSet.new(), tied: candidates, missing: wanted }
  for index in reverse 0..first {
    invariant choice.is_within(candidates) and choice.can_reach(wanted)

    if choice.prefer_busy(@steps[index]) { break }
  }

  for index in first..@steps.size {
    invariant choice.is_within(candidates) and choice.can_reach(wanted)

    if choice.prefer_busy(@steps[index]) { break }
  }

  rest = counting.lowest(choice.tied, choice.missing)
  spec preferred = choice.chosen
  choice.chosen.add_all(rest)
  proof counting.parts_add_up(preferred, rest, choice.chosen)
  choice.chosen
}

// `missing` more machines have to be chosen from `tied`.
data Choice { chosen: BitSet, tied: BitSet, missing: Int }

spec fn Choice.is_within(self, machines: BitSet) -> Bool {
  every machine: Int {
    if @chosen.has(machine) or @tied.has(machine) { machines.has(machine) }
  }
}

spec fn Choice.can_reach(self, wanted: Int) -> Bool {
  size_of(@chosen) + @missing == wanted
    and 0 <= @missing <= size_of(@tied)
    and every machine: Int { not (@chosen.has(machine) and @tied.has(machine)) }
}

// Prefers the machines that are busy in this step, and returns true if there are enough of those.
fn Choice.prefer_busy(edit self, step: Step) -> Bool {
  claim every machine: Int {
    if @chosen.has(machine) or @tied.has(machine) {
      (old @chosen).has(machine) or (old @tied).has(machine)
    }
  }

  claim every wanted: Int {
    if (old self).can_reach(wanted) { @can_reach(wanted) }
  }

  if step.free.has_all(@tied) { return false }
  var busy = copy @tied
  busy.remove_all(step.free)
  if count(busy) >= @missing {
    @tied = busy
    return true
  }

  @missing -= count(busy)
  @chosen.add_all(busy)
  @tied.remove_all(busy)
  proof counting.parts_add_up(@tied, busy, old @tied)
  proof if not (old @chosen).has_any(old @tied) {
    counting.parts_add_up(old @chosen, busy, @chosen)
  }

  false
}

// The largest request that could begin at `start`.
pub data Gap { start: Minute, request: Request }

pub fn Gap.is_endless(self) -> Bool { @start + @request.limit == end_of_time }

// Returns the gaps in order of their starts, and the widest first among those that start together.
// It leaves out any whose request would also fit an earlier one.
pub fn Vacancy.gaps(self, machine_count: Size) -> List<Gap> {
  var gaps = List<Gap>()
  var longest = List.filled(machine_count + 1, 0)  // So far, for each number of machines.
  for first, step in @steps {
    for request in @largest_requests(first) {
      if request.limit <= longest[request.machines] { continue }
      gaps.push(Gap { start: step.start, request })
      for edit limit in longest[..request.machines + 1] { limit = max(limit, request.limit) }
    }
  }

  gaps
}

// Returns the requests that could begin at step `first` and couldn't be any wider or longer.
fn Vacancy.largest_requests(self, first: Size) -> List<Request> {
  var requests = List<Request>(), machines = copy @steps[first].free
  var width = count(machines)
  for index in first..@steps.size {
    // Whatever fits these machines could have begun a step sooner.
    if width == 0 or (first > 0 and @steps[first - 1].free.has_all(machines)) { break }

    if @steps.get(index + 1) is some(next) {
      machines.retain_all(next.free)
    } else {
      machines.clear()
    }

    if count(machines) < width
        and Minutes.of(@steps[index].end - @steps[first].start) is some(limit) {
      requests.push(Request { machines: width, limit })
      width = count(machines)
    }
  }

  requests
}
