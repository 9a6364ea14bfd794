// Which machines are free at each minute, and the search for room among them.
import bitset { BitSet }
import sorted { SortedMap }
import ./counting { count, size_of }
import ./minutes { Minute, Minutes, end_of_time }
import ./probe { Probe }

// Some machines, from `start` until just before `end`. Machines are numbered from 0.
pub data Slot { start: Minute, end: Minute, machines: BitSet }

pub spec fn Slot.covers(self, machine: Int, minute: Int) -> Bool {
  @start <= minute < @end and @machines.has(machine)
}

pub data Request { machines: Int, limit: Minutes } where machines >= 1

pub fn Request.is_within(self, other: Request) -> Bool {
  @machines <= other.machines and @limit <= other.limit
}

// The slot has enough machines for this request, for just as long as it asks.
pub spec fn Slot.suits(self, request: Request) -> Bool {
  @end == @start + request.limit and size_of(@machines) >= request.machines
}

// The machines that become free at `start`, and stay so until `end`. `width` is how many they are.
data Opening { start: Minute, end: Minute, machines: BitSet, width: Size }

// Openings are in order of their starts, and the longest first among those that start together.
fn key_of(start: Minute, end: Minute) -> (Int, Int) { (start, -end) }

// Each machine's free time is kept in whole stretches, so a job only changes the few openings that
// it takes machines from, however many others begin or end while it runs.
pub type Vacancy { openings: SortedMap<(Int, Int), Opening> }

spec fn Vacancy.has(self, machine: Int, start: Minute, end: Minute) -> Bool {
  @openings.get(key_of(start, end)) is some(opening) and opening.machines.has(machine)
}

pub spec fn Vacancy.is_free(self, machine: Int, minute: Int) -> Bool {
  any start: Minute, end: Minute { @has(machine, start, end) and start <= minute < end }
}

pub spec fn Vacancy.has_room(self, slot: Slot) -> Bool {
  every machine: Int, minute: Int {
    if slot.covers(machine, minute) { @is_free(machine, minute) }
  }
}

fn Vacancy.empty() -> Vacancy { Vacancy { openings: SortedMap.new() } }

// Every machine is free from `start` on.
pub fn Vacancy.new(machine_count: Size, start: Minute) -> Vacancy {
  claim every machine: Int, minute: Int {
    result.is_free(machine, minute)
      == (0 <= machine < machine_count and start <= minute < end_of_time)
  }

  var vacancy = Vacancy.empty()
  vacancy.add(start, end_of_time, BitSet.new().complement(machine_count))
  vacancy
}

fn Vacancy.add(edit self, start: Minute, end: Minute, machines: BitSet) {
  if start >= end or machines.is_empty() { return }
  var opening = @openings.remove(key_of(start, end))
    else Opening { start, end, machines: BitSet.new(), width: 0 }
  opening.machines.add_all(machines)
  opening.width = count(opening.machines)
  _ = @openings.put(key_of(start, end), opening)
}

fn Vacancy.remove(edit self, part: Slot) {
  var opening = @openings.remove(key_of(part.start, part.end)) else return
  opening.machines.remove_all(part.machines)
  opening.width = count(opening.machines)
  if opening.width > 0 { _ = @openings.put(key_of(part.start, part.end), opening) }
}

// Returns the openings that overlap this slot, whole in time, but with just the slot's machines.
fn Vacancy.overlapping(self, slot: Slot) -> List<Slot> {
  var parts = List<Slot>(), left = copy slot.machines
  if slot.start >= slot.end or left.is_empty() { return parts }
  probe = Probe.of(slot.machines)
  for entry in @openings.iter().less_than(key_of(slot.end, end_of_time)).descending() {
    opening = entry.value
    if opening.end <= slot.start or not probe.meets(opening.machines) { continue }
    var machines = copy slot.machines
    machines.retain_all(opening.machines)
    parts.push(Slot { start: opening.start, end: opening.end, machines })

    // No earlier opening of these machines can reach the slot.
    if opening.start <= slot.start { left.remove_all(opening.machines) }
    if left.is_empty() { break }
  }

  parts
}

pub fn Vacancy.reserve(edit self, slot: Slot) {
  claim every machine: Int, minute: Int {
    @is_free(machine, minute)
      == ((old self).is_free(machine, minute) and not slot.covers(machine, minute))
  }

  for part in @overlapping(slot) {
    @remove(part)
    @add(part.start, slot.start, part.machines)
    @add(slot.end, part.end, part.machines)
  }
}

pub spec fn any_covers(places: [Slot?], machine: Int, minute: Int) -> Bool {
  any place in places { place is some(slot) and slot.covers(machine, minute) }
}

pub spec fn never_overlap(places: [Slot?]) -> Bool {
  every i, first in places, j, second in places, machine: Int, minute: Int {
    if first is some(a)
        and second is some(b)
        and a.covers(machine, minute)
        and b.covers(machine, minute) {
      i == j
    }
  }
}

// Undoes these reservations.
pub fn Vacancy.without(self, places: [Slot?]) -> Vacancy {
  proved require never_overlap(places)
  claim every machine: Int, minute: Int {
    result.is_free(machine, minute)
      == (@is_free(machine, minute) or any_covers(places, machine, minute))
  }

  var slots = List<read Slot>()
  own = @openings.iter().map((_, opening) => Slot {
    start: opening.start,
    end: opening.end,
    machines: opening.machines,
  })

  for slot in own { slots.push(slot) }
  for place in places {
    if place is some(slot) { slots.push(slot) }
  }

  starting = positions_by_time(slots, :start)
  ending = positions_by_time(slots, :end)
  var times = starting.keys() + ending.keys()
  times.sort()
  times.dedup()
  var vacancy = Vacancy.empty()
  for time in times {
    var opened = machines_of(slots, starting.get(time) else [])
    var closed = machines_of(slots, ending.get(time) else [])
    both = copy opened
    opened.remove_all(closed)
    closed.remove_all(both)
    vacancy.reserve(Slot { start: time, end: end_of_time, machines: closed })
    vacancy.add(time, end_of_time, opened)
  }

  vacancy
}

type Edge = start | end

fn Slot.time_of(self, edge: Edge) -> Minute {
  if edge is :start { @start } else { @end }
}

fn positions_by_time(slots: [read Slot], edge: Edge) -> Map<Minute, List<Size>> {
  var positions = Map<Minute, List<Size>>()
  for index, slot in slots { positions.get_or_insert(slot.time_of(edge), []).push(index) }
  positions
}

fn machines_of(slots: [read Slot], positions: [Size]) -> BitSet {
  var machines = BitSet.new()
  for position in positions { machines.add_all(slots[position].machines) }
  machines
}

// Returns what's left once the time is `now`.
pub fn Vacancy.since(self, now: Minute) -> Vacancy {
  claim every machine: Int, minute: Int {
    result.is_free(machine, minute) == (minute >= now and @is_free(machine, minute))
  }

  var vacancy = Vacancy.empty()
  for (_, opening) in @openings.pairs() {
    vacancy.add(max(opening.start, now), opening.end, opening.machines)
  }

  vacancy
}

// Returns what's free of this slot, with a part for each opening that it overlaps.
pub fn Vacancy.free_parts(self, slot: Slot) -> List<Slot> {
  claim every machine: Int, minute: Int {
    (any part in result { part.covers(machine, minute) })
      == (slot.covers(machine, minute) and @is_free(machine, minute))
  }

  var parts = @overlapping(slot)
  for edit part in parts {
    (part.start, part.end) = (max(part.start, slot.start), min(part.end, slot.end))
  }

  parts
}

// Returns the machines that this slot takes, and that are free in the minute before it.
pub fn Vacancy.free_until(self, slot: Slot) -> BitSet {
  claim every machine: Int {
    result.has(machine) == (slot.covers(machine, slot.start) and @is_free(machine, slot.start - 1))
  }

  var machines = BitSet.new()
  if slot.end <= slot.start or slot.start == 0 { return machines }
  for part in @free_parts(Slot { ..slot, start: slot.start - 1, end: slot.start }) {
    machines.add_all(part.machines)
  }

  machines
}

// Returns the first slot, from `ready` on, in which enough machines stay free for the whole of the
// request.
pub fn Vacancy.earliest(self, request: Request, ready: Minute = 0) -> Slot? {
  claim never panics
  claim terminates
  claim if result is some(slot) {
    slot.end == slot.start + request.limit and size_of(slot.machines) == request.machines
  }

  claim if result is some(slot) { ready <= slot.start and @has_room(slot) }

  // No choice of machines would let it start sooner, and it's none only if there's no room at all.
  claim every other: Slot {
    if other.suits(request) and ready <= other.start and @has_room(other) {
      result is some(slot) and slot.start <= other.start
    }
  }

  start = try @first_start(request, ready)
  end = start + request.limit
  Slot { start, end, machines: @tightest(start, end, request.machines) }
}

fn Vacancy.first_start(self, request: Request, ready: Minute) -> Minute? {
  var usable = Heap<(Minute, Size)>(), width = 0
  for entry in @openings.iter() {
    opening = entry.value
    start = max(opening.start, ready)
    if opening.end < start + request.limit { continue }
    while usable.peek() is some((end, lost)) and end < start + request.limit {
      width -= lost
      usable.pop(ends_sooner)
    }

    usable.push((opening.end, opening.width), ends_sooner)
    width += opening.width
    if width >= request.machines { return start }
  }

  none
}

fn ends_sooner(first: (Minute, Size), second: (Minute, Size)) -> Bool { first.0 < second.0 }

// Chooses among the machines that are free from `start` until `end`, so as to leave long gaps for
// other jobs. It prefers those that were busy most recently, and then those that are needed
// soonest.
fn Vacancy.tightest(self, start: Minute, end: Minute, wanted: Int) -> BitSet {
  var chosen = BitSet.new(), missing = wanted
  for entry in @openings.iter().at_most(key_of(start, end)).descending() {
    opening = entry.value
    if opening.end < end { continue }
    if opening.width >= missing {
      chosen.add_all(counting.lowest(opening.machines, missing))
      break
    }

    chosen.add_all(opening.machines)
    missing -= opening.width
  }

  chosen
}

// The largest request that could begin at `start`.
pub data Gap { start: Minute, request: Request }

pub fn Gap.is_endless(self) -> Bool { @start + @request.limit == end_of_time }

// Returns the gaps in order of their starts, and the widest first among those that start together.
// It leaves out any whose request would also fit an earlier one.
pub fn Vacancy.gaps(self, machine_count: Size) -> List<Gap> {
  var gaps = List<Gap>()
  var longest = List.filled(machine_count + 1, 0)  // So far, for each number of machines.
  var widths = SortedMap<Minute, Int>.new()  // Of the openings that have begun, by their ends.
  openings = @openings.iter().map((_, opening) => (opening.start, opening.end, opening.width))
  for together in openings.chunks_by(opening => opening.0) {
    start = together[0].0
    for (_, end, width) in together { widths.get_or_insert(end, 0) += width }

    first = gaps.size
    var machines = 0
    for (end, width) in widths.iter().greater_than(start).descending().pairs() {
      machines += width
      limit = end - start
      if limit <= longest[machines] { continue }
      gaps.push(Gap { start, request: Request { machines, limit } })
      for edit other in reverse longest[..machines + 1] {
        if other >= limit { break }
        other = limit
      }
    }

    gaps[first..].reverse()
  }

  gaps
}
