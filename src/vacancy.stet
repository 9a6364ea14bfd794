// Which machines are free at each minute, and the search for room among them.
part widths

import bitset { BitSet }
import sorted { SortedMap }
import ./counting { count, size_of }
import ./minutes { Minute, Minutes, end_of_time }
import ./probe { Probe }
import ./shortfall { Shortfall }

// Some machines, from `start` until just before `end`. Machines are numbered from 0.
pub data Slot { start: Minute, end: Minute, machines: BitSet }

pub spec fn Slot.covers(self, machine: Int, minute: Int) -> Bool {
  @start <= minute < @end and @machines.has(machine)
}

pub data Request { machines: Int, limit: Minutes } where machines >= 1

pub fn Request.is_within(self, other: Request) -> Bool {
  @machines <= other.machines and @limit <= other.limit
}

// The slot has enough machines for this request, for just as long as it asks.
pub spec fn Slot.suits(self, request: Request) -> Bool {
  @end == @start + request.limit and size_of(@machines) >= request.machines
}

// The machines that become free just as the slot starts, and stay so just until it ends. `width` is
// how many they are.
data Opening { slot: Slot, width: Size }

// Openings are in order of their starts, and the longest first among those that start together.
fn key_of(start: Minute, end: Minute) -> (Int, Int) { (start, -end) }

type Entry = sorted.Entry<(Int, Int), Opening>

// Each machine's free time is kept in whole stretches, so a job only changes the few openings that
// it takes machines from, however many others begin or end while it runs.
pub type Vacancy { openings: SortedMap<(Int, Int), Opening> }
  claim @openings.is_valid()
  claim every entry in @openings.entries() {
    entry.key == key_of(entry.value.slot.start, entry.value.slot.end)
      and entry.value.slot.start < entry.value.slot.end
      and entry.value.width == size_of(entry.value.slot.machines)
  }
  // A machine is busy for at least a minute between any two of its openings.
  claim every entry in @openings.entries(), other in @openings.entries(), machine: Int {
    if entry.value.slot.machines.has(machine) and other.value.slot.machines.has(machine) {
      entry.value.slot.is_same_or_apart(other.value.slot.start, other.value.slot.end)
    }
  }

spec fn Slot.is_same_or_apart(self, start: Int, end: Int) -> Bool {
  (@start == start and @end == end) or @end < start or end < @start
}

spec fn Slot.is_for(self, machine: Int, start: Int, end: Int) -> Bool {
  @start == start and @end == end and @machines.has(machine)
}

// The machine has an opening with just these times.
spec fn Vacancy.has(self, machine: Int, start: Int, end: Int) -> Bool {
  any entry in @openings.entries() { entry.value.slot.is_for(machine, start, end) }
}

pub spec fn Vacancy.is_free(self, machine: Int, minute: Int) -> Bool {
  any entry in @openings.entries() { entry.value.slot.covers(machine, minute) }
}

pub spec fn Vacancy.has_room(self, slot: Slot) -> Bool {
  every machine: Int, minute: Int {
    if slot.covers(machine, minute) { @is_free(machine, minute) }
  }
}

fn Vacancy.empty() -> Vacancy {
  claim result.openings.entries().size == 0

  Vacancy { openings: SortedMap.new() }
}

// Every machine is free from `start` on.
pub fn Vacancy.new(machine_count: Size, start: Minute) -> Vacancy {
  claim every machine: Int, minute: Int {
    result.is_free(machine, minute)
      == (0 <= machine < machine_count and start <= minute < end_of_time)
  }

  var vacancy = Vacancy.empty()
  vacancy.add(start, end_of_time, BitSet.new().complement(machine_count))
  vacancy
}

fn Vacancy.add(edit self, start: Minute, end: Minute, machines: BitSet) {
  proved require every entry in @openings.entries(), machine: Int {
    if start < end and machines.has(machine) and entry.value.slot.machines.has(machine) {
      entry.value.slot.is_same_or_apart(start, end)
    }
  }

  claim every machine: Int, from: Int, until: Int {
    @has(machine, from, until)
      == ((old self).has(machine, from, until)
        or (from == start and until == end and start < end and machines.has(machine)))
  }

  claim every machine: Int, minute: Int {
    @is_free(machine, minute)
      == ((old self).is_free(machine, minute) or (start <= minute < end and machines.has(machine)))
  }

  if start >= end or machines.is_empty() { return }
  var opening = @openings.remove(key_of(start, end))
    else Opening { slot: Slot { start, end, machines: BitSet.new() }, width: 0 }
  opening.slot.machines.add_all(machines)
  opening.width = count(opening.slot.machines)
  _ = @openings.put(key_of(start, end), opening)
}

// Takes the part's machines out of the opening that has just its times.
fn Vacancy.remove(edit self, part: Slot) {
  proved require every machine: Int {
    if part.machines.has(machine) { @has(machine, part.start, part.end) }
  }

  claim every machine: Int, start: Int, end: Int {
    @has(machine, start, end)
      == ((old self).has(machine, start, end) and not part.is_for(machine, start, end))
  }

  claim every machine: Int, minute: Int {
    @is_free(machine, minute)
      == ((old self).is_free(machine, minute) and not part.covers(machine, minute))
  }

  var opening = @openings.remove(key_of(part.start, part.end)) else return
  opening.slot.machines.remove_all(part.machines)
  if opening.slot.machines.is_empty() { return }
  opening.width = count(opening.slot.machines)
  _ = @openings.put(key_of(part.start, part.end), opening)
}

// Returns the openings that overlap this slot, whole in time, but with just the slot's machines.
fn Vacancy.overlapping(self, slot: Slot) -> List<Slot> {
  claim every part in result { @is_part(part, slot) }
  claim are_distinct(result)
  claim every machine: Int, minute: Int {
    if @is_free(machine, minute) and slot.covers(machine, minute) {
      any part in result { part.covers(machine, minute) }
    }
  }

  var parts = List<Slot>()
  var left = copy slot.machines  // Those that may yet have an opening in the slot.
  if slot.start >= slot.end or left.is_empty() { return parts }
  probe = Probe.of(slot.machines)
  spec all = @openings.entries()
  proof @openings.is_ascending_when_valid()
  begun = @openings.iter().less_than(key_of(slot.end, end_of_time))
  prove every i in 0..all.size {
    (i < begun.entries().size) == (all[i].value.slot.start < slot.end)
  } by {
    prove (i < begun.entries().size) == sorted.lt(all[i].key, key_of(slot.end, end_of_time))
  }

  for entry in begun.descending() {
    invariant _rest.entries().size <= all.size
      and identical(_rest.entries(), all[.._rest.entries().size])
    invariant every i in 0.._rest.entries().size { all[i].value.slot.start < slot.end }
    invariant every part in parts { @is_part(part, slot) }
    invariant every part in parts, i in 0.._rest.entries().size {
      all[i].key < key_of(part.start, part.end)
    }

    invariant are_distinct(parts)
    invariant every i in _rest.entries().size..all.size, machine: Int, minute: Int {
      if all[i].value.slot.covers(machine, minute) and slot.covers(machine, minute) {
        any part in parts { part.covers(machine, minute) }
      }
    }

    invariant every machine: Int {
      if slot.machines.has(machine) and not left.has(machine) {
        any part in parts { part.covers(machine, slot.start) }
      }
    }

    opening = entry.value.slot
    if opening.end <= slot.start or not probe.meets(opening.machines) { continue }
    var machines = copy slot.machines
    machines.retain_all(opening.machines)
    parts.push(Slot { start: opening.start, end: opening.end, machines })

    // No earlier opening of these machines can reach the slot.
    if opening.start <= slot.start { left.remove_all(opening.machines) }
    if left.is_empty() { break }
  }

  parts
}

// The part has the times of an opening that overlaps the slot, and machines that are in both.
spec fn Vacancy.is_part(self, part: Slot, slot: Slot) -> Bool {
  max(slot.start, part.start) < min(slot.end, part.end) and every machine: Int {
    if part.machines.has(machine) {
      slot.machines.has(machine) and @has(machine, part.start, part.end)
    }
  }
}

spec fn are_distinct(parts: [Slot]) -> Bool {
  every j in 0..parts.size, i in 0..j {
    parts[i].start != parts[j].start or parts[i].end != parts[j].end
  }
}

pub fn Vacancy.reserve(edit self, slot: Slot) {
  claim every machine: Int, minute: Int {
    @is_free(machine, minute)
      == ((old self).is_free(machine, minute) and not slot.covers(machine, minute))
  }

  parts = @overlapping(slot)
  for index, part in parts {
    invariant every later in parts[index..] { @is_part(later, slot) }
    invariant every machine: Int, minute: Int {
      @is_free(machine, minute)
        == ((old self).is_free(machine, minute)
          and not (slot.covers(machine, minute)
            and any done in parts[..index] { done.covers(machine, minute) }))
    }

    @cut(part, slot)
  }
}

// Leaves just what's before the slot and after it, of this part of an opening.
fn Vacancy.cut(edit self, part: Slot, slot: Slot) {
  proved require @is_part(part, slot)
  claim every machine: Int, minute: Int {
    @is_free(machine, minute)
      == ((old self).is_free(machine, minute)
        and not (slot.covers(machine, minute) and part.covers(machine, minute)))
  }

  claim every machine: Int, start: Int, end: Int {
    if (old self).has(machine, start, end) and not part.is_for(machine, start, end) {
      @has(machine, start, end)
    }
  }

  @remove(part)
  prove every machine: Int, start: Int, end: Int {
    if part.machines.has(machine) and @has(machine, start, end) {
      end < part.start or part.end < start
    }
  }

  @add(part.start, slot.start, part.machines)
  prove every entry in @openings.entries(), machine: Int {
    if part.machines.has(machine) and entry.value.slot.machines.has(machine) {
      entry.value.slot.end < slot.end or part.end < entry.value.slot.start
    }
  } by {
    prove @has(machine, entry.value.slot.start, entry.value.slot.end)
  }

  @add(slot.end, part.end, part.machines)
}

pub spec fn any_covers(places: [Slot?], machine: Int, minute: Int) -> Bool {
  any place in places { place is some(slot) and slot.covers(machine, minute) }
}

pub spec fn never_overlap(places: [Slot?]) -> Bool {
  every i, first in places, j, second in places, machine: Int, minute: Int {
    if first is some(a)
        and second is some(b)
        and a.covers(machine, minute)
        and b.covers(machine, minute) {
      i == j
    }
  }
}

// Undoes these reservations.
pub fn Vacancy.without(self, places: [Slot?]) -> Vacancy {
  proved require never_overlap(places)
  proved require every place in places {
    if place is some(slot) { slot.start < slot.end }
  }

  proved require every machine: Int, minute: Int {
    not (any_covers(places, machine, minute) and @is_free(machine, minute))
  }

  claim every machine: Int, minute: Int {
    result.is_free(machine, minute)
      == (@is_free(machine, minute) or any_covers(places, machine, minute))
  }

  var slots = List<read Slot>()
  for index, place in places {
    invariant every machine: Int, minute: Int {
      any_has(slots, machine, minute) == any_covers(places[..index], machine, minute)
    }

    if place is some(slot) { slots.push(slot) }
  }

  spec all = @openings.entries()
  proof @openings.is_ascending_when_valid()
  for entry in @openings.iter() {
    invariant _rest.entries().size <= all.size
      and identical(_rest.entries(), all[all.size - _rest.entries().size..])
    invariant are_separate(slots)
    invariant every machine: Int, minute: Int {
      any_has(slots, machine, minute)
        == (any_covers(places, machine, minute) or any i in 0..all.size - _rest.entries().size {
          all[i].value.slot.covers(machine, minute)
        })
    }

    slots.push(entry.value.slot)
  }

  Vacancy.joining(slots)
}

spec fn any_has(slots: [read Slot], machine: Int, minute: Int) -> Bool {
  any slot in slots { slot.covers(machine, minute) }
}

// Each slot lasts at least a minute, and no two have a machine at once.
spec fn are_separate(slots: [read Slot]) -> Bool {
  (every slot in slots { slot.start < slot.end })
    and every j in 0..slots.size, i in 0..j, machine: Int, minute: Int {
      not (slots[i].covers(machine, minute) and slots[j].covers(machine, minute))
    }
}

// Just these slots are free. It goes through their edges in order of time, and supposes that what's
// free at each stays so. That way, no opening is cut more than once.
fn Vacancy.joining(slots: [read Slot]) -> Vacancy {
  proved require are_separate(slots)
  claim every machine: Int, minute: Int {
    result.is_free(machine, minute) == any_has(slots, machine, minute)
  }

  starting = positions_by_time(slots, :start)
  ending = positions_by_time(slots, :end)
  var times = slots.map(slot => slot.start) + slots.map(slot => slot.end)
  times.sort()
  times.dedup()
  prove every slot in slots { times.has(slot.start) and times.has(slot.end) }
  var vacancy = Vacancy.empty()
  for index, time in times {
    invariant every machine: Int, minute: Int {
      vacancy.is_free(machine, minute)
        == if index == times.size or minute < times[index] {
          any_has(slots, machine, minute)
        } else {
          minute < end_of_time and any_has(slots, machine, times[index] - 1)
        }
    }

    vacancy.change_from(
      time,
      machines_of(slots, starting.get(time) else []),
      machines_of(slots, ending.get(time) else []),
    )
    prove every machine: Int, minute: Int {
      if time <= minute and (index + 1 == times.size or minute < times[index + 1]) {
        any_has(slots, machine, minute) == any_has(slots, machine, time)
      }
    }
  }

  vacancy
}

// From `time` on, the machines in `starting` are free, and the others in `ending` aren't.
fn Vacancy.change_from(edit self, time: Minute, starting: BitSet, ending: BitSet) {
  proved require every machine: Int, minute: Int {
    if starting.has(machine) and time - 1 <= minute < end_of_time {
      @is_free(machine, minute) == ending.has(machine)
    }
  }

  claim every machine: Int, minute: Int {
    @is_free(machine, minute)
      == if time <= minute < end_of_time {
        starting.has(machine) or ((old self).is_free(machine, minute) and not ending.has(machine))
      } else {
        (old self).is_free(machine, minute)
      }
  }

  var opened = copy starting, closed = copy ending
  opened.remove_all(ending)
  closed.remove_all(starting)
  @reserve(Slot { start: time, end: end_of_time, machines: closed })
  prove every entry in @openings.entries(), machine: Int {
    if opened.has(machine) and entry.value.slot.machines.has(machine) {
      entry.value.slot.end < time
    }
  } by {
    prove @is_free(machine, entry.value.slot.end - 1)
  }

  @add(time, end_of_time, opened)
}

type Edge = start | end

fn Slot.time_of(self, edge: Edge) -> Minute {
  if edge is :start { @start } else { @end }
}

fn positions_by_time(slots: [read Slot], edge: Edge) -> Map<Minute, List<Size>> {
  claim every minute: Minute, position: Size {
    (result.get(minute) else []).has(position)
      == (position < slots.size and slots[position].time_of(edge) == minute)
  }

  var positions = Map<Minute, List<Size>>()
  for index, slot in slots {
    invariant every minute: Minute, position: Size {
      (positions.get(minute) else []).has(position)
        == (position < index and slots[position].time_of(edge) == minute)
    }

    positions.get_or_insert(slot.time_of(edge), []).push(index)
  }

  positions
}

fn machines_of(slots: [read Slot], positions: [Size]) -> BitSet {
  claim every machine: Int {
    result.has(machine) == any i, slot in slots { positions.has(i) and slot.machines.has(machine) }
  }

  var machines = BitSet.new()
  for position in positions { machines.add_all(slots[position].machines) }
  machines
}

// Returns what's left once the time is `now`.
pub fn Vacancy.since(self, now: Minute) -> Vacancy {
  claim every machine: Int, minute: Int {
    result.is_free(machine, minute) == (minute >= now and @is_free(machine, minute))
  }

  var vacancy = Vacancy.empty()
  spec all = @openings.entries()
  for entry in @openings.iter() {
    invariant _rest.entries().size <= all.size
      and identical(_rest.entries(), all[all.size - _rest.entries().size..])
    invariant every machine: Int, start: Int, end: Int {
      if vacancy.has(machine, start, end) {
        any other in all {
          other.value.slot.machines.has(machine)
            and start == max(other.value.slot.start, now)
            and end == other.value.slot.end
        }
      }
    }

    invariant every machine: Int, minute: Int {
      vacancy.is_free(machine, minute)
        == (minute >= now and any i in 0..all.size - _rest.entries().size {
          all[i].value.slot.covers(machine, minute)
        })
    }

    opening = entry.value.slot
    prove any other in all { identical(other, entry) }
    prove every added in vacancy.openings.entries(), machine: Int {
      if now < opening.end
          and opening.machines.has(machine)
          and added.value.slot.machines.has(machine) {
        added.value.slot.is_same_or_apart(max(opening.start, now), opening.end)
      }
    } by {
      prove vacancy.has(machine, added.value.slot.start, added.value.slot.end)
    }

    vacancy.add(max(opening.start, now), opening.end, opening.machines)
  }

  vacancy
}

// Returns what's free of this slot, with a part for each opening that it overlaps.
pub fn Vacancy.free_parts(self, slot: Slot) -> List<Slot> {
  claim every machine: Int, minute: Int {
    (any part in result { part.covers(machine, minute) })
      == (slot.covers(machine, minute) and @is_free(machine, minute))
  }

  claim every part in result { slot.start <= part.start < part.end <= slot.end }

  var parts = @overlapping(slot)
  for edit part in parts {
    (part.start, part.end) = (max(part.start, slot.start), min(part.end, slot.end))
  }

  parts
}

// Returns the machines that this slot takes, and that are free in the minute before it.
pub fn Vacancy.free_until(self, slot: Slot) -> BitSet {
  claim every machine: Int {
    result.has(machine) == (slot.covers(machine, slot.start) and @is_free(machine, slot.start - 1))
  }

  var machines = BitSet.new()
  if slot.end <= slot.start or slot.start == 0 { return machines }
  parts = @free_parts(Slot { ..slot, start: slot.start - 1, end: slot.start })
  for index, part in parts {
    invariant every machine: Int {
      machines.has(machine) == any done in parts[..index] { done.covers(machine, slot.start - 1) }
    }

    machines.add_all(part.machines)
  }

  machines
}

// Returns the first slot, from `ready` on, in which enough machines stay free for the whole of the
// request.
pub fn Vacancy.earliest(self, request: Request, ready: Minute = 0) -> Slot? {
  claim never panics
  claim terminates
  claim if result is some(slot) {
    slot.end == slot.start + request.limit and size_of(slot.machines) == request.machines
  }

  claim if result is some(slot) { ready <= slot.start and @has_room(slot) }

  // No choice of machines would let it start sooner, and it's none only if there's no room at all.
  claim every other: Slot {
    if other.suits(request) and ready <= other.start and @has_room(other) {
      result is some(slot) and slot.start <= other.start
    }
  }

  prove every other: Slot {
    if other.suits(request) and @has_room(other) {
      width_for(@openings.entries(), other.start, other.end) >= request.machines
    }
  } by {
    room_is_no_wider(self, other)
  }

  start = try @first_start(request, ready)
  end = start + request.limit
  Slot { start, end, machines: @tightest(start, end, request.machines) }
}

// Goes through the openings in order, until enough of them last for the whole of the request.
fn Vacancy.first_start(self, request: Request, ready: Minute) -> Minute? {
  claim never panics
  claim if result is some(start) {
    ready <= start <= end_of_time - request.limit
      and width_for(@openings.entries(), start, start + request.limit) >= request.machines
  }

  claim every start: Minute {
    if ready <= start
        and width_for(@openings.entries(), start, start + request.limit) >= request.machines {
      result is some(first) and first <= start
    }
  }

  var shortfall = Shortfall.new(request.machines)
  spec all = @openings.entries()
  spec var done = 0
  spec var latest = ready
  for entry in @openings.iter() {
    // `done` is how many openings it has seen, and `latest` the last start that it has tried.
    invariant 0 <= done <= all.size and identical(_rest.entries(), all[done..])
    invariant shortfall.missing > 0 and shortfall.wanted == request.machines
    invariant every i in done..all.size { latest <= max(all[i].value.slot.start, ready) }
    invariant every time: Minute {
      if latest <= time {
        width_for(all[..done], time, time + request.limit)
          == shortfall.lasting(time + request.limit)
      }
    }

    invariant every time: Minute {
      if ready <= time {
        width_for(all[..done], time, time + request.limit) < request.machines
      }
    }

    opening = entry.value
    start = max(opening.slot.start, ready)
    spec done += 1
    spec latest = start
    if opening.slot.end < start + request.limit { continue }
    shortfall.drop_before(start + request.limit)
    shortfall.add(opening.slot.end, opening.width)
    if shortfall.missing <= 0 { return start }
  }

  none
}

// Chooses among the machines that are free from `start` until `end`, so as to leave long gaps for
// other jobs. It prefers those that were busy most recently, and then those that are needed
// soonest.
fn Vacancy.tightest(self, start: Minute, end: Minute, wanted: Int) -> BitSet {
  proved require start < end and 0 < wanted <= width_for(@openings.entries(), start, end)
  claim size_of(result) == wanted
  claim every machine: Int {
    if result.has(machine) { any_lasts(@openings.entries(), machine, start, end) }
  }

  var chosen = BitSet.new(), missing = wanted
  spec all = @openings.entries()
  proof @openings.is_ascending_when_valid()
  begun = @openings.iter().at_most(key_of(start, end))
  prove every i in 0..all.size {
    (i < begun.entries().size) == (not sorted.lt(key_of(start, end), all[i].key))
  }

  proof later_ones_add_nothing(all, begun.entries().size, start, end)
  for entry in begun.descending() {
    invariant _rest.entries().size <= all.size
      and identical(_rest.entries(), all[.._rest.entries().size])
    invariant every i in 0.._rest.entries().size { all[i].value.slot.start <= start }
    invariant size_of(chosen) + missing == wanted
    invariant 0 < missing <= width_for(all[.._rest.entries().size], start, end)
    invariant every machine: Int {
      if chosen.has(machine) {
        any i in _rest.entries().size..all.size {
          all[i].value.slot.machines.has(machine) and all[i].value.lasts(start, end)
        }
      }
    }

    opening = entry.value
    if opening.slot.end < end { continue }

    spec before = chosen
    spec at = _rest.entries().size
    prove identical(entry, all[at]) and opening.lasts(start, end)
    prove every i in at + 1..all.size, machine: Int {
      if opening.slot.machines.has(machine) and all[i].value.slot.machines.has(machine) {
        not all[i].value.lasts(start, end)
      }
    } by {
      prove sorted.lt(all[at].key, all[i].key)
    }

    prove every machine: Int {
      not (chosen.has(machine) and opening.slot.machines.has(machine))
    }

    if opening.width >= missing {
      rest = counting.lowest(opening.slot.machines, missing)
      chosen.add_all(rest)
      proof counting.parts_add_up(before, rest, chosen)
      break
    }

    chosen.add_all(opening.slot.machines)
    proof counting.parts_add_up(before, opening.slot.machines, chosen)
    missing -= opening.width
  }

  chosen
}

// The largest request that could begin at `start`.
pub data Gap { start: Minute, request: Request }

pub fn Gap.is_endless(self) -> Bool { @start + @request.limit == end_of_time }

// Returns the gaps in order of their starts, and the widest first among those that start together.
// It leaves out any whose request would also fit an earlier one.
pub fn Vacancy.gaps(self, machine_count: Size) -> List<Gap> {
  var gaps = List<Gap>()
  var longest = List.filled(machine_count + 1, 0)  // So far, for each number of machines.
  var widths = SortedMap<Minute, Int>.new()  // Of the openings that have begun, by their ends.
  openings =
    @openings.iter().map((_, opening) => (opening.slot.start, opening.slot.end, opening.width))
  for together in openings.chunks_by(opening => opening.0) {
    start = together[0].0
    for (_, end, width) in together { widths.get_or_insert(end, 0) += width }

    // Going from the latest end to the soonest, each request is wider and shorter than the last.
    first = gaps.size
    var machines = 0
    for (end, width) in widths.iter().greater_than(start).descending().pairs() {
      machines += width
      limit = end - start
      if limit <= longest[machines] { continue }
      gaps.push(Gap { start, request: Request { machines, limit } })
      for edit other in reverse longest[..machines + 1] {
        if other >= limit { break }
        other = limit
      }
    }

    gaps[first..].reverse()
  }

  gaps
}
