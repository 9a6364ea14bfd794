// Which machines are free at each minute, kept as openings that reservations are cut out of.
part gaps, room, undoing, widths

import bitset { BitSet }
import sorted { SortedMap }
import ./booking { Request, Slot, all_take_time, any_covers, never_double_book }
import ./counting { count, size_of }
import ./minutes { Minute, Minutes, end_of_time }
import ./probe { Probe }
import ./shortfall { Shortfall }

// The machines that become free just as the slot starts, and stay so just until it ends. `width` is
// how many they are.
data Opening { slot: Slot, width: Size }

// Openings are in order of their starts, and the longest first among those that start together.
fn key_of(start: Minute, end: Minute) -> (Int, Int) { (start, -end) }

type Entry = sorted.Entry<(Int, Int), Opening>

// Each machine's free time is kept in whole stretches, so a job only changes the few openings that
// it takes machines from, however many others begin or end while it runs.
pub type Vacancy { openings: SortedMap<(Int, Int), Opening> }
  claim @openings.is_valid()
  claim every entry in @openings.entries() {
    entry.key == key_of(entry.value.slot.start, entry.value.slot.end)
      and entry.value.slot.start < entry.value.slot.end
      and entry.value.width == size_of(entry.value.slot.machines)
  }
  // A machine is busy for at least a minute between any two of its openings.
  claim every entry in @openings.entries(), other in @openings.entries(), machine: Int {
    if entry.value.slot.machines.has(machine) and other.value.slot.machines.has(machine) {
      entry.value.slot.is_same_or_apart(other.value.slot.start, other.value.slot.end)
    }
  }

// The machine has an opening with just these times.
spec fn Vacancy.has(self, machine: Int, start: Int, end: Int) -> Bool {
  any entry in @openings.entries() { entry.value.slot.is_for(machine, start, end) }
}

pub spec fn Vacancy.is_free(self, machine: Int, minute: Int) -> Bool {
  any entry in @openings.entries() { entry.value.slot.covers(machine, minute) }
}

pub spec fn Vacancy.has_room(self, slot: Slot) -> Bool {
  every machine: Int, minute: Int {
    if slot.covers(machine, minute) { @is_free(machine, minute) }
  }
}

fn Vacancy.empty() -> Vacancy {
  claim result.openings.entries().size == 0

  Vacancy { openings: SortedMap.new() }
}

// Every machine is free from `start` on.
pub fn Vacancy.new(machine_count: Size, start: Minute) -> Vacancy {
  claim every machine: Int, minute: Int {
    result.is_free(machine, minute)
      == (0 <= machine < machine_count and start <= minute < end_of_time)
  }

  var vacancy = Vacancy.empty()
  vacancy.add(start, end_of_time, BitSet.new().complement(machine_count))
  vacancy
}

fn Vacancy.add(edit self, start: Minute, end: Minute, machines: BitSet) {
  proved require every entry in @openings.entries(), machine: Int {
    if start < end and machines.has(machine) and entry.value.slot.machines.has(machine) {
      entry.value.slot.is_same_or_apart(start, end)
    }
  }

  claim every machine: Int, from: Int, until: Int {
    @has(machine, from, until)
      == ((old self).has(machine, from, until)
        or (from == start and until == end and start < end and machines.has(machine)))
  }

  claim every machine: Int, minute: Int {
    @is_free(machine, minute)
      == ((old self).is_free(machine, minute) or (start <= minute < end and machines.has(machine)))
  }

  if start >= end or machines.is_empty() { return }
  var opening = @openings.remove(key_of(start, end))
    else Opening { slot: Slot { start, end, machines: BitSet.new() }, width: 0 }
  opening.slot.machines.add_all(machines)
  opening.width = count(opening.slot.machines)
  _ = @openings.put(key_of(start, end), opening)
}

// Takes the part's machines out of the opening that has just its times.
fn Vacancy.remove(edit self, part: Slot) {
  proved require every machine: Int {
    if part.machines.has(machine) { @has(machine, part.start, part.end) }
  }

  claim every machine: Int, start: Int, end: Int {
    @has(machine, start, end)
      == ((old self).has(machine, start, end) and not part.is_for(machine, start, end))
  }

  claim every machine: Int, minute: Int {
    @is_free(machine, minute)
      == ((old self).is_free(machine, minute) and not part.covers(machine, minute))
  }

  var opening = @openings.remove(key_of(part.start, part.end)) else return
  opening.slot.machines.remove_all(part.machines)
  if opening.slot.machines.is_empty() { return }
  opening.width = count(opening.slot.machines)
  _ = @openings.put(key_of(part.start, part.end), opening)
}

// Returns the openings that overlap this slot, whole in time, but with just the slot's machines.
fn Vacancy.overlapping(self, slot: Slot) -> List<Slot> {
  claim every part in result { @is_part(part, slot) }
  claim have_different_times(result)
  claim every machine: Int, minute: Int {
    if @is_free(machine, minute) and slot.covers(machine, minute) {
      any part in result { part.covers(machine, minute) }
    }
  }

  var parts = List<Slot>()
  var left = copy slot.machines  // Those that may yet have an opening in the slot.
  if slot.start >= slot.end or left.is_empty() { return parts }
  probe = Probe.of(slot.machines)
  spec all = @openings.entries()
  proof @openings.is_ascending_when_valid()
  begun = @openings.iter().less_than(key_of(slot.end, end_of_time))
  prove every i in 0..all.size {
    (i < begun.entries().size) == (all[i].value.slot.start < slot.end)
  } by {
    prove (i < begun.entries().size) == sorted.lt(all[i].key, key_of(slot.end, end_of_time))
  }

  for entry in begun.descending() {
    invariant _rest.entries().size <= all.size
      and identical(_rest.entries(), all[.._rest.entries().size])
    invariant every i in 0.._rest.entries().size { all[i].value.slot.start < slot.end }
    invariant every part in parts { @is_part(part, slot) }
    invariant every part in parts, i in 0.._rest.entries().size {
      all[i].key < key_of(part.start, part.end)
    }

    invariant have_different_times(parts)
    invariant every i in _rest.entries().size..all.size, machine: Int, minute: Int {
      if all[i].value.slot.covers(machine, minute) and slot.covers(machine, minute) {
        any part in parts { part.covers(machine, minute) }
      }
    }

    invariant every machine: Int {
      if slot.machines.has(machine) and not left.has(machine) {
        any part in parts { part.covers(machine, slot.start) }
      }
    }

    opening = entry.value.slot
    if opening.end <= slot.start or not probe.meets(opening.machines) { continue }
    var machines = copy slot.machines
    machines.retain_all(opening.machines)
    parts.push(Slot { start: opening.start, end: opening.end, machines })

    // No earlier opening of these machines can reach the slot.
    if opening.start <= slot.start { left.remove_all(opening.machines) }
    if left.is_empty() { break }
  }

  parts
}

// The part has the times of an opening that overlaps the slot, and machines that are in both.
spec fn Vacancy.is_part(self, part: Slot, slot: Slot) -> Bool {
  max(slot.start, part.start) < min(slot.end, part.end) and every machine: Int {
    if part.machines.has(machine) {
      slot.machines.has(machine) and @has(machine, part.start, part.end)
    }
  }
}

spec fn have_different_times(parts: [Slot]) -> Bool {
  every j in 0..parts.size, i in 0..j {
    parts[i].start != parts[j].start or parts[i].end != parts[j].end
  }
}

pub fn Vacancy.reserve(edit self, slot: Slot) {
  claim every machine: Int, minute: Int {
    @is_free(machine, minute)
      == ((old self).is_free(machine, minute) and not slot.covers(machine, minute))
  }

  parts = @overlapping(slot)
  for index, part in parts {
    invariant every later in parts[index..] { @is_part(later, slot) }
    invariant every machine: Int, minute: Int {
      @is_free(machine, minute)
        == ((old self).is_free(machine, minute)
          and not (slot.covers(machine, minute)
            and any done in parts[..index] { done.covers(machine, minute) }))
    }

    @cut(part, slot)
  }
}

// Leaves just what's before the slot and after it, of this part of an opening.
fn Vacancy.cut(edit self, part: Slot, slot: Slot) {
  proved require @is_part(part, slot)
  claim every machine: Int, minute: Int {
    @is_free(machine, minute)
      == ((old self).is_free(machine, minute)
        and not (slot.covers(machine, minute) and part.covers(machine, minute)))
  }

  claim every machine: Int, start: Int, end: Int {
    if (old self).has(machine, start, end) and not part.is_for(machine, start, end) {
      @has(machine, start, end)
    }
  }

  @remove(part)
  prove every machine: Int, start: Int, end: Int {
    if part.machines.has(machine) and @has(machine, start, end) {
      end < part.start or part.end < start
    }
  }

  @add(part.start, slot.start, part.machines)
  prove every entry in @openings.entries(), machine: Int {
    if part.machines.has(machine) and entry.value.slot.machines.has(machine) {
      entry.value.slot.end < slot.end or part.end < entry.value.slot.start
    }
  } by {
    prove @has(machine, entry.value.slot.start, entry.value.slot.end)
  }

  @add(slot.end, part.end, part.machines)
}

// Returns what's left once the time is `now`.
pub fn Vacancy.since(self, now: Minute) -> Vacancy {
  claim every machine: Int, minute: Int {
    result.is_free(machine, minute) == (minute >= now and @is_free(machine, minute))
  }

  var vacancy = Vacancy.empty()
  spec all = @openings.entries()
  for entry in @openings.iter() {
    invariant _rest.entries().size <= all.size
      and identical(_rest.entries(), all[all.size - _rest.entries().size..])
    invariant every machine: Int, start: Int, end: Int {
      if vacancy.has(machine, start, end) {
        any other in all {
          other.value.slot.machines.has(machine)
            and start == max(other.value.slot.start, now)
            and end == other.value.slot.end
        }
      }
    }

    invariant every machine: Int, minute: Int {
      vacancy.is_free(machine, minute)
        == (minute >= now and any i in 0..all.size - _rest.entries().size {
          all[i].value.slot.covers(machine, minute)
        })
    }

    opening = entry.value.slot
    prove any other in all { identical(other, entry) }
    prove every added in vacancy.openings.entries(), machine: Int {
      if now < opening.end
          and opening.machines.has(machine)
          and added.value.slot.machines.has(machine) {
        added.value.slot.is_same_or_apart(max(opening.start, now), opening.end)
      }
    } by {
      prove vacancy.has(machine, added.value.slot.start, added.value.slot.end)
    }

    vacancy.add(max(opening.start, now), opening.end, opening.machines)
  }

  vacancy
}

// Returns what's free of this slot, with a part for each opening that it overlaps.
pub fn Vacancy.free_parts(self, slot: Slot) -> List<Slot> {
  claim every machine: Int, minute: Int {
    (any part in result { part.covers(machine, minute) })
      == (slot.covers(machine, minute) and @is_free(machine, minute))
  }

  claim every part in result { slot.start <= part.start < part.end <= slot.end }

  var parts = @overlapping(slot)
  for edit part in parts {
    (part.start, part.end) = (max(part.start, slot.start), min(part.end, slot.end))
  }

  parts
}

// Returns the machines that this slot takes, and that are free in the minute before it.
pub fn Vacancy.machines_free_just_before(self, slot: Slot) -> BitSet {
  claim every machine: Int {
    result.has(machine) == (slot.covers(machine, slot.start) and @is_free(machine, slot.start - 1))
  }

  var machines = BitSet.new()
  if slot.end <= slot.start or slot.start == 0 { return machines }
  parts = @free_parts(Slot { ..slot, start: slot.start - 1, end: slot.start })
  for index, part in parts {
    invariant every machine: Int {
      machines.has(machine) == any done in parts[..index] { done.covers(machine, slot.start - 1) }
    }

    machines.add_all(part.machines)
  }

  machines
}
