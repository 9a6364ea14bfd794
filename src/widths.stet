// Proofs that the widths of openings add up to the room that there is. Nothing here is ever run.
part of vacancy

spec fn Opening.lasts(self, start: Int, end: Int) -> Bool {
  @slot.start <= start and end <= @slot.end
}

// How many machines these openings have from `start` until `end`.
spec fn width_for(entries: [Entry], start: Int, end: Int) -> Int {
  entries.sum(entry => if entry.value.lasts(start, end) { entry.value.width } else { 0 })
}

spec fn any_lasts(entries: [Entry], machine: Int, start: Int, end: Int) -> Bool {
  any entry in entries {
    entry.value.slot.machines.has(machine) and entry.value.lasts(start, end)
  }
}

// Each machine of a free room is in one opening for the whole of it.
proof fn room_is_no_wider(vacancy: Vacancy, room: Slot) {
  require vacancy.has_room(room) and room.start < room.end
  claim size_of(room.machines) <= width_for(vacancy.openings.entries(), room.start, room.end)

  entries = vacancy.openings.entries()
  prove every machine: Int {
    if room.machines.has(machine) { any_lasts(entries, machine, room.start, room.end) }
  } by {
    if entries.first_where(entry => entry.value.slot.covers(machine, room.start)) is some(entry) {
      prove not vacancy.is_free(machine, entry.value.slot.end)
    }
  }

  widths_add_up(entries, room.machines, room.start, room.end)
}

// The machines that are in the other set, and those that aren't.
spec fn divided(machines: BitSet, other: BitSet) -> (BitSet, BitSet) {
  var inside = copy machines, outside = copy machines
  inside.retain_all(other)
  outside.remove_all(other)
  (inside, outside)
}

proof fn widths_add_up(entries: [Entry], machines: BitSet, start: Int, end: Int) {
  require every entry in entries { entry.value.width == size_of(entry.value.slot.machines) }
  require every machine: Int {
    if machines.has(machine) { any_lasts(entries, machine, start, end) }
  }

  claim size_of(machines) <= width_for(entries, start, end)
  decreases entries.size

  if entries.last() is some(last) {
    if last.value.lasts(start, end) {
      (inside, outside) = divided(machines, last.value.slot.machines)
      counting.parts_add_up(inside, outside, machines)
      counting.part_is_no_larger(inside, last.value.slot.machines)
      widths_add_up(entries[..entries.size - 1], outside, start, end)
    } else {
      widths_add_up(entries[..entries.size - 1], machines, start, end)
    }
  }
}

// The openings from `count` on begin too late to matter.
proof fn later_ones_add_nothing(entries: [Entry], count: Int, start: Int, end: Int) {
  require 0 <= count <= entries.size
  claim width_for(entries[..count], start, end) <= width_for(entries, start, end)
  claim if every i in count..entries.size { not entries[i].value.lasts(start, end) } {
    width_for(entries[..count], start, end) == width_for(entries, start, end)
  }
}
