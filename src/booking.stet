// What a job asks for, and the machines and times that it gets.
import bitset { BitSet }
import ./counting { size_of }
import ./minutes { Minute, Minutes }

// Some machines, from `start` until just before `end`. Machines are numbered from 0.
pub data Slot { start: Minute, end: Minute, machines: BitSet }

pub spec fn Slot.covers(self, machine: Int, minute: Int) -> Bool {
  @start <= minute < @end and @machines.has(machine)
}

pub spec fn Slot.is_same_or_apart(self, start: Int, end: Int) -> Bool {
  (@start == start and @end == end) or @end < start or end < @start
}

pub spec fn Slot.is_for(self, machine: Int, start: Int, end: Int) -> Bool {
  @start == start and @end == end and @machines.has(machine)
}

pub data Request { machines: Int, limit: Minutes } where machines >= 1

pub fn Request.is_within(self, other: Request) -> Bool {
  @machines <= other.machines and @limit <= other.limit
}

// The slot has enough machines for this request, for just as long as it asks.
pub spec fn Slot.suits(self, request: Request) -> Bool {
  @end == @start + request.limit and size_of(@machines) >= request.machines
}

// Each of these lasts at least a minute.
pub spec fn all_take_time(places: [Slot?]) -> Bool {
  every place in places {
    if place is some(slot) { slot.start < slot.end }
  }
}

pub spec fn any_covers(places: [Slot?], machine: Int, minute: Int) -> Bool {
  any place in places { place is some(slot) and slot.covers(machine, minute) }
}

// No two of these have the same machine at the same minute.
pub spec fn never_double_book(places: [Slot?]) -> Bool {
  every i, first in places, j, second in places, machine: Int, minute: Int {
    if first is some(a)
        and second is some(b)
        and a.covers(machine, minute)
        and b.covers(machine, minute) {
      i == j
    }
  }
}
