// Undoing reservations, to see the room that there was before them.
part of vacancy

// Undoes these reservations.
pub fn Vacancy.without(self, places: [Slot?]) -> Vacancy {
  proved require never_double_book(places)
  proved require every place in places {
    if place is some(slot) { slot.start < slot.end }
  }

  proved require every machine: Int, minute: Int {
    not (any_covers(places, machine, minute) and @is_free(machine, minute))
  }

  claim every machine: Int, minute: Int {
    result.is_free(machine, minute)
      == (@is_free(machine, minute) or any_covers(places, machine, minute))
  }

  var slots = List<read Slot>()
  for index, place in places {
    invariant every machine: Int, minute: Int {
      any_has(slots, machine, minute) == any_covers(places[..index], machine, minute)
    }

    if place is some(slot) { slots.push(slot) }
  }

  spec all = @openings.entries()
  proof @openings.is_ascending_when_valid()
  for entry in @openings.iter() {
    invariant _rest.entries().size <= all.size
      and identical(_rest.entries(), all[all.size - _rest.entries().size..])
    invariant are_separate(slots)
    invariant every machine: Int, minute: Int {
      any_has(slots, machine, minute)
        == (any_covers(places, machine, minute) or any i in 0..all.size - _rest.entries().size {
          all[i].value.slot.covers(machine, minute)
        })
    }

    slots.push(entry.value.slot)
  }

  Vacancy.joining(slots)
}

spec fn any_has(slots: [read Slot], machine: Int, minute: Int) -> Bool {
  any slot in slots { slot.covers(machine, minute) }
}

// Each slot lasts at least a minute, and no two have a machine at once.
spec fn are_separate(slots: [read Slot]) -> Bool {
  (every slot in slots { slot.start < slot.end })
    and every j in 0..slots.size, i in 0..j, machine: Int, minute: Int {
      not (slots[i].covers(machine, minute) and slots[j].covers(machine, minute))
    }
}

// Just these slots are free. It goes through their edges in order of time, and supposes that what's
// free at each stays so. That way, no opening is cut more than once.
fn Vacancy.joining(slots: [read Slot]) -> Vacancy {
  proved require are_separate(slots)
  claim every machine: Int, minute: Int {
    result.is_free(machine, minute) == any_has(slots, machine, minute)
  }

  starting = positions_by_time(slots, :start)
  ending = positions_by_time(slots, :end)
  var times = slots.map(slot => slot.start) + slots.map(slot => slot.end)
  times.sort()
  times.dedup()
  prove every slot in slots { times.has(slot.start) and times.has(slot.end) }
  var vacancy = Vacancy.empty()
  for index, time in times {
    invariant every machine: Int, minute: Int {
      vacancy.is_free(machine, minute)
        == if index == times.size or minute < times[index] {
          any_has(slots, machine, minute)
        } else {
          minute < end_of_time and any_has(slots, machine, times[index] - 1)
        }
    }

    vacancy.change_from(
      time,
      machines_of(slots, starting.get(time) else []),
      machines_of(slots, ending.get(time) else []),
    )
    prove every machine: Int, minute: Int {
      if time <= minute and (index + 1 == times.size or minute < times[index + 1]) {
        any_has(slots, machine, minute) == any_has(slots, machine, time)
      }
    }
  }

  vacancy
}

// From `time` on, the machines in `starting` are free, and the others in `ending` aren't.
fn Vacancy.change_from(edit self, time: Minute, starting: BitSet, ending: BitSet) {
  proved require every machine: Int, minute: Int {
    if starting.has(machine) and time - 1 <= minute < end_of_time {
      @is_free(machine, minute) == ending.has(machine)
    }
  }

  claim every machine: Int, minute: Int {
    @is_free(machine, minute)
      == if time <= minute < end_of_time {
        starting.has(machine) or ((old self).is_free(machine, minute) and not ending.has(machine))
      } else {
        (old self).is_free(machine, minute)
      }
  }

  var opened = copy starting, closed = copy ending
  opened.remove_all(ending)
  closed.remove_all(starting)
  @reserve(Slot { start: time, end: end_of_time, machines: closed })
  prove every entry in @openings.entries(), machine: Int {
    if opened.has(machine) and entry.value.slot.machines.has(machine) {
      entry.value.slot.end < time
    }
  } by {
    prove @is_free(machine, entry.value.slot.end - 1)
  }

  @add(time, end_of_time, opened)
}

type Edge = start | end

fn Edge.of_slot(self, slot: Slot) -> Minute {
  if self is :start { slot.start } else { slot.end }
}

fn positions_by_time(slots: [read Slot], edge: Edge) -> Map<Minute, List<Size>> {
  claim every minute: Minute, position: Size {
    (result.get(minute) else []).has(position)
      == (position < slots.size and edge.of_slot(slots[position]) == minute)
  }

  var positions = Map<Minute, List<Size>>()
  for index, slot in slots {
    invariant every minute: Minute, position: Size {
      (positions.get(minute) else []).has(position)
        == (position < index and edge.of_slot(slots[position]) == minute)
    }

    positions.get_or_insert(edge.of_slot(slot), []).push(index)
  }

  positions
}

fn machines_of(slots: [read Slot], positions: [Size]) -> BitSet {
  claim every machine: Int {
    result.has(machine) == any i, slot in slots { positions.has(i) and slot.machines.has(machine) }
  }

  var machines = BitSet.new()
  for position in positions { machines.add_all(slots[position].machines) }
  machines
}
