// Undoing reservations, to see the room that there was before them.
part of vacancy

// Undoes these reservations.
pub fn Vacancy.without(self, places: [Slot?]) -> Vacancy {
  proved require never_double_book(places) and all_take_time(places)
  proved require every machine: Int, minute: Int {
    not (any_covers(places, machine, minute) and @is_free(machine, minute))
  }

  claim every machine: Int, minute: Int {
    result.is_free(machine, minute)
      == (@is_free(machine, minute) or any_covers(places, machine, minute))
  }

  var freed = List<read Slot?>()
  for index, place in places {
    invariant identical(freed, places[..index])

    freed.push(place)
  }

  spec all = @openings.entries()
  proof @openings.is_ascending_when_valid()
  for entry in @openings.iter() {
    invariant _rest.entries().size <= all.size
      and identical(_rest.entries(), all[all.size - _rest.entries().size..])
    invariant never_double_book(freed) and all_take_time(freed)
    invariant every machine: Int, minute: Int {
      any_covers(freed, machine, minute)
        == (any_covers(places, machine, minute) or any i in 0..all.size - _rest.entries().size {
          all[i].value.slot.covers(machine, minute)
        })
    }

    freed.push(entry.value.slot)
  }

  Vacancy.joining(freed)
}

// Just these slots are free. It goes through their edges in order of time, and supposes that what's
// free at each stays so. That way, no opening is cut more than once.
fn Vacancy.joining(places: [read Slot?]) -> Vacancy {
  proved require never_double_book(places) and all_take_time(places)
  claim every machine: Int, minute: Int {
    result.is_free(machine, minute) == any_covers(places, machine, minute)
  }

  starting = positions_by_time(places, :start)
  ending = positions_by_time(places, :end)
  times = edges_of(places)
  var vacancy = Vacancy.empty()
  for index, time in times {
    invariant every machine: Int, minute: Int {
      vacancy.is_free(machine, minute)
        == if index == times.size or minute < times[index] {
          any_covers(places, machine, minute)
        } else {
          minute < end_of_time and any_covers(places, machine, times[index] - 1)
        }
    }

    vacancy.change_from(
      time,
      machines_of(places, starting.get(time) else []),
      machines_of(places, ending.get(time) else []),
    )
    prove every machine: Int, minute: Int {
      if time <= minute and (index + 1 == times.size or minute < times[index + 1]) {
        any_covers(places, machine, minute) == any_covers(places, machine, time)
      }
    }
  }

  vacancy
}

// From `time` on, the machines in `starting` are free, and the others in `ending` aren't.
fn Vacancy.change_from(edit self, time: Minute, starting: BitSet, ending: BitSet) {
  proved require every machine: Int, minute: Int {
    if starting.has(machine) and time - 1 <= minute < end_of_time {
      @is_free(machine, minute) == ending.has(machine)
    }
  }

  claim every machine: Int, minute: Int {
    @is_free(machine, minute)
      == if time <= minute < end_of_time {
        starting.has(machine) or ((old self).is_free(machine, minute) and not ending.has(machine))
      } else {
        (old self).is_free(machine, minute)
      }
  }

  var opened = copy starting, closed = copy ending
  opened.remove_all(ending)
  closed.remove_all(starting)
  @reserve(Slot { start: time, end: end_of_time, machines: closed })
  prove every entry in @openings.entries(), machine: Int {
    if opened.has(machine) and entry.value.slot.machines.has(machine) {
      entry.value.slot.end < time
    }
  } by {
    prove @is_free(machine, entry.value.slot.end - 1)
  }

  @add(time, end_of_time, opened)
}

// Returns each minute at which one of these starts or ends, in order.
fn edges_of(places: [read Slot?]) -> List<Minute> {
  claim every j in 0..result.size, i in 0..j { result[i] < result[j] }
  claim every place in places {
    if place is some(slot) { result.has(slot.start) and result.has(slot.end) }
  }

  var times = places.filter_map(place => place?.start) + places.filter_map(place => place?.end)
  times.sort()
  times.dedup()
  times
}

type Edge = start | end

fn Edge.of_slot(self, slot: Slot) -> Minute {
  if self is :start { slot.start } else { slot.end }
}

fn positions_by_time(places: [read Slot?], edge: Edge) -> Map<Minute, List<Size>> {
  claim every minute: Minute, position: Size {
    (result.get(minute) else []).has(position)
      == (position < places.size
        and places[position] is some(slot)
        and edge.of_slot(slot) == minute)
  }

  var positions = Map<Minute, List<Size>>()
  for index, place in places {
    invariant every minute: Minute, position: Size {
      (positions.get(minute) else []).has(position)
        == (position < index and places[position] is some(slot) and edge.of_slot(slot) == minute)
    }

    if place is some(slot) { positions.get_or_insert(edge.of_slot(slot), []).push(index) }
  }

  positions
}

fn machines_of(places: [read Slot?], positions: [Size]) -> BitSet {
  claim every machine: Int {
    result.has(machine) == any i, place in places {
      positions.has(i) and place is some(slot) and slot.machines.has(machine)
    }
  }

  var machines = BitSet.new()
  for position in positions {
    if places[position] is some(slot) { machines.add_all(slot.machines) }
  }

  machines
}
