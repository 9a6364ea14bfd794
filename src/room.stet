// The search for the first room that a request fits, and the choice of its machines.
part of vacancy

// Returns the first slot, from `ready` on, in which enough machines stay free for the whole of the
// request.
pub fn Vacancy.earliest(self, request: Request, ready: Minute = 0) -> Slot? {
  claim never panics
  claim terminates
  claim if result is some(slot) {
    slot.end == slot.start + request.limit and size_of(slot.machines) == request.machines
  }

  claim if result is some(slot) { ready <= slot.start and @has_room(slot) }

  // No choice of machines would let it start sooner, and it's none only if there's no room at all.
  claim every other: Slot {
    if other.suits(request) and ready <= other.start and @has_room(other) {
      result is some(slot) and slot.start <= other.start
    }
  }

  prove every other: Slot {
    if other.suits(request) and @has_room(other) {
      width_for(@openings.entries(), other.start, other.end) >= request.machines
    }
  } by {
    room_is_no_wider(self, other)
  }

  start = try @first_start(request, ready)
  end = start + request.limit
  Slot { start, end, machines: @tightest(start, end, request.machines) }
}

// Goes through the openings in order, until enough of them last for the whole of the request.
fn Vacancy.first_start(self, request: Request, ready: Minute) -> Minute? {
  claim never panics
  claim if result is some(start) {
    ready <= start <= end_of_time - request.limit
      and width_for(@openings.entries(), start, start + request.limit) >= request.machines
  }

  claim every start: Minute {
    if ready <= start
        and width_for(@openings.entries(), start, start + request.limit) >= request.machines {
      result is some(first) and first <= start
    }
  }

  var shortfall = Shortfall.new(request.machines)
  spec all = @openings.entries()
  spec var done = 0
  spec var latest = ready
  for entry in @openings.iter() {
    // `done` is how many openings it has seen, and `latest` the last start that it has tried.
    invariant 0 <= done <= all.size and identical(_rest.entries(), all[done..])
    invariant shortfall.missing > 0 and shortfall.wanted == request.machines
    invariant every i in done..all.size { latest <= max(all[i].value.slot.start, ready) }
    invariant every time: Minute {
      if latest <= time {
        width_for(all[..done], time, time + request.limit)
          == shortfall.lasting(time + request.limit)
      }
    }

    invariant every time: Minute {
      if ready <= time {
        width_for(all[..done], time, time + request.limit) < request.machines
      }
    }

    opening = entry.value
    start = max(opening.slot.start, ready)
    spec done += 1
    spec latest = start
    if opening.slot.end < start + request.limit { continue }
    shortfall.drop_before(start + request.limit)
    shortfall.add(opening.slot.end, opening.width)
    if shortfall.missing <= 0 { return start }
  }

  none
}

// Chooses among the machines that are free from `start` until `end`, so as to leave long gaps for
// other jobs. It prefers those that were busy most recently, and then those that are needed
// soonest.
fn Vacancy.tightest(self, start: Minute, end: Minute, wanted: Int) -> BitSet {
  proved require start < end and 0 < wanted <= width_for(@openings.entries(), start, end)
  claim size_of(result) == wanted
  claim every machine: Int {
    if result.has(machine) { any_lasts(@openings.entries(), machine, start, end) }
  }

  var chosen = BitSet.new(), missing = wanted
  spec all = @openings.entries()
  proof @openings.is_ascending_when_valid()
  begun = @openings.iter().at_most(key_of(start, end))
  prove every i in 0..all.size {
    (i < begun.entries().size) == (not sorted.lt(key_of(start, end), all[i].key))
  }

  proof later_ones_add_nothing(all, begun.entries().size, start, end)
  for entry in begun.descending() {
    invariant _rest.entries().size <= all.size
      and identical(_rest.entries(), all[.._rest.entries().size])
    invariant every i in 0.._rest.entries().size { all[i].value.slot.start <= start }
    invariant size_of(chosen) + missing == wanted
    invariant 0 < missing <= width_for(all[.._rest.entries().size], start, end)
    invariant every machine: Int {
      if chosen.has(machine) {
        any i in _rest.entries().size..all.size {
          all[i].value.slot.machines.has(machine) and all[i].value.lasts(start, end)
        }
      }
    }

    opening = entry.value
    if opening.slot.end < end { continue }

    spec before = chosen
    spec at = _rest.entries().size
    prove identical(entry, all[at]) and opening.lasts(start, end)
    prove every i in at + 1..all.size, machine: Int {
      if opening.slot.machines.has(machine) and all[i].value.slot.machines.has(machine) {
        not all[i].value.lasts(start, end)
      }
    } by {
      prove sorted.lt(all[at].key, all[i].key)
    }

    prove every machine: Int {
      not (chosen.has(machine) and opening.slot.machines.has(machine))
    }

    if opening.width >= missing {
      rest = counting.lowest(opening.slot.machines, missing)
      chosen.add_all(rest)
      proof counting.parts_add_up(before, rest, chosen)
      break
    }

    chosen.add_all(opening.slot.machines)
    proof counting.parts_add_up(before, opening.slot.machines, chosen)
    missing -= opening.width
  }

  chosen
}
