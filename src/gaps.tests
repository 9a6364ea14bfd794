fn gap(start: Minute, machines: Int, limit: Minutes) -> Gap {
  Gap { start, request: Request { machines, limit } }
}

test "a gap is listed unless an earlier one is as good" {
  vacancy = with_busy(3, [slot(0, 10, [0]), slot(20, 30, [0, 1]), slot(35, 60, [0, 1, 2])])
  expect vacancy.gaps(3)
    == [gap(0, 2, 20), gap(0, 1, 35), gap(10, 3, 10), gap(60, 3, end_of_time - 60)]
}

test "gaps shrink as time passes" {
  vacancy = with_busy(1, [slot(20, 30, [0])])
  expect vacancy.since(15).gaps(1) == [gap(15, 1, 5), gap(30, 1, end_of_time - 30)]
  expect vacancy.since(20).gaps(1) == [gap(30, 1, end_of_time - 30)]
  expect vacancy.since(end_of_time).gaps(1).is_empty()
}

test "every request starts at the first gap that it fits" (
  busy: [(Small, Small, u8); 8],
  now: Small,
  is_spread_out: Bool,
) {
  // Only four machines are ever free, and they're in one word of a set or in three.
  usable: [Size; 4] = if is_spread_out { [0, 63, 64, 128] } else { [0, 1, 2, 3] }
  machine_count = usable[3] + 1
  var slots = busy.map(((start, length, machine)) => slot(start * 2, start * 2 + length, [
    usable[machine % 4],
  ]))
  others = BitSet.of(usable).complement(machine_count)
  slots.push(Slot { start: 0, end: end_of_time, machines: others })

  vacancy = with_busy(machine_count, slots).since(now)
  gaps = vacancy.gaps(machine_count)
  for listed in gaps {
    expect vacancy.earliest(listed.request)?.start == listed.start
  }

  for machines in 1..=5 {
    for limit in 1..=40 {
      first = gaps.first_where(
        listed => listed.request.machines >= machines and listed.request.limit >= limit
      )
      expect start_of(vacancy, machines, limit) == first?.start
    }
  }
}

test "the gaps are the largest requests at each minute that no earlier gap would hold" (
  busy: Busy,
  now: Small,
) {
  (vacancy, grid) = vacancy_and_grid(busy, now)
  var expected = List<Gap>()
  for start in now..=quiet {
    ends = List.filled_by(5, machine => grid.free_until(machine, start)).sorted()
    for index, end in ends {
      if end == start { continue }
      next = gap(start, 5 - index, end - start)
      if not expected.any(other => next.request.is_within(other.request)) { expected.push(next) }
    }
  }

  expect vacancy.gaps(5) == expected
}
