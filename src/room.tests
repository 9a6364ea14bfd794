test "a request fits a gap of exactly its length, and not one that's a minute shorter" {
  vacancy = with_busy(2, [slot(0, 10, [0]), slot(30, 40, [0, 1])])
  expect start_of(vacancy, 2, 20) == 10
  expect start_of(vacancy, 2, 21) == 40
  expect start_of(vacancy, 1, 30) == 0
}

test "a job can't hop from one machine to another" {
  vacancy = with_busy(2, [slot(10, 20, [0]), slot(20, 30, [1])])
  expect start_of(vacancy, 1, 25) == 20
}

test "there's no room for more machines than exist, or after the end of time" {
  expect start_of(with_busy(2, []), 3, 1) is none
  expect start_of(with_busy(1, []), 1, end_of_time) == 0
  expect start_of(with_busy(1, [slot(0, 1, [0])]), 1, end_of_time) is none
}

fn machines_for(vacancy: Vacancy, machines: Int, limit: Minutes) -> List<Size>? {
  vacancy.earliest(Request { machines, limit })?.machines.list()
}

test "a job takes the machines that were busy until its start, and leaves an idle one alone" {
  expect machines_for(with_busy(4, [slot(0, 10, [2, 3])]), 3, 5) == [0, 2, 3]
}

test "a short job takes the shortest gap that it fits" {
  vacancy = with_busy(4, [slot(50, 60, [1]), slot(20, 60, [2]), slot(5, 60, [3])])
  expect machines_for(vacancy, 1, 10) == [2]
  expect machines_for(vacancy, 2, 10) == [1, 2]
}

test "machines are counted and chosen across the words of a set" {
  all_but_three = BitSet.of([63, 64, 129]).complement(130).list()
  vacancy = with_busy(130, [slot(0, 10, all_but_three), slot(5, 10, [129])])
  expect machines_for(vacancy, 1, 5) == [129]
  expect machines_for(vacancy, 2, 6) == [63, 64]
  expect start_of(vacancy, 3, 5) == 0 and start_of(vacancy, 3, 6) == 10
  expect start_of(vacancy, 130, 1) == 10 and start_of(vacancy, 131, 1) is none
}

test "a request that's ready partway through a gap has just the rest of it" {
  vacancy = with_busy(2, [slot(0, 10, [1]), slot(30, 40, [0, 1])])
  request = Request { machines: 1, limit: 15 }
  expect vacancy.earliest(request, ready: 15) == slot(15, 30, [1])
  expect vacancy.earliest(request, ready: 16)?.start == 40
  expect vacancy.earliest(request, ready: end_of_time) is none
}

fn Grid.machines_for(self, start: Size, limit: Int) -> List<Size> {
  List
    .filled_by(5, machine => Size(machine))
    .filter(machine => @free_until(machine, start) >= start + limit)
}

test "a job gets the machines that were busy most recently, then those needed soonest, then the lowest" (
  busy: Busy,
  now: Small,
  ready: Small,
  limit: Small,
) {
  (vacancy, grid) = vacancy_and_grid(busy, now)
  for wanted in 1..=5 {
    var start: Size = ready
    while grid.machines_for(start, limit + 1).size < wanted { start += 1 }
    best = grid.machines_for(start, limit + 1)
      .sorted_by(machine => (-grid.free_since(machine, start), grid.free_until(machine, start)))
    found = vacancy.earliest(Request { machines: wanted, limit: limit + 1 }, ready)
    expect found?.start == start and found?.machines.list() == best[..wanted].sorted()
  }
}
