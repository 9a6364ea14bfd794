fn slot(start: Minute, end: Minute, machines: [Size]) -> Slot {
  Slot { start, end, machines: BitSet.of(machines) }
}

fn with_busy(machine_count: Size, busy: [Slot]) -> Vacancy {
  var vacancy = Vacancy.new(machine_count, 0)
  for each_slot in busy { vacancy.reserve(each_slot) }
  vacancy
}

fn start_of(vacancy: Vacancy, machines: Int, limit: Minutes) -> Minute? {
  vacancy.earliest(Request { machines, limit })?.start
}

test "a request fits a gap of exactly its length, and not one that's a minute shorter" {
  vacancy = with_busy(2, [slot(0, 10, [0]), slot(30, 40, [0, 1])])
  expect start_of(vacancy, 2, 20) == 10
  expect start_of(vacancy, 2, 21) == 40
  expect start_of(vacancy, 1, 30) == 0
}

test "a job can't hop from one machine to another" {
  vacancy = with_busy(2, [slot(10, 20, [0]), slot(20, 30, [1])])
  expect start_of(vacancy, 1, 25) == 20
}

test "there's no room for more machines than exist, or after the end of time" {
  expect start_of(with_busy(2, []), 3, 1) is none
  expect start_of(with_busy(1, []), 1, end_of_time) == 0
  expect start_of(with_busy(1, [slot(0, 1, [0])]), 1, end_of_time) is none
}

fn machines_for(vacancy: Vacancy, machines: Int, limit: Minutes) -> List<Size>? {
  vacancy.earliest(Request { machines, limit })?.machines.list()
}

test "a job takes the machines that were busy until its start, and leaves an idle one alone" {
  expect machines_for(with_busy(4, [slot(0, 10, [2, 3])]), 3, 5) == [0, 2, 3]
}

test "a short job takes the shortest gap that it fits" {
  vacancy = with_busy(4, [slot(50, 60, [1]), slot(20, 60, [2]), slot(5, 60, [3])])
  expect machines_for(vacancy, 1, 10) == [2]
  expect machines_for(vacancy, 2, 10) == [1, 2]
}

test "machines are counted and chosen across the words of a set" {
  all_but_three = BitSet.of([63, 64, 129]).complement(130).list()
  vacancy = with_busy(130, [slot(0, 10, all_but_three), slot(5, 10, [129])])
  expect machines_for(vacancy, 1, 5) == [129]
  expect machines_for(vacancy, 2, 6) == [63, 64]
  expect start_of(vacancy, 3, 5) == 0 and start_of(vacancy, 3, 6) == 10
  expect start_of(vacancy, 130, 1) == 10 and start_of(vacancy, 131, 1) is none
}

fn gap(start: Minute, machines: Int, limit: Minutes) -> Gap {
  Gap { start, request: Request { machines, limit } }
}

test "a gap is listed unless an earlier one is as good" {
  vacancy = with_busy(3, [slot(0, 10, [0]), slot(20, 30, [0, 1]), slot(35, 60, [0, 1, 2])])
  expect vacancy.gaps(3)
    == [gap(0, 2, 20), gap(0, 1, 35), gap(10, 3, 10), gap(60, 3, end_of_time - 60)]
}

test "gaps shrink as time passes" {
  vacancy = with_busy(1, [slot(20, 30, [0])])
  expect vacancy.since(15).gaps(1) == [gap(15, 1, 5), gap(30, 1, end_of_time - 30)]
  expect vacancy.since(20).gaps(1) == [gap(30, 1, end_of_time - 30)]
  expect vacancy.since(end_of_time).gaps(1).is_empty()
}

type Small = Int where 0 <= it <= 12

test "every request starts at the first gap that it fits" (
  busy: [(Small, Small, u8); 8],
  now: Small,
  is_spread_out: Bool,
) {
  // Only four machines are ever free, and they're in one word of a set or in three.
  usable: [Size; 4] = if is_spread_out { [0, 63, 64, 128] } else { [0, 1, 2, 3] }
  machine_count = usable[3] + 1
  var slots = busy.map(((start, length, machine)) => slot(start * 2, start * 2 + length, [
    usable[machine % 4],
  ]))
  others = BitSet.of(usable).complement(machine_count)
  slots.push(Slot { start: 0, end: end_of_time, machines: others })

  vacancy = with_busy(machine_count, slots).since(now)
  gaps = vacancy.gaps(machine_count)
  for listed in gaps {
    expect vacancy.earliest(listed.request)?.start == listed.start
  }

  for machines in 1..=5 {
    for limit in 1..=40 {
      first = gaps.first_where(
        listed => listed.request.machines >= machines and listed.request.limit >= limit
      )
      expect start_of(vacancy, machines, limit) == first?.start
    }
  }
}

test "a request that's ready partway through a gap has just the rest of it" {
  vacancy = with_busy(2, [slot(0, 10, [1]), slot(30, 40, [0, 1])])
  request = Request { machines: 1, limit: 15 }
  expect vacancy.earliest(request, ready: 15) == slot(15, 30, [1])
  expect vacancy.earliest(request, ready: 16)?.start == 40
  expect vacancy.earliest(request, ready: end_of_time) is none
}

// Nothing is busy from this minute on.
const quiet = 40

// Five machines, with a flag for each minute that says whether it's free.
type Grid { free: List<List<Bool>> }

// Each item is a start, a length and a bit for each machine. They may overlap.
type Busy = [(Small, Small, u8); 8]

fn vacancy_and_grid(busy: Busy, now: Small) -> (Vacancy, Grid) {
  slots = busy.map(((start, length, bits)) => {
    slot(start * 2, start * 2 + length, BitSet.of_words([u64(bits % 32)]).list())
  })

  free = List.filled_by(5, machine => List.filled_by(quiet + 1, minute => {
    minute >= now
      and not slots.any(used => used.start <= minute < used.end and used.machines.has(machine))
  }))

  (with_busy(5, slots).since(now), Grid { free })
}

fn Grid.free_since(self, machine: Size, minute: Size) -> Int {
  (@free[machine][..minute].find_last_where(is_free => not is_free) else -1) + 1
}

fn Grid.free_until(self, machine: Size, minute: Size) -> Int {
  minute + (@free[machine][minute..].find(false) else end_of_time - minute)
}

fn Grid.machines_for(self, start: Size, limit: Int) -> List<Size> {
  List
    .filled_by(5, machine => Size(machine))
    .filter(machine => @free_until(machine, start) >= start + limit)
}

test "a job gets the machines that were busy most recently, then those needed soonest, then the lowest" (
  busy: Busy,
  now: Small,
  ready: Small,
  limit: Small,
) {
  (vacancy, grid) = vacancy_and_grid(busy, now)
  for wanted in 1..=5 {
    var start: Size = ready
    while grid.machines_for(start, limit + 1).size < wanted { start += 1 }
    best = grid.machines_for(start, limit + 1)
      .sorted_by(machine => (-grid.free_since(machine, start), grid.free_until(machine, start)))
    found = vacancy.earliest(Request { machines: wanted, limit: limit + 1 }, ready)
    expect found?.start == start and found?.machines.list() == best[..wanted].sorted()
  }
}

test "the gaps are the largest requests at each minute that no earlier gap would hold" (
  busy: Busy,
  now: Small,
) {
  (vacancy, grid) = vacancy_and_grid(busy, now)
  var expected = List<Gap>()
  for start in now..=quiet {
    ends = List.filled_by(5, machine => grid.free_until(machine, start)).sorted()
    for index, end in ends {
      if end == start { continue }
      next = gap(start, 5 - index, end - start)
      if not expected.any(other => next.request.is_within(other.request)) { expected.push(next) }
    }
  }

  expect vacancy.gaps(5) == expected
}
