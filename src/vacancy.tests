fn slot(start: Minute, end: Minute, machines: [Size]) -> Slot {
  Slot { start, end, machines: BitSet.of(machines) }
}

fn with_busy(machine_count: Size, busy: [Slot]) -> Vacancy {
  var vacancy = Vacancy.new(machine_count, 0)
  for each_slot in busy { vacancy.reserve(each_slot) }
  vacancy
}

fn start_of(vacancy: Vacancy, machines: Int, limit: Minutes) -> Minute? {
  vacancy.earliest(Request { machines, limit })?.start
}

test "a request fits a gap of exactly its length, and not one that's a minute shorter" {
  vacancy = with_busy(2, [slot(0, 10, [0]), slot(30, 40, [0, 1])])
  expect start_of(vacancy, 2, 20) == 10
  expect start_of(vacancy, 2, 21) == 40
  expect start_of(vacancy, 1, 30) == 0
}

test "a job can't hop from one machine to another" {
  vacancy = with_busy(2, [slot(10, 20, [0]), slot(20, 30, [1])])
  expect start_of(vacancy, 1, 25) == 20
}

test "there's no room for more machines than exist, or after the end of time" {
  expect start_of(with_busy(2, []), 3, 1) is none
  expect start_of(with_busy(1, []), 1, end_of_time) == 0
  expect start_of(with_busy(1, [slot(0, 1, [0])]), 1, end_of_time) is none
}

fn machines_for(vacancy: Vacancy, machines: Int, limit: Minutes) -> List<Size>? {
  vacancy.earliest(Request { machines, limit })?.machines.list()
}

test "a job takes the machines that were busy until its start, and leaves an idle one alone" {
  expect machines_for(with_busy(4, [slot(0, 10, [2, 3])]), 3, 5) == [0, 2, 3]
}

test "a short job takes the shortest gap that it fits" {
  vacancy = with_busy(4, [slot(50, 60, [1]), slot(20, 60, [2]), slot(5, 60, [3])])
  expect machines_for(vacancy, 1, 10) == [2]
  expect machines_for(vacancy, 2, 10) == [1, 2]
}
