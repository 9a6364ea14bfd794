// What room.tests and gaps.tests share, including a plain version of a vacancy.
fn slot(start: Minute, end: Minute, machines: [Size]) -> Slot {
  Slot { start, end, machines: BitSet.of(machines) }
}

fn with_busy(machine_count: Size, busy: [Slot]) -> Vacancy {
  var vacancy = Vacancy.new(machine_count, 0)
  for each_slot in busy { vacancy.reserve(each_slot) }
  vacancy
}

fn start_of(vacancy: Vacancy, machines: Int, limit: Minutes) -> Minute? {
  vacancy.earliest(Request { machines, limit })?.start
}

type Small = Int where 0 <= it <= 12

// Nothing is busy from this minute on.
const quiet = 40

// Five machines, with a flag for each minute that says whether it's free.
type Grid { free: List<List<Bool>> }

// Each item is a start, a length and a bit for each machine. They may overlap.
type Busy = [(Small, Small, u8); 8]

fn vacancy_and_grid(busy: Busy, now: Small) -> (Vacancy, Grid) {
  slots = busy.map(((start, length, bits)) => {
    slot(start * 2, start * 2 + length, BitSet.of_words([u64(bits % 32)]).list())
  })

  free = List.filled_by(5, machine => List.filled_by(quiet + 1, minute => {
    minute >= now
      and not slots.any(used => used.start <= minute < used.end and used.machines.has(machine))
  }))

  (with_busy(5, slots).since(now), Grid { free })
}

fn Grid.free_since(self, machine: Size, minute: Size) -> Int {
  (@free[machine][..minute].find_last_where(is_free => not is_free) else -1) + 1
}

fn Grid.free_until(self, machine: Size, minute: Size) -> Int {
  minute + (@free[machine][minute..].find(false) else end_of_time - minute)
}
