// Small clusters for tests. Their snapshots are taken at minute 0 unless a test changes that.
import bitset { BitSet }
import ./minutes { Minute, Minutes }
import ./snapshot { Label, Maintenance, RunningJob, Snapshot, WaitingJob }
import ./vacancy { Request, Slot }

pub fn cluster(
  machine_count: snapshot.MachineCount,
  running: [RunningJob] = [],
  waiting: [WaitingJob] = [],
  maintenance: [Maintenance] = [],
) -> Snapshot {
  Snapshot {
    cluster: "Test",
    taken: Moment.epoch(),
    start: 0,
    machine_count,
    running,
    waiting,
    maintenance,
  }
}

pub fn runs(id: Str, on: [Size], limit: Minutes, typical: Minutes? = none) -> RunningJob {
  RunningJob { label: Label { id }, machines: BitSet.of(on), started: 0, limit, typical }
}

pub fn waits(id: Str, machines: Int, limit: Minutes, typical: Minutes? = none) -> WaitingJob {
  WaitingJob { label: Label { id }, request: Request { machines, limit }, typical }
}

pub fn closes(name: Str, on: [Size], start: Minute, end: Minute) -> Maintenance {
  Maintenance { name, slot: Slot { start, end, machines: BitSet.of(on) } }
}

// A generated cluster has five machines and short jobs, so that ties and exact fits are common.
pub const generated_size = 5
pub type Length = Int where 1 <= it <= 12
pub type Width = Int where 1 <= it <= generated_size + 1
pub type Early = Int where 0 <= it <= 30
pub data Times { limit: Length, typical: Length? }

pub data Generated {
  age: Early,
  running: [Times; 3],
  owners: [u8; generated_size],
  waiting: [(Width, Times); 9],
  windows: [(Early, Length, [Bool; generated_size]); 2],
}

pub fn Generated.snapshot(self) -> Snapshot {
  var result = cluster(generated_size)
  result.start = @age % 6
  result.taken = minutes.moment(result.start)
  for index, times in @running {
    on = machines_where(machine => @owners[machine] % 5 == index)
    if not on.is_empty() {
      result.running.push(runs("r{index}", on, times.limit, times.typical))
    }
  }

  for index, (width, times) in @waiting {
    result.waiting.push(waits("w{index}", width, times.limit, times.typical))
  }

  for index, (start, length, is_closed) in @windows {
    on = machines_where(machine => is_closed[machine])
    if not on.is_empty() {
      result.maintenance.push(closes("m{index}", on, start, start + length))
    }
  }

  result
}

fn machines_where(is_chosen: fn(Size) -> Bool) -> List<Size> {
  List.filled_by(generated_size, machine => Size(machine)).filter(machine => is_chosen(machine))
}
