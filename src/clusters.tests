// Small clusters for tests. Their snapshots are taken at minute 0 unless a test changes that.
import bitset { BitSet }
import ./booking { Request, Slot }
import ./files { File, Running, Waiting, Window }
import ./minutes { Minute, Minutes }
import ./snapshot { Label, Maintenance, RunningJob, Snapshot, WaitingJob }

pub fn cluster(
  machine_count: snapshot.MachineCount,
  running: [RunningJob] = [],
  waiting: [WaitingJob] = [],
  maintenance: [Maintenance] = [],
) -> Snapshot {
  Snapshot {
    cluster: "Test",
    taken: Moment.epoch(),
    start: 0,
    machine_count,
    running,
    waiting,
    maintenance,
  }
}

pub fn runs(id: Str, on: [Size], limit: Minutes, typical: Minutes? = none) -> RunningJob {
  RunningJob { label: Label { id }, machines: BitSet.of(on), started: 0, limit, typical }
}

pub fn waits(id: Str, machines: Int, limit: Minutes, typical: Minutes? = none) -> WaitingJob {
  WaitingJob { label: Label { id }, request: Request { machines, limit }, typical }
}

pub fn closes(name: Str, on: [Size], start: Minute, end: Minute) -> Maintenance {
  Maintenance { name, slot: Slot { start, end, machines: BitSet.of(on) } }
}

// A generated cluster has five racks and short jobs, so that ties and exact fits are common.
const rack_count = 5
pub type Length = Int where 1 <= it <= 12
pub type Width = Int where 1 <= it <= rack_count + 1
pub type Early = Int where 0 <= it <= 30
pub data Times { limit: Length, typical: Length? }

// How many machines each rack has. A set of machines takes a word for every 64, so the larger
// layouts have racks that end just before, at and just after the end of a word.
pub table Layout | racks: [Size; rack_count] {
  one_word       | [1, 1, 1, 1, 1]
  two_words      | [1, 62, 1, 1, 3]
  three_words    | [64, 2, 30, 33, 1]
}

// What a job may have to wait for, apart from room.
pub data Conditions { not_before: Early?, hold: u8, after: [u8?; 2] }

pub data Generated {
  layout: Layout,
  age: Early,
  running: [Times; 3],
  owners: [u8; rack_count],
  waiting: [(Width, Times); 9],
  windows: [(Early, Length, [Bool; rack_count]); 2],
  conditions: [Conditions; 9]?,
}

pub fn Generated.snapshot(self) -> Snapshot {
  var result = cluster(@layout.racks.sum())
  result.start = @age % 6
  result.taken = minutes.moment(result.start)
  for index, times in @running {
    on = @layout.machines_where(rack => @owners[rack] % 5 == index)
    if not on.is_empty() {
      result.running.push(runs("r{index}", on, times.limit, times.typical))
    }
  }

  // A job asks for as many machines as a few racks have, though it may get those of others.
  for index, (width, times) in @waiting {
    machines = List.filled_by(width, rack => @layout.racks[(index + rack) % rack_count]).sum()
    result.waiting.push(waits("w{index}", machines, times.limit, times.typical))
  }

  if @conditions is some(conditions) { add_conditions(edit result, conditions) }

  for index, (start, length, is_closed) in @windows {
    on = @layout.machines_where(rack => is_closed[rack])
    if not on.is_empty() {
      result.maintenance.push(closes("m{index}", on, start, start + length))
    }
  }

  result
}

// Every job has a group to itself. There are also two arrays, one of which has running jobs in it.
const arrays: List<List<Text>> = [["r1", "r2", "w1"], ["w0", "w1", "w3"]]

const own_groups: List<Text> = [
  "r0", "r1", "r2", "w0", "w1", "w2", "w3", "w4", "w5", "w6", "w7", "w8",
]

const members: List<List<Text>> = own_groups.map(id => [id]) + arrays

fn groups_of(id: Str) -> List<Size> {
  List.filled_by(members.size, group => Size(group)).filter(group => members[group].has(id))
}

fn add_conditions(edit snapshot: Snapshot, all_conditions: [Conditions]) {
  for edit job in snapshot.running { job.groups = groups_of(job.label.id) }
  for edit job in snapshot.waiting { job.groups = groups_of(job.label.id) }
  for index, conditions in all_conditions {
    ahead = List
      .filled_by(members.size, group => Size(group))
      .filter(group => not snapshot.waiting[index..].any(job => job.groups.has(group)))
    edit job = snapshot.waiting[index]
    job.after = conditions.after.filter_map(choice => ahead[(try choice) % ahead.size])
    job.not_before = conditions.not_before else 0
    job.is_held = conditions.hold % 16 == 3
  }
}

// Says whether a generated job follows the one that has this id.
pub fn follows(job: WaitingJob, id: Str) -> Bool { job.after.any(group => members[group].has(id)) }

fn Layout.machines_where(self, is_chosen: fn(Size) -> Bool) -> List<Size> {
  var machines = List<Size>()
  for rack, size in @racks {
    first = @racks[..rack].sum()
    if is_chosen(rack) {
      machines.append(List.filled_by(size, offset => Size(first + offset)))
    }
  }

  machines
}

pub fn without_typical_times(snapshot: Snapshot) -> Snapshot {
  Snapshot {
    ..snapshot,
    running: snapshot.running.map(job => RunningJob { ..job, typical: none }),
    waiting: snapshot.waiting.map(job => WaitingJob { ..job, typical: none }),
  }
}

// Returns a generated snapshot's file, in which minute 0 is at `origin`.
pub fn file_of(snapshot: Snapshot, origin: Moment) -> File {
  File {
    taken: "{origin + 1m * snapshot.start}",
    machines: snapshot.machine_count,
    running: snapshot.running.map(job => Running {
      id: job.label.id,
      user: job.label.user,
      on: listed(job.machines),
      started: "{origin + 1m * job.started}",
      limit: "{job.limit}m",
      typical: job.typical.map(length => "{length}m"),
    }),
    waiting: snapshot.waiting.map(job => Waiting {
      id: job.label.id,
      user: job.label.user,
      machines: job.request.machines,
      limit: "{job.request.limit}m",
      typical: job.typical.map(length => "{length}m"),
      after: own_groups.filter(id => follows(job, id)),
      not_before: "{origin + 1m * job.not_before}",
      held: job.is_held,
    }),
    maintenance: snapshot.maintenance.map(window => Window {
      name: window.name,
      on: listed(window.slot.machines),
      start: "{origin + 1m * window.slot.start}",
      end: "{origin + 1m * window.slot.end}",
    }),
  }
}

fn listed(machines: BitSet) -> Text { machines.list().map(machine => "{machine + 1}").join(",") }
