// What the cluster was doing at one moment, and how that's read from JSON.
import bitset { BitSet }
import json { Json }
import time
import unicode
import ./booking { Request, Slot }
import ./machine_list
import ./minutes { Minute, Minutes }
import ./pipelines { Group, Groups }
import ./wording

// Sets of machines take a bit for each one, so a slip in this number mustn't use up the memory.
pub type MachineCount = Int where 1 <= it <= 1_000_000

pub data Label { id: Text, user: Text = "", name: Text = "" }

pub data RunningJob {
  label: Label,
  machines: BitSet,
  started: Minute,
  limit: Minutes,
  typical: Minutes? = none,
  groups: List<Group> = [],
}

// Returns how long ago the job's limit ran out, if that's at least a minute.
pub fn RunningJob.overdue_by(self, now: Minute) -> Minutes? { Minutes.of(now - @started - @limit) }

// A job belongs to each of its `groups`, and follows the others that belong to those in `after`.
pub data WaitingJob {
  label: Label,
  request: Request,
  typical: Minutes? = none,
  groups: List<Group> = [],
  after: List<Group> = [],
  not_before: Minute = 0,
  is_held: Bool = false,
}

// Says whether this job follows one that belongs to these groups.
pub fn WaitingJob.follows(self, groups: [Group]) -> Bool { groups.any(group => @after.has(group)) }

pub data Maintenance { name: Text, slot: Slot }

// `waiting` is in the queue's order. Every time is rounded the way that leaves less room, so
// `start` is the first whole minute from `taken` on.
pub data Snapshot {
  cluster: Text,
  taken: Moment,
  start: Minute,
  machine_count: MachineCount,
  running: List<RunningJob>,
  waiting: List<WaitingJob>,
  maintenance: List<Maintenance>,
}

// No two of these jobs have a machine in common.
pub spec fn are_apart(jobs: [RunningJob]) -> Bool {
  every later in 0..jobs.size, earlier in 0..later, machine: Int {
    not (jobs[earlier].machines.has(machine) and jobs[later].machines.has(machine))
  }
}

pub data Invalid { message: Text }

data SnapshotJson is Json {
  cluster: Text = "Cluster",
  taken: Moment,
  machines: MachineCount,
  running: List<RunningJson> = [],
  waiting: List<WaitingJson> = [],
  maintenance: List<MaintenanceJson> = [],
}

data RunningJson is Json {
  id: Text,
  user: Text = "",
  name: Text = "",
  on: Text,
  started: Moment,
  limit: Text,
  typical: Text?,
}

data WaitingJson is Json {
  id: Text,
  user: Text = "",
  name: Text = "",
  machines: Int,
  limit: Text,
  typical: Text?,
  after: List<Text> = [],
  not_before: Moment?,
  held: Bool = false,
}

data MaintenanceJson is Json { name: Text = "", on: Text?, start: Moment, end: Moment }

pub fn Snapshot.parse(bytes: [u8]) -> Snapshot {
  claim if succeeds { are_apart(result.running) }

  file = json.decode_strict<SnapshotJson>(bytes) catch e {
    fail Invalid { message: if e.path.is_empty() { "{e.reason}" } else { "{e.path} {e.reason}" } }
  }

  groups = Groups.of(file.waiting.flat_map(job => job.after))
  var snapshot = Snapshot {
    cluster: file.cluster,
    taken: file.taken,
    start: in_range(minutes.rounded_up(file.taken), "the snapshot"),
    machine_count: file.machines,
    running: file.running.map(job => running_job(job, file, groups)),
    waiting: file.waiting.map(job => waiting_job(job, groups)),
    maintenance: file.maintenance.map(window => maintenance(window, file.machines)),
  }

  snapshot.check_ids()
  snapshot.check_machines()
  snapshot.waiting = pipelines.in_queue_order(snapshot.waiting, groups) catch circle {
    fail invalid("job {circle.id}", "is in a circle, and would have to follow itself")
  }

  snapshot
}

fn running_job(job: RunningJson, file: SnapshotJson, groups: Groups) -> RunningJob {
  subject = "job {job.id}"
  if job.started > file.taken {
    fail invalid(subject, "started after the snapshot was taken")
  }

  RunningJob {
    label: Label { id: job.id, user: job.user, name: job.name },
    machines: machines_on(job.on, file.machines, subject),
    started: in_range(minutes.rounded_up(job.started), subject),
    limit: length(job.limit, subject),
    typical: if job.typical is some(text) { typical_length(text, subject) } else { none },
    groups: groups.containing(job.id),
  }
}

fn waiting_job(job: WaitingJson, groups: Groups) -> WaitingJob {
  subject = "job {job.id}"
  if job.machines < 1 { fail invalid(subject, "has to ask for at least 1 machine") }

  WaitingJob {
    label: Label { id: job.id, user: job.user, name: job.name },
    request: Request { machines: job.machines, limit: length(job.limit, subject) },
    typical: if job.typical is some(text) { typical_length(text, subject) } else { none },
    groups: groups.containing(job.id),
    after: job.after.map(entry => groups.named_by(entry)),
    not_before: in_range(minutes.rounded_up(job.not_before else Moment.epoch()), subject),
    is_held: job.held,
  }
}

fn maintenance(window: MaintenanceJson, machine_count: MachineCount) -> Maintenance {
  subject = wording.maintenance(window.name)
  if window.end <= window.start { fail invalid(subject, "has to end after it starts") }

  slot = Slot {
    start: in_range(minutes.rounded_down(window.start), subject),
    end: in_range(minutes.rounded_up(window.end), subject),
    machines: machines_on(window.on else "1-{machine_count}", machine_count, subject),
  }

  Maintenance { name: window.name, slot }
}

fn Snapshot.check_ids(self) {
  var seen = Set<Text>()
  for id in @running.map(job => job.label.id) + @waiting.map(job => job.label.id) {
    if seen.has(id) { fail invalid("job {id}", "is listed twice") }
    seen.add(id)
  }
}

fn Snapshot.check_machines(self) {
  claim succeeds == are_apart(@running)

  var busy = BitSet.new()
  for index, job in @running {
    invariant every machine: Int {
      busy.has(machine) == any i in 0..index { @running[i].machines.has(machine) }
    }

    if busy.has_any(job.machines) {
      fail invalid("job {job.label.id}", "is on a machine that another job is using")
    }

    busy.add_all(job.machines)
  }
}

fn machines_on(text: Str, machine_count: MachineCount, subject: Str) -> BitSet {
  machine_list.parse(text, machine_count) catch e {
    fail invalid(subject, "is on {quoted(e.item)}, which isn't a list within 1-{machine_count}")
  }
}

fn length(text: Str, subject: Str) -> Minutes {
  minutes.parse_length(text)
    else fail invalid(subject, "has {quoted(text)} where a length such as 1h30m belongs")
}

// A job that typically ends at once still takes a minute of the forecast.
fn typical_length(text: Str, subject: Str) -> Minutes {
  if time.parse_duration(text) == 0s { 1 } else { length(text, subject) }
}

// This keeps a message short enough for all of it to be shown above the chart.
fn quoted(text: Str) -> Text { "\"{unicode.truncate(text, 24)}\"" }

fn in_range(minute: Minute?, subject: Str) -> Minute {
  minute else fail invalid(subject, "has a time before 1970")
}

fn invalid(subject: Str, problem: Str) -> Invalid { Invalid { message: "{subject} {problem}" } }
