// Which jobs follow which, and the order that this puts the queue in.
import ./snapshot { WaitingJob }

// The jobs that an entry of `after` stands for. Jobs are linked only through their groups, since
// two arrays of 5,000 would otherwise need 25 million links.
pub type Group = Size

// `starred` has the group of each entry that ends in *, and `prefix_sizes` its size without the *.
pub type Groups { by_entry: Map<Text, Group>, starred: Set<Group>, prefix_sizes: Set<Size> }

pub fn Groups.of(entries: [Text]) -> Groups {
  var groups = Groups { by_entry: Map(), starred: Set(), prefix_sizes: Set() }
  for entry in entries {
    if groups.by_entry.has(entry) { continue }
    groups.by_entry[entry] = groups.by_entry.size
    prefix = entry.strip_suffix("*") else continue
    groups.starred.add(groups.named_by(entry))
    groups.prefix_sizes.add(prefix.size)
  }

  groups
}

pub fn Groups.named_by(self, entry: Str) -> Group {
  @by_entry.get(entry) else panic("every entry has a group")
}

pub fn Groups.containing(self, id: Str) -> List<Group> {
  var groups = List<Group>()
  if @by_entry.get(id) is some(group) { groups.push(group) }
  for size in @prefix_sizes {
    if id.slice(0, size) is some(prefix) and @by_entry.get("{prefix}*") is some(group) {
      groups.push_unique(group)
    }
  }

  groups
}

// An entry that ends in * never stands for the job that has it, though that job stays in the group
// for others to follow.
fn Groups.leaves_out(self, group: Group, follower: WaitingJob) -> Bool {
  @starred.has(group) and follower.groups.has(group)
}

// This job follows itself, directly or through others.
pub data Circle { id: Text }

// Takes, again and again, the first listed job that follows none that's still to be taken.
pub fn in_queue_order(listed: [WaitingJob], groups: Groups) -> List<WaitingJob> {
  var members_left = Map<Group, Int>()
  for job in listed {
    for group in job.groups { members_left.increment(group) }
  }

  // A follower is done with a group once that has no members left, or just the follower.
  var followers = Map<(Group, Int), List<Size>>(), groups_left = List.filled(listed.size, 0)
  var takeable = Heap<Size>()
  for index, job in listed {
    for group in job.after {
      done_at = Int(groups.leaves_out(group, job))
      if (members_left.get(group) else 0) == done_at { continue }
      followers.get_or_insert((group, done_at), []).push(index)
      groups_left[index] += 1
    }

    if groups_left[index] == 0 { takeable.push(index, is_earlier) }
  }

  var queue = List<WaitingJob>()
  while takeable.pop(is_earlier) is some(index) {
    queue.push(listed[index])
    for group in listed[index].groups {
      edit left = members_left.get(group) else panic("each group's members were counted")
      left -= 1
      for follower in followers.get((group, left)) else [] {
        groups_left[follower] -= 1
        if groups_left[follower] == 0 { takeable.push(follower, is_earlier) }
      }
    }
  }

  if queue.size < listed.size {
    fail find_circle(listed, groups, groups_left.map(left => left > 0))
  }

  queue
}

fn is_earlier(first: Size, second: Size) -> Bool { first < second }

// A job that's stuck may only be waiting for a circle. But each follows another that's stuck, so
// going from one to the next ends up in one.
fn find_circle(listed: [WaitingJob], groups: Groups, is_stuck: [Bool]) -> Circle {
  var stuck_members = Map<Group, List<Size>>()
  for index, job in listed {
    if not is_stuck[index] { continue }
    for group in job.groups { stuck_members.get_or_insert(group, []).push(index) }
  }

  var index = is_stuck.find(true) else panic("a job is stuck")
  var seen = Set<Size>()
  while not seen.has(index) {
    seen.add(index)
    followed = listed[index].after.filter_map(group => {
      members = try stuck_members.get(group)
      members.last_where(member => member != index or not groups.leaves_out(group, listed[index]))
    })

    index = followed.first() else panic("a stuck job follows another")
  }

  Circle { id: listed[index].label.id }
}
