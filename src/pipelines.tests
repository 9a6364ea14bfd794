import ./files { File, Waiting }
import ./snapshot { Invalid, Snapshot }

// A job's id, and its `after`.
type Listed = (Text, List<Text>)

fn read_queue(listed: [Listed]) -> Snapshot {
  File { machines: 1, waiting: listed.map(((id, after)) => Waiting { id, after }) }.snapshot()
}

fn order_of(listed: [Listed]) -> List<Text> { read_queue(listed).waiting.map(job => job.label.id) }

fn circle_through(id: Str) -> Text { "job {id} is in a circle, and would have to follow itself" }

fn problem_with(listed: [Listed]) -> Text {
  _ = read_queue(listed) catch e { return e.message }
  "no problem"
}

test "a job goes behind those that it follows, and no further" {
  expect order_of([("c", ["b"]), ("a", []), ("b", []), ("d", [])]) == ["a", "b", "c", "d"]
  expect order_of([("c", ["gone"]), ("a", []), ("b", []), ("d", [])]) == ["c", "a", "b", "d"]
  expect order_of([("sum", ["7_*"]), ("7_2", []), ("70_1", [])]) == ["7_2", "sum", "70_1"]
}

test "a circle is refused, by the id of a job that's in it" {
  expect problem_with([("c", ["b"]), ("a", []), ("b", ["c"]), ("d", [])]) == circle_through("c")
  expect problem_with([("outside", ["a"]), ("a", ["a"])]) == circle_through("a")
  expect problem_with([("sum", ["7_*"]), ("7_2", ["7_*", "7_2"])]) == circle_through("7_2")
}

test "an entry that ends in * stands for all that match but the job that has it" {
  expect order_of([("sum", ["7_*"]), ("7_2", ["7_*"])]) == ["7_2", "sum"]
  expect order_of([("all", ["*", "a*", "*"]), ("b", [])]) == ["b", "all"]
  expect order_of([("7_*", ["7_*"]), ("7_1", [])]) == ["7_1", "7_*"]
}

// These begin with each other, and some look like entries or have characters of several bytes.
const ids: List<Text> = ["7_1", "7_10", "70_1", "7_", "7_*", "é_1", "a"]
const entries: List<Text> = ids + ["7_1*", "70*", "é*", "7*1", "a*", "gone", "gone_*", ""]

fn plainly_follows(job: Listed, other: Listed) -> Bool {
  job.1.any(entry => {
    prefix = entry.strip_suffix("*") else return entry == other.0
    other.0.starts_with(prefix) and other.0 != job.0
  })
}

fn is_in_circle(listed: [Listed], job: Listed) -> Bool {
  var reached: List<Listed> = [job]
  for _ in listed {
    reached = listed.filter(other => reached.any(from => plainly_follows(from, other)))
    if reached.has(job) { return true }
  }

  false
}

test "the queue's order, and its circles, are those that the plain rule gives" (
  drawn: [(u8, u8?, u8?); 5],
) {
  var listed = List<Listed>()
  for (choice, first, second) in drawn {
    id = ids[choice % ids.size]
    after = [first, second].filter_map(entry => entries.get((try entry) % 32))
    if not listed.any(job => job.0 == id) { listed.push((id, after)) }
  }

  var left = copy listed, order = List<Text>()
  while left.find_where(job => not left.any(other => plainly_follows(job, other))) is some(index) {
    order.push(left.remove(index).0)
  }

  if left.is_empty() {
    expect order_of(listed) == order
  } else {
    expect listed.any(
      job => is_in_circle(listed, job) and problem_with(listed) == circle_through(job.0)
    )
  }
}
