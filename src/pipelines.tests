import ./files { File, Waiting }
import ./main { Printed, print_for }
import ./snapshot { Invalid, Snapshot }

// A job's id, and its `after`.
type Listed = (Text, List<Text>)

fn read_queue(listed: [Listed]) -> Snapshot {
  File { machines: 1, waiting: listed.map(((id, after)) => Waiting { id, after }) }.snapshot()
}

fn order_of(listed: [Listed]) -> List<Text> { read_queue(listed).waiting.map(job => job.label.id) }

fn circle_through(id: Str) -> Text { "job {id} is in a circle, and would have to follow itself" }

fn problem_with(listed: [Listed]) -> Text {
  _ = read_queue(listed) catch e { return e.message }
  "no problem"
}

test "a job goes behind those that it follows, and no further" {
  expect order_of([("c", ["b"]), ("a", []), ("b", []), ("d", [])]) == ["a", "b", "c", "d"]
  expect order_of([("c", ["gone"]), ("a", []), ("b", []), ("d", [])]) == ["c", "a", "b", "d"]
  expect order_of([("sum", ["7_*"]), ("7_2", []), ("70_1", [])]) == ["7_2", "sum", "70_1"]
}

test "a circle is refused, by the id of a job that's in it" {
  expect problem_with([("c", ["b"]), ("a", []), ("b", ["c"]), ("d", [])]) == circle_through("c")
  expect problem_with([("outside", ["a"]), ("a", ["a"])]) == circle_through("a")
  expect problem_with([("sum", ["7_*"]), ("7_2", ["7_*", "7_2"])]) == circle_through("7_2")
}

test "an entry that ends in * stands for all that match but the job that has it" {
  expect order_of([("sum", ["7_*"]), ("7_2", ["7_*"])]) == ["7_2", "sum"]
  expect order_of([("all", ["*", "a*", "*"]), ("b", [])]) == ["b", "all"]
  expect order_of([("7_*", ["7_*"]), ("7_1", [])]) == ["7_1", "7_*"]
}

fn summing_up() -> File {
  File {
    machines: 2,
    waiting: [
      Waiting { id: "7_sum", user: "bo", after: ["7_*"] },
      Waiting { id: "7_1", user: "bo" },
      Waiting { id: "7_2", user: "bo", limit: "2h" },
      Waiting { id: "a", user: "ann" },
    ],
  }
}

test "a job that's after its own array follows the rest of it" {
  expected = """
    7_1 | 1 × 1h | now | now | machines are free
    7_2 | 1 × 2h | now | now | machines are free
    7_sum | 1 × 1h | 11:00 | 11:00 | after 7_2
    """
  expect print_for("bo", summing_up()) == Printed { output: expected + "\n" }
}

test "such a job takes nobody's forecast away, even if it's held" {
  var file = summing_up()
  file.waiting[0].held = each(false, true)
  expect print_for("ann", file) == Printed { output: "a | 1 × 1h | 10:00 | 10:00 | behind 7_1\n" }
}

test "a job that names its own id, or two that are each after their array, are still a circle" {
  (index, entry) = each((0, "7_sum"), (1, "7_*"))
  var file = summing_up()
  file.waiting[index].after.push(entry)
  printed = print_for("ann", file)
  expect printed.code == 1 and printed.output.is_empty()
  expect printed.errors.count("\n") == 1 and printed.errors.contains("is in a circle")
}

// These begin with each other, and some look like entries or have characters of several bytes.
const ids: List<Text> = ["7_1", "7_10", "70_1", "7_", "7_*", "é_1", "a"]
const entries: List<Text> = ids + ["7_1*", "70*", "é*", "7*1", "a*", "gone", "gone_*", ""]

fn plainly_follows(job: Listed, other: Listed) -> Bool {
  job.1.any(entry => {
    prefix = entry.strip_suffix("*") else return entry == other.0
    other.0.starts_with(prefix) and other.0 != job.0
  })
}

fn is_in_circle(listed: [Listed], job: Listed) -> Bool {
  var reached: List<Listed> = [job]
  for _ in listed {
    reached = listed.filter(other => reached.any(from => plainly_follows(from, other)))
    if reached.has(job) { return true }
  }

  false
}

test "the queue's order, and its circles, are those that the plain rule gives" (
  drawn: [(u8, u8?, u8?); 5],
) {
  var listed = List<Listed>()
  for (choice, first, second) in drawn {
    id = ids[choice % ids.size]
    after = [first, second].filter_map(entry => entries.get((try entry) % 32))
    if not listed.any(job => job.0 == id) { listed.push((id, after)) }
  }

  var left = copy listed, order = List<Text>()
  while left.find_where(job => not left.any(other => plainly_follows(job, other))) is some(index) {
    order.push(left.remove(index).0)
  }

  if left.is_empty() {
    expect order_of(listed) == order
  } else {
    expect listed.any(
      job => is_in_circle(listed, job) and problem_with(listed) == circle_through(job.0)
    )
  }
}
