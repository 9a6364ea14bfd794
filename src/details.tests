import ./clusters { closes, cluster, runs, waits }
import ./screens { app_for }

test "a wait is explained back to its first cause" {
  queue = [
    waits("a", 2, 10),
    waits("b", 2, 10),
    waits("c", 2, 10),
    waits("d", 1, 5),
    waits("e", 1, 99),
    waits("f", 3, 1),
  ]
  var app = app_for(cluster(2, [runs("r", [0], 60)], queue, [closes("power", [0, 1], 100, 120)]))
  var said = List<(Text, Text)>()
  for position in 0..queue.size {
    app.select(position)
    said.push((short_reason(app, position), explanation(app)))
  }

  expect said == [
    ("r is running", "It waits for running job r to end."),
    ("behind a", "It is behind a, which waits for running job r to end."),
    ("behind b", "It is behind b, in a chain led by a, which waits for running job r to end."),
    ("fits a gap", "It can start at once. It passes 3 jobs and delays none."),
    ("maintenance", "It can't fit in before maintenance (power)."),
    ("too many machines", "It asks for more machines than the 2 that exist."),
  ]
}

test "maintenance may have begun already" {
  app = app_for(cluster(1, [], [waits("a", 1, 10)], [closes("", [0], 0, 20)]))
  expect explanation(app) == "It waits for maintenance to end."
}
