import ./clusters { cluster, waits }
import ./screens { app_for, news_of }

fn with_queue(ids: [Str]) -> Snapshot { cluster(1, [], ids.map(id => waits(id, 1, 10))) }

test "the selection follows its job, and stays in the queue if the job leaves" {
  var app = app_for(with_queue(["a", "b", "c"]))
  app.select(1)
  app.receive(news_of(with_queue(["x", "y", "z", "b"])))
  expect app.selected == 3
  app.receive(news_of(with_queue(["x", "y"])))
  expect app.selected == 1
  app.receive(news_of(with_queue([])))
  expect app.selected == 0
}

test "a problem is remembered until there's a good snapshot" {
  var app = app_for(with_queue(["a"]))
  app.receive(:problem("no such file"))
  expect app.problem == "no such file" and app.snapshot().waiting.size == 1
  app.receive(news_of(with_queue([])))
  expect app.problem is none
}

test "a snapshot is out of date after five minutes" {
  var app = app_for(with_queue([]))
  app.set_time(Moment.epoch() + 5m)
  expect not app.is_stale()
  app.set_time(Moment.epoch() + 5m + 1s)
  expect app.is_stale()
}

test "a clock that's behind the cluster's doesn't show a time before the snapshot" {
  var app = app_for(Snapshot { ..with_queue([]), taken: Moment.epoch() + 1h, start: 60 })
  app.set_time(Moment.epoch())
  expect app.calendar.now == 60
}

test "the gaps follow the clock, the basis and the snapshot" {
  var app = app_for(cluster(1, [], [waits("a", 1, 60, typical: 20)]))
  app.toggle_gaps()
  expect app.gap_list?.slot?.start == 60
  app.switch_basis()
  expect app.gap_list?.slot?.start == 20
  app.receive(news_of(with_queue([])))
  expect app.gap_list?.slot?.start == 0
  app.set_time(Moment.epoch() + 3m)
  expect app.gap_list?.slot?.start == 3
}

test "a trial outlasts a new snapshot, unless the job's own request has changed" {
  ahead = waits("ahead", 1, 10)
  var app = app_for(cluster(1, [], [ahead, waits("mine", 1, 10)]))
  app.select(1)
  app.try_cut(:time)
  app.receive(news_of(cluster(1, [], [ahead, waits("urgent", 1, 10), waits("mine", 1, 10)])))
  expect app.request().limit == 5 and app.start() == 20
  app.receive(news_of(cluster(1, [], [ahead, waits("mine", 1, 8)])))
  expect app.trial is none
}

test "a new snapshot that's ahead of the clock moves the time on to its own" {
  var app = app_for(with_queue([]))
  app.receive(news_of(Snapshot { ..with_queue([]), taken: Moment.epoch() + 1h, start: 60 }))
  expect app.calendar.now == 60 and app.snapshot_age() == 0
}
