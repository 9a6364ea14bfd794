import ./clusters { cluster, waits }
import ./screens { app_for, aurora, line_from, screen_after }

test "each job has one start by limits and another by typical run times" {
  screen = screen_after(app_for(aurora()), each("", "t"), (80, 40))
  expect line_from(screen, "4110") == "4110 amara 28 × 4h 15:00 13:00 4108 is running"
}

test "t switches between the forecasts" {
  expect screen_after(app_for(aurora()), "t").contains("Aurora  by typical run times")
  expect screen_after(app_for(aurora()), "tt").contains("Aurora  by requested limits")
}

test "an empty queue says so" {
  expect screen_after(app_for(cluster(1)), "").contains("No jobs are waiting.")
}

test "a job's name can't send commands to the terminal" {
  expect not screen_after(app_for(cluster(1, [], [waits("\x1b[2J", 1, 5)])), "").contains("\x1b")
}
