import ./clusters { cluster, runs, waits }
import ./screens { app_for, aurora, down, line_from, screen_after }

test "each job has one start by limits and another by typical run times" {
  screen = screen_after(app_for(aurora()), each("", "t"), (80, 40))
  expect line_from(screen, "4110") == "4110 amara 28 × 4h 15:00 13:00 4108 is running"
}

test "t switches between the forecasts" {
  expect screen_after(app_for(aurora()), "t").contains("Aurora  by typical run times")
  expect screen_after(app_for(aurora()), "tt").contains("Aurora  by requested limits")
}

test "an empty queue says so" {
  expect screen_after(app_for(cluster(1)), "").contains("No jobs are waiting.")
}

test "a job's name can't send commands to the terminal" {
  expect not screen_after(app_for(cluster(1, [], [waits("\x1b[2J", 1, 5)])), "").contains("\x1b")
}

test "g lists the gaps that a new job could use, and marks the selected one" {
  snapshot = cluster(4, [runs("r", [0], 60)], [waits("wide", 4, 30)])
  screen = screen_after(app_for(snapshot), "g", (120, 24))
  expect line_from(screen, "now") == "now 3 1h" and line_from(screen, "01:30") == "01:30 4 any"
  expect screen.contains("up to 3 machines for up to 1h would start now")
    and screen.contains("▒gap▒")
  expect screen_after(app_for(snapshot), "g{down}", (120, 24))
    .contains("any length of time would start by 01:30")
  expect screen_after(app_for(snapshot), "gg").contains("By limits")
}
