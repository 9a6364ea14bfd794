// What the screen says when a start depends on a running job that may not end on time.
import ./screens { app_for, down, line_from, on_friday, screen_after }

// r has been running for 8 hours.
const stuck = `
  "machines": 4,
  "running": [{"id": "r", "on": "1-4", "started": "2027-01-08T01:00:00Z", "limit": "LIMIT"}],
  "waiting": [{"id": "w", "machines": 4, "limit": "1h"}, {"id": "x", "machines": 4, "limit": "1h"}]
  `

fn screen_with_limit(limit: Str, keys: Str) -> Text {
  screen_after(app_for(on_friday(stuck.replace("LIMIT", limit))), keys)
}

test "a job that's past its limit is overdue, and the starts behind it may slip" {
  (limit, past) = each(("2h", "6h"), ("7h59m", "1m"))
  screen = screen_with_limit(limit, each("", "t") + each("", down))
  expect screen.contains("1 running (1 overdue), 2 waiting")
  expect line_from(screen, "w 4") == "w 4 × 1h 09:01 09:01 r is overdue"
  expect line_from(screen, "x 4") == "x 4 × 1h 10:01 10:01 behind w"
  expect screen.contains("The start may slip: r is {past} past its limit.")
}

test "a job whose limit runs out at the first minute isn't overdue" {
  screen = screen_with_limit("8h", each("", "t") + each("", down))
  expect screen.contains("1 running, 2 waiting")
  expect line_from(screen, "w 4") == "w 4 × 1h 09:01 09:01 r is running"
  expect line_from(screen, "x 4") == "x 4 × 1h 10:01 10:01 behind w"
  expect not screen.contains("overdue") and not screen.contains("slip")
}
