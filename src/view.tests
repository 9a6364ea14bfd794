import ./clusters { Generated, closes, cluster, runs, waits, without_typical_times }
import ./minutes { Minutes }
import ./screens {
  ColumnsFrom60, Rows, app_for, aurora, down, line_from, news_of, render, screen_after, words_of,
}
import ./snapshot { Snapshot }
import ./viewport { Viewport }

test "each job has one start by limits and another by typical run times" {
  screen = screen_after(app_for(aurora()), each("", "t"), (80, 40))
  expect line_from(screen, "4110") == "4110 amara 28 × 4h 15:00 13:00 4108 is running"
}

test "t switches between the forecasts" {
  expect screen_after(app_for(aurora()), "t").contains("Aurora  by typical run times")
  expect screen_after(app_for(aurora()), "tt").contains("Aurora  by requested limits")
}

test "End selects the last job, and Home the first again" {
  (end, home) = ("\x1b[F", "\x1b[H")
  last = screen_after(app_for(aurora()), end)
  expect last.contains("4122 full-scale  start: never")
  expect last.contains("It asks for more machines than the 32 that exist.")

  first = screen_after(app_for(aurora()), "")
  expect first.contains("4110 turbulence  start: 15:00")
  expect screen_after(app_for(aurora()), end + home) == first
}

test "an empty queue says so" {
  expect screen_after(app_for(cluster(1)), "").contains("No jobs are waiting.")
}

test "a job's name can't send commands to the terminal" {
  expect not screen_after(app_for(cluster(1, [], [waits("\x1b[2J", 1, 5)])), "").contains("\x1b")
}

test "g lists the gaps that a new job could use, and marks the selected one" {
  snapshot = cluster(4, [runs("r", [0], 60)], [waits("wide", 4, 30)])
  screen = screen_after(app_for(snapshot), "g", (120, 24))
  expect line_from(screen, "now") == "now 3 1h" and line_from(screen, "01:30") == "01:30 4 any"
  expect screen.contains("up to 3 machines for up to 1h would start now")
    and screen.contains("▒gap▒")
  expect screen_after(app_for(snapshot), "g{down}", (120, 24))
    .contains("any length of time would start by 01:30")
  expect screen_after(app_for(snapshot), "gg").contains("By limits")
}

test "selecting a job shows how much earlier it could start, by each forecast" {
  expect line_from(screen_after(app_for(aurora()), down), "5h")
    == "5h → now, 18h earlier 4 → now, 18h earlier"
  expect line_from(screen_after(app_for(aurora()), "{down}t"), "4h")
    == "4h → now, 7h earlier no earlier by that alone"
}

test "a smaller request can be tried on the chart, and undone" {
  screen = screen_after(app_for(aurora()), "{down}s")
  expect screen.contains("Trying 8 × 5h. Start: now, 18h earlier.") and screen.contains("▓try▓")
  expect screen_after(app_for(aurora()), "{down}su") == screen_after(app_for(aurora()), down)
  expect not screen_after(app_for(aurora()), "{down}s{down}").contains("Trying")
}

test "both kinds of cut can be combined, and a limit below the typical time is pointed out" {
  snapshot =
    cluster(4, [runs("r", [0, 1], 60)], [waits("wide", 4, 30), waits("mine", 4, 100, typical: 70)])
  expect screen_after(app_for(snapshot), "{down}f")
    .contains("Trying 2 × 1h40m. Start: 01:30, no earlier.")
  expect screen_after(app_for(snapshot), "{down}f").contains("1h (risky) → now, 1h30m earlier")
  expect screen_after(app_for(snapshot), "{down}fs", (120, 24))
    .contains("Trying 2 × 1h. Start: now, 1h30m earlier. That's less time than it typically needs.")
}

test "/ finds a job, and n the next one" {
  expect screen_after(app_for(aurora()), "/JONAS\r").contains("4111 genome-align")
  expect screen_after(app_for(aurora()), "/jonas\rn").contains("4120 variant-call")
  expect screen_after(app_for(aurora()), "/jonas\rnn").contains("4111 genome-align")
  expect screen_after(app_for(aurora()), "/sheet\r{down}").contains("4117 docking")
  expect screen_after(app_for(aurora()), "/quark\r").contains("No waiting job matches.")
  expect screen_after(app_for(aurora()), "/quark\r\x1b") == screen_after(app_for(aurora()), "")
}

const keys = [
  down,
  "\x1b[A",
  "\x1b[F",
  "\x1b[C",
  "\x1b[D",
  "+",
  "-",
  "0",
  "t",
  "g",
  "s",
  "f",
  "u",
  "/w\r",
  "n",
]

type Happening = key(u8) | wait(u8) | new_snapshot(Generated) | empty_queue

test "whatever happens, the selection is a job and a trial starts no later than it" (
  first: Generated,
  happenings: List<Happening>,
) {
  var app = app_for(first.snapshot()), session = ui.Session.new((80, 24))
  for happening in happenings.first_items(30) {
    match happening {
      :key(choice) => session.send_keys(keys[choice % keys.size])
      :wait(length) => app.set_time(minutes.moment(app.calendar.now + length % 8))
      :new_snapshot(next) => app.receive(news_of(next.snapshot()))
      :empty_queue => app.receive(news_of(cluster(3)))
    }

    _ = render(edit session, edit app)
    expect app.selected < max(app.snapshot().waiting.size, 1)
    if app.trial is some(trial) and app.forecast().waiting[app.selected] is some(own) {
      expect trial.slot is some(slot) and app.calendar.now <= slot.start <= own.start
    }
  }
}

test "an offer on the screen follows the clock, and a snapshot that takes it up starts the job then" {
  running = [runs("r1", [0], 60), runs("r2", [1], 20)]
  snapshot = cluster(4, running, [waits("wide", 4, 100), waits("mine", 3, 50)])
  var app = app_for(snapshot)
  (now, offer, limit, start) = each(
    (0, "40m → 00:20, 2h20m earlier", 40, "00:20"),
    (19, "40m → 00:20, 2h20m earlier", 40, "00:20"),
    (20, "40m → now, 2h20m earlier", 40, "now"),
    (21, "39m → now, 2h19m earlier", 39, "now"),
    (59, "1m → now, 1h41m earlier", 1, "now"),
  )
  app.set_time(minutes.moment(now))
  expect screen_after(app, down).contains(offer)
  expect screen_after(app, "{down}s").contains("Trying 3 × {limit}m. Start: {start},")

  next = Snapshot {
    ..snapshot,
    taken: minutes.moment(now),
    start: now,
    running: running.filter(job => job.limit > now),
    waiting: [waits("wide", 4, 100), waits("mine", 3, limit)],
  }

  app.receive(news_of(next))
  expect screen_after(app, down).contains("mine  start: {start}")
}

test "a snapshot that's dated in the future is pointed out" {
  var app = app_for(aurora())
  app.set_time(aurora().taken - 5m)
  expect not screen_after(app, "").contains("ahead of")
  app.set_time(aurora().taken - 1h)
  expect screen_after(app, "").contains("This snapshot is dated 1h ahead of this computer's clock.")
}

test "a wide screen has room for the jobs' names" {
  expect line_from(screen_after(app_for(aurora()), "", (110, 40)), "4110")
    == "4110 amara turbulence 28 × 4h 15:00 13:00 4108 is running"
}

// Returns the screen by limits, without the parts that say they're about typical run times.
fn screen_by_limits(take snapshot: Snapshot, typed: Str) -> List<Text> {
  var app = app_for(snapshot)
  app.viewport = Viewport { zoom: 0 }  // Left to itself, the chart makes room for both forecasts.
  var lines: List<Text> = screen_after(app, typed, (160, 50)).lines().map(line => copy line)
  if lines.find_where(line => line.contains("Typical")) is some(heading) {
    left = lines[heading].cut_text("Typical").0.char_count()
    for edit line in lines[heading..=heading + app.snapshot().waiting.size] {
      chars = line.char_list()
      line = (chars[..left] + chars[left + 12..]).map(char => "{char}").join("")
    }
  }

  lines.map(line => {
    words_of(
      line.cut_text("  (").0
        .replace("(risky)", "")
        .replace("That's less time than it typically needs.", "")
    )
  })
}

test "typical run times change nothing that the screen shows as coming from limits" (
  generated: Generated,
  choice: u8,
) {
  snapshot = generated.snapshot()
  selecting = down.repeat(choice % snapshot.waiting.size)
  for typed in [selecting, "{selecting}sf", "tt{selecting}", "g{down}"] {
    expect screen_by_limits(snapshot, typed)
      == screen_by_limits(without_typical_times(snapshot), typed)
  }
}

test "the selected job's start and reason are those of the forecast that's chosen" {
  snapshot =
    cluster(1, [runs("r", [0], 60, typical: 20)], [waits("w", 1, 30)], [closes("fan", [0], 70, 80)])
  by_limits = screen_after(app_for(snapshot), "")
  expect line_from(by_limits, "w 1") == "w 1 × 30m 01:20 00:20 maintenance"
  expect line_from(by_limits, "w start") == "w start: 01:20, in 1h20m (no typical run time)"
  expect line_from(by_limits, "It") == "It can't fit in before maintenance (fan)."

  by_typical = screen_after(app_for(snapshot), "t")
  expect line_from(by_typical, "w 1") == "w 1 × 30m 01:20 00:20 r is running"
  expect line_from(by_typical, "w start") == "w start: 00:20, in 20m (no typical run time)"
  expect line_from(by_typical, "It") == "It waits for running job r to end."
}

test "if the offers don't all fit, the smallest cuts and the earliest start are shown" {
  running = List.filled_by(5, machine => runs("r{machine}", [Size(machine)], 10 * (machine + 1)))
  screen = screen_after(app_for(cluster(5, running, [waits("mine", 5, 60)])), "", (80, 30))
  expect screen.lines()
      .filter(line => line.contains(" → "))
      .map(line => line.cut_text(" → ").0.words().last())
    == ["4", "3", "1"]
}

test "an offer is risky only if it's less than the typical time" {
  typical: Minutes = each(60, 61)
  snapshot = cluster(1, [], [waits("mine", 1, 100, typical)], [closes("", [0], 60, 90)])
  screen = screen_after(app_for(snapshot), "")
  expect screen.contains(if typical == 61 { "1h (risky) → now" } else { "1h → now" })
    and screen.contains("(risky)") == (typical == 61)
}

test "an offer that's days away is marked as risky on a screen of the usual width" {
  day = 24 * 60
  windows = [closes("", [0], 0, 6 * day + 15), closes("", [0], 7 * day - 60, 9 * day + 720)]
  snapshot = cluster(1, [], [waits("mine", 1, 3 * day, typical: 2 * day)], windows)
  expect line_from(screen_after(app_for(snapshot), ""), "22h45m") is some(offer)
    and offer.contains("(risky)")
}

type UpToAYear = Int where 1 <= it <= 365 * 24 * 60

test "a time that's less than the job typically needs is never offered or tried without a warning" (
  opens: UpToAYear,
  room: UpToAYear,
  closed: UpToAYear,
  typical: UpToAYear,
  columns: ColumnsFrom60,
) {
  windows = [closes("", [0], 0, opens), closes("", [0], opens + room, opens + room + closed)]
  app = app_for(cluster(1, [], [waits("mine", 1, room + 1, typical)], windows))
  offered = screen_after(app, "", (columns, 24))
  expect line_from(offered, "{wording.length(room)} ") is not none
  expect offered.contains("(risky)") == (room < typical)

  tried = words_of(screen_after(app, "s", (columns, 24)))
  expect tried.contains("less time than it typically needs") == (room < typical)
}

type Freshness = fresh | stale | postdated

test "whatever the warnings say, they and every other part of the screen are in sight" (
  word: Text,
  repeats: u8,
  freshness: Freshness,
  columns: ColumnsFrom60,
  rows: Rows,
) {
  var app = app_for(aurora())
  app.receive(:problem("{word}x".repeat(repeats)))
  if freshness is :stale { app.set_time(aurora().taken + 10m) }
  if freshness is :postdated { app.set_time(aurora().taken - 10m) }

  queue = screen_after(app, "", (columns, rows))
  for part in [
    "Aurora", "Not updated:", "▏now", "4110 amara", "4110 turbulence", "1h (risky)", "↑↓",
  ] {
    expect line_from(queue, part) is not none
  }

  if freshness is :stale {
    expect queue.contains("Out of date: this snapshot is 10m old.")
  }

  if freshness is :postdated { expect queue.contains("This snapshot is dated 10m ahead") }
  expect line_from(screen_after(app, "g{down}", (columns, rows)), "11:30") is not none
}

test "no screen is too small for a warning" (problem: Text, columns: u8, rows: u8) {
  var app = app_for(aurora())
  app.receive(:problem(problem))
  _ = screen_after(app, "", (columns % 40, rows % 20))
}
