import ./clusters { Early, Generated, Length, Width, closes, cluster, runs, waits }
import ./files { File, Running, Waiting, friday }
import ./screens { Columns, app_for, aurora, screen_after }
import ./snapshot { Snapshot }

// Four machines for two hours, which fit 25 columns at five minutes each.
fn small() -> Snapshot {
  queue = [waits("a", 1, 20), waits("wide", 4, 30, typical: 15)]
  cluster(4, [runs("r", [0, 1], 60)], queue, [closes("fan", [3], 90, 120)])
}

fn chart_rows(take app: App, keys: Str = "") -> List<Text> {
  screen_after(app, keys, (27, 24)).lines()[1..6].map(line => line.trim_end())
}

test "the chart shows jobs, maintenance and free machines where they are" {
  expect chart_rows(app_for(small())) == [
    "  ▏now        ▏01:00",
    "1 ▏r          ▏wide ·······",
    "2 ▏           ▏     ·······",
    "3 ············▏     ·······",
    "4 ▒a▒▒········▏     /fan//·",
  ]
}

test "a machine that's in use is drawn with its job until that ends, except during maintenance" (
  generated: Generated,
  basis: Basis,
) {
  snapshot = generated.snapshot()
  app = app_for(snapshot, basis)
  time = TimeAxis { left: snapshot.start, scale: 1, columns: 12 }
  picture = picture_of(app, time, MachineAxis.new(snapshot.machine_count, snapshot.machine_count))
  for index, job in snapshot.running {
    for machine in job.machines.list() {
      for minute in snapshot.start..max(app.forecast().running[index].end, snapshot.start + 1) {
        windows = snapshot.maintenance.filter(window => {
          window.slot.start <= minute < window.slot.end and window.slot.machines.has(machine)
        })

        drawn = picture.block_at(machine, minute - snapshot.start)
        expect drawn.map(block => picture.blocks[block].label)
          == (windows.first()?.name else job.label.id)
      }
    }
  }
}

// Returns what a row of eight machines shows in each of the first three minutes.
fn one_row(on: [Size], closed: [Size]) -> List<Text?> {
  app = app_for(cluster(8, [runs("r", on, 2)], [], [closes("m", closed, 0, 1)]))
  picture = picture_of(app, TimeAxis { left: 0, scale: 1, columns: 3 }, MachineAxis.new(8, 1))
  List.filled_by(3, column => picture.block_at(0, column).map(block => picture.blocks[block].label))
}

test "a cell doesn't count a machine as a job's during its maintenance" {
  expect one_row(on: [0, 1, 2], closed: [0, 1, 2]) == [none, none, none]
  expect one_row(on: [0, 1, 2, 3, 4], closed: [0, 1, 2]) == ["m", "r", none]
  expect one_row(on: [0, 1, 2, 3, 4], closed: [0, 1]) == ["r", "r", none]
}

test "a machine is counted once, however many maintenance windows it's in" {
  windows = [closes("a", [0, 1], 0, 3), closes("b", [0, 1, 2], 1, 3), closes("c", [0, 3], 2, 4)]
  app = app_for(cluster(8, [], [], windows))
  picture = picture_of(app, TimeAxis { left: 0, scale: 1, columns: 4 }, MachineAxis.new(8, 1))
  drawn = List.filled_by(4, column => picture.block_at(0, column))
  expect drawn.map(cell => cell.map(block => picture.blocks[block].label))
    == [none, none, "b", none]
}

// The selection is drawn however small it is, so this moves it off the queue.
fn with_no_selection(snapshot: Snapshot, basis: Basis) -> App {
  var app = app_for(snapshot, basis)
  app.select(snapshot.waiting.size)
  app
}

fn Picture.is_closed(self, row: Size, column: Size) -> Bool {
  @block_at(row, column) is some(block) and @blocks[block].look == maintenance_look
}

// Counts the machines from `first` until `end` that any of these slots has at this minute.
fn machines_in(slots: [Slot], minute: Int, first: Size, end: Size) -> Int {
  current = slots.filter(slot => slot.start <= minute < slot.end)
  Set.of(current.flat_map(slot => slot.machines.list())).count(machine => first <= machine < end)
}

test "a cell is free unless half is busy, then closed unless more have jobs, and else the largest job's" (
  generated: Generated,
  basis: Basis,
  rows: Width,
) {
  snapshot = generated.snapshot()
  app = with_no_selection(snapshot, basis)
  var jobs = Map<Text, List<Slot>>()
  for index, stay in app.forecast().running { jobs[snapshot.running[index].label.id] = stay.slots }
  for index, place in app.forecast().waiting {
    if place is some(slot) { jobs[snapshot.waiting[index].label.id] = [slot] }
  }

  axis = MachineAxis.new(snapshot.machine_count, rows)
  picture = picture_of(app, TimeAxis { left: 0, scale: 1, columns: 45 }, axis)
  for minute in 0..45 {
    for row in 0..axis.rows {
      (first, end) = axis.machines(row)
      closed = machines_in(snapshot.maintenance.map(window => window.slot), minute, first, end)
      shares = jobs.map((_, slots) => machines_in(slots, minute, first, end))
      drawn = picture.block_at(row, minute)
      expect (drawn is none) == ((closed + shares.sum()) * 2 < end - first)
      block = drawn else continue
      expect picture.is_closed(row, minute) == (closed >= shares.sum())
      if closed < shares.sum() {
        slots = jobs.get(picture.blocks[block].label) else panic("that isn't a job")
        expect machines_in(slots, minute, first, end) == shares.max()
      }
    }
  }
}

test "how a closure is divided among windows never changes which cells show maintenance" (
  generated: Generated,
  basis: Basis,
  rows: Width,
  scale: Width,
  shares: Width,
  cut: Early,
  overlap: Early,
) {
  whole = generated.snapshot()
  var divided = Snapshot { ..whole, maintenance: [] }
  for window in whole.maintenance {
    Slot { start, end, machines } = window.slot
    for share in 0..shares {
      on = machines.list().filter(machine => machine % shares == share)
      middle = start + (cut + share) % (end - start)
      divided.maintenance.push(closes("rest {share}", on, middle, end))
      divided.maintenance.push(closes("first {share}", on, start, min(middle + overlap % 3, end)))
    }
  }

  time = TimeAxis { left: whole.start, scale, columns: 45 }
  axis = MachineAxis.new(whole.machine_count, rows)
  before = picture_of(with_no_selection(whole, basis), time, axis)
  after = picture_of(with_no_selection(divided, basis), time, axis)
  for row in 0..axis.rows {
    for column in 0..time.columns {
      expect after.is_closed(row, column) == before.is_closed(row, column)
    }
  }
}

test "the chart moves with the clock" {
  var app = app_for(small())
  app.set_time(Moment.epoch() + 5m)
  expect chart_rows(app)[1] == "1 ▏r         ▏wide ········"
}

test "the chart can be zoomed, moved and reset, but not moved to before the snapshot" {
  usual = chart_rows(app_for(small()))
  expect chart_rows(app_for(small()), "-")[1] == "1 ▏r    ▏  ················"
  expect chart_rows(app_for(small()), "\x1b[C")[1] == "1 ▏wide ···················"
  expect chart_rows(app_for(small()), each("\x1b[D", "-+", "--\x1b[C0")) == usual
}

test "= zooms in just as + does" {
  zoomed = screen_after(app_for(aurora()), "=")
  expect zoomed == screen_after(app_for(aurora()), "+") and zoomed.contains("cell: 4 × 15m")
  expect screen_after(app_for(aurora()), "").contains("cell: 4 × 20m")
}

test "the selected job can be seen, however small it is and however late it starts" {
  snapshot = cluster(
    5000,
    [],
    [waits("tiny", 1, 1)],
    [closes("", List.filled_by(5000, i => Size(i)), 0, 9000)],
  )
  expect screen_after(app_for(snapshot), "").lines()[2].contains("▒")
}

test "no screen is too small" (columns: u8, rows: u8) {
  _ = screen_after(app_for(aurora()), "", (columns % 40, rows % 20))
}

test "the times above the chart aren't cut short when it's moved a week ahead" {
  ruler = screen_after(app_for(aurora()), "-" + "\x1b[C".repeat(28)).lines()[1]
  expect ruler.trim().starts_with("▏Jan 15 12:00")
}

type Days = Int where -200 <= it <= 200

test "each time above the chart is whole, and is one that its column stands for" (
  zoom: u8,
  days: Days,
  columns: Columns,
) {
  var app = app_for(aurora())
  app.set_time(aurora().taken + 24h * 200)
  viewport = Viewport { zoom: 0, offset: days * 24 * 60 }.zoomed(zoom % 13)
  app.viewport = viewport
  margin = 3
  time = viewport.axis(app.calendar.now, columns - margin)
  labels = screen_after(app, "", (columns, 24)).lines()[2].split_text("▏").list()
  var column = labels[0].size - margin
  for label in labels[1..] {
    var times: List<Text> = if days == 0 and column == 0 { ["now"] } else { [] }
    middle = time.left + column * time.scale
    for minute in (middle - time.scale).round_up(15)..middle + time.scale by 15 {
      if time.column(minute) == column { times.push(app.calendar.time(minute)) }
    }

    expect times.has(label.trim_end())
    column += label.size + 1
  }

  if columns >= 80 { expect labels.size > 1 }
}

fn machines_where(is_chosen: fn(Size) -> Bool) -> List<Size> {
  List.filled_by(1000, machine => Size(machine)).filter(machine => is_chosen(machine))
}

// Returns the cells of a thousand machines, in eight rows of 125, at ten minutes a column.
fn eight_rows(snapshot: Snapshot) -> List<Text> {
  lines = screen_after(app_for(snapshot), "").lines().map(line => Text(line))
  expect lines[10].trim_end().ends_with("cell: 125 × 10m")
  lines[2..10].map(line => Text(line[5..]))
}

test "a few machines in repair don't hide the small jobs on all the others" {
  running = machines_where(machine => machine % 125 > 0).map(machine => runs("", [machine], 660))
  repairs =
    machines_where(machine => machine % 125 == 0).map(machine => closes("", [machine], 0, 600))
  expect eight_rows(cluster(1000, running, [], repairs))
    == List.filled(8, "▏" + " ".repeat(65) + "·".repeat(9))
}

test "a closure is drawn the same when each machine has a window of its own" {
  running = [runs("r", machines_where(machine => machine % 125 < 2), 660)]
  closed = machines_where(machine => machine % 125 >= 2)
  windows: List<Maintenance> = if each(false, true) {
    closed.map(machine => closes("fans", [machine], 120, 600))
  } else {
    [closes("fans", closed, 120, 600)]
  }

  row = "·".repeat(12) + "/".repeat(48) + "·".repeat(15)
  expect eight_rows(cluster(1000, running, [], windows))
    == [row.replace("·/////", "·/fans")] + List.filled(7, row)
}

test "a selected job that starts in the chart's last minutes is drawn, and one just after isn't" {
  (limit, is_drawn) = each((1615, true), (1619, true), (1620, false))
  running = Running { id: "r", on: "1", started: friday("08:00"), limit: "{limit}m" }
  snapshot = File { machines: 1, running: [running], waiting: [Waiting { id: "w" }] }.snapshot()
  screen = screen_after(app_for(snapshot), "+")
  expect screen.contains("cell: 1 × 20m")
  expect screen.lines()[2] == "1 ▏r" + if is_drawn { " ".repeat(75) + "▒" } else { "" }
}

type Selection = job | gap | trial

test "a selected job, gap or try is drawn just when it has a minute within the chart's times" (
  generated: Generated,
  selection: Selection,
  position: u8,
  left: Early,
  scale: Length,
  columns: Width,
) {
  var app = app_for(generated.snapshot())
  app.select(position % app.snapshot().waiting.size)
  if selection is :gap { app.toggle_gaps() }
  if selection is :trial { app.try_cut(:time) }
  (place, look) = match selection {
    :job => (app.forecast().waiting[app.selected], selected_look)
    :gap => (app.gap_list?.slot, selected_look)
    :trial => (app.trial?.slot, trial_look)
  }

  axis = MachineAxis.new(app.snapshot().machine_count, 1)
  picture = picture_of(app, TimeAxis { left, scale, columns }, axis)
  drawn = List.filled_by(columns, column => picture.block_at(0, column))
  expect drawn.any(cell => cell is some(block) and picture.blocks[block].look == look)
    == (place is some(slot) and slot.start < left + scale * columns and left < slot.end)
}
