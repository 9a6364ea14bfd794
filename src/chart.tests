import ./clusters { Generated, Width, closes, cluster, runs, waits }
import ./screens { app_for, aurora, screen_after }
import ./snapshot { Snapshot }

// Four machines for two hours, which fit 25 columns at five minutes each.
fn small() -> Snapshot {
  queue = [waits("a", 1, 20), waits("wide", 4, 30, typical: 15)]
  cluster(4, [runs("r", [0, 1], 60)], queue, [closes("fan", [3], 90, 120)])
}

fn chart_rows(take app: App, keys: Str = "") -> List<Text> {
  screen_after(app, keys, (27, 24)).lines()[1..6].map(line => line.trim_end())
}

test "the chart shows jobs, maintenance and free machines where they are" {
  expect chart_rows(app_for(small())) == [
    "  ▏now        ▏01:00",
    "1 ▏r          ▏wide ·······",
    "2 ▏           ▏     ·······",
    "3 ············▏     ·······",
    "4 ▒a▒▒········▏     /fan//·",
  ]
}

test "a machine that's in use is drawn with its job until that ends, except during maintenance" (
  generated: Generated,
  basis: Basis,
) {
  snapshot = generated.snapshot()
  var app = app_for(snapshot)
  if basis != app.basis { app.switch_basis() }

  time = TimeAxis { left: snapshot.start, scale: 1, columns: 12 }
  picture = picture_of(app, time, MachineAxis.new(snapshot.machine_count, snapshot.machine_count))
  for index, job in snapshot.running {
    for machine in job.machines.list() {
      for minute in snapshot.start..max(app.forecast().running[index].end, snapshot.start + 1) {
        windows = snapshot.maintenance.filter(window => {
          window.slot.start <= minute < window.slot.end and window.slot.machines.has(machine)
        })

        drawn = picture.block_at(machine, minute - snapshot.start)
        expect drawn.map(block => picture.blocks[block].label)
          == (windows.first()?.name else job.label.id)
      }
    }
  }
}

// Returns what a row of eight machines shows in each of the first three minutes.
fn one_row(on: [Size], closed: [Size]) -> List<Text?> {
  app = app_for(cluster(8, [runs("r", on, 2)], [], [closes("m", closed, 0, 1)]))
  picture = picture_of(app, TimeAxis { left: 0, scale: 1, columns: 3 }, MachineAxis.new(8, 1))
  List.filled_by(3, column => picture.block_at(0, column).map(block => picture.blocks[block].label))
}

test "a cell doesn't count a machine as a job's during its maintenance" {
  expect one_row(on: [0, 1, 2], closed: [0, 1, 2]) == [none, none, none]
  expect one_row(on: [0, 1, 2, 3, 4], closed: [0, 1, 2]) == ["m", "r", none]
  expect one_row(on: [0, 1, 2, 3, 4], closed: [0, 1]) == ["r", "r", none]
}

test "a machine is counted once, however many maintenance windows it's in" {
  windows = [closes("a", [0, 1], 0, 3), closes("b", [0, 1, 2], 1, 3), closes("c", [0, 3], 2, 4)]
  app = app_for(cluster(8, [], [], windows))
  picture = picture_of(app, TimeAxis { left: 0, scale: 1, columns: 4 }, MachineAxis.new(8, 1))
  drawn = List.filled_by(4, column => picture.block_at(0, column))
  expect drawn.map(cell => cell.map(block => picture.blocks[block].label))
    == [none, none, "b", none]
}

test "a cell is drawn as free just when less than half of its machines are busy" (
  generated: Generated,
  basis: Basis,
  rows: Width,
) {
  snapshot = generated.snapshot()
  var app = app_for(snapshot)
  if basis != app.basis { app.switch_basis() }

  // The selection is drawn however small it is, so this moves it off the queue.
  app.select(snapshot.waiting.size)
  slots = snapshot.maintenance.map(window => window.slot)
    + app.forecast().running.flat_map(stay => stay.slots)
    + app.forecast().waiting.filter_map(place => place)
  axis = MachineAxis.new(snapshot.machine_count, rows)
  picture = picture_of(app, TimeAxis { left: 0, scale: 1, columns: 45 }, axis)
  for minute in 0..45 {
    busy = Set.of(
      slots.filter(slot => slot.start <= minute < slot.end).flat_map(slot => slot.machines.list())
    )
    for row in 0..axis.rows {
      (first, end) = axis.machines(row)
      expect (picture.block_at(row, minute) is none)
        == (busy.count(machine => first <= machine < end) * 2 < end - first)
    }
  }
}

test "the chart moves with the clock" {
  var app = app_for(small())
  app.set_time(Moment.epoch() + 5m)
  expect chart_rows(app)[1] == "1 ▏r         ▏wide ········"
}

test "the chart can be zoomed, moved and reset, but not moved to before the snapshot" {
  usual = chart_rows(app_for(small()))
  expect chart_rows(app_for(small()), "-")[1] == "1 ▏r    ▏  ················"
  expect chart_rows(app_for(small()), "\x1b[C")[1] == "1 ▏wide ···················"
  expect chart_rows(app_for(small()), each("\x1b[D", "-+", "--\x1b[C0")) == usual
}

test "the selected job can be seen, however small it is and however late it starts" {
  snapshot = cluster(
    5000,
    [],
    [waits("tiny", 1, 1)],
    [closes("", List.filled_by(5000, i => Size(i)), 0, 9000)],
  )
  expect screen_after(app_for(snapshot), "").lines()[2].contains("▒")
}

test "no screen is too small" (columns: u8, rows: u8) {
  _ = screen_after(app_for(aurora()), "", (columns % 40, rows % 20))
}

test "the times above the chart aren't cut short when it's moved a week ahead" {
  ruler = screen_after(app_for(aurora()), "-" + "\x1b[C".repeat(28)).lines()[1]
  expect ruler.trim().starts_with("▏Jan 15 12:00")
}

type Columns = Int where 20 <= it <= 130
type Days = Int where -200 <= it <= 200

test "each time above the chart is whole, and is one that its column stands for" (
  zoom: u8,
  days: Days,
  columns: Columns,
) {
  var app = app_for(aurora())
  app.set_time(aurora().taken + 24h * 200)
  viewport = Viewport { zoom: 0, offset: days * 24 * 60 }.zoomed(zoom % 13)
  app.viewport = viewport
  margin = 3
  time = viewport.axis(app.calendar.now, columns - margin)
  labels = screen_after(app, "", (columns, 24)).lines()[2].split_text("▏").list()
  var column = labels[0].size - margin
  for label in labels[1..] {
    var times: List<Text> = if days == 0 and column == 0 { ["now"] } else { [] }
    middle = time.left + column * time.scale
    for minute in (middle - time.scale).round_up(15)..middle + time.scale by 15 {
      if time.column(minute) == column { times.push(app.calendar.time(minute)) }
    }

    expect times.has(label.trim_end())
    column += label.size + 1
  }

  if columns >= 80 { expect labels.size > 1 }
}

fn machines_where(is_chosen: fn(Size) -> Bool) -> List<Size> {
  List.filled_by(1000, machine => Size(machine)).filter(machine => is_chosen(machine))
}

// Returns the cells of a thousand machines, in eight rows of 125, at ten minutes a column.
fn eight_rows(snapshot: Snapshot) -> List<Text> {
  lines = screen_after(app_for(snapshot), "").lines().map(line => Text(line))
  expect lines[10].trim_end().ends_with("cell: 125 × 10m")
  lines[2..10].map(line => Text(line[5..]))
}

test "a few machines in repair don't hide the small jobs on all the others" {
  running = machines_where(machine => machine % 125 > 0).map(machine => runs("", [machine], 660))
  repairs =
    machines_where(machine => machine % 125 == 0).map(machine => closes("", [machine], 0, 600))
  expect eight_rows(cluster(1000, running, [], repairs))
    == List.filled(8, "▏" + " ".repeat(65) + "·".repeat(9))
}

test "a closure is drawn the same when each machine has a window of its own" {
  running = [runs("r", machines_where(machine => machine % 125 < 2), 660)]
  closed = machines_where(machine => machine % 125 >= 2)
  windows: List<Maintenance> = if each(false, true) {
    closed.map(machine => closes("fans", [machine], 120, 600))
  } else {
    [closes("fans", closed, 120, 600)]
  }

  row = "·".repeat(12) + "/".repeat(48) + "·".repeat(15)
  expect eight_rows(cluster(1000, running, [], windows))
    == [row.replace("·/////", "·/fans")] + List.filled(7, row)
}
