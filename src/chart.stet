// Draws machines, from top to bottom, against time, from left to right.
import bitset { BitSet }
import extra/term_ui as ui
import extra/tui { Frame, Run, Style }
import ./app { App }
import ./booking { Slot }
import ./forecast { Basis }
import ./minutes
import ./snapshot { Maintenance }
import ./styles
import ./viewport { MachineAxis, TimeAxis, Viewport }
import ./wording

const tick_spacing = 11
const pan_columns = 12

// The fills differ as well as the colors, for terminals that have no color.
data Look { fill: Text, style: Style }

const free_look = Look { fill: "·", style: styles.dim }
const maintenance_look = Look { fill: "/", style: Style { color: :red } }
const selected_look = Look { fill: "▒", style: Style { color: :yellow, bold: true } }
const trial_look = Look { fill: "▓", style: styles.bold }

// Jobs take turns among a few shades, so that neighbors can be told apart.
const running_shades: [u8; 3] = [71, 108, 65]

table waiting_shades(basis: Basis) -> [u8; 5] {
  :limits  => [38, 67, 74, 31, 110]
  :typical => [134, 97, 176, 104, 140]
}

fn solid(shades: [u8], index: Size) -> Look {
  Look { fill: " ", style: Style { color: :numbered(shades[index % shades.size]), reverse: true } }
}

data Block { label: Text, look: Look }

// The block that has the most of a cell's machines, and how many that is.
data Largest { block: Size? = none, share: Int = 0 }

fn Largest.consider(edit self, block: Size, count: Int) {
  if count > @share { (@block, @share) = (block, count) }
}

// `closed` and `with_jobs` are numbers of machines.
data Cell {
  closed: Int = 0,
  with_jobs: Int = 0,
  closure: Largest = Largest {},
  job: Largest = Largest {},
  selection: Size? = none,
}

type Picture { time: TimeAxis, machines: MachineAxis, blocks: List<Block>, cells: List<List<Cell>> }

fn Picture.new(time: TimeAxis, machines: MachineAxis) -> Picture {
  cells = List.filled(machines.rows, List.filled(time.columns, Cell {}))
  Picture { time, machines, blocks: [], cells }
}

fn Picture.new_block(edit self, label: Str, look: Look) -> Size {
  @blocks.push(Block { label, look })
  @blocks.size - 1
}

// Marks each cell in these columns that has any of these machines, and says how many it has.
fn Picture.mark(edit self, machines: BitSet, left: Size, right: Size, change: fn(edit Cell, Int)) {
  if left >= right { return }

  for row in 0..@machines.rows {
    (first, end) = @machines.machines(row)
    count = machines.count_in(first, end)
    if count == 0 { continue }

    for edit cell in @cells[row][left..right] { change(edit cell, count) }
  }
}

// Marks each cell that these slots cover, just once. They may overlap, so their machines are
// counted together, which is only done again at a column where one begins or ends.
fn Picture.cover(edit self, slots: [Slot], change: fn(edit Cell, Int)) {
  spans = slots.map(slot => @time.span(slot.start, slot.end))
  if spans is [(left, right)] { return @mark(slots[0].machines, left, right, change) }

  var edges = spans.map(span => span.0) + spans.map(span => span.1)
  edges.sort()
  edges.dedup()
  for next in 1..edges.size {
    var machines = BitSet.new()
    for index, (left, right) in spans {
      if left < edges[next] <= right { machines.add_all(slots[index].machines) }
    }

    @mark(machines, edges[next - 1], edges[next], change)
  }
}

fn Picture.add_job(edit self, slots: [Slot], label: Str, look: Look) {
  block = @new_block(label, look)
  @cover(slots, (edit cell, count) => {
    cell.with_jobs += count
    cell.job.consider(block, count)
  })
}

// Windows that have the same name are drawn as one.
fn Picture.add_maintenance(edit self, windows: [Maintenance]) {
  @cover(windows.map(window => window.slot), (edit cell, count) => { cell.closed = count })
  for name, named in windows.group_by(window => window.name) {
    block = @new_block(name, maintenance_look)
    slots = named.map(window => window.slot)
    @cover(slots, (edit cell, count) => cell.closure.consider(block, count))
  }
}

// A selection covers every row that it has a machine in, and is at least a column wide.
fn Picture.add_selection(edit self, slot: Slot, label: Str, look: Look) {
  block = @new_block(label, look)
  (left, right) = @time.visible_span(slot.start, slot.end)
  @mark(slot.machines, left, right, (edit cell, _) => { cell.selection = block })
}

// Returns none for a cell that's drawn as free.
fn Picture.block_at(self, row: Size, column: Size) -> Size? {
  (first, end) = @machines.machines(row)
  cell = @cells[row][column]
  if cell.selection is not none { return cell.selection }
  if (cell.closed + cell.with_jobs) * 2 < end - first { return none }
  if cell.closed >= cell.with_jobs { cell.closure.block } else { cell.job.block }
}

fn Picture.draw_row(self, edit frame: Frame, row: Size, x: Int, y: Int) {
  var left = 0
  while left < @time.columns {
    index = @block_at(row, left)
    var right = left + 1
    while right < @time.columns and @block_at(row, right) == index { right += 1 }

    block = if index is some(found) { @blocks[found] } else { Block { label: "", look: free_look } }
    frame.put(x + left, y, block.look.fill.repeat(right - left), block.look.style)
    if block.look.style.reverse { frame.put(x + left, y, "▏", block.look.style) }

    is_top = row == 0 or @block_at(row - 1, left) != index
    if is_top and tui.display_width(block.label) < right - left {
      frame.put(x + left + 1, y, block.label, block.look.style)
    }

    left = right
  }
}

fn picture_of(app: App, time: TimeAxis, machines: MachineAxis) -> Picture {
  snapshot = app.snapshot()
  forecast = app.forecast()
  var picture = Picture.new(time, machines)
  picture.add_maintenance(snapshot.maintenance)
  for index, stay in forecast.running {
    picture.add_job(stay.slots, snapshot.running[index].label.id, solid(running_shades, index))
  }

  for index, place in forecast.waiting {
    slot = place else continue
    look = solid(waiting_shades(app.basis), index)
    picture.add_job([slot], snapshot.waiting[index].label.id, look)
  }

  if app.gap_list is some(list) {
    if list.slot is some(slot) { picture.add_selection(slot, "gap", selected_look) }
    return picture
  }

  if forecast.waiting.get(app.selected) is some(some(slot)) {
    picture.add_selection(slot, snapshot.waiting[app.selected].label.id, selected_look)
  }

  if app.trial?.slot is some(slot) { picture.add_selection(slot, "try", trial_look) }

  picture
}

// `margin` is the width of the machines' numbers.
fn draw(edit frame: Frame, app: App, time: TimeAxis, machines: MachineAxis, margin: Size) {
  var first_clear = 0  // A time is left out if the one before it is in its way.
  if time.left == app.calendar.now {
    frame.put(margin, 0, "▏now", styles.bold)
    first_clear = "▏now ".char_count()
  }

  utc_offset = app.calendar.zone.offset_at(minutes.moment(app.calendar.now)).seconds / 60
  for tick in time.ticks(tick_spacing, utc_offset) {
    label = "▏{app.calendar.time(tick)}"
    column = time.column(tick)
    if first_clear <= column and column + label.char_count() <= time.columns {
      frame.put(margin + column, 0, label, Style {})
      first_clear = column + label.char_count()
    }
  }

  picture = picture_of(app, time, machines)
  for row in 0..machines.rows {
    frame.put(0, row + 1, "{machines.machines(row).0 + 1}".pad_start(margin - 1), styles.dim)
    picture.draw_row(edit frame, row, margin, row + 1)
  }
}

fn legend(app: App, time: TimeAxis, machines: MachineAxis) -> List<Run> {
  var runs = List<Run>()
  for (look, meaning) in [
    (solid(running_shades, 0), "running"),
    (solid(waiting_shades(app.basis), 0), "waiting"),
    (selected_look, "selected"),
    (maintenance_look, "maintenance"),
    (free_look, "free"),
  ] {
    runs.push(Run { text: look.fill, style: look.style })
    runs.push(Run { text: " {meaning}  ", style: styles.dim })
  }

  cell = "cell: {machines.per_row} × {wording.length(time.scale)}"
  runs.push(Run { text: cell, style: styles.dim })
  runs
}

pub fn show(edit app: App, width: Size, max_rows: Size) {
  machine_count = app.snapshot().machine_count
  margin = "{machine_count}".size + 1
  columns = max(width - margin, 1)
  machines = MachineAxis.new(machine_count, max_rows)
  oldest = -app.snapshot_age()
  viewport = app.viewport?.panned(0, oldest) else Viewport.reaching(app.horizon(), columns)
  time = viewport.axis(app.calendar.now, columns)
  ui.canvas(
    height: :fixed(machines.rows + 1),
    (edit frame) => draw(edit frame, app, time, machines, margin),
  )
  ui.styled_text(legend(app, time, machines), wraps: false, align: :right)

  if ui.is_pressed(:left) { app.viewport = viewport.panned(-pan_columns, oldest) }
  if ui.is_pressed(:right) { app.viewport = viewport.panned(pan_columns, oldest) }
  if ui.is_pressed(:char('+')) or ui.is_pressed(:char('=')) { app.viewport = viewport.zoomed(-1) }
  if ui.is_pressed(:char('-')) { app.viewport = viewport.zoomed(1) }
  if ui.is_pressed(:char('0')) { app.viewport = none }
}
