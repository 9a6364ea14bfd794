// Which stretch of time the chart shows, and how times and machines map to its cells.
import ./minutes { Minute, end_of_time }

// The choices of how many minutes a column stands for.
const scales = [1, 2, 5, 10, 15, 20, 30, 60, 120, 240, 480, 1440, 10_080]

type Zoom = Int where 0 <= it < scales.size

// The left edge is `offset` minutes from now, so the chart moves with the clock.
pub data Viewport { zoom: Zoom, offset: Int = 0 }

// Returns the closest view that reaches this many minutes ahead, or else the widest one.
pub fn Viewport.reaching(horizon: Int, columns: Size) -> Viewport {
  Viewport { zoom: scales.find_where(scale => scale * columns >= horizon) else scales.size - 1 }
}

pub fn Viewport.scale(self) -> Int { scales[@zoom] }

pub fn Viewport.zoomed(self, steps: Int) -> Viewport {
  Viewport { ..self, zoom: (@zoom + steps).clamp(0, scales.size - 1) }
}

// `least_offset` stops it from going back to before the snapshot.
pub fn Viewport.panned(self, columns: Int, least_offset: Int) -> Viewport {
  Viewport { ..self, offset: max(@offset + columns * @scale(), least_offset) }
}

pub data TimeAxis { left: Int, scale: Int, columns: Size } where scale >= 1

pub fn Viewport.axis(self, now: Minute, columns: Size) -> TimeAxis {
  TimeAxis { left: now + @offset, scale: @scale(), columns }
}

// Returns the column whose left edge is nearest to this minute. It may be off the chart.
pub fn TimeAxis.column(self, minute: Int) -> Int { (minute - @left + @scale / 2).floor_div(@scale) }

// Returns the columns on the chart from `start` until `end`.
pub fn TimeAxis.span(self, start: Int, end: Int) -> (Size, Size) {
  (@column(start).clamp(0, @columns), @column(end).clamp(0, @columns))
}

// This is like `span`, but has at least one column if any of those minutes is on the chart.
pub fn TimeAxis.visible_span(self, start: Int, end: Int) -> (Size, Size) {
  require start < end, @columns >= 1
  claim (result.0 < result.1) == (@left < end and start < @left + @scale * @columns)
  claim result.1 <= @columns

  if end <= @left or @left + @scale * @columns <= start { return (0, 0) }
  (first, last) = @span(start, end)
  (min(first, @columns - 1), min(max(last, first + 1), @columns))
}

// Returns the round minutes to label, at least `spacing` columns apart. They're round on a clock
// that's `utc_offset` minutes ahead of UTC.
pub fn TimeAxis.ticks(self, spacing: Int, utc_offset: Int) -> List<Minute> {
  least = spacing * @scale
  step = [15, 30, 60, 120, 180, 240, 360, 720].first_where(step => step >= least)
    else least.round_up(1440)
  first = (@left + utc_offset).ceil_div(step) * step - utc_offset
  var ticks = List<Minute>()
  for minute in first..min(@left + @scale * @columns, end_of_time) by step {
    if Minute.of(minute) is some(tick) { ticks.push(tick) }
  }

  ticks
}

// Each row stands for the same number of machines, though the last may have fewer.
pub data MachineAxis { per_row: Size, rows: Size, machine_count: Size }

pub fn MachineAxis.new(machine_count: Size, max_rows: Size) -> MachineAxis {
  require machine_count >= 1, max_rows >= 1

  per_row = machine_count.ceil_div(max_rows)
  MachineAxis { per_row, rows: machine_count.ceil_div(per_row), machine_count }
}

pub fn MachineAxis.machines(self, row: Size) -> (Size, Size) {
  (row * @per_row, min((row + 1) * @per_row, @machine_count))
}

expect Viewport.reaching(each(1051, 1400), 70).scale() == 20
expect Viewport.reaching(end_of_time, 70).zoomed(1).scale() == 10_080
expect Viewport { zoom: 3 }.panned(-10, -7).offset == -7
expect TimeAxis { left: 5, scale: 10, columns: 30 }.ticks(10, 330) == [30, 150, 270]
expect TimeAxis { left: 0, scale: 10, columns: 30 }.span(-50, 26) == (0, 3)
expect TimeAxis { left: 0, scale: 10, columns: 30 }.visible_span(21, 22) == (2, 3)
expect MachineAxis.new(10, 4).rows == 4 and MachineAxis.new(10, 4).machines(3) == (9, 10)
