// Turns times and voltages into the coordinates of a drawing.
import ./capture { Capture }
import ./envelope { Column, envelope }
import ./levels { Levels }
import ./sample { Sample, Ticks, ticks_per_sample, time_of, to_volts }
import ./units
import ./viewport { Viewport }

pub const plot_width = 1000
pub const plot_height = 400

// The voltages at the bottom and the top of a drawing.
pub data Scale { bottom: Int, top: Int } where bottom < top

// The smallest scale that has room for `low`, `high` and all the columns, with a margin.
pub fn Scale.covering(columns: [Column], low: Int, high: Int) -> Scale {
  require low <= high

  // A spike is never off the top or the bottom.
  claim every column in columns { result.bottom < column.low and column.high < result.top }

  var bottom = low, top = high
  for i, column in columns {
    invariant every done in columns[..i] { bottom <= done.low and done.high <= top }

    bottom = min(bottom, Int(column.low))
    top = max(top, Int(column.high))
  }

  // A flat line gets a volt on each side.
  margin = if bottom == top { 1_000_000 } else { 1 + (top - bottom) / 16 }
  Scale { bottom: bottom - margin, top: top + margin }
}

// The voltages to make room for wherever the screen is, so that the scale holds still. A huge spike
// would flatten everything else, so it only gets its room while it's in view.
pub fn usual_range(whole: [Column], levels: Levels?) -> (Int, Int) {
  lowest = Int(whole.map(column => column.low).min() else panic("a capture has samples"))
  highest = Int(whole.map(column => column.high).max() else panic("a capture has samples"))
  usual = levels else return (lowest, highest)
  (low, high) = (Int(usual.low), Int(usual.high))
  (lowest.clamp(low - usual.swing(), low), highest.clamp(high, high + usual.swing()))
}

// Its first and last samples are less than a `count`th of the screen apart, so none of them is
// drawn far from its time.
pub spec fn is_narrow(column: Column, viewport: Viewport, count: Int) -> Bool {
  0 <= (column.end - 1 - column.start) * ticks_per_sample * count < viewport.size
}

// How many samples go in each column, if there are to be about `count` of them.
pub fn step_for(viewport: Viewport, count: Int = plot_width) -> Size {
  require count >= 1
  claim (result - 1) * ticks_per_sample * count < viewport.size <= result * ticks_per_sample * count

  viewport.size.ceil_div(count * ticks_per_sample)
}

pub fn columns_in(samples: [Sample], viewport: Viewport, count: Int = plot_width) -> List<Column> {
  require count >= 1

  // Every sample that's in view is shown, however far out the zoom is.
  claim every at in 0..samples.size {
    if viewport.start <= at * ticks_per_sample <= viewport.start + viewport.size {
      any column in result { column.shows(at, samples[at]) }
    }
  }

  claim every column in result {
    is_narrow(column, viewport, count) and column.is_from(samples)
  }

  // An outline joins them in this order.
  claim every i in 1..result.size { result[i - 1].end == result[i].start }

  envelope(samples, viewport.span(), step_for(viewport, count: count))
}

pub data Plot { viewport: Viewport, scale: Scale }

pub fn Plot.x(self, time: Ticks) -> F64 { (@viewport.across(time) * F64(plot_width)).round_to(1) }

pub fn Plot.y(self, voltage: Int) -> F64 { (@down(voltage) * F64(plot_height)).round_to(1) }

// How far down the drawing a voltage is, from 0 at the top to 1 at the bottom.
pub fn Plot.down(self, voltage: Int) -> F64 {
  F64(@scale.top - voltage) / F64(@scale.top - @scale.bottom)
}

// An SVG path that goes along the columns' highs and back along their lows. If each column has one
// sample, that's just the line through them.
pub fn Plot.outline(self, columns: [Column], shift: Ticks = 0) -> Text {
  if columns.is_empty() { return "" }
  highs = columns.map(column => @point(column, column.high, shift))
  lows = columns.reversed().map(column => @point(column, column.low, shift))
  "M{(highs + lows).join(" ")}Z"
}

// An SVG path with a dot for each column.
pub fn Plot.dots(self, columns: [Column]) -> Text {
  columns.map(column => "M{@point(column, column.high, 0)}h0").join("")
}

// An SVG path with an upright line for each column, which is much quicker to paint than outlines.
pub fn Plot.strokes(self, columns: [Column]) -> Text {
  columns.map(it => "M{@point(it, it.high, 0)} {@point(it, it.low, 0)}").join("")
}

// One SVG path for several shapes. A shape with just one column is drawn as a stroke.
pub fn Plot.shapes(self, shapes: [List<Column>]) -> Text {
  shapes.map(shape => if shape.size == 1 { @strokes(shape) } else { @outline(shape) }).join("")
}

fn Plot.point(self, column: Column, voltage: Sample, shift: Ticks) -> Text {
  "{@x(time_of(column.start + column.end - 1) / 2 + shift)},{@y(voltage)}"
}

// A line of the grid. `number` counts lines from zero, and `at` is a time or a voltage.
pub data Mark { key number: Int, at: Int, label: Text }

pub fn time_marks(capture: Capture, viewport: Viewport) -> List<Mark> {
  seconds = units.round_step(capture.seconds(viewport.size) / 9.0)
  ticks = seconds / capture.seconds(1)
  multiples_between(viewport.start, viewport.end(), ticks).map(number => Mark {
    number,
    at: (F64(number) * ticks).round().to_int_clamped(),
    label: units.round_quantity(F64(number) * seconds, "s"),
  })
}

pub fn voltage_marks(scale: Scale) -> List<Mark> {
  step = units.round_step(max(1.0, F64(scale.top - scale.bottom) / 8.0)).round().to_int_clamped()
  multiples_between(scale.bottom, scale.top, F64(step)).map(number => Mark {
    number,
    at: number * step,
    label: units.round_quantity(to_volts(number * step), "V"),
  })
}

fn multiples_between(low: Int, high: Int, step: F64) -> List<Int> {
  first = (F64(low) / step).ceil().to_int_clamped()
  last = (F64(high) / step).floor().to_int_clamped()
  List.filled_by(last + 1 - first, i => first + i)
}
