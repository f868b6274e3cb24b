// The stretch of time that's on the screen.
import ./envelope { Span }
import ./sample { Ticks, ticks_per_sample }

// The closest zoom, unless the whole capture is shorter.
const least_size = 10 * ticks_per_sample

// `length` is the whole capture's.
pub type Viewport {
  pub readonly start: Ticks,
  pub readonly size: Ticks,
  pub readonly length: Ticks,
}
  // The capture can't be dragged or zoomed off the screen.
  claim 0 <= @start and 0 < @size and @start + @size <= @length

// The nearest that there can be to the one asked for.
pub fn Viewport.new(start: Ticks, size: Ticks, length: Ticks) -> Viewport {
  require length > 0
  claim result.length == length

  fitted = min(max(size, least_size), length)
  Viewport { start: start.clamp(0, length - fitted), size: fitted, length }
}

pub fn Viewport.whole(length: Ticks) -> Viewport {
  claim result.start == 0 and result.size == length and result.length == length

  Viewport(0, length, length)
}

pub fn Viewport.end(self) -> Ticks { @start + @size }

pub fn Viewport.has(self, time: Ticks) -> Bool {
  claim result == (0 <= time - @start <= @size)

  @start <= time <= @end()
}

pub fn Viewport.can_zoom_in(self) -> Bool { @size > least_size }

pub fn Viewport.can_zoom_out(self) -> Bool { @size < @length }

// About how far off a pointer's aim can be.
pub fn Viewport.slack(self) -> Ticks { @size / 150 }

// How far across the screen a time is, from 0 at the left to 1 at the right.
pub fn Viewport.across(self, time: Ticks) -> F64 { F64(time - @start) / F64(@size) }

pub fn Viewport.time_at(self, across: F64) -> Ticks { @start + part_of(@size, across) }

pub fn Viewport.panned(self, screens: F64) -> Viewport {
  claim result.length == @length

  Viewport(@time_at(screens), @size, @length)
}

// The time that's `across` the screen stays where it is. If the fingers have `moved` to get there,
// it comes with them. Panning first wouldn't do, since there may be no room until after the zoom.
pub fn Viewport.zoomed(self, factor: F64, across: F64 = 0.5, moved: F64 = 0.0) -> Viewport {
  claim result.length == @length

  size = max(least_size, (F64(@size) / factor).to_int_clamped(0, @length))
  Viewport(@time_at(across - moved) - part_of(size, across), size, @length)
}

// Centers a stretch of the capture, with at least `margin` on each side where there's room.
pub fn Viewport.framing(self, from: Ticks, to: Ticks, margin: Ticks) -> Viewport {
  claim if 0 <= from <= to <= @length and margin >= 0 { result.has(from) and result.has(to) }
  claim result.length == @length

  size = max(to - from + 2 * margin, least_size)
  Viewport(from - (size - (to - from)) / 2, size, @length)
}

// The samples to draw, which include any that a line runs to from off the screen.
pub fn Viewport.span(self) -> Span {
  claim result.start * ticks_per_sample <= @start
  claim @start + @size <= (result.end - 1) * ticks_per_sample

  Span { start: @start / ticks_per_sample, end: @end().ceil_div(ticks_per_sample) + 1 }
}

fn part_of(size: Ticks, fraction: F64) -> Ticks { (F64(size) * fraction).round().to_int_clamped() }
