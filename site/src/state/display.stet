// What part of the capture the screen shows.
import ./bench
import ./raw_spikes
import ./signal
import ../rules/plot { Plot, Scale, columns_in, usual_range }
import ../rules/sample { Ticks }

pub var viewport = bench.whole_view

// A Viewport stays within its own length, so that has to be this capture's.
tested claim @viewport.length == signal.shown.length()

pub live columns = columns_in(signal.shown.samples, @viewport)

// Raw spikes stand out of a smoothed trace, so both of these leave room for the raw samples.
pub live voltage_range =
  usual_range(raw_spikes.columns(bench.whole_view, bench.whole_columns), bench.levels)

live covered = @columns + raw_spikes.columns(@viewport, @columns)

pub live plot = Plot {
  viewport: @viewport,
  scale: Scale.covering(@covered, @voltage_range.0, @voltage_range.1),
}

pub fn show_all() { @viewport = bench.whole_view }

pub fn pan(screens: F64) { @viewport = @viewport.panned(screens) }

pub fn zoom(factor: F64, across: F64 = 0.5, moved: F64 = 0.0) {
  @viewport = @viewport.zoomed(factor, across: across, moved: moved)
}

pub fn center_on(time: Ticks) { pan(@viewport.across(time) - 0.5) }

pub fn frame(from: Ticks, to: Ticks) {
  @viewport = @viewport.framing(from, to, margin_around(from, to))
}

// Enough to show a good pulse or two on each side, for comparison.
pub fn margin_around(from: Ticks, to: Ticks) -> Ticks {
  usual_width = bench.typical.map(pulse => pulse.end() - pulse.start()) else (to - from)
  max(usual_width * 5 / 2, to - from)
}
