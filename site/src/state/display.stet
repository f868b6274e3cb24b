// What part of the capture the screen shows.
import ./bench
import ../rules/plot { Plot, Scale, columns_in }

pub var viewport = bench.whole_view

pub live columns = columns_in(bench.capture.samples, @viewport)

pub live plot = Plot {
  viewport: @viewport,
  scale: Scale.covering(@columns, bench.voltage_range.0, bench.voltage_range.1),
}

pub fn show_all() { @viewport = bench.whole_view }
