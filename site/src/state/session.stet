import ./bench
import ./chart
import ./criteria { Way }
import ./cursors
import ./display
import ./signal
import ./tour
import ../rules/capture { Capture }
import ../rules/levels { BandSetting }
import ../rules/limits { Quantity, Side }
import ../rules/own_levels { OwnLevels }
import ../rules/pulses { Polarity }
import ../rules/smoothing { Smoothing }

// Puts a capture on the bench, and forgets whatever was about the last one.
pub fn open(take capture: Capture) {
  signal.load(capture)
  bench.set_levels(none)
  chart.show_whole()
  cursors.clear()
  display.show_all()
  tour.start_over()
}

// A bar that was chosen among the high pulses means nothing among the low ones.
pub fn choose_polarity(polarity: Polarity) {
  if polarity == bench.polarity { return }
  bench.set_polarity(polarity)
  chart.show_whole()
  tour.clear_bin()
}

pub fn choose_levels(levels: OwnLevels?) {
  before = bench.levels
  bench.set_levels(levels)
  if bench.levels != before { chart.show_whole() }
}

pub fn choose_band(band: BandSetting) {
  if band == bench.band { return }
  bench.set_band(band)
  chart.show_whole()
}

pub fn choose_smoothing(smoothing: Smoothing) {
  if smoothing == signal.smoothing { return }
  signal.set_smoothing(smoothing)
  chart.show_whole()
}

pub fn choose_way(way: Way) {
  criteria.set_way(way)
  tour.notice_suspects()
}

pub fn enter_limit(quantity: Quantity, side: Side, text: Str) {
  criteria.enter(quantity, side, text)
  tour.notice_suspects()
}
