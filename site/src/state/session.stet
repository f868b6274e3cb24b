import ./bench
import ./chart
import ./cursors
import ./display
import ./tour
import ../rules/capture { Capture }
import ../rules/levels { BandSetting, Levels }
import ../rules/pulses { Polarity }

// Puts a capture on the bench, and forgets whatever was about the last one.
pub fn open(take capture: Capture) {
  bench.load(capture)
  chart.show_whole()
  cursors.clear()
  display.show_all()
  tour.start_over()
}

// A bar that was chosen among the high pulses means nothing among the low ones.
pub fn choose_polarity(polarity: Polarity) {
  if polarity == bench.polarity { return }
  bench.set_polarity(polarity)
  chart.show_whole()
  tour.clear_bin()
}

pub fn choose_levels(levels: Levels?) {
  before = bench.levels
  bench.set_levels(levels)
  if bench.levels != before { chart.show_whole() }
}

pub fn choose_band(band: BandSetting) {
  if band == bench.band { return }
  bench.set_band(band)
  chart.show_whole()
}
