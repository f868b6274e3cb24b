import ./bench
import ./cursors
import ./display
import ./tour
import ../rules/capture { Capture }
import ../rules/pulses { Polarity }

// Puts a capture on the bench, and forgets whatever was about the last one.
pub fn open(take capture: Capture) {
  bench.load(capture)
  cursors.clear()
  display.show_all()
  tour.start_over()
}

// A bar that was chosen among the high pulses means nothing among the low ones.
pub fn choose_polarity(polarity: Polarity) {
  if polarity == bench.polarity { return }
  bench.set_polarity(polarity)
  tour.clear_bin()
}
