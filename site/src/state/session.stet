import ./bench
import ./display
import ./tour
import ../rules/capture { Capture }

// Puts a capture on the bench, and forgets whatever was about the last one.
pub fn open(take capture: Capture) {
  bench.load(capture)
  display.show_all()
  tour.start_over()
}
