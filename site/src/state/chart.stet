// What the histogram shows. The bench doesn't read this, so no zoom can change a measurement.
import ./bench
import ./signal
import ./tour
import ../rules/histogram { Bin }
import ../rules/histogram_zoom { Zoom, can_zoom_in }
import ../rules/measures { Measure }

pub var zoom = Zoom.whole(:width)

pub live measure = @zoom.measure()
pub live bars = @zoom.bars(bench.findings.pulses, signal.shown)
pub live outside = @zoom.outside_count(bench.findings.pulses)

// The list may still be narrowed to a bar of another measure or zoom, which doesn't count.
pub live chosen: Bin? = if @bars.any(bar => bar.count > 0 and tour.bin == @zoom.part_of(bar)) {
  tour.bin
} else {
  none
}

pub live is_zoomable =
  @chosen is some(bin) and can_zoom_in(bin, bench.findings.pulses, signal.shown)

pub fn choose_measure(wanted: Measure) {
  if wanted != @measure { @zoom = :whole(wanted) }
}

pub fn zoom_in() {
  if @is_zoomable and @chosen is some(bin) { @zoom = :inside(bin) }
}

pub fn show_whole() { @zoom = :whole(@measure) }
