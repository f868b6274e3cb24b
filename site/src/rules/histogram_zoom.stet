// Zooms the histogram in on one bar's pulses.
import ./capture { Capture }
import ./findings { Finding }
import ./histogram { Bar, Bin, bins_for, histogram, pulses_in, value_of }
import ./measures { Measure, measured }

// Which pulses the histogram is drawn from, and by which measure.
pub type Zoom = whole(Measure) | inside(Bin)

pub table Zoom.measure(self) -> Measure {
  :whole(measure) => measure
  :inside(bin)    => bin.measure
}

// What a click on this bar visits, and what zooming in on it keeps. A bar has round limits, so it
// may stick out of the zoom, and the pulses out there aren't its own.
pub fn Zoom.part_of(self, bar: Bar) -> Bin {
  claim result.measure == bar.bin.measure
  claim every value: Int {
    (result.low <= value < result.high)
      == (bar.bin.low <= value < bar.bin.high
        and if self is :inside(kept) { kept.low <= value < kept.high })
  }

  :inside(kept) = self else return bar.bin
  Bin { ..bar.bin, low: max(bar.bin.low, kept.low), high: min(bar.bin.high, kept.high) }
}

spec fn is_measured(finding: Finding, measure: Measure) -> Bool {
  finding.shape is :pulse(pulse) and measured(pulse, measure) is not none
}

spec fn Zoom.leaves_out(self, finding: Finding) -> Bool {
  self is :inside(kept) and is_measured(finding, kept.measure) and not kept.holds(finding)
}

pub fn Zoom.bars(self, pulses: [Finding], capture: Capture) -> List<Bar> {
  // A pulse is in a bar just if it has this measure and isn't outside, and none is in two.
  spec counted_by = match self {
    :whole(measure) => measure
    :inside(kept) => kept.measure
  }

  claim every pulse in pulses {
    (any bar in result { @part_of(bar).holds(pulse) })
      == (is_measured(pulse, counted_by) and not @leaves_out(pulse))
  }

  claim every later in 0..result.size {
    every earlier in 0..later {
      @part_of(result[earlier]).high <= @part_of(result[later]).low
    }
  }

  // A bar counts just the pulses that a click on it visits.
  claim every bar in result {
    bar.count == pulses.count(pulse => @part_of(bar).holds(pulse))
  }

  match self {
    :whole(measure) => histogram(pulses, measure, capture)
    :inside(kept) => histogram(pulses_in(kept, pulses), kept.measure, capture)
  }
}

pub fn Zoom.outside_count(self, pulses: [Finding]) -> Int {
  claim result == pulses.count(pulse => @leaves_out(pulse))

  :inside(kept) = self else return 0
  pulses.count(
    pulse => value_of(pulse, kept.measure) is some(value)
      and (value < kept.low or value >= kept.high)
  )
}

// Whether zooming in on this bin would part its pulses. The first bar has the least of them and the
// last has the greatest, so there's no need to fill the bars.
pub fn can_zoom_in(bin: Bin, pulses: [Finding], capture: Capture) -> Bool {
  values = pulses_in(bin, pulses).filter_map(pulse => value_of(pulse, bin.measure))
  bins_for(values, bin.measure, capture).size > 1
}
