// Sorts pulses into bars by one of their measures.
import ./capture { Capture }
import ./findings { Finding }
import ./measures { Measure }
import ./units

const most_bars = 44

// The values from `low` up to, but not including, `high`.
pub data Bin { measure: Measure, low: Int, high: Int }

pub data Bar { bin: Bin, count: Int, odd_count: Int }

fn value_of(finding: Finding, measure: Measure) -> Int? {
  :pulse(pulse) = finding.shape else return none
  measure.value_of(pulse)
}

// These are the pulses that a click on the bin's bar visits.
pub fn pulses_in(bin: Bin, pulses: [Finding]) -> List<Finding> {
  pulses.filter(
    pulse => value_of(pulse, bin.measure) is some(value) and bin.low <= value < bin.high
  )
}

pub fn histogram(pulses: [Finding], measure: Measure, capture: Capture) -> List<Bar> {
  claim every bar in result { bar.count == pulses_in(bar.bin, pulses).size }

  values = pulses.filter_map(pulse => value_of(pulse, measure))
  bins_for(values, measure, capture).map(bin => {
    members = pulses_in(bin, pulses)
    Bar { bin, count: members.size, odd_count: members.count(pulse => pulse.is_odd_in(measure)) }
  })
}

fn bins_for(values: [Int], measure: Measure, capture: Capture) -> List<Bin> {
  // Every value has a bin, however far out it is, and no two bins overlap.
  claim every value in values {
    any bin in result { bin.low <= value < bin.high }
  }

  claim every later in 0..result.size {
    every earlier in 0..later { result[earlier].high <= result[later].low }
  }

  least = values.min() else return []
  most = values.max() else return []
  step = bin_size(least, most, measure, capture)
  var bins = List<Bin>(), low = least - least.floor_mod(step)
  while low <= most {
    invariant every value in values {
      value >= low or any bin in bins { bin.low <= value < bin.high }
    }

    invariant every bin in bins { bin.high <= low }

    bins.push(Bin { measure, low, high: low + step })
    low += step
  }

  bins
}

// A size that's round in seconds or in percent, and large enough to show in a label's four digits.
fn bin_size(least: Int, most: Int, measure: Measure, capture: Capture) -> Int {
  claim result >= 1

  unit = if measure is :overshoot { 1.0 } else { capture.seconds(1) }
  smallest = max(max((most - least) / most_bars, most / 1000), 10)
  (units.round_step(F64(smallest) * unit) / unit).round().to_int_clamped(low: 1)
}
