// Sorts pulses into bars by one of their measures.
import ./capture { Capture }
import ./findings { Finding }
import ./measures { Measure, measured }
import ./units

const most_bars = 44

// The values from `low` up to, but not including, `high`.
pub data Bin { measure: Measure, low: Int, high: Int }

pub data Bar { bin: Bin, count: Int, odd_count: Int }

pub spec fn Bin.holds(self, finding: Finding) -> Bool {
  finding.shape is :pulse(pulse)
    and measured(pulse, @measure) is some(value)
    and @low <= value < @high
}

pub fn value_of(finding: Finding, measure: Measure) -> Int? {
  :pulse(pulse) = finding.shape else return none
  measure.value_of(pulse)
}

// These are the pulses that a click on the bin's bar visits.
pub fn pulses_in(bin: Bin, pulses: [Finding]) -> List<Finding> {
  claim result == pulses.filter(pulse => bin.holds(pulse))

  pulses.filter(
    pulse => value_of(pulse, bin.measure) is some(value) and bin.low <= value < bin.high
  )
}

pub fn histogram(pulses: [Finding], measure: Measure, capture: Capture) -> List<Bar> {
  // Every pulse that has this measure is in exactly one bar.
  claim every finding in pulses {
    if finding.shape is :pulse(pulse) and measured(pulse, measure) is not none {
      any bar in result { bar.bin.holds(finding) }
    }
  }

  claim every later in 0..result.size {
    every earlier in 0..later { result[earlier].bin.high <= result[later].bin.low }
  }

  // A bar counts its own pulses, which are those that a click visits.
  claim every bar in result {
    bar.bin.measure == measure and bar.count == pulses.count(pulse => bar.bin.holds(pulse))
  }

  claim every bar in result { bar.count == pulses_in(bar.bin, pulses).size }

  // The page draws them side by side over one axis.
  claim every i in 1..result.size { follows(result[i - 1].bin, result[i].bin) }

  values = pulses.filter_map(pulse => value_of(pulse, measure))
  bins_for(values, measure, capture).map(bin => {
    members = pulses_in(bin, pulses)
    Bar { bin, count: members.size, odd_count: members.count(pulse => pulse.is_odd_in(measure)) }
  })
}

spec fn follows(before: Bin, after: Bin) -> Bool {
  after.low == before.high and after.high - after.low == before.high - before.low
}

pub fn bins_for(values: [Int], measure: Measure, capture: Capture) -> List<Bin> {
  // Every value has a bin, however far out it is, and no two bins overlap.
  claim every value in values {
    any bin in result { bin.low <= value < bin.high }
  }

  claim every later in 0..result.size {
    every earlier in 0..later { result[earlier].high <= result[later].low }
  }

  claim every bin in result { bin.measure == measure }
  claim every i in 1..result.size { follows(result[i - 1], result[i]) }

  least = values.min() else return []
  most = values.max() else return []
  step = bin_size(least, most, measure, capture)
  var bins = List<Bin>(), low = least - least.floor_mod(step)
  while low <= most {
    invariant every value in values {
      value >= low or any bin in bins { bin.low <= value < bin.high }
    }

    invariant if bins.last() is some(last) { last.low == low - step and last.high == low }

    bins.push(Bin { measure, low, high: low + step })
    low += step
  }

  bins
}

// A size that's round in seconds or in percent, and large enough to show in a label's four digits.
fn bin_size(least: Int, most: Int, measure: Measure, capture: Capture) -> Int {
  claim result >= 1

  unit = if measure.is_share() { 1.0 } else { capture.seconds(1) }
  smallest = max(max((most - least) / most_bars, most / 1000), 10)
  (units.round_step(F64(smallest) * unit) / unit).round().to_int_clamped(low: 1)
}
