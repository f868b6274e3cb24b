// What's measured on each pulse, and its statistics over all of them.
import ./analysis { Analysis }
import ./capture { Capture }
import ./pulses { Polarity, Pulse, whole_swing }
import ./sample { Ticks }
import ./units

pub type Measure = width | period | duty | rise | fall | overshoot

// To the code, any pulse that goes past its level overshoots. To a user, a low one undershoots.
pub table Measure.label(self, polarity: Polarity) -> Str {
  :width     | _     => "Width"
  :period    | _     => "Period"
  :duty      | _     => "Duty cycle"
  :rise      | _     => "Rise time"
  :fall      | _     => "Fall time"
  :overshoot | :high => "Overshoot"
  :overshoot | :low  => "Undershoot"
}

// The others are Ticks.
pub fn Measure.is_share(self) -> Bool { self is :duty | :overshoot }

pub table Measure.value_of(self, pulse: Pulse) -> Int? {
  :width     | _ => pulse.width()
  :period    | _ => pulse.period
  :duty      | _ => pulse.duty()
  :rise      | _ => pulse.rise_time()
  :fall      | _ => pulse.fall_time()
  :overshoot | _ => pulse.overshoot()
}

// What each measure means. Claims use this, so that a slip in `value_of` can't change them too.
pub spec fn measured(pulse: Pulse, measure: Measure) -> Int? {
  is_high = pulse.leading.edge.direction is :rising
  match measure {
    :width => pulse.trailing.time - pulse.leading.time
    :period => pulse.period
    :duty => 10_000 * (pulse.trailing.time - pulse.leading.time) / try pulse.period
    :rise => if is_high { pulse.leading.duration } else { pulse.trailing.duration }
    :fall => if is_high { pulse.trailing.duration } else { pulse.leading.duration }
    :overshoot => max(0, pulse.reach - whole_swing)
  }
}

pub fn Measure.show(self, value: Int?, capture: Capture) -> Text {
  known = value else return "–"
  if @is_share() { units.percent(known) } else { capture.time_text(known) }
}

// A share is rounded down here, so that it isn't rounded up twice.
pub fn Measure.show_deviation(self, deviation: F64?, capture: Capture) -> Text {
  whole = deviation.map(it => if @is_share() { it.floor() } else { it.round() })
  @show(whole?.to_int(), capture)
}

expect Measure.duty.show_deviation(894.6, Capture { name: "", samples: [0, 0], rate: 1.0 })
  == "8.9%"

pub fn frequency_text(period: Ticks?, capture: Capture) -> Text {
  period.map(ticks => units.quantity(1.0 / capture.seconds(ticks), "Hz")) else "–"
}

pub data Summary { least: Int, median: Int, most: Int, deviation: F64 }

// The least and the most are among the values, and no more than half are on either side of the
// median.
pub spec fn Summary.is_of(self, values: [Int]) -> Bool {
  values.has(@least)
    and values.has(@most)
    and every value in values { @least <= value <= @most }
    and 2 * values.count(value => value < @median) <= values.size
    and 2 * values.count(value => value > @median) <= values.size
}

// A row of the statistics.
pub fn statistics_of(analysis: Analysis, measure: Measure) -> Summary? {
  // It covers every whole pulse that has this measure, and nothing else.
  spec values = analysis.pulses.filter_map(pulse => measured(pulse, measure))
  claim if result is some(summary) { summary.is_of(values) } else { values.is_empty() }

  summarize(analysis.pulses.filter_map(pulse => measure.value_of(pulse)))
}

pub fn summarize(values: [Int]) -> Summary? {
  claim if result is some(summary) { summary.is_of(values) } else { values.is_empty() }

  if values.is_empty() { return none }
  sorted = values.sorted()
  mean = F64(values.sum()) / F64(values.size)
  variance = values.sum(value => (F64(value) - mean).powi(2)) / F64(values.size)
  Summary {
    least: sorted[0],
    median: (sorted[(sorted.size - 1) / 2] + sorted[sorted.size / 2]) / 2,
    most: sorted[sorted.size - 1],
    deviation: variance.sqrt(),
  }
}

expect summarize([9, 4, 2, 4, 5, 5, 7, 4].map(n => n * 10))
  == Summary { least: 20, median: 45, most: 90, deviation: 20.0 }

expect summarize([]) is none
