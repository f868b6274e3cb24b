// What's measured on each pulse, and its statistics over all of them.
import ./capture { Capture }
import ./pulses { Pulse }
import ./units

pub table Measure | label: Str {
  width           | "Width"
  rise            | "Rise time"
  fall            | "Fall time"
  overshoot       | "Overshoot"
}

// Overshoot is a Share, and the others are Ticks.
pub table Measure.value_of(self, pulse: Pulse) -> Int? {
  :width     | _ => pulse.width()
  :rise      | _ => pulse.rise_time()
  :fall      | _ => pulse.fall_time()
  :overshoot | _ => pulse.overshoot()
}

pub fn Measure.values(self, pulses: [Pulse]) -> List<Int> {
  pulses.filter_map(pulse => @value_of(pulse))
}

pub fn Measure.show(self, value: Int?, capture: Capture) -> Text {
  known = value else return "–"
  if self is :overshoot { units.percent(known) } else { capture.time_text(known) }
}

pub data Summary { least: Int, median: Int, most: Int, deviation: Int }

pub fn summarize(values: [Int]) -> Summary? {
  if values.is_empty() { return none }
  sorted = values.sorted()
  mean = F64(values.sum()) / F64(values.size)
  variance = values.sum(value => (F64(value) - mean).powi(2)) / F64(values.size)
  Summary {
    least: sorted[0],
    median: (sorted[(sorted.size - 1) / 2] + sorted[sorted.size / 2]) / 2,
    most: sorted[sorted.size - 1],
    deviation: variance.sqrt().round().to_int_clamped(),
  }
}

expect summarize([9, 4, 2, 4, 5, 5, 7, 4].map(n => n * 10))
  == Summary { least: 20, median: 45, most: 90, deviation: 20 }

expect summarize([]) is none
