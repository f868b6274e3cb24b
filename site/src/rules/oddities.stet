// The ways in which a pulse can be unlike the others.
import ./measures { Measure, summarize }
import ./outliers { Nearness, Tolerance, find_odd }
import ./pulses { Pulse, whole_swing }
import ./sample { ticks_per_sample }

pub type Oddity = weak | under(Measure) | over(Measure)

// Gives each pulse's oddities, with the most striking first.
pub fn oddities_of(pulses: [Pulse], is_judged: fn(Pulse, Measure) -> Bool) -> List<List<Oddity>> {
  var scored = List.filled(pulses.size, List<(F64, Oddity)>())
  for i, pulse in pulses {
    if pulse.is_weak() { scored[i].push((F64.infinity(), :weak)) }
  }

  for measure in Measure.all {
    nearness = nearness_for(measure) else continue
    values =
      pulses.map(pulse => if is_judged(pulse, measure) { measure.value_of(pulse) } else { none })
    usual = summarize(values.filter_map(value => value)) else continue
    for i, is_odd in find_odd(values, nearness) {
      if is_odd and values[i] is some(value) {
        oddity: Oddity = if value < usual.median { :under(measure) } else { :over(measure) }
        scored[i].push((times_apart(value, usual.median, nearness.least.fixed), oddity))
      }
    }
  }

  for edit found in scored { found.sort_with((a, b) => a.0 > b.0) }

  scored.map(found => found.map(((_, oddity)) => oddity))
}

// The ratio of the larger to the smaller. `slack` keeps it modest when one of them is near zero.
fn times_apart(a: Int, b: Int, slack: Int) -> F64 {
  F64(max(a, b) + slack) / F64(min(a, b) + slack)
}

// A time can be off by a sample just from where the samples happened to fall.
const sampling_error = ticks_per_sample * 3 / 2

// Noise moves an edge's 10% and 90% points much further than its middle. An odd period or duty
// cycle comes from an odd pulse or gap, so neither is judged.
table nearness_for(measure: Measure) -> Nearness? {
  :period or :duty => none
  :width           => time_nearness(2, 10)
  :rise or :fall   => time_nearness(25, 50)
  :overshoot       => Nearness { least: Tolerance { fixed: whole_swing / 16 }, most: Tolerance { fixed: whole_swing / 5 } }
}

fn time_nearness(least_percent: Int, most_percent: Int) -> Nearness {
  Nearness {
    least: Tolerance { fixed: sampling_error, percent: least_percent },
    most: Tolerance { fixed: sampling_error, percent: most_percent },
  }
}
