// A pulse is what lies between two edges in a row.
import ./edges { DeadBand, Direction, is_peak }
import ./levels { Levels }
import ./sample { Sample, Ticks }
import ./transitions { Transition }

pub table Polarity | leading: Direction {
  high             | :rising
  low              | :falling
}

pub fn Polarity.opposite(self) -> Polarity {
  if self is :high { :low } else { :high }
}

// A share of the swing between the levels, or of a period, in hundredths of a percent.
pub type Share = Int
pub const whole_swing = 10_000

pub type Period = Ticks where it > 0

// `peak` is the furthest voltage that it gets to, and `reach` is how far that is from the level
// that it left. It has no `period` if the capture ends before the next leading edge.
pub data Pulse {
  leading: Transition,
  trailing: Transition,
  peak: Sample,
  reach: Share,
  period: Period?,
}

pub fn Pulse.width(self) -> Ticks { @trailing.time - @leading.time }

pub fn Pulse.duty(self) -> Share? { @width() * whole_swing / try @period }

// The same, but not rounded to a hundredth.
pub fn Pulse.duty_percent(self) -> F64? { 100.0 * F64(@width()) / F64(try @period) }

pub fn Pulse.polarity(self) -> Polarity {
  if @leading.edge.direction is :rising { :high } else { :low }
}

pub fn Pulse.overshoot(self) -> Share { max(0, @reach - whole_swing) }

// A weak pulse crosses the dead band, but doesn't get 90% of the way to its level.
pub fn Pulse.is_weak(self) -> Bool { @reach < whole_swing * 9 / 10 }

pub fn Pulse.rise_time(self) -> Ticks? {
  if @leading.edge.direction is :rising { @leading.duration } else { @trailing.duration }
}

pub fn Pulse.fall_time(self) -> Ticks? {
  if @leading.edge.direction is :falling { @leading.duration } else { @trailing.duration }
}

// The capture has the signal crossing the band, and then crossing back, so no end of it is missing.
pub spec fn Pulse.is_whole(self, samples: [Sample], band: DeadBand) -> Bool {
  @leading.is_in(samples, band)
    and @trailing.is_in(samples, band)
    and @leading.edge.direction != @trailing.edge.direction
    and @leading.time < @trailing.time
}

// Its reach is the distance from the level that it left to its peak, as a share of the swing.
pub spec fn Pulse.has_true_reach(self, levels: Levels) -> Bool {
  height = if @leading.edge.direction is :rising { @peak - levels.low } else { levels.high - @peak }
  @reach == 10_000 * height / (levels.high - levels.low)
}

// Each edge in this direction leads one pulse, which ends at the next edge. What comes before the
// first edge or after the last is cut off by the capture, and isn't a pulse. Edges alternate, so
// the one after a pulse's own two is the next leading edge, and ends its period.
pub spec fn are_the_pulses(
  pulses: [Pulse],
  samples: [Sample],
  transitions: [Transition],
  direction: Direction,
) -> Bool {
  starts = range_list(0, max(0, transitions.size - 1))
    .filter(i => transitions[i].edge.direction == direction)
  pulses.size == starts.size and every n, pulse in pulses {
    pulse.leading == transitions[starts[n]]
      and pulse.trailing == transitions[starts[n] + 1]
      and is_peak(pulse.peak, samples, direction, pulse.leading.edge.to, pulse.trailing.edge.to)
      and match pulse.period {
        some(period) => transitions.get(starts[n] + 2)?.time == pulse.leading.time + period
        none => starts[n] + 2 == transitions.size
      }
  }
}

pub fn find_pulses(
  samples: [Sample],
  transitions: [Transition],
  levels: Levels,
  polarity: Polarity,
) -> List<Pulse> {
  claim are_the_pulses(result, samples, transitions, polarity.leading)
  claim every pulse in result { pulse.has_true_reach(levels) }
  claim every pulse in result { pulse.leading.edge.direction == polarity.leading }
  claim every pulse in result {
    any i in 1..transitions.size {
      pulse.leading == transitions[i - 1] and pulse.trailing == transitions[i]
    }
  }

  // Each leading edge has its pulse, unless it's the last edge of the capture.
  claim result.size == transitions[..max(0, transitions.size - 1)].count(
    it => it.edge.direction == polarity.leading
  )

  var pulses = List<Pulse>()
  for i, leading in transitions[..max(0, transitions.size - 1)] {
    if leading.edge.direction != polarity.leading { continue }
    trailing = transitions[i + 1]
    peak = peak_of(samples[leading.edge.to..trailing.edge.to], polarity.leading)
    reach = reach_of(peak, levels, polarity.leading)
    period: Period? = if transitions.get(i + 2) is some(next) {
      next.time - leading.time
    } else {
      none
    }

    pulses.push(Pulse { leading, trailing, peak, reach, period })
  }

  pulses
}

pub fn peak_of(samples: [Sample], direction: Direction) -> Sample {
  peak = if direction is :rising { samples.max() } else { samples.min() }
  peak else panic("a pulse has at least one sample")
}

pub fn reach_of(peak: Sample, levels: Levels, direction: Direction) -> Share {
  origin = if direction is :rising { levels.low } else { levels.high }
  (direction.upright(peak) - direction.upright(origin)) * whole_swing / levels.swing()
}
