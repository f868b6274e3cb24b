// Finds where a signal rests longest, and tells that from the voltages that it only passes through.
import random
import ./crowds { Crowd, crowds_in }
import ./proportions { brief_count, trimmed_ends, width_within }
import ../levels { Levels, are_apart }
import ../sample { Sample }

// `rests_elsewhere` says that it rests at three voltages or more, each for over a twentieth of the
// capture.
pub data LongestRests { levels: Levels, rests_elsewhere: Bool }

// `sides` are the usual voltages below and above the middle, if those are clear. Returns none if
// there's nothing to add to them.
//
// A rest has to take more samples than are trimmed. Voltages count as one if they're within a tenth
// of the trimmed span, or within `least_width`.
pub fn longest_rests(
  samples: [Sample],
  sorted: [Sample],
  most_trim: Size,
  least_width: Int,
  sides: Levels?,
) -> LongestRests? {
  // The first trim was rounded up, but whatever is more than brief may be a rest.
  trim = min(most_trim, brief_count(samples))
  (bottom, top) = trimmed_ends(sorted, trim)
  span = max(Int(top) - bottom, sides?.swing() else 0)
  width = max(width_within(span), least_width)
  usual: List<Sample> = if sides is some(both) { [both.low, both.high] } else { [] }
  crowds = distinct_crowds(crowds_in(sorted, bottom, top, width), sorted, trim, width)
  if crowds.size < 2 or crowds.all(crowd => usual.any(side => crowd.is_within(0, side))) {
    return none
  }

  noise = noise_in(samples)
  rests = crowds.filter(crowd => is_rest(crowd, samples, noise, width))

  // A digitizer's codes make lumps in a sine or a ramp, but those don't hold most of it.
  is_mostly_resting = 3 * rests.sum(rest => rest.size()) >= 2 * samples.size
  if rests.size < 2 or (sides is none and not is_mostly_resting) { return none }
  stays = stays_at(rests, usual, sorted, width)
    .sorted_by(stay => (-stay.time, -(2 * Int(stay.voltage) - bottom - top).abs(), stay.voltage))

  (low, high) = (min(stays[0].voltage, stays[1].voltage), max(stays[0].voltage, stays[1].voltage))
  if not are_apart(low, high) { return none }
  LongestRests {
    levels: Levels { low, high },
    rests_elsewhere: rests.count(rest => rest.size() > brief_count(samples)) >= 3,
  }
}

// A slope has as many samples beside any part of it, and a sine's crest has over a quarter as many.
fn distinct_crowds(crowds: [Crowd], sorted: [Sample], trim: Size, width: Int) -> List<Crowd> {
  var distinct = List<Crowd>()
  for crowd in crowds {
    (lowest, highest) = (Int(crowd.lowest()), Int(crowd.highest()))
    overlaps = distinct.any(other => other.lowest() <= highest and lowest <= other.highest())
    if crowd.size() <= trim or overlaps { continue }
    below = Crowd(sorted, lowest - 2 * width / 3, lowest - 1)
    above = Crowd(sorted, highest + 1, highest + 2 * width / 3)
    if 6 * max(below.size(), above.size()) <= crowd.size() { distinct.push(crowd) }
  }

  distinct
}

// Edges and ringing may be sampled at the same voltages in every cycle, which makes crowds too. In
// a rest, most samples are among three in a row that hardly move, or that only wobble with noise.
fn is_rest(crowd: Crowd, samples: [Sample], noise: Int, width: Int) -> Bool {
  (lowest, highest) = (crowd.lowest(), crowd.highest())
  drift = width / 8
  wobble = max(drift, 3 * noise)
  var still = 0, counted_to = 0
  for at in 2..samples.size {
    middle = samples[at - 1]
    if middle < lowest or middle > highest { continue }
    low = min(middle, min(samples[at - 2], samples[at]))
    high = max(middle, max(samples[at - 2], samples[at]))
    allowed = if low < middle < high { drift } else { wobble }
    if low < lowest or high > highest or Int(high) - low > allowed { continue }
    still += min(3, at + 1 - counted_to)
    counted_to = at + 1
  }

  3 * still >= 2 * crowd.size()
}

// How sharply the signal usually bends from one sample to the next. The places are scattered so
// that they can't fall in step with it, and they're the same each time.
fn noise_in(samples: [Sample]) -> Int {
  if samples.size < 3 { return 0 }
  var rng = random.new(1)
  bends = List.filled_by(1001, _ => {
    at = rng.below(samples.size - 2)
    (Int(samples[at]) - 2 * Int(samples[at + 1]) + samples[at + 2]).abs()
  })

  bends.sorted()[bends.size / 2]
}

data Stay { voltage: Sample, time: Size }

// A side's usual voltage competes with the rests, since its pulses may be too narrow to rest.
fn stays_at(rests: [Crowd], usual: [Sample], sorted: [Sample], width: Int) -> List<Stay> {
  restless = usual.filter(side => not rests.any(rest => rest.is_within(width, side)))
  rests.map(rest => Stay {
    voltage: usual.first_where(side => rest.is_within(0, side)) else rest.voltage(),
    time: rest.size(),
  })
    + restless.map(side => Stay {
      voltage: side,
      time: Crowd(sorted, side - width / 2, side + width / 2).size(),
    })
}
