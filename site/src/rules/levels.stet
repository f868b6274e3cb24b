// Finds the two voltages at which a digital signal usually rests.
import ./edges { DeadBand }
import ./radix { radix_sorted }
import ./sample { Sample }

pub type Percent = Int where 0 <= it <= 100

// Any closer than this, and rounding to microvolts could put the dead band on a level itself.
const least_swing = 100

pub fn are_apart(low: Sample, high: Sample) -> Bool { Int(high) - Int(low) >= least_swing }

pub data Levels { low: Sample, high: Sample } where are_apart(low, high)

pub fn Levels.swing(self) -> Int { Int(@high) - Int(@low) }

// Whether a voltage is this far of the way from the low level to the high one, rounded down.
pub spec fn Levels.is_at(self, voltage: Int, percent: Int) -> Bool {
  100 * (voltage - @low) <= percent * (@high - @low) < 100 * (voltage + 1 - @low)
}

pub fn Levels.at(self, percent: Percent) -> Sample {
  claim @low <= result <= @high
  claim @is_at(result, percent)

  i32(Int(@low) + @swing() * percent / 100)
}

// A dead band as a person chooses it, so that it follows the levels.
pub data BandSetting { bottom: Percent, top: Percent } where 10 <= bottom <= top <= 90

pub fn Levels.dead_band(self, setting: BandSetting) -> DeadBand {
  // A signal that goes from one level to the other always crosses the band.
  claim @low < result.bottom and result.top < @high

  // It's the band that was chosen.
  claim @is_at(result.bottom, setting.bottom) and @is_at(result.top, setting.top)

  DeadBand { bottom: @at(setting.bottom), top: @at(setting.top) }
}

// If the signal has no two clear levels, as a sine hasn't, these are just its extremes.
pub data FoundLevels { levels: Levels, is_clear: Bool }

// Returns none if the signal is flat, or very nearly.
//
// A few samples that are far from the rest may be a spike, or they may be the only pulses. So this
// first ignores a twentieth at each end, and then fewer and fewer, and keeps the likeliest answer.
pub fn find_levels(samples: [Sample]) -> FoundLevels? {
  sorted = radix_sorted(samples)
  (lowest, highest) = (try sorted.first(), try sorted.last())
  if not are_apart(lowest, highest) { return none }

  var best: Candidate? = none
  var ignored = sorted.size.ceil_div(20)
  loop {
    middle = (Int(sorted[ignored]) + Int(sorted[sorted.size - 1 - ignored])).floor_div(2)
    if levels_around(sorted, middle) is some(levels) {
      outer = Candidate(levels, samples, middle)
      if best.map(inner => outer.beats(inner)) else true { best = outer }
    }

    if ignored == 0 { break }
    ignored /= 10
  }

  FoundLevels {
    levels: best?.levels else Levels { low: lowest, high: highest },
    is_clear: best is not none,
  }
}

// Returns none unless the samples on each side of `middle` are bunched well away from the others.
fn levels_around(sorted: [Sample], middle: Int) -> Levels? {
  split = sorted.partition_point(sample => sample <= middle)
  if split == 0 or split == sorted.size { return none }
  (below, above) = (sorted[..split], sorted[split..])
  (low, high) = (most_usual(below), most_usual(above))
  if not are_apart(low, high) { return none }
  levels = Levels { low, high }
  if levels.swing() > 2 * (scatter(below) + scatter(above)) { levels } else { none }
}

// The middle of the most crowded quarter. Unlike a mean, it isn't pulled by edges or by ringing.
fn most_usual(sorted: [Sample]) -> Sample {
  reach = (sorted.size + 1) / 4
  var best = 0, narrowest = Int.max_value()
  for start in 0..sorted.size - reach {
    spread = Int(sorted[start + reach]) - Int(sorted[start])
    if spread < narrowest { (best, narrowest) = (start, spread) }
  }

  sorted[best + reach / 2]
}

fn scatter(sorted: [Sample]) -> Int {
  quarter = sorted.size / 4
  Int(sorted[sorted.size - 1 - quarter]) - Int(sorted[quarter])
}

// `visits` is how often the signal goes to the rarer level. It's steady if it stays there for three
// samples on average, which spikes and flicker don't.
data Candidate { levels: Levels, visits: Int, is_steady: Bool }

fn Candidate.new(levels: Levels, samples: [Sample], middle: Int) -> Candidate {
  var above = 0, changes = 0
  for at, sample in samples {
    if sample > middle { above += 1 }
    if at > 0 and (sample > middle) != (samples[at - 1] > middle) { changes += 1 }
  }

  visits = changes.ceil_div(2)
  Candidate { levels, visits, is_steady: min(above, samples.size - above) >= 3 * visits }
}

// A baseline that wanders between two of the digitizer's codes looks like two levels too. It gives
// way to pulses that dwarf it, but a real signal doesn't give way to one surge.
fn Candidate.beats(self, inner: Candidate) -> Bool {
  dwarfs_it = @visits >= 2 and @levels.swing() >= 10 * inner.levels.swing()
  @is_steady and (not inner.is_steady or dwarfs_it)
}
