// Finds the two voltages at which a digital signal usually rests.
import ./crowds { most_usual, past_runts }
import ./radix { radix_sorted }
import ./rests { longest_rests }
import ../levels { Levels, are_apart }
import ../sample { Sample }

// If the signal has no two clear levels, as a sine hasn't, these are just its usual extremes. If it
// rests elsewhere too, they're the two voltages where it rests longest.
pub data FoundLevels { levels: Levels, is_clear: Bool, rests_elsewhere: Bool = false }

// Returns none if the signal is flat, or very nearly.
//
// A few samples that are far from the rest may be a spike, or they may be the only pulses. So this
// first ignores a twentieth at each end, and then fewer and fewer, and keeps the likeliest answer.
pub fn find_levels(samples: [Sample]) -> FoundLevels? {
  sorted = radix_sorted(samples)
  (lowest, highest) = (try sorted.first(), try sorted.last())
  if not are_apart(lowest, highest) { return none }

  var ignored = sorted.size.ceil_div(20)
  var best = candidate_ignoring(ignored, samples, sorted, 0)
  if best is none and extremes_of_wave(sorted) is some(levels) {
    best = Candidate(levels, samples, sorted, is_clear: false)
  }

  while ignored > 0 {
    ignored /= 10
    outer = candidate_ignoring(ignored, samples, sorted, best?.levels.swing() else 0) else continue
    if best.map(inner => outer.beats(inner)) else true { best = outer }
  }

  FoundLevels {
    levels: best?.levels else Levels { low: lowest, high: highest },
    is_clear: best?.is_clear else false,
    rests_elsewhere: best?.rests_elsewhere else false,
  }
}

// `inner_swing` is that of the best answer so far, which this one treats as a baseline's noise.
fn candidate_ignoring(
  ignored: Size,
  samples: [Sample],
  sorted: [Sample],
  inner_swing: Int,
) -> Candidate? {
  sides = clear_levels(sorted, ignored)
  rests = longest_rests(samples, sorted, min(ignored, sorted.size / 20), inner_swing, sides)
    else return Candidate(try sides, samples, sorted)
  Candidate {
    ..Candidate(rests.levels, samples, sorted),
    is_scattered: sides is none,
    rests_elsewhere: rests.rests_elsewhere,
  }
}

// Returns none unless the samples on each side of the middle are bunched well away from the others.
fn clear_levels(sorted: [Sample], ignored: Size) -> Levels? {
  middle = (Int(sorted[ignored]) + Int(sorted[sorted.size - 1 - ignored])).floor_div(2)
  split = sorted.partition_point(sample => sample <= middle)
  if min(split, sorted.size - split) <= ignored { return none }
  (below, above) = (sorted[..split], sorted[split..])
  (low, high) = (most_usual(below), most_usual(above))
  swing = Int(high) - low
  if not are_apart(low, high) or swing <= 2 * (scatter(below) + scatter(above)) { return none }
  Levels {
    low: past_runts(below, low, :falling, swing),
    high: past_runts(above, high, :rising, swing),
  }
}

fn scatter(sorted: [Sample]) -> Int {
  quarter = sorted.size / 4
  Int(sorted[sorted.size - 1 - quarter]) - Int(sorted[quarter])
}

// A sine or a ramp fills its range, so whatever is far outside that is a glitch. Returns none for
// noise, which thins out instead, or has too few voltages to tell.
fn extremes_of_wave(sorted: [Sample]) -> Levels? {
  ignored = sorted.size / 20
  (bottom, top) = (Int(sorted[ignored]), Int(sorted[sorted.size - 1 - ignored]))
  if 2 * scatter(sorted) <= top - bottom or not has_voltages(sorted, bottom, top, 16) {
    return none
  }

  margin = (top - bottom) / 16
  low = sorted[sorted.partition_point(sample => sample < bottom - margin)]
  high = sorted[sorted.partition_point(sample => sample <= top + margin) - 1]
  if are_apart(low, high) { Levels { low, high } } else { none }
}

// Whether there are this many different voltages from `low` to `high`.
fn has_voltages(sorted: [Sample], low: Int, high: Int, count: Size) -> Bool {
  var voltage = low - 1
  for _ in 0..count {
    voltage = Int(sorted.get(sorted.partition_point(sample => sample <= voltage)) else return false)
  }

  voltage <= high
}

// `visits` is how often the signal goes to the rarer level. It's steady if it stays there for three
// samples on average, which spikes don't. It flickers if it often changes back after one sample, as
// a digitizer does when it's between two of its codes. It's scattered if the samples aren't bunched
// on each side of the middle, so that only its rests gave it levels.
data Candidate {
  levels: Levels,
  is_clear: Bool,
  visits: Int,
  is_steady: Bool,
  flickers: Bool,
  has_few_codes: Bool,
  is_scattered: Bool = false,
  rests_elsewhere: Bool = false,
}

fn Candidate.new(
  levels: Levels,
  samples: [Sample],
  sorted: [Sample],
  is_clear: Bool = true,
) -> Candidate {
  middle = levels.at(50)
  var above = 0, changes = 0, lone = 0, changed_at = -1
  for at, sample in samples {
    if sample > middle { above += 1 }
    if at > 0 and (sample > middle) != (samples[at - 1] > middle) {
      changes += 1
      if changed_at == at - 1 { lone += 1 }
      changed_at = at
    }
  }

  visits = changes.ceil_div(2)
  Candidate {
    levels,
    is_clear,
    visits,
    is_steady: min(above, samples.size - above) >= 3 * visits,
    flickers: 3 * lone >= visits,
    has_few_codes: not has_voltages(sorted, levels.low, levels.high, 4),
  }
}

// A baseline's noise is seldom as large as 0.7 V, and a logic signal is seldom smaller.
const large_swing = 700_000

// It takes this many pulses to tell what's usual.
const many_visits = 8

// Either these are rare pulses and `inner` is their baseline's noise, or `inner` is the signal and
// these are its glitches. The more it looks like a signal, the more it takes to beat it.
fn Candidate.beats(self, inner: Candidate) -> Bool {
  // Glitches on both sides can put the middle back in the baseline's noise.
  if 2 * @levels.swing() < inner.levels.swing() { return false }

  is_small = inner.levels.swing() < large_swing
  times_taller = @levels.swing() / inner.levels.swing()

  // Rests that were told apart stand, unless they count as one voltage beside these levels.
  if (inner.rests_elsewhere or inner.is_scattered) and times_taller < 10 { return false }
  is_flicker = inner.flickers and (inner.has_few_codes or (is_small and times_taller >= 25))
  may_be_noise = is_flicker or inner.is_scattered or not inner.is_clear
  are_pulses = @is_steady or @visits >= max(many_visits, inner.visits / 2)
  dwarfs_it = are_pulses and times_taller >= if is_small { 10 } else { 25 }

  if inner.is_steady and not may_be_noise {
    dwarfs_it and @visits >= 2
  } else if @visits >= many_visits or (is_small and may_be_noise) {
    @is_steady or dwarfs_it or (may_be_noise and times_taller >= 10)
  } else {
    dwarfs_it
  }
}
