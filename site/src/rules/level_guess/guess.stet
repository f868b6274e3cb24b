// Guesses the two voltages at which a digital signal usually rests. None of this is proved.
//
// A few samples that are far from the rest may be glitches, or they may be the only pulses. So the
// guess is made several times, with fewer and fewer of them trimmed off. These are its steps:
//
// 1. Trim a twentieth of the samples from each end of their range (proportions.stet).
// 2. Take the usual voltage on each side of the middle. If that's the height of some runts, take
//    that of the good pulses beyond them (sides.stet).
// 3. If the signal also rests at other voltages, take the two longest rests instead (rests.stet).
// 4. If neither step gave levels, take the extremes of a wave, such as a sine (extremes.stet).
// 5. Repeat steps 2 and 3 with each smaller trim. Each new candidate takes the place of the best so
//    far if it beats it.
// 6. If there's no candidate at all, take the lowest and highest samples.
import ./crowds { has_voltages }
import ./extremes { extremes_of_wave }
import ./proportions { trims_for }
import ./radix { radix_sorted }
import ./rests { longest_rests }
import ./sides { usual_sides }
import ../levels { Levels, are_apart }
import ../sample { Sample }

// If the signal has no two clear levels, as a sine hasn't, these are just its usual extremes. If it
// rests elsewhere too, they're the two voltages where it rests longest.
pub data FoundLevels { levels: Levels, is_clear: Bool, rests_elsewhere: Bool = false }

// Returns none if the signal is flat, or very nearly.
pub fn find_levels(samples: [Sample]) -> FoundLevels? {
  sorted = radix_sorted(samples)
  (lowest, highest) = (try sorted.first(), try sorted.last())
  if not are_apart(lowest, highest) { return none }

  trims = trims_for(sorted)
  var best = candidate_for(trims[0], samples, sorted, 0)
  if best is none and extremes_of_wave(sorted) is some(levels) {
    best = Candidate(levels, samples, sorted, is_clear: false)
  }

  for trim in trims[1..] {
    outer = candidate_for(trim, samples, sorted, best?.levels.swing() else 0) else continue
    if best.map(inner => outer.beats(inner)) else true { best = outer }
  }

  FoundLevels {
    levels: best?.levels else Levels { low: lowest, high: highest },
    is_clear: best?.is_clear else false,
    rests_elsewhere: best?.rests_elsewhere else false,
  }
}

// `inner_swing` is that of the best answer so far, which this one treats as a baseline's noise.
fn candidate_for(trim: Size, samples: [Sample], sorted: [Sample], inner_swing: Int) -> Candidate? {
  sides = usual_sides(sorted, trim)
  rests = longest_rests(samples, sorted, trim, inner_swing, sides)
    else return Candidate(try sides, samples, sorted)
  Candidate {
    ..Candidate(rests.levels, samples, sorted),
    is_scattered: sides is none,
    rests_elsewhere: rests.rests_elsewhere,
  }
}

// `visits` is how often the signal goes to the rarer level. It's steady if it stays there for three
// samples on average, which spikes don't. It flickers if it often changes back after one sample, as
// a digitizer does when it's between two of its codes. It's scattered if the samples aren't bunched
// on each side of the middle, so that only its rests gave it levels.
data Candidate {
  levels: Levels,
  is_clear: Bool,
  visits: Int,
  is_steady: Bool,
  flickers: Bool,
  has_few_codes: Bool,
  is_scattered: Bool = false,
  rests_elsewhere: Bool = false,
}

fn Candidate.new(
  levels: Levels,
  samples: [Sample],
  sorted: [Sample],
  is_clear: Bool = true,
) -> Candidate {
  middle = levels.at(50)
  var above = 0, changes = 0, lone = 0, changed_at = -1
  for at, sample in samples {
    if sample > middle { above += 1 }
    if at > 0 and (sample > middle) != (samples[at - 1] > middle) {
      changes += 1
      if changed_at == at - 1 { lone += 1 }
      changed_at = at
    }
  }

  visits = changes.ceil_div(2)
  Candidate {
    levels,
    is_clear,
    visits,
    is_steady: min(above, samples.size - above) >= 3 * visits,
    flickers: 3 * lone >= visits,
    has_few_codes: not has_voltages(sorted, levels.low, levels.high, 4),
  }
}

// A baseline's noise is seldom as large as 0.7 V, and a logic signal is seldom smaller.
const large_swing = 700_000

// It takes this many pulses to tell what's usual.
const many_visits = 8

// Either these are rare pulses and `inner` is their baseline's noise, or `inner` is the signal and
// these are its glitches. The more it looks like a signal, the more it takes to beat it.
fn Candidate.beats(self, inner: Candidate) -> Bool {
  // Glitches on both sides can put the middle back in the baseline's noise.
  if 2 * @levels.swing() < inner.levels.swing() { return false }

  is_small = inner.levels.swing() < large_swing
  times_taller = @levels.swing() / inner.levels.swing()

  // Rests that were told apart stand, unless they count as one voltage beside these levels.
  if (inner.rests_elsewhere or inner.is_scattered) and times_taller < 10 { return false }
  is_flicker = inner.flickers and (inner.has_few_codes or (is_small and times_taller >= 25))
  may_be_noise = is_flicker or inner.is_scattered or not inner.is_clear
  are_pulses = @is_steady or @visits >= max(many_visits, inner.visits / 2)
  dwarfs_it = are_pulses and times_taller >= if is_small { 10 } else { 25 }

  if inner.is_steady and not may_be_noise {
    dwarfs_it and @visits >= 2
  } else if @visits >= many_visits or (is_small and may_be_noise) {
    @is_steady or dwarfs_it or (may_be_noise and times_taller >= 10)
  } else {
    dwarfs_it
  }
}
