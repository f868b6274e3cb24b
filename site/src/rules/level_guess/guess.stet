// Guesses the two voltages at which a digital signal usually rests. None of this is proved.
//
// A few samples that are far from the rest may be glitches, or they may be the only pulses. So the
// guess is made several times, with fewer and fewer of them trimmed off. These are its steps:
//
// 1. Trim a twentieth of the samples from each end of their range (proportions.stet).
// 2. Take the usual voltage on each side of the middle. If that's the height of some runts, take
//    that of the good pulses beyond them (sides.stet).
// 3. If the signal also rests at other voltages, take the two longest rests instead (rests.stet).
// 4. If neither step gave levels, take the extremes of a wave, such as a sine (extremes.stet).
// 5. Repeat steps 2 and 3 with each smaller trim. Each new candidate takes the place of the best so
//    far if it beats it (candidate.stet).
// 6. If there's no candidate at all, take the lowest and highest samples.
import ./candidate { Basis, Candidate }
import ./extremes { extremes_of_wave }
import ./proportions { trims_for }
import ./radix { radix_sorted }
import ./rests { longest_rests }
import ./sides { usual_sides }
import ../levels { Levels, are_apart }
import ../sample { Sample }

// If the signal has no two clear levels, as a sine hasn't, these are just its usual extremes. If it
// rests elsewhere too, they're the two voltages where it rests longest.
pub data FoundLevels { levels: Levels, is_clear: Bool, rests_elsewhere: Bool = false }

// Returns none if the signal is flat, or very nearly.
pub fn find_levels(samples: [Sample]) -> FoundLevels? {
  sorted = radix_sorted(samples)
  (lowest, highest) = (try sorted.first(), try sorted.last())
  if not are_apart(lowest, highest) { return none }

  trims = trims_for(sorted)
  var best = candidate_for(trims[0], samples, sorted, 0)
  if best is none and extremes_of_wave(sorted) is some(levels) {
    best = Candidate(levels, :extremes, samples, sorted)
  }

  for trim in trims[1..] {
    outer = candidate_for(trim, samples, sorted, best?.levels.swing() else 0) else continue
    if best.map(inner => outer.beats(inner)) else true { best = outer }
  }

  winner = best
    else return FoundLevels { levels: Levels { low: lowest, high: highest }, is_clear: false }
  FoundLevels {
    levels: winner.levels,
    is_clear: winner.basis is not :extremes,
    rests_elsewhere: winner.rests_elsewhere,
  }
}

// Steps 2 and 3. `inner_swing` is that of the best candidate so far, which this one treats as a
// baseline's noise.
fn candidate_for(trim: Size, samples: [Sample], sorted: [Sample], inner_swing: Int) -> Candidate? {
  sides = usual_sides(sorted, trim)
  basis: Basis = if sides is none { :rests_alone } else { :sides }
  match longest_rests(samples, sorted, trim, inner_swing, sides) {
    some(rests) =>
      Candidate(rests.levels, basis, samples, sorted, rests_elsewhere: rests.rests_elsewhere)
    none => Candidate(try sides, basis, samples, sorted)
  }
}
