// Finds the usual extremes of a wave, which has no two levels to rest at.
import ./crowds { has_voltages, scatter }
import ./proportions { brief_count, trimmed_ends }
import ../levels { Levels, are_apart }
import ../sample { Sample }

// It takes this many different voltages to tell a wave from noise.
const fewest_voltages = 16

// A sine or a ramp fills its range, so whatever is far outside that is a glitch. Returns none for
// noise, which thins out instead, or has too few voltages to tell.
pub fn extremes_of_wave(sorted: [Sample]) -> Levels? {
  (bottom, top) = trimmed_ends(sorted, brief_count(sorted))
  span = Int(top) - bottom
  if 2 * scatter(sorted) <= span or not has_voltages(sorted, bottom, top, fewest_voltages) {
    return none
  }

  margin = span / 16
  low = sorted[sorted.partition_point(sample => sample < bottom - margin)]
  high = sorted[sorted.partition_point(sample => sample <= top + margin) - 1]
  if are_apart(low, high) { Levels { low, high } } else { none }
}
