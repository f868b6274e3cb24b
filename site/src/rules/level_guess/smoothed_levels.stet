// Smooth keeps the levels that Off finds, unless noise hid them.
import ./guess { FoundLevels, find_levels }
import ../sample { Sample }
import ../smoothing { Smoothing }

// `off` is what's found in the `raw` samples.
pub fn levels_when_smoothed(
  off: FoundLevels?,
  smoothing: Smoothing,
  raw: [Sample],
  smoothed: [Sample],
) -> FoundLevels? {
  claim if smoothing is :off { result == off }

  // Smooth never changes a level that Off finds clearly, nor its warning.
  claim if off is some(found) and found.is_clear { result == off }

  // It neither loses the levels nor makes some up.
  claim (result is none) == (off is none)

  unsmoothed = try off
  if smoothing is :off or unsmoothed.is_clear { return off }
  if not is_noisy(raw, unsmoothed.levels.swing()) { return off }
  find_levels(smoothed) else unsmoothed
}

// A leg runs from one turn of the signal to the next. A wave's legs cover most of its swing, and
// those of light noise very little. Heavy noise turns often, and most of its legs are in between.
fn is_noisy(samples: [Sample], swing: Int) -> Bool {
  var legs = 0, middling = 0, turned_at = Int(samples.first() else return false), is_rising = true
  for at in 1..samples.size {
    (previous, sample) = (samples[at - 1], samples[at])
    if sample == previous or (sample > previous) == is_rising { continue }
    legs += 1
    if swing / 10 < (previous - turned_at).abs() < 2 * swing / 3 { middling += 1 }
    (turned_at, is_rising) = (previous, not is_rising)
  }

  2 * middling > legs and 10 * middling >= samples.size
}
