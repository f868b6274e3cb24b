// Chooses the levels while Smooth is on.
import ./levels { FoundLevels, find_levels }
import ./sample { Sample }

// `off` is what's found in the `captured` samples.
pub fn levels_when_smoothed(
  off: FoundLevels?,
  captured: [Sample],
  smoothed: [Sample],
) -> FoundLevels? {
  // Smooth never changes a level that Off finds clearly, nor its warning.
  claim if off is some(found) and found.is_clear { result == off }

  // It neither loses the levels nor makes some up.
  claim (result is none) == (off is none)

  find_levels(smoothed)
}
