// Small signals for the rules' tests. Their levels are 0 and 100, so a sample reads as a
// percentage.
import ./levels { BandSetting, Levels }
import ./sample { Sample }

pub const plain_levels = Levels { low: 0, high: 100 }
pub const plain_band = BandSetting { bottom: 20, top: 80 }

// Each step is a voltage, and how many samples it lasts.
pub fn wave(steps: [(Int, Int)]) -> List<Sample> {
  steps.flat_map(((voltage, count)) => List.filled(count, i32(voltage)))
}

pub fn repeated(samples: [Sample], times: Size) -> List<Sample> {
  var all = List<Sample>()
  for _ in 0..times { all.extend(samples) }
  all
}
