// Small signals for the rules' tests. Their levels are 0 and 100, so a sample reads as a
// percentage.
import random
import ./levels { BandSetting, Levels }
import ./sample { Sample, time_of }
import ./viewport { Viewport }

pub const plain_levels = Levels { low: 0, high: 100 }
pub const plain_band = BandSetting { bottom: 20, top: 80 }

// Each step is a voltage, and how many samples it lasts.
pub fn wave(steps: [(Int, Int)]) -> List<Sample> {
  steps.flat_map(((voltage, count)) => List.filled(count, i32(voltage)))
}

pub fn repeated(samples: [Sample], times: Size) -> List<Sample> {
  var all = List<Sample>()
  for _ in 0..times { all.extend(samples) }
  all
}

// A clock of up to 12,000 samples, with bursts of glitches of many heights and widths.
pub fn glitchy_clock(edit rng: random.Rng) -> List<Sample> {
  half = rng.between(5, 60)
  var samples = repeated(wave([(0, half), (100, half)]), rng.between(20, 100))
  for _ in 0..rng.between(1, 12) {
    var at = rng.below(samples.size)
    for _ in 0..rng.between(1, 12) {
      end = min(samples.size, at + if rng.chance(0.7) { 1 } else { rng.between(2, 30) })
      samples[at..end].fill(i32(rng.between(-30, 130)))
      at = min(samples.size, end + rng.below(4))
    }
  }

  samples
}

// The whole capture, and some stretches of it of every size, which end between samples.
pub fn some_views(samples: [Sample], edit rng: random.Rng) -> List<Viewport> {
  length = time_of(samples.size - 1)
  var views: List<Viewport> = [Viewport.whole(length)]
  for zoom in [1, 2, 10, 100] {
    views.push(Viewport(rng.below(length), rng.below(length / zoom), length))
  }

  views
}
