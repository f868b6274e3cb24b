import math { tau }
import random
import ../capture { Capture }
import ../sample { from_volts, to_volts }
import ../smoothing { smoothed }

// The levels with Off, and with this choice of Smooth.
fn before_and_after(volts: [F64], smoothing: Smoothing) -> (FoundLevels?, FoundLevels?) {
  samples = volts.map(it => from_volts(it) else panic("it's within 1000 V"))
  off = find_levels(samples)
  after = smoothed(Capture { name: "", samples: copy samples, rate: 1.0 }, smoothing).samples
  (off, levels_when_smoothed(off, smoothing, samples, after))
}

type Wave = sine | triangle | sawtooth | pulses | pointed_pulses

// These run from 0 to 1, as `phase` does.
table height_of(wave: Wave, phase: F64) -> F64 {
  :sine           | _ => 0.5 + 0.5 * (tau * phase).sin()
  :triangle       | _ => (2.0 * phase - 1.0).abs()
  :sawtooth       | _ => phase
  :pulses         | _ => if phase < 0.1 { 1.0 } else { 0.0 }
  :pointed_pulses | _ => max(0.0, 1.0 - 10.0 * (phase - 0.5).abs())
}

test "under light noise, any wave keeps the levels that Off finds" (
  wave: Wave,
  smoothing: Smoothing,
  seed: u32,
) {
  var rng = random.new(seed)
  (period, noise) = (4.0 * (100.0).pow(rng.float()), 0.03 * rng.float().powi(2))
  var volts = List.filled_by(4000, at => {
    cycles = F64(at) / period
    height_of(wave, cycles - cycles.floor()) + noise * rng.normal()
  })

  if rng.chance(0.5) { volts[rng.below(volts.size)] = 6.0 }
  (off, after) = before_and_after(volts, smoothing)
  expect after == off
}

test "a clock's levels are found through noise of a quarter of its swing" (seed: u32) {
  var rng = random.new(seed)
  volts = List.filled_by(10_050, at => F64(at / 50 % 2) + 0.25 * rng.normal())
  levels = before_and_after(volts, :nine).1?.levels else panic("it isn't flat")
  expect to_volts(levels.low).is_near(0.0, 0.1) and to_volts(levels.high).is_near(1.0, 0.1)
}

test "a sine's levels come from the smoothed samples if its noise is heavy" (seed: u32) {
  var rng = random.new(seed)
  volts = List.filled_by(10_000, at => height_of(:sine, F64(at) / 200.0) + 0.2 * rng.normal())
  levels = before_and_after(volts, :nine).1?.levels else panic("it isn't flat")
  expect to_volts(levels.low).is_near(0.0, 0.12) and to_volts(levels.high).is_near(1.0, 0.12)
}
