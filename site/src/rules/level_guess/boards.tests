// Draws boards whose levels are known, captures them as a scope would, and looks for the levels.
import math { tau }
import random
import ./guess { FoundLevels, find_levels }
import ../sample { from_volts, to_volts }

type Shape = clock | fast_clock | sine | strobe | narrow_strobe

const size = 20_000

// These signals run from 0 to 1.
fn drawn(shape: Shape, edit rng: random.Rng) -> List<F64> {
  (width, gap) = match shape {
    :clock | :sine => (rng.between(5, 100), rng.between(5, 100))
    :fast_clock => (rng.between(1, 2), rng.between(1, 3))
    :strobe => (rng.between(20, 50), rng.between(500, 1000))
    :narrow_strobe => (rng.between(1, 2), rng.between(30, 90))
  }

  period = width + gap
  List.filled_by(size, at => match shape {
    :sine => 0.5 + 0.5 * (tau * F64(at) / (F64(period) + 0.37)).sin()
    else => if at % period < width { 1.0 } else { 0.0 }
  })
}

fn add_glitches(edit signal: [F64], tallest: F64, edit rng: random.Rng) {
  for _ in 0..rng.between(0, 3) {
    (at, height) = (rng.below(size - 5), tallest * rng.float().powi(2))
    signal[at..at + rng.between(1, 5)].fill(if rng.chance(0.7) { height } else { -height })
  }
}

// It may be upside down or offset, and it gets noise, hum and a digitizer's steps. `dither` is the
// least noise, in steps. With none, a small clock with one surge has just the same samples as a
// baseline on two codes with one pulse.
fn expect_levels_found(
  signal: [F64],
  swing: F64,
  edit rng: random.Rng,
  dither: F64 = 0.0,
) -> FoundLevels {
  (low, is_flipped) = (-swing * rng.float(), rng.chance(0.5))
  codes = F64(if rng.chance(0.7) { rng.between(40, 200) } else { 4000 })
  (noise, hum) = (max(0.015 * rng.float().powi(3), dither / codes), 0.015 * rng.float().powi(3))
  samples = List.filled_by(signal.size, at => {
    clean = if is_flipped { 1.0 - signal[at] } else { signal[at] }
    code =
      ((low / swing + clean + noise * rng.normal() + hum * (F64(at) / 900.0).sin()) * codes).round()
    from_volts(swing * code / codes) else panic("it's within 1000 V")
  })

  found = find_levels(samples) else panic("it isn't flat")
  expect to_volts(found.levels.low).is_near(low, swing / 10.0)
  expect to_volts(found.levels.high).is_near(low + swing, swing / 10.0)
  found
}

test "a board's levels are found, despite a few glitches of up to twenty swings" (
  shape: Shape,
  seed: u32,
) {
  var rng = random.new(seed)
  var signal = drawn(shape, edit rng)
  add_glitches(edit signal, 20.0, edit rng)
  found = expect_levels_found(signal, [0.8, 1.8, 3.3, 5.0, 24.0][rng.below(5)], edit rng)
  expect not found.rests_elsewhere
}

test "a small signal that rests at its levels keeps them, despite glitches of up to eight swings" (
  seed: u32,
) {
  var rng = random.new(seed)
  var signal = drawn([Shape.clock, :fast_clock, :strobe][rng.below(3)], edit rng)
  add_glitches(edit signal, 8.0, edit rng)
  found = expect_levels_found(signal, 0.35, edit rng, dither: 0.4)
  expect not found.rests_elsewhere
}

test "a healthy signal's levels are found at any voltage" (shape: Shape, seed: u32) {
  var rng = random.new(seed)
  found = expect_levels_found(
    drawn(shape, edit rng),
    [0.01, 0.35, 3.3, 48.0, 400.0][rng.below(5)],
    edit rng,
  )
  expect not found.rests_elsewhere
}

test "a lone pulse on a quiet line gives its levels, however narrow it is" (seed: u32) {
  var rng = random.new(seed)
  var signal = List.filled(size, 0.0)
  at = rng.below(size - 512)
  signal[at..at + (1 << rng.below(10))].fill(1.0)
  found = expect_levels_found(signal, [0.35, 3.3, 12.0][rng.below(3)], edit rng, dither: 0.4)
  expect not found.rests_elsewhere
}

// A hundred pulses, of which `runts` are only `height` tall.
fn runty(runts: Int, height: F64, width: Int, gap: Int, edit rng: random.Rng) -> List<F64> {
  var heights = List.filled(runts, height) + List.filled(100 - runts, 1.0)
  rng.shuffle(edit heights)
  heights.flat_map(top => List.filled(gap, 0.0) + List.filled(width, top))
}

type Minority = Int where 0 <= it < 50

test "the levels are where most pulses rest, however many are runts and however narrow" (
  runts: Minority,
  seed: u32,
) {
  var rng = random.new(seed)
  width = [1, 2, 3, 10, 50][rng.below(5)]
  height = if rng.chance(0.7) { 0.62 + 0.23 * rng.float() } else { 0.25 + 0.15 * rng.float() }
  signal = runty(runts, height, width, width * rng.between(2, 20), edit rng)
  _ = expect_levels_found(signal, [0.8, 3.3, 24.0][rng.below(3)], edit rng)
}

type Edges = straight | rounded | ringing

// Edges take up to a whole pulse, and ringing overshoots by up to half the swing.
fn shaped(square: [F64], edges: Edges, time: F64, edit rng: random.Rng) -> List<F64> {
  (pace, damping) = (1.0 / (1.0 + time * rng.float()), 0.2 + 0.5 * rng.float())
  speed = min(0.9, (5.0 + 8.0 * rng.float()) / (damping * time))
  var signal = List<F64>(), level = 0.0, slope = 0.0
  for target in square {
    slope = match edges {
      :straight => (target - level).clamp(-pace, pace)
      :rounded => (target - level) * min(1.0, 5.0 * pace)
      :ringing => slope + speed * (speed * (target - level) - 2.0 * damping * slope)
    }

    level += slope
    signal.push(level)
  }

  signal
}

test "slow edges and ringing aren't taken for a third rest" (edges: Edges, seed: u32) {
  var rng = random.new(seed)
  half = rng.between(20, 200)
  square = List.filled_by(size, at => F64(at / half % 2))
  signal = shaped(square, edges, 0.9 * F64(half), edit rng)
  expect not expect_levels_found(signal, 3.3, edit rng).rests_elsewhere
}
