import ../waves { plain_levels, repeated, wave }

const clear = FoundLevels { levels: plain_levels, is_clear: true }
const tall = FoundLevels { levels: Levels { low: 0, high: 10_000 }, is_clear: true }

test "overshoot and slopes don't move the levels" {
  cycle = wave([(0, 6), (30, 1), (70, 1), (130, 1), (110, 1), (100, 5), (40, 1), (-20, 1)])
  expect find_levels(repeated(cycle, 10)) == clear
}

type Stay = Int where 1 <= it <= 40

test "a level is where its side rests longest, whichever way up" (stepped: Stay, full: Stay) {
  (step, sign) = (each(850, 950), each(1, -1))
  cycle = wave([(0, 50), (sign * step, stepped), (sign * 1000, full)])
  level = i32(sign * if stepped > full { step } else { 1000 })
  found = find_levels(repeated(cycle, 20))?.levels
  if stepped != full {
    expect found == Levels { low: min(level, 0), high: max(level, 0) }
  }
}

test "a narrow pulse's level is its top, and not its slope" {
  slope = wave([(2500, 1), (5000, 1), (7500, 1)])
  cycle = wave([(0, 90)]) + slope + wave([(10_000, 3)]) + slope.reversed()
  expect find_levels(repeated(cycle, 100)) == tall
}

test "a huge spike or a short surge isn't taken for a level" {
  clock = repeated(wave([(0, 10), (100, 10)]), 50)
  expect find_levels(clock + wave([(each(90_000, -90_000), each(1, 10))]) + clock) == clear
}

test "nor is a surge so tall that the rest of its side is a speck" {
  clock = repeated(wave([(0, 100), (6000, 1), (10_000, 100)]), 5)
  expect find_levels(clock + wave([(9_000_000, 20)]) + clock) == tall
}

test "one rare pulse is the high level, even over a baseline that flickers" {
  baseline = repeated(wave([(0, 2), (each(0, 100), 1)]), 2000)
  expect find_levels(baseline + wave([(10_000, 8)]) + baseline) == tall
}

test "rare pulses are the high level over a baseline that wanders slowly between two codes" {
  baseline = repeated(wave([(0, 12), (100, 6)]), 100)
  expect find_levels(repeated(baseline + wave([(10_000, 8)]), 3)) == tall
}

const volt = 1_000_000
const logic = FoundLevels { levels: Levels { low: 0, high: 3_000_000 }, is_clear: true }

test "two surges aren't taken for a clock's high level" {
  clock = repeated(wave([(0, 10), (3 * volt, 10)]), 50)
  expect find_levels(repeated(clock + wave([(40 * volt, 5)]) + clock, 2)) == logic
}

test "a surge isn't taken for a level of a signal whose pulses are two samples wide" {
  pulses = repeated(wave([(0, each(2, 98)), (3 * volt, 2)]), 100)
  expect find_levels(pulses + wave([(each(12, -9) * volt, 5)]) + pulses) == logic
}

test "a fast clock keeps its levels under a dozen huge spikes" {
  clock = repeated(wave([(0, 2), (volt, 1), (3 * volt, 2), (volt / 2, 1)]), 100)
  expect find_levels(repeated(clock + wave([(90 * volt, 1)]), 12)) == logic
}

test "rare pulses are the high level over crosstalk or ripple" {
  ripple = List.filled_by(40, at => i32((at - 20).abs() * 25_000))
  baseline =
    repeated(each(wave([(0, 20), (200_000, 20)]), wave([(0, 39), (500_000, 1)]), ripple), 20)
  found = find_levels(repeated(baseline + wave([(3 * volt, 3)]), 8))
  expect found?.levels.high == logic.levels.high
}

test "narrow pulses are the high level over a baseline that flickers" {
  baseline = repeated(wave([(0, 9), (40_000, 1)]), 50)
  expect find_levels(repeated(baseline + wave([(3 * volt, 2)]), 20)) == logic
}

test "one pulse is the high level over a baseline that flickers as it drifts" {
  flicker = repeated([0, 40_000], 5)
  baseline = repeated(wave([(0, 200)]) + flicker + wave([(40_000, 200)]) + flicker, 5)
  expect find_levels(baseline + wave([(3 * volt, 50)]) + baseline) == logic
}

test "a spike doesn't move the levels of a clock that never rests" {
  var clock = List.filled_by(4000, at => i32((at % 40 - 20).abs() * 150_000))
  clock[500] = i32(each(5, 12, -2) * volt)
  expect find_levels(clock) == FoundLevels { ..logic, is_clear: false }
}

test "a spike isn't taken for a level in a very short capture" {
  expect find_levels(wave([(0, 4), (100, 4), (0, 2), (900, 1), (0, 2)])) == clear
}

test "a signal that changes at every sample still has its levels" {
  expect find_levels([0, 100, 0, 100, 0]) == clear
}

test "a ramp has no clear levels, so its extremes stand in" {
  ramp = List.filled_by(101, at => i32(at))
  expect find_levels(ramp) == FoundLevels { levels: plain_levels, is_clear: false }
}

test "there are levels unless the signal is flat, and both are voltages that it has" (
  samples: List<Sample>,
) {
  match find_levels(samples) {
    some(found) => expect samples.has(found.levels.low) and samples.has(found.levels.high)
    none => expect samples.all(a => samples.all(b => Int(a) - Int(b) < 100))
  }
}

test "a few microvolts aren't two levels" { expect find_levels([4, 0, 1, 0, 2]) is none }
