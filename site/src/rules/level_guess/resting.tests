// Draws signals that rest at known voltages for known times.
import random
import ./guess { find_levels }
import ../levels { Levels }
import ../sample { Sample }
import ../waves { repeated, wave }

const volt = 1_000_000

// Each rest is a voltage and how many samples it lasts. They're an eighth of their span apart or
// more, and each takes over a twentieth of the time, though never quite as much as another.
fn some_rests(count: Int, edit rng: random.Rng) -> List<(Int, Int)> {
  var between = List.filled_by(7, i => (i + 1) * volt), times = List.filled_by(12, i => 12 + 2 * i)
  rng.shuffle(edit between)
  rng.shuffle(edit times)
  (voltages, offset) = (between[..count - 2] + [0, 8 * volt], rng.between(-20, 20) * volt)
  var rests = List.filled_by(count, i => (voltages[i] + offset, times[i]))
  rng.shuffle(edit rests)
  rests
}

// Adds up to half a percent of the span as noise, and may round to a digitizer's codes.
fn captured(clean: [Sample], edit rng: random.Rng) -> List<Sample> {
  (noise, code) = (40_000.0 * rng.float().powi(2), [1, 70_000][rng.below(2)])
  clean.map(it => i32((it + (noise * rng.normal()).to_int_clamped()).floor_div(code) * code))
}

fn expect_longest_two(levels: Levels?, rests: [(Int, Int)]) {
  longest = rests.sorted_by(rest => -rest.1)[..2].map(rest => rest.0).sorted()
  found = levels else panic("it isn't flat")
  expect (found.low - longest[0]).abs() < volt / 5 and (found.high - longest[1]).abs() < volt / 5
}

type RestCount = Int where 2 <= it <= 6

test "the levels are the two voltages where a signal rests longest" (count: RestCount, seed: u32) {
  var rng = random.new(seed)
  rests = some_rests(count, edit rng)
  found = find_levels(captured(repeated(wave(rests), rng.between(10, 60)), edit rng))
  expect_longest_two(found?.levels, rests)
  expect found?.is_clear == true and found?.rests_elsewhere == (count > 2)
}

test "so they are if its pulses are rare, with a kick or a step" (seed: u32) {
  var rng = random.new(seed)
  (sign, kick) = (if rng.chance(0.5) { 1 } else { -1 }, rng.between(3, 20))
  rests = [
    (0, rng.between(100, 3000)),
    (sign * [1, 6, 10, 16][rng.below(4)] * volt, kick),
    (sign * 4 * volt, kick + rng.between(3, 40)),
  ]

  found = find_levels(captured(repeated(wave(rests), 10), edit rng))
  expect_longest_two(found?.levels, rests)
}

// The levels in hundredths of a volt, and whether there's a warning.
fn found_in(steps: [(Int, Int)]) -> (Int, Int, Bool) {
  cycle = wave(steps.map(((voltage, count)) => (voltage * 10_000, count)))
  found = find_levels(repeated(cycle, 20)) else panic("it isn't flat")
  (found.levels.low / 10_000, found.levels.high / 10_000, found.rests_elsewhere)
}

test "a third voltage has to take over a twentieth of the capture" {
  expect found_in([(0, 50), (400, 5), (120, 45)]) == (0, 120, false)
  expect found_in([(0, 49), (400, 5), (120, 45)]) == (0, 120, true)
}

test "voltages within a tenth of their span count as one" {
  expect found_in([(0, 50), (90, 20), (100, 30)]) == (0, 100, false)
  expect found_in([(0, 50), (89, 20), (100, 30)]) == (0, 100, true)
  expect found_in([(0, 31), (50, 29), (100, 18), (92, 22)]) == (0, 92, true)
}

test "a tie goes to the voltage that's further from the middle, and then to the lower" {
  expect found_in([(0, 50), (70, 25), (100, 25)]) == (0, 100, true)
  expect found_in([(0, 25), (30, 25), (100, 50)]) == (0, 100, true)
  expect found_in([(0, 30), (50, 30), (100, 30)]) == (0, 100, true)
  expect found_in([(0, 30), (50, 40), (100, 30)]) == (0, 50, true)
}

test "it takes three samples in a row to rest" {
  expect found_in([(0, 10), (50, 2), (100, 10)]) == (0, 100, false)
  expect found_in([(0, 10), (50, 3), (100, 10)]) == (0, 100, true)
}

test "a kick that dies away isn't a level, however long it takes" {
  kick = List.filled_by(each(8, 12, 20), i => (400 - 13 * i, 1))
  expect found_in([(0, 50)] + kick + [(120, 30)]) == (0, 120, false)
}

test "a baseline that wanders over three codes isn't three rests under a tall pulse" {
  baseline = repeated(wave([(0, 50), (40_000, 30), (80_000, 20), (40_000, 30)]), 50)
  found = find_levels(baseline + wave([(3 * volt, 20)]) + baseline)
  expect found?.levels.high == 3 * volt and found?.rests_elsewhere == false
}
