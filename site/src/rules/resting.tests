// Draws signals that rest at known voltages for known times.
import random
import ./levels { Levels, find_levels }
import ./sample { Sample }
import ./waves { repeated, wave }

const volt = 1_000_000

// Each rest is a voltage and how many samples it lasts. They're an eighth of their span apart or
// more, and each takes over a twentieth of the time, though never quite as much as another.
fn some_rests(count: Int, edit rng: random.Rng) -> List<(Int, Int)> {
  var between = List.filled_by(7, i => (i + 1) * volt), times = List.filled_by(12, i => 12 + 2 * i)
  rng.shuffle(edit between)
  rng.shuffle(edit times)
  (voltages, offset) = (between[..count - 2] + [0, 8 * volt], rng.between(-20, 20) * volt)
  var rests = List.filled_by(count, i => (voltages[i] + offset, times[i]))
  rng.shuffle(edit rests)
  rests
}

// Adds up to half a percent of the span as noise, and may round to a digitizer's codes.
fn captured(clean: [Sample], edit rng: random.Rng) -> List<Sample> {
  (noise, code) = (40_000.0 * rng.float().powi(2), [1, 70_000][rng.below(2)])
  clean.map(it => i32((it + (noise * rng.normal()).to_int_clamped()).floor_div(code) * code))
}

fn expect_longest_two(levels: Levels?, rests: [(Int, Int)]) {
  longest = rests.sorted_by(rest => -rest.1)[..2].map(rest => rest.0).sorted()
  found = levels else panic("it isn't flat")
  expect (found.low - longest[0]).abs() < volt / 5 and (found.high - longest[1]).abs() < volt / 5
}

type RestCount = Int where 2 <= it <= 6

test "the levels are the two voltages where a signal rests longest" (count: RestCount, seed: u32) {
  var rng = random.new(seed)
  rests = some_rests(count, edit rng)
  found = find_levels(captured(repeated(wave(rests), rng.between(10, 60)), edit rng))
  expect_longest_two(found?.levels, rests)
}

test "so they are if its pulses are rare, with a kick or a step" (seed: u32) {
  var rng = random.new(seed)
  (sign, kick) = (if rng.chance(0.5) { 1 } else { -1 }, rng.between(3, 20))
  rests = [
    (0, rng.between(100, 3000)),
    (sign * [1, 6, 10, 16][rng.below(4)] * volt, kick),
    (sign * 4 * volt, kick + rng.between(3, 40)),
  ]

  found = find_levels(captured(repeated(wave(rests), 10), edit rng))
  expect_longest_two(found?.levels, rests)
}
