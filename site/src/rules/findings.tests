import ./analysis { analyze }
import ./generator { Pattern, Recipe, generate }
import ./level_guess/guess { find_levels }
import ./pulses { Polarity }
import ./sample { Sample }
import ./waves { plain_band, plain_levels, repeated, wave }
import ./wording { title_of }

fn suspects_in(samples: [Sample]) -> List<Text> {
  found = find_levels(samples) else panic("it isn't flat")
  findings = judge_automatically(analyze(samples, found.levels, plain_band, :high))
  findings.suspects.map(suspect => "{title_of(suspect)}")
}

// Puts some steps in the middle of a clock, in place of one high stretch and the low one after it.
fn suspects_with(steps: [(Int, Int)]) -> List<Text> {
  clock = repeated(wave([(100, 20), (0, 20)]), 15)
  suspects_in(clock + wave(steps) + clock)
}

test "each kind of fault is named, once" {
  expect suspects_with([(100, 20), (0, 20)]).is_empty()
  expect suspects_with([(100, 8), (0, 32)]) == ["Narrow pulse"]
  expect suspects_with([(100, 32), (0, 8)]) == ["Wide pulse"]
  expect suspects_with([(50, 20), (0, 20)]) == ["Runt"]
  expect suspects_with([(85, 20), (0, 20)]) == ["Weak pulse"]
  expect suspects_with([(0, 40)]) == ["Long gap"]
  expect suspects_with([(140, 1), (100, 19), (0, 20)]) == ["Overshoot"]
  expect suspects_with([(100, 9), (50, 2), (100, 9), (0, 20)]) == ["Dip"]
  expect suspects_with([(60, 5), (100, 15), (0, 20)]) == ["Slow rise"]
  expect suspects_with([(100, 20), (40, 5), (0, 15)]) == ["Slow fall"]
  expect suspects_with([(100, 20), (0, 9), (150, 1), (0, 10)]) == ["Spike"]
  expect suspects_with([(100, 20), (0, 9), (-60, 1), (0, 10)]) == ["Undershoot"]
}

test "runts in place of pulses don't hide a pulse that's simply missing" {
  runt_and_pulse: List<(Int, Int)> = [(50, 20), (0, 20), (100, 20), (0, 20)]
  steps = runt_and_pulse + runt_and_pulse + runt_and_pulse + [(0, 40)]
  expect suspects_with(steps) == ["Runt", "Runt", "Runt", "Long gap"]
}

test "a clock that stalls is a suspect, even after an overshoot or with a runt in the stall" {
  expect suspects_with([(140, 1), (100, 19), (0, 2000)]) == ["Overshoot", "Long gap"]
  expect suspects_with([(25, 1), (0, 2000)]) == ["Long gap", "Runt"]
}

test "a dip in a wide pulse doesn't make a third suspect of the gap after it" {
  expect suspects_with([(100, 10), (50, 2), (100, 20), (0, 8)]) == ["Wide pulse", "Dip"]
}

type Cycle = good | narrow | wide | late | runt | weak | ringing | wide_with_dip | spike | slow

// Each takes the clock's 40 samples.
table steps_of(cycle: Cycle) -> List<(Int, Int)> {
  :good          => [(100, 20), (0, 20)]
  :narrow        => [(100, 3), (0, 37)]
  :wide          => [(100, 32), (0, 8)]
  :late          => [(0, 17), (100, 3), (0, 20)]
  :runt          => [(50, 20), (0, 20)]
  :weak          => [(85, 20), (0, 20)]
  :ringing       => [(140, 1), (100, 19), (0, 20)]
  :wide_with_dip => [(100, 10), (50, 2), (100, 20), (0, 8)]
  :spike         => [(100, 20), (0, 9), (150, 1), (0, 10)]
  :slow          => [(40, 5), (100, 15), (0, 20)]
}

type Stall = Int where it == 0 or 2 <= it <= 50

test "among any other faults, a gap is listed just if the clock stalls for some cycles" (
  cycles: (Cycle, Cycle, Cycle),
  stall: Stall,
  polarity: Polarity,
) {
  clock = repeated(wave(steps_of(:good)), 200)
  steps = steps_of(cycles.0) + [(0, 40 * stall)] + steps_of(cycles.1) + steps_of(cycles.2)
  samples = (clock + wave(steps) + clock).map(it => if polarity is :high { it } else { 100 - it })
  suspects = judge_automatically(analyze(samples, plain_levels, plain_band, polarity)).suspects
  gaps = suspects.filter(it => it.shape is :gap(_)).map(gap => "{title_of(gap)}")
  expect gaps == List.filled(min(stall, 1), "Long gap")
}

test "a pulse that's cut short by the capture isn't a suspect" {
  clock = repeated(wave([(0, 20), (100, 20)]), 15)
  expect suspects_in(wave([(100, 2)]) + clock + wave([(0, 20), (100, 3)])).is_empty()
}

test "the faults that are planted in a clock are found, and nothing else is" {
  capture = generate(Recipe { size: 60_000, seed: each(1..6) })
  expect suspects_in(capture.samples).sorted() == [
    "Dip", "Long gap", "Narrow pulse", "Overshoot", "Runt", "Runt", "Runt", "Slow rise", "Spike",
    "Wide pulse",
  ]
}

test "a healthy board has no suspects" {
  pattern = each(Pattern.clock, Pattern.serial, Pattern.motor, Pattern.strobe)
  capture = generate(Recipe { pattern, size: 120_000, faults: 0, noise: each(0, 8, 20) })
  expect suspects_in(capture.samples) == []
}
