import ./analysis { analyze }
import ./generator { Pattern, Recipe, generate }
import ./levels { find_levels }
import ./sample { Sample }
import ./waves { plain_band, repeated, wave }
import ./wording { title_of }

fn suspects_in(samples: [Sample]) -> List<Text> {
  found = find_levels(samples) else panic("it isn't flat")
  findings = Findings(analyze(samples, found.levels, plain_band, :high))
  findings.suspects.map(suspect => "{title_of(suspect)}")
}

// Puts some steps in the middle of a clock, in place of one high stretch and the low one after it.
fn suspects_with(steps: [(Int, Int)]) -> List<Text> {
  clock = repeated(wave([(100, 20), (0, 20)]), 15)
  suspects_in(clock + wave(steps) + clock)
}

test "each kind of fault is named, once" {
  expect suspects_with([(100, 20), (0, 20)]).is_empty()
  expect suspects_with([(100, 8), (0, 32)]) == ["Narrow pulse"]
  expect suspects_with([(100, 32), (0, 8)]) == ["Wide pulse"]
  expect suspects_with([(50, 20), (0, 20)]) == ["Runt"]
  expect suspects_with([(85, 20), (0, 20)]) == ["Weak pulse"]
  expect suspects_with([(0, 40)]) == ["Long gap"]
  expect suspects_with([(140, 1), (100, 19), (0, 20)]) == ["Overshoot"]
  expect suspects_with([(100, 9), (50, 2), (100, 9), (0, 20)]) == ["Dip"]
  expect suspects_with([(60, 5), (100, 15), (0, 20)]) == ["Slow rise"]
  expect suspects_with([(100, 20), (40, 5), (0, 15)]) == ["Slow fall"]
  expect suspects_with([(100, 20), (0, 9), (150, 1), (0, 10)]) == ["Spike"]
  expect suspects_with([(100, 20), (0, 9), (-60, 1), (0, 10)]) == ["Undershoot"]
}

test "runts in place of pulses don't hide a pulse that's simply missing" {
  runt_and_pulse: List<(Int, Int)> = [(50, 20), (0, 20), (100, 20), (0, 20)]
  steps = runt_and_pulse + runt_and_pulse + runt_and_pulse + [(0, 40)]
  expect suspects_with(steps) == ["Runt", "Runt", "Runt", "Long gap"]
}

test "a clock that stalls is a suspect, even after an overshoot or with a runt in the stall" {
  expect suspects_with([(140, 1), (100, 19), (0, 2000)]) == ["Overshoot", "Long gap"]
  expect suspects_with([(25, 1), (0, 2000)]) == ["Long gap", "Runt"]
}

test "a dip in a wide pulse doesn't make a third suspect of the gap after it" {
  expect suspects_with([(100, 10), (50, 2), (100, 20), (0, 8)]) == ["Wide pulse", "Dip"]
}

test "a pulse that's cut short by the capture isn't a suspect" {
  clock = repeated(wave([(0, 20), (100, 20)]), 15)
  expect suspects_in(wave([(100, 2)]) + clock + wave([(0, 20), (100, 3)])).is_empty()
}

test "the faults that are planted in a clock are found, and nothing else is" {
  capture = generate(Recipe { size: 60_000, seed: each(1..6) })
  expect suspects_in(capture.samples).sorted() == [
    "Dip", "Long gap", "Narrow pulse", "Overshoot", "Runt", "Runt", "Runt", "Slow rise", "Spike",
    "Wide pulse",
  ]
}

test "a healthy board has no suspects" {
  pattern = each(Pattern.clock, Pattern.serial, Pattern.motor, Pattern.strobe)
  capture = generate(Recipe { pattern, size: 120_000, faults: 0, noise: each(0, 8, 20) })
  expect suspects_in(capture.samples) == []
}
