import ../sample { Sample }

const digit_bits = 11
const digit_values = 1 << digit_bits

// Gives what `samples.sorted()` does, several times faster in a browser.
pub fn radix_sorted(samples: [Sample]) -> List<Sample> {
  sorted_by_digit(sorted_by_digit(sorted_by_digit(samples, 0), digit_bits), 2 * digit_bits)
}

type Shift = Int where 0 <= it < 32

fn sorted_by_digit(samples: [Sample], shift: Shift) -> List<Sample> {
  var next_place = List.filled(digit_values + 1, 0)
  for sample in samples { next_place[digit_of(sample, shift) + 1] += 1 }
  for digit in 1..digit_values { next_place[digit] += next_place[digit - 1] }

  var sorted = List.filled(samples.size, i32(0))
  for sample in samples {
    digit = digit_of(sample, shift)
    sorted[next_place[digit]] = sample
    next_place[digit] += 1
  }

  sorted
}

// Flipping the sign bit puts the negative samples first.
fn digit_of(sample: Sample, shift: Shift) -> Int {
  Int(((u32.wrap(sample) ^ 0x8000_0000) >> shift) % digit_values)
}

test "it sorts as the library does" (samples: List<Sample>) {
  expect radix_sorted(samples) == samples.sorted()
}
