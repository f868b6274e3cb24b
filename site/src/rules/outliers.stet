// Picks out the few values that are unlike the rest.
//
// Being far from the average isn't enough, since serial data has several good widths. A value is
// odd if hardly any others are near it.

// Values count as near each other within a distance that follows the spread of the whole lot, held
// between two tolerances. Each is a fixed amount, plus a percentage of the value.
pub data Nearness { least: Tolerance, most: Tolerance }
pub data Tolerance { fixed: Int, percent: Int = 0 }

fn Tolerance.around(self, value: Int) -> Int { @fixed + value.abs() * @percent / 100 }

// Says, for each of the values, whether it's odd. One that's missing never is.
pub fn find_odd(values: [Int?], nearness: Nearness) -> List<Bool> {
  sorted = values.filter_map(value => value).sorted()
  is_odd = values.map(value => value is some(known) and is_rare(known, sorted, nearness))

  // If a good part of them are odd, there's no "rest" for them to be unlike.
  if 4 * is_odd.count(it => it) > sorted.size { List.filled(values.size, false) } else { is_odd }
}

fn is_rare(value: Int, sorted: [Int], nearness: Nearness) -> Bool {
  quarter = sorted.size / 4
  spread = sorted[sorted.size - 1 - quarter] - sorted[quarter]
  distance = max(nearness.least.around(value), min(4 * spread, nearness.most.around(value)))
  first_near = sorted.partition_point(other => other < value - distance)
  end_of_near = sorted.partition_point(other => other <= value + distance)
  end_of_near - first_near <= few_out_of(sorted.size)
}

// The greatest of the values, apart from a few.
pub fn usual_most(values: [Int]) -> Int? {
  values.sorted().get(values.size - 1 - few_out_of(values.size))
}

pub const fewest_to_judge = 8

// One in fifty, though a short capture may have up to three.
fn few_out_of(count: Size) -> Size { max(count / 50, min(3, count / fewest_to_judge)) }
