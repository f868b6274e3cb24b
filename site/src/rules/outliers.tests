const nearness = Nearness {
  least: Tolerance { fixed: 2, percent: 2 },
  most: Tolerance { fixed: 2, percent: 10 },
}

fn odd_among(values: [Int]) -> List<Int> {
  var odd = List<Int>()
  for i, is_odd in find_odd(values.map(value => some(value)), nearness) {
    if is_odd { odd.push(values[i]) }
  }

  odd
}

fn jittering(center: Int, count: Size) -> List<Int> {
  List.filled_by(count, i => center - 3 + i % 7)
}

test "jitter is usual, and a value well outside it is odd" {
  expect odd_among([400] + jittering(1000, 200) + [1050, 1012]) == [400, 1050]
}

test "several common values are all usual, and one between them is odd" {
  expect odd_among(jittering(1000, 150) + jittering(2000, 40) + jittering(9000, 10) + [1500])
    == [1500]
}

test "a fault is odd while it's no more than one in fifty" {
  expect odd_among(jittering(1000, 490) + jittering(300, 10)).size == 10
  expect odd_among(jittering(1000, 489) + jittering(300, 11)).is_empty()
}

test "nothing is odd among too few values, or values that are all different" {
  expect odd_among([100, 100, 100, 100, 100, 100, 900]).is_empty()
  expect odd_among([100, 100, 100, 100, 100, 100, 100, 900]) == [900]
  expect odd_among(List.filled_by(12, i => 100 << i)).is_empty()
}

test "order doesn't matter" (values: List<u16>) {
  numbers = values.map(value => Int(value)) + jittering(1000, 40)
  expect odd_among(numbers).sorted() == odd_among(numbers.sorted())
}
