test "columns keep their extremes, and end at multiples of the step" {
  expect envelope([99, 1, 2, 3, 50, 3, -7, 4, 99], Span { start: 1, end: 8 }, 3) == [
    Column { start: 1, end: 3, low: 1, high: 2 },
    Column { start: 3, end: 6, low: 3, high: 50 },
    Column { start: 6, end: 8, low: -7, high: 4 },
  ]
}

test "an empty span has no columns" {
  expect envelope([1, 2], Span { start: 2, end: 2 }, 5).is_empty()
}
