import ./waves { plain_band, plain_levels }

const upward = Gates(:rising, plain_levels, plain_band)
const downward = Gates(:falling, plain_levels, plain_band)

test "a runt is found with its peak, and a full pulse isn't one" {
  expect find_runts([0, 100, 0, 15, 60, 30, 5, 0], upward)
    == [Runt { direction: :rising, from: 2, to: 6, peak: 60 }]
}

test "a runt has to enter the band, and mustn't leave by its top" {
  peaks = find_runts([0, 19, 0, 20, 0, 80, 0, 81, 0], upward).map(runt => runt.peak)
  expect peaks == [20, 80]
}

test "noise on a slow edge isn't a runt" {
  expect find_runts([0, 12, 22, 18, 24, 19, 50, 100, 50, 19, 22, 12, 0], upward).is_empty()
}

test "one that either end cuts off may have been a full pulse, so it isn't listed" {
  expect find_runts([50, 40, 0, 0, 40, 50], upward).is_empty()
}

test "a dip is a runt from the high level" {
  expect find_runts([100, 85, 45, 95, 81, 100, 0, 100], downward)
    == [Runt { direction: :falling, from: 0, to: 3, peak: 45 }]
}
