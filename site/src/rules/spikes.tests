import ./waves { plain_levels }

test "a spike sticks out from both its neighbors" {
  expect find_spikes([0, 10, 0, 0, 9, 0, 0, 10, 1, 1], plain_levels) == [1]
  expect find_spikes([100, 90, 100, 100, 91, 100], plain_levels) == [1]
  expect find_spikes([0, 100, 0, 100], plain_levels) == [1, 2]
}

test "an edge, two samples together, and the ends of the capture aren't spikes" {
  expect find_spikes([50, 0, 0, 50, 100, 100, 60, 60, 100, 100, 0], plain_levels) == []
  expect find_spikes([0, 100], plain_levels) == []
}

test "a tenth of the swing isn't rounded down" {
  expect find_spikes([0, 10, 0, 0, 11, 0], Levels { low: 0, high: 101 }) == [4]
}
