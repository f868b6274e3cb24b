const band = DeadBand { bottom: 20, top: 80 }

type Reading = i32 where 0 <= it <= 100
type Noise = i32 where 20 <= it <= 80

test "an edge runs from the last sample on one side to the first on the other" {
  expect find_edges([0, 30, 10, 50, 40, 90, 70, 100, 0], band)
    == [Edge { direction: :rising, from: 2, to: 5 }, Edge { direction: :falling, from: 7, to: 8 }]
}

test "touching a limit of the band isn't crossing it" {
  expect find_edges([0, 80, 0], band).is_empty()
  expect find_edges([100, 20, 100], band).is_empty()
  expect find_edges([19, 81], band).size == 1
}

test "a capture that starts inside the band doesn't start with an edge" {
  expect find_edges([50, 60, 100, 100], band).is_empty()
  expect find_edges([], band).is_empty()
}

test "noise inside the band, put anywhere, changes no edge's direction and adds none" (
  steps: List<(Reading, List<Noise>)>,
) {
  var clean = List<Sample>(), noisy = List<Sample>()
  for (reading, noise) in steps {
    for value in noise { noisy.push(value) }
    clean.push(reading)
    noisy.push(reading)
  }

  directions = find_edges(clean, band).map(edge => edge.direction)
  expect find_edges(noisy, band).map(edge => edge.direction) == directions
}
