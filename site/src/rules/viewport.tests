const length = 1_000_000

test "zooming keeps the time under the pointer still" {
  expect Viewport.whole(length).zoomed(4.0, across: 0.2) == Viewport(150_000, 250_000, length)
}

test "zooming stops at ten samples without drifting, and at the whole capture" {
  closest = Viewport.whole(length).zoomed(1e9)
  expect closest == Viewport(495_000, 10_000, length)
  expect closest.zoomed(2.0, across: 0.9) == closest
  expect closest.zoomed(0.0) == Viewport.whole(length)
}

test "panning stops at the ends" {
  middle = Viewport(400_000, 100_000, length)
  expect [-99.0, 0.5, 99.0].map(screens => middle.panned(screens).start) == [0, 450_000, 900_000]
}

test "a framed stretch is in the middle" {
  expect Viewport.whole(length).framing(300_000, 320_000, 40_000)
    == Viewport(260_000, 100_000, length)
}

test "the span reaches the samples just off each side, but not past the last" {
  expect Viewport(1500, 10_000, length).span() == Span { start: 1, end: 13 }
  expect Viewport.whole(1000).span() == Span { start: 0, end: 2 }
}
