import ./waves { plain_levels }

test "an outline goes out along the highs and back along the lows" {
  viewport = Viewport.whole(time_of(4))
  plot = Plot { viewport, scale: Scale { bottom: 0, top: 100 } }
  columns = columns_in([0, 50, 100, 25, 75], viewport, count: 2)
  expect plot.outline(columns) == "M125,200 625,0 1000,100 1000,100 625,300 125,400Z"
}

test "a huge spike gets no more than one swing of room while it's out of view" {
  whole = [Column { start: 0, end: 9, low: -15, high: 9000 }]
  expect usual_range(whole, plain_levels) == (-15, 200)
}

test "the grid's lines are at round numbers" {
  capture = Capture { name: "", samples: List.filled(100, i32(0)), rate: 2e6 }
  marks = time_marks(capture, Viewport(15_000, 40_000, capture.length()))
  expect marks.map(mark => mark.at) == [20_000, 30_000, 40_000, 50_000]
  expect marks.map(mark => mark.label) == ["10 µs", "15 µs", "20 µs", "25 µs"]

  labels = voltage_marks(Scale { bottom: -600_000, top: 1_200_000 }).map(mark => mark.label)
  expect labels == ["-500 mV", "0 V", "500 mV", "1 V"]
}
