import ./paths { strokes_of }
import ./waves { plain_levels }

test "an outline goes out along the highs and back along the lows" {
  viewport = Viewport.whole(time_of(4))
  plot = Plot { viewport, scale: Scale { bottom: 0, top: 100 } }
  columns = columns_in([0, 50, 100, 25, 75], viewport, count: 2)
  expect plot.outline(columns) == "M125,200 625,0 1000,100 1000,100 625,300 125,400Z"
}

type Position = Size where it <= 4_000_000

// No claim covers the paths, and the other generated tests take `x` and `y` on trust.
test "every column is written at its middle, from its highest voltage to its lowest" (
  drawn: List<List<(Position, u8, Sample, Sample)>>,
  first: Position,
  count: Position,
  offset: u8,
) {
  shapes = drawn.map(shape => shape.map(((at, more, a, b)) => Column {
    start: at,
    end: at + 1 + Int(more),
    low: min(a, b),
    high: max(a, b),
  }))

  columns = shapes.flatten()
  viewport = Viewport(first * 1000 + Int(offset), count * 1000, 4_000_000_000)
  scale = Scale.covering(columns, 0, 0)
  plot = Plot { viewport, scale }
  for path in [plot.shapes(shapes), plot.outline(columns), plot.strokes(columns)] {
    strokes = strokes_of(path)
    expect strokes.size == columns.size
    for i, column in columns {
      middle = (column.start + column.end - 1) * 500
      expect is_rounded(strokes[i].x, 1000 * (middle - viewport.start), viewport.size)
      expect is_rounded(
        strokes[i].top,
        400 * (scale.top - Int(column.high)),
        scale.top - scale.bottom,
      )
      expect is_rounded(
        strokes[i].bottom,
        400 * (scale.top - Int(column.low)),
        scale.top - scale.bottom,
      )
    }
  }
}

// Whether it's the quotient, to the nearest tenth.
fn is_rounded(written: F64, dividend: Int, divisor: Int) -> Bool {
  written.is_near(F64(dividend) / F64(divisor), 0.0501)
}

test "a huge spike gets no more than one swing of room while it's out of view" {
  whole = [Column { start: 0, end: 9, low: -15, high: 9000 }]
  expect usual_range(whole, plain_levels) == (-15, 200)
}

test "the grid's lines are at round numbers" {
  capture = Capture { name: "", samples: List.filled(100, i32(0)), rate: 2e6 }
  marks = time_marks(capture, Viewport(15_000, 40_000, capture.length()))
  expect marks.map(mark => mark.at) == [20_000, 30_000, 40_000, 50_000]
  expect marks.map(mark => mark.label) == ["10 µs", "15 µs", "20 µs", "25 µs"]

  labels = voltage_marks(Scale { bottom: -600_000, top: 1_200_000 }).map(mark => mark.label)
  expect labels == ["-500 mV", "0 V", "500 mV", "1 V"]
}
