fn stroke_at(at: Size, low: i32, high: i32) -> Column {
  Column { start: at, end: at + 1, low, high }
}

test "strokes are joined only if they're in one column and their voltages meet" {
  var strokes = List<Column>()
  for stroke in [
    stroke_at(9, 0, 99), stroke_at(10, 0, 20), stroke_at(12, 21, 30), stroke_at(13, 80, 99),
  ] {
    add_stroke(edit strokes, stroke, 10)
  }

  expect strokes.size == 4
  add_stroke(edit strokes, stroke_at(19, 20, 21), 10)
  expect strokes
    == [stroke_at(9, 0, 99), stroke_at(13, 80, 99), Column { start: 10, end: 20, low: 0, high: 30 }]
}
