fn bar_at(at: Size, low: i32, high: i32) -> Column { Column { start: at, end: at + 1, low, high } }

test "bars are joined only if they're in one column and their voltages meet" {
  var bars = List<Column>()
  for bar in [bar_at(9, 0, 99), bar_at(10, 0, 20), bar_at(12, 21, 30), bar_at(13, 80, 99)] {
    add_bar(edit bars, bar, 10)
  }

  expect bars.size == 4
  add_bar(edit bars, bar_at(19, 20, 21), 10)
  expect bars
    == [bar_at(9, 0, 99), bar_at(13, 80, 99), Column { start: 10, end: 20, low: 0, high: 30 }]
}
