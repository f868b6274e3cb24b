import ./analysis { analyze }
import ./judging { judge_by_limits }
import ./levels { Levels }
import ./limits { Quantity, Side, read_amount }
import ./waves { plain_band, wave }

// The pulse is 20 µs wide in a period of 60 µs, and overshoots by 0.0004%.
fn said_of(quantity: Quantity, side: Side, text: Str) -> List<Text> {
  samples = wave([(0, 5), (1_000_000, 9), (1_000_004, 1), (1_000_000, 10), (0, 40), (1_000_000, 1)])
  capture = Capture { name: "", samples, rate: 1e6 }
  gauge = Gauge { levels: Levels { low: 0, high: 1_000_000 }, rate: capture.rate }
  limits = [Limit { quantity, side, amount: read_amount(text, quantity) else panic("it's set") }]
  suspects =
    judge_by_limits(analyze(samples, gauge.levels, plain_band, :high), limits, gauge).suspects
  suspects.flat_map(suspect => breaches_of(suspect, limits, gauge, capture))
}

test "a broken limit is given with the value and the limit" {
  expect said_of(:width, :min, "45e-6") == ["Width 20.00 µs, under Min 45 µs"]
  expect said_of(:gap_width, :max, "0") == ["Gap width 40.00 µs, over Max 0 s"]
  expect said_of(:duty, :max, "12.5") == ["Duty cycle 33.3%, over Max 12.5%"]
}

test "a value that only just breaks its limit gets the digits to show it" {
  expect said_of(:overshoot, :max, "0") == ["Overshoot 0.0004%, over Max 0%"]
  expect said_of(:duty, :max, "33.33") == ["Duty cycle 33.333%, over Max 33.33%"]
  expect said_of(:width, :min, "20.001u") == ["Width 20.000 µs, under Min 20.001 µs"]
}

test "a limit that's absurdly large or small can still be shown" {
  expect said_of(:width, :min, "1.7e308").size == 1 and said_of(:width, :max, "5e-324").size == 1
  expect said_of(:duty, :min, "1.7e308").size == 1 and said_of(:duty, :max, "5e-324").size == 1
}
