type Value = Int where 0 <= it <= 4_000_000_000

// The claims would allow one bar for everything, since its size is worked out in floats.
test "the bars are few enough to draw, and narrow enough to tell pulses apart" (
  a: Value,
  b: Value,
  measure: Measure,
) {
  (least, most) = (min(a, b), max(a, b))
  for rate in [1e-6, 44_100.0, 1e6, 500e6, 1e12] {
    bins = bins_for([least, most], measure, Capture { name: "", samples: [0, 0], rate })
    expect 1 <= bins.size <= 50
    expect bins[0].low <= least < bins[0].high and bins[bins.size - 1].low <= most

    // There are at least sixteen, unless they'd be too narrow for their labels.
    expect bins[0].high - bins[0].low <= max((most - least) / 16, max(most / 400, 25))
  }
}
