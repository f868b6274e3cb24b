import ./sample { max_microvolts }

fn smooth(samples: [Sample], smoothing: Smoothing) -> List<Sample> {
  smoothed(Capture { name: "", samples, rate: 1e6 }, smoothing).samples
}

expect smooth([0, 0, 90, 0, 0], :off) == [0, 0, 90, 0, 0]
expect smooth([0, 0, 90, 0, 0], :three) == [0, 30, 30, 30, 0]
expect smooth([50, 0, 0, 0, 0, 0, -100], :five) == [30, 20, 10, 0, -20, -40, -60]
expect smooth([0, 1_000_000], :nine) == [444_444, 555_556]

// A third rounds toward zero and two thirds away from it, on either side of zero.
expect smooth([0, 0, 1, 1], :three) == [0, 0, 1, 1]
expect smooth([0, 0, -1, -1], :three) == [0, 0, -1, -1]

test "the greatest voltages don't overflow" {
  flat = List.filled(12, i32(each(max_microvolts, -max_microvolts)))
  expect smooth(flat, :nine) == flat
}

test "it matches a slow model, which pads the ends" (
  first: Sample,
  middle: List<Sample>,
  last: Sample,
) {
  (smoothing, count) = each((Smoothing.off, 1), (:three, 3), (:five, 5), (:nine, 9))
  samples = [first].list() + middle + [last]
  padded = List.filled(count / 2, first) + samples + List.filled(count / 2, last)
  means = List.filled_by(
    samples.size,
    at => (F64(padded[at..at + count].sum(it => Int(it))) / F64(count)).round(),
  )
  expect smooth(samples, smoothing).map(it => F64(it)) == means
}
