// A noise filter, which turns each sample into the mean of those around it.
import ./capture { Capture }
import ./sample { Sample }

// `reach` is how many samples go into a mean from each side.
pub table Smoothing | label: Str | reach: Size {
  off               | "Off"      | 0
  three             | "3"        | 1
  five              | "5"        | 2
  nine              | "9"        | 4
}

pub fn Smoothing.count(self) -> Int { 2 * @reach + 1 }

claim Smoothing.off.count() == 1 and Smoothing.three.count() == 3
claim Smoothing.five.count() == 5 and Smoothing.nine.count() == 9

// Beyond the ends, the first and last samples stand in for the missing ones.
spec fn padded(samples: [Sample], at: Int) -> Int {
  if at < 0 {
    samples[0]
  } else if at >= samples.size {
    samples[samples.size - 1]
  } else {
    samples[at]
  }
}

spec fn total_of(samples: [Sample], from: Int, to: Int) -> Int {
  range_list(from, to).sum(at => padded(samples, at))
}

// It's within half a microvolt of the mean of the `count` samples that are centered on `at`.
spec fn is_mean(voltage: Int, samples: [Sample], at: Int, count: Int) -> Bool {
  -count < 2 * (count * voltage - total_of(samples, at - count / 2, at + count / 2 + 1)) < count
}

// Some sample within `reach` of `at` is at least as low, and some is at least as high.
spec fn is_among(voltage: Int, samples: [Sample], at: Int, reach: Int) -> Bool {
  (any near in at - reach..=at + reach { padded(samples, near) <= voltage })
    and (any near in at - reach..=at + reach { padded(samples, near) >= voltage })
}

pub fn smoothed(capture: Capture, smoothing: Smoothing) -> Capture {
  claim if smoothing is :off { identical(result, capture) }

  // A sample's time follows from its position and the rate.
  claim result.samples.size == capture.samples.size and identical(result.rate, capture.rate)

  claim if smoothing is not :off {
    every at, sample in result.samples { is_mean(sample, capture.samples, at, smoothing.count()) }
  }

  // It makes up no peak, and leaves a steady voltage alone.
  claim every at, sample in result.samples {
    is_among(sample, capture.samples, at, smoothing.reach)
  }

  if smoothing is :off { return capture }
  samples =
    List.filled_by(capture.samples.size, at => mean_at(capture.samples, at, smoothing.reach))
  Capture { name: capture.name, samples, rate: capture.rate }
}

fn mean_at(samples: [Sample], at: Size, reach: Size) -> Sample {
  require at < samples.size
  claim is_mean(result, samples, at, 2 * reach + 1)
  claim is_among(result, samples, at, reach)

  var total = 0
  for near in at - reach..=at + reach {
    invariant total == total_of(samples, at - reach, near)

    total += samples[near.clamp(0, samples.size - 1)]
  }

  // The count is odd, so no mean is half way between two microvolts.
  mean = (total + reach).floor_div(2 * reach + 1)
  proof total_is_one_sided(samples, at - reach, at + reach + 1, mean)
  i32(mean)
}

// If they're all on one side of a voltage, so is their mean, by a whole microvolt.
proof fn total_is_one_sided(samples: [Sample], from: Int, to: Int, voltage: Int) {
  require from <= to and samples.size > 0
  decreases to - from
  claim total_of(samples, from, to) >= (to - from) * (voltage + 1)
    or any at in from..to { padded(samples, at) <= voltage }
  claim total_of(samples, from, to) <= (to - from) * (voltage - 1)
    or any at in from..to { padded(samples, at) >= voltage }

  if from < to { total_is_one_sided(samples, from, to - 1, voltage) }
}
