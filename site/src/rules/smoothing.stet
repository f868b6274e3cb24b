// A noise filter, which turns each sample into the mean of those around it.
import ./capture { Capture }
import ./sample { Sample }

// `reach` is how many samples go into a mean from each side.
pub table Smoothing | label: Str | reach: Size {
  off               | "Off"      | 0
  three             | "3"        | 1
  five              | "5"        | 2
  nine              | "9"        | 4
}

pub fn Smoothing.count(self) -> Int { 2 * @reach + 1 }

pub fn smoothed(capture: Capture, smoothing: Smoothing) -> Capture {
  if smoothing is :off { return capture }
  samples =
    List.filled_by(capture.samples.size, at => mean_at(capture.samples, at, smoothing.reach))
  Capture { name: capture.name, samples, rate: capture.rate }
}

fn mean_at(samples: [Sample], at: Size, reach: Size) -> Sample {
  var total = 0
  for near in at - reach..=at + reach { total += samples[near.clamp(0, samples.size - 1)] }

  // The count is odd, so no mean is half way between two microvolts.
  i32((total + reach).floor_div(2 * reach + 1))
}
