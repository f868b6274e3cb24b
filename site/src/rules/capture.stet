import ./sample { Sample, Ticks, ticks_per_sample, time_of }

// `rate` is in samples a second. It takes two samples to draw a line.
pub data Capture { name: Text, samples: List<Sample>, rate: F64 }
  where samples.size >= 2 and rate > 0.0

// The time from the first sample to the last.
pub fn Capture.length(self) -> Ticks { time_of(@samples.size - 1) }

pub fn Capture.seconds(self, time: Ticks) -> F64 { F64(time) / (F64(ticks_per_sample) * @rate) }
