// Finds the voltages at which sorted samples gather.
import ./proportions { trimmed_ends }
import ../sample { Sample }

// The samples in some range of voltages, in order.
pub type Crowd { pub readonly samples: [Sample] }

pub fn Crowd.new(sorted: [Sample], low: Int, high: Int) -> Crowd {
  from = sorted.partition_point(sample => sample < low)
  Crowd { samples: sorted[from..max(from, sorted.partition_point(sample => sample <= high))] }
}

pub fn Crowd.size(self) -> Size { @samples.size }

pub fn Crowd.lowest(self) -> Sample { @samples[0] }

pub fn Crowd.highest(self) -> Sample { @samples[@samples.size - 1] }

pub fn Crowd.is_within(self, distance: Int, voltage: Sample) -> Bool {
  Int(@lowest()) - distance <= voltage <= Int(@highest()) + distance
}

pub fn Crowd.voltage(self) -> Sample { most_usual(@samples) }

const places_tried = 200

// Crowds up to `width` wide, which overlap, and between them cover `bottom` to `top`. None is
// empty. The largest come first, and the tightest of those.
pub fn crowds_in(sorted: [Sample], bottom: Sample, top: Sample, width: Int) -> List<Crowd> {
  require sorted.last() is some(last) and bottom <= top <= last

  crowds = List.filled_by(places_tried + 1, place => {
    start = Int(top) - (Int(top) - bottom + width) * (places_tried - place) / places_tried
    lowest = Int(sorted[sorted.partition_point(sample => sample < start)])
    Crowd(sorted, lowest, lowest + width)
  })

  crowds.sorted_by(crowd => (-crowd.size(), Int(crowd.highest()) - crowd.lowest()))
}

// The middle of the most crowded quarter. Unlike a mean, it isn't pulled by edges or by ringing.
pub fn most_usual(sorted: [Sample]) -> Sample {
  reach = (sorted.size + 1) / 4
  var best = 0, narrowest = Int.max_value()
  for start in 0..sorted.size - reach {
    spread = Int(sorted[start + reach]) - Int(sorted[start])
    if spread < narrowest { (best, narrowest) = (start, spread) }
  }

  // Several voltages may each have a quarter to themselves.
  if narrowest == 0 { commonest(sorted) } else { sorted[best + reach / 2] }
}

fn commonest(sorted: [Sample]) -> Sample {
  var best = 0, longest = 0, start = 0
  while start < sorted.size {
    end = sorted.partition_point(sample => sample <= sorted[start])
    if end - start > longest { (best, longest) = (start, end - start) }
    start = end
  }

  sorted[best]
}

// The range of voltages that the middle half of the samples covers.
pub fn scatter(sorted: [Sample]) -> Int {
  (bottom, top) = trimmed_ends(sorted, sorted.size / 4)
  Int(top) - bottom
}

// Whether there are this many different voltages from `low` to `high`.
pub fn has_voltages(sorted: [Sample], low: Int, high: Int, count: Size) -> Bool {
  var voltage = low - 1
  for _ in 0..count {
    voltage = Int(sorted.get(sorted.partition_point(sample => sample <= voltage)) else return false)
  }

  voltage <= high
}
