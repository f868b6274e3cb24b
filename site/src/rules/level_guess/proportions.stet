// The two proportions that the guess goes by: a twentieth of the capture is brief, and voltages
// within a tenth of their span count as one.
import ../sample { Sample }

const briefs_in_capture = 20

pub const widths_in_span = 10

// Whatever takes no more than this many of the samples is brief.
pub fn brief_count(samples: [Sample]) -> Size { samples.size / briefs_in_capture }

// Voltages count as one if they're within this of each other.
pub fn width_within(span: Int) -> Int { span / widths_in_span }

// A *trim* is how many samples are left out at each end of the sorted ones, as glitches.
pub fn trimmed_ends(sorted: [Sample], trim: Size) -> (Sample, Sample) {
  (sorted[trim], sorted[sorted.size - 1 - trim])
}

const trim_shrinkage = 10

// The trims to try, down to 0. The first is all that's brief, and is rounded up so that even a very
// short capture loses its spike.
pub fn trims_for(samples: [Sample]) -> List<Size> {
  var trims = List<Size>(), trim = samples.size.ceil_div(briefs_in_capture)
  while trim > 0 {
    trims.push(trim)
    trim /= trim_shrinkage
  }

  trims + [0]
}

expect trims_for(List.filled(10_050, i32(0))) == [503, 50, 5, 0] and trims_for([0, 100]) == [1, 0]
