// A screen has far fewer columns than a capture has samples. Skipping or averaging samples would
// hide a spike, so each column keeps the lowest and the highest of all that fall in it.
import ./sample { Sample }

// The samples from `start` up to, but not including, `end`.
pub data Span { start: Size, end: Size } where start <= end

pub data Column { start: Size, end: Size, low: Sample, high: Sample }

pub spec fn Column.shows(self, at: Int, sample: Sample) -> Bool {
  @start <= at < @end and @low <= sample <= @high
}

// Its lowest and highest voltages are those of samples in it.
pub spec fn Column.is_from(self, samples: [Sample]) -> Bool {
  @start < @end <= samples.size
    and samples[@start..@end].has(@low)
    and samples[@start..@end].has(@high)
}

// It lies between two multiples of `step` in a row.
pub spec fn Column.is_in_one_step(self, step: Int) -> Bool {
  @start < @end and @start / step == (@end - 1) / step
}

// Columns end at multiples of `step`, so that they don't shimmer as the trace is dragged along.
pub fn envelope(samples: [Sample], span: Span, step: Size) -> List<Column> {
  require span.end <= samples.size and step >= 1

  // No sample is hidden, at any zoom.
  claim every at in span.start..span.end {
    any column in result { column.shows(at, samples[at]) }
  }

  // Nor is one smeared over more than a step, or a voltage made up.
  claim every column in result {
    span.start <= column.start < column.end <= min(span.end, column.start + step)
      and column.is_in_one_step(step)
      and column.is_from(samples)
  }

  claim every i in 1..result.size { result[i - 1].end == result[i].start }

  var columns = List<Column>()
  var start = span.start
  while start < span.end {
    end = min(span.end, start + step - start % step)
    columns.push(column_of(samples, start, end))
    start = end
  }

  columns
}

fn column_of(samples: [Sample], start: Size, end: Size) -> Column {
  require start < end <= samples.size
  claim result.start == start and result.end == end
  claim every at in start..end { result.low <= samples[at] <= result.high }
  claim samples[start..end].has(result.low) and samples[start..end].has(result.high)

  var low = samples[start], high = samples[start]
  for sample in samples[start..end] {
    low = min(low, sample)
    high = max(high, sample)
  }

  Column { start, end, low, high }
}
