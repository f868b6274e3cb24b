// From far out, a small mark is just an upright bar, and hundreds may fall in one column. Drawing
// each would be slow, and any that's left out may be the worst, so those that overlap are joined.
import ./envelope { Column }

pub spec fn holds(whole: Column, part: Column) -> Bool {
  whole.start <= part.start
    and part.end <= whole.end
    and whole.low <= part.low
    and part.high <= whole.high
}

// Each voltage of `whole` is in `bar` or one of the others, in the column where `whole` starts.
spec fn is_made_of(whole: Column, others: [Column], bar: Column, step: Int) -> Bool {
  column = whole.start / step
  every voltage in Int(whole.low)..=Int(whole.high) {
    covers(bar, column, voltage, step)
      or any other in others { covers(other, column, voltage, step) }
  }
}

spec fn covers(bar: Column, column: Int, voltage: Int, step: Int) -> Bool {
  bar.start / step == column and bar.low <= voltage <= bar.high
}

// Columns are `step` samples wide. Only the latest is searched, so add bars in order of time.
pub fn add_bar(edit bars: List<Column>, bar: Column, step: Size) {
  require step >= 1

  // Nothing is lost.
  claim any after in bars { holds(after, bar) }
  claim every before in old bars {
    any after in bars { holds(after, before) }
  }

  // Nor is a voltage made up.
  claim every after in bars { is_made_of(after, old bars, bar, step) }

  column = bar.start / step
  var joined = bar
  for i in reverse 0..bars.size {
    invariant every before in old bars { bars.has(before) or holds(joined, before) }
    invariant every kept in bars { (old bars).has(kept) }
    invariant joined.start / step == column and is_made_of(joined, old bars, bar, step)

    other = bars[i]
    if other.start / step != column { break }
    if other.high < joined.low or joined.high < other.low { continue }

    // In noise most bars add no voltage, so it saves time to stop here.
    if other.low <= joined.low and joined.high <= other.high {
      bars[i].start = min(joined.start, bars[i].start)
      bars[i].end = max(joined.end, bars[i].end)
      return
    }

    joined = Column {
      start: min(joined.start, other.start),
      end: max(joined.end, other.end),
      low: min(joined.low, other.low),
      high: max(joined.high, other.high),
    }

    bars.swap_remove(i)
  }

  bars.push(joined)
}
