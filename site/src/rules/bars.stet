// From far out, a small mark is just an upright bar, and hundreds may fall in one column. Drawing
// each would be slow, and any that's left out may be the worst, so those that overlap are joined.
import ./envelope { Column }

pub spec fn holds(whole: Column, part: Column) -> Bool {
  whole.start <= part.start
    and part.end <= whole.end
    and whole.low <= part.low
    and part.high <= whole.high
}

// Each voltage of `whole` comes from `bar` or one of the others, within the time that it takes up.
spec fn is_made_of(whole: Column, others: [Column], bar: Column) -> Bool {
  every voltage in Int(whole.low)..=Int(whole.high) {
    gives(bar, whole, voltage) or any other in others { gives(other, whole, voltage) }
  }
}

spec fn gives(part: Column, whole: Column, voltage: Int) -> Bool {
  whole.start <= part.start and part.end <= whole.end and part.low <= voltage <= part.high
}

// Columns are `step` samples wide. Only the latest is searched, so add bars in order of time.
pub fn add_bar(edit bars: List<Column>, bar: Column, step: Size) {
  require step >= 1
  proved require bar.is_in_one_step(step)
  proved require every before in bars { before.is_in_one_step(step) }

  // Joining never takes a bar out of its column.
  claim every after in bars { after.is_in_one_step(step) }

  // Nothing is lost.
  claim any after in bars { holds(after, bar) }
  claim every before in old bars {
    any after in bars { holds(after, before) }
  }

  // Nor is a voltage made up.
  claim every after in bars { is_made_of(after, old bars, bar) }

  column = bar.start / step
  var joined = bar
  for i in reverse 0..bars.size {
    invariant every before in old bars { bars.has(before) or holds(joined, before) }
    invariant every kept in bars { (old bars).has(kept) }
    invariant joined.start / step == column and joined.is_in_one_step(step)
    invariant holds(joined, bar) and is_made_of(joined, old bars, bar)

    other = bars[i]
    if other.start / step != column { break }
    if other.high < joined.low or joined.high < other.low { continue }

    // In noise most bars add no voltage, so it saves time to stop here.
    if other.low <= joined.low and joined.high <= other.high {
      bars[i].start = min(joined.start, bars[i].start)
      bars[i].end = max(joined.end, bars[i].end)
      return
    }

    joined = Column {
      start: min(joined.start, other.start),
      end: max(joined.end, other.end),
      low: min(joined.low, other.low),
      high: max(joined.high, other.high),
    }

    bars.swap_remove(i)
  }

  bars.push(joined)
}
