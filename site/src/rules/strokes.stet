// From far out, a small mark is just an upright stroke, and hundreds may fall in one column.
// Drawing each would be slow, and any that's left out may be the worst, so those that overlap are
// joined.
import ./envelope { Column }

pub spec fn holds(whole: Column, part: Column) -> Bool {
  whole.start <= part.start
    and part.end <= whole.end
    and whole.low <= part.low
    and part.high <= whole.high
}

// Each voltage of `whole` comes from `stroke` or one of the others, within the time that it takes
// up.
spec fn is_made_of(whole: Column, others: [Column], stroke: Column) -> Bool {
  every voltage in Int(whole.low)..=Int(whole.high) {
    gives(stroke, whole, voltage) or any other in others { gives(other, whole, voltage) }
  }
}

spec fn gives(part: Column, whole: Column, voltage: Int) -> Bool {
  whole.start <= part.start and part.end <= whole.end and part.low <= voltage <= part.high
}

// Columns are `step` samples wide. Only the latest is searched, so add strokes in order of time.
pub fn add_stroke(edit strokes: List<Column>, stroke: Column, step: Size) {
  require step >= 1
  proved require stroke.is_in_one_step(step)
  proved require every before in strokes { before.is_in_one_step(step) }

  // Joining never takes a stroke out of its column.
  claim every after in strokes { after.is_in_one_step(step) }

  // Nothing is lost.
  claim any after in strokes { holds(after, stroke) }
  claim every before in old strokes {
    any after in strokes { holds(after, before) }
  }

  // Nor is a voltage made up.
  claim every after in strokes { is_made_of(after, old strokes, stroke) }

  column = stroke.start / step
  var joined = stroke
  for i in reverse 0..strokes.size {
    invariant every before in old strokes { strokes.has(before) or holds(joined, before) }
    invariant every kept in strokes { (old strokes).has(kept) }
    invariant joined.start / step == column and joined.is_in_one_step(step)
    invariant holds(joined, stroke) and is_made_of(joined, old strokes, stroke)

    other = strokes[i]
    if other.start / step != column { break }
    if other.high < joined.low or joined.high < other.low { continue }

    // In noise most strokes add no voltage, so it saves time to stop here.
    if other.low <= joined.low and joined.high <= other.high {
      strokes[i].start = min(joined.start, strokes[i].start)
      strokes[i].end = max(joined.end, strokes[i].end)
      return
    }

    joined = Column {
      start: min(joined.start, other.start),
      end: max(joined.end, other.end),
      low: min(joined.low, other.low),
      high: max(joined.high, other.high),
    }

    strokes.swap_remove(i)
  }

  strokes.push(joined)
}
