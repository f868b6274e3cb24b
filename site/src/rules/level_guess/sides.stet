// Finds the usual voltage on each side of the middle, which is all that a plain capture needs.
import ./crowds { Crowd, crowds_in, most_usual, scatter }
import ./proportions { trimmed_ends, width_within }
import ../edges { Direction }
import ../levels { Levels, are_apart }
import ../sample { Sample }

// Returns none unless the samples on each side are bunched well away from the others.
pub fn usual_sides(sorted: [Sample], trim: Size) -> Levels? {
  (bottom, top) = trimmed_ends(sorted, trim)
  middle = (Int(bottom) + top).floor_div(2)
  split = sorted.partition_point(sample => sample <= middle)
  if min(split, sorted.size - split) <= trim { return none }
  (below, above) = (sorted[..split], sorted[split..])
  (low, high) = (most_usual(below), most_usual(above))
  swing = Int(high) - low
  if not are_apart(low, high) or swing <= 2 * (scatter(below) + scatter(above)) { return none }
  Levels {
    low: past_runts(below, low, :falling, swing),
    high: past_runts(above, high, :rising, swing),
  }
}

// `usual` may be the height of runts that share one of a digitizer's codes, where more pulses
// straddle two. So this gives the largest crowd's voltage instead, if that's further `outward`.
fn past_runts(side: [Sample], usual: Sample, outward: Direction, swing: Int) -> Sample {
  (near, width) = (Crowd(side, usual - swing, usual + swing), width_within(swing))
  crowds = crowds_in(near.samples, near.lowest(), near.highest(), width)
  largest = crowds.max_by(
    crowd => (crowd.size(), Int(crowd.lowest()) - crowd.highest(), outward.upright(crowd.lowest()))
  ) else panic("`usual` is in one")

  is_beyond = outward.upright(largest.lowest()) > outward.upright(usual)
  if is_beyond and not largest.is_within(width / 2, usual) { largest.voltage() } else { usual }
}
