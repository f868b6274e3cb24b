// Finds edges as a Schmitt trigger does: the signal has to cross the whole dead band to make one.
import ./sample { Sample }

pub type Direction = rising | falling

// Flips a falling signal over, so that one piece of code can serve for both directions.
pub fn Direction.upright(self, voltage: Sample) -> Int {
  claim if self is :rising { result == voltage } else { result + voltage == 0 }

  if self is :rising { Int(voltage) } else { -Int(voltage) }
}

// The furthest that the signal goes in this direction, from `start` up to, but not including,
// `end`.
pub spec fn is_peak(
  peak: Sample,
  samples: [Sample],
  direction: Direction,
  start: Int,
  end: Int,
) -> Bool {
  0 <= start
    and end <= samples.size
    and any at in start..end { samples[at] == peak }
    and every at in start..end {
      if direction is :rising { samples[at] <= peak } else { samples[at] >= peak }
    }
}

// Both limits are inside the band.
pub data DeadBand { bottom: Sample, top: Sample } where bottom <= top

fn DeadBand.has(self, sample: Sample) -> Bool { @bottom <= sample <= @top }

// Whether a signal that's going in this direction has come out of the far side of the band.
fn DeadBand.is_cleared(self, sample: Sample, direction: Direction) -> Bool {
  if direction is :rising { sample > @top } else { sample < @bottom }
}

// `from` is the last sample on the old side of the band, and `to` is the first on the new side.
pub data Edge { direction: Direction, from: Size, to: Size } where from < to

// The signal goes from one side of the band to the other, and is inside it all the way between.
pub spec fn is_crossing(
  samples: [Sample],
  band: DeadBand,
  direction: Direction,
  from: Int,
  to: Int,
) -> Bool {
  0 <= from < to < samples.size
    and match direction {
      :rising => samples[from] < band.bottom and samples[to] > band.top
      :falling => samples[from] > band.top and samples[to] < band.bottom
    }
    and every at in from + 1..to { band.bottom <= samples[at] <= band.top }
}

// Every crossing that ends before `end` is one of the edges.
spec fn misses_none(edges: [Edge], samples: [Sample], band: DeadBand, end: Int) -> Bool {
  every to in 0..end {
    every from in 0..to {
      every direction: Direction {
        if is_crossing(samples, band, direction, from, to) {
          any edge in edges {
            edge.direction == direction and edge.from == from and edge.to == to
          }
        }
      }
    }
  }
}

// Rising and falling edges strictly alternate, and each ends before the next begins.
pub spec fn alternate(edges: [Edge]) -> Bool {
  every i in 1..edges.size {
    edges[i].direction != edges[i - 1].direction and edges[i - 1].to <= edges[i].from
  }
}

// Every crossing of the whole band is an edge. Nothing else is, so noise inside it never adds one.
pub spec fn are_the_edges(edges: [Edge], samples: [Sample], band: DeadBand) -> Bool {
  misses_none(edges, samples, band, samples.size) and every edge in edges {
    is_crossing(samples, band, edge.direction, edge.from, edge.to)
  }
}

pub fn find_edges(samples: [Sample], band: DeadBand) -> List<Edge> {
  claim alternate(result)
  claim are_the_edges(result, samples, band)

  var edges = List<Edge>()
  var last_outside: Size? = none
  for at, sample in samples {
    invariant every i in (last_outside.map(from => from + 1) else 0)..at { band.has(samples[i]) }
    invariant if last_outside is some(from) { from < at and not band.has(samples[from]) }
    invariant if edges.last() is some(last) {
      last_outside is some(from)
        and last.to <= from
        and band.is_cleared(samples[from], last.direction)
    }

    if band.has(sample) { continue }
    direction = if sample > band.top { Direction.rising } else { Direction.falling }
    if last_outside is some(from) and not band.is_cleared(samples[from], direction) {
      edges.push(Edge { direction, from, to: at })
    }

    last_outside = at
  }

  edges
}
