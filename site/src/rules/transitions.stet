// Times each edge: when it passes half way, and how long it takes from 10% to 90%.
import ./edges { DeadBand, Edge, alternate, are_the_edges, find_edges, is_crossing }
import ./levels { Levels }
import ./sample { Sample, Ticks, ticks_per_sample, time_of }

// An edge has no `duration` if the signal doesn't get from 10% to 90% between the edges beside it.
pub data Transition { edge: Edge, time: Ticks, duration: Ticks? }

pub spec fn Transition.is_in(self, samples: [Sample], band: DeadBand) -> Bool {
  is_crossing(samples, band, @edge.direction, @edge.from, @edge.to)
    and @edge.from * ticks_per_sample < @time <= @edge.to * ticks_per_sample
}

// A straight line between samples first gets to the voltage at this time, to within a tick.
spec fn first_passes(samples: [Sample], edge: Edge, voltage: Int, time: Int) -> Bool {
  before = (time - 1) / ticks_per_sample
  if not (edge.from <= before < edge.to < samples.size) { return false }
  sign = if edge.direction is :rising { 1 } else { -1 }
  needed = sign * (voltage - samples[before])
  climbed = sign * (samples[before + 1] - samples[before])
  ticks = time - before * ticks_per_sample
  needed <= climbed
    and (ticks - 1) * climbed < needed * ticks_per_sample < (ticks + 1) * climbed
    and every at in edge.from..=before { sign * (voltage - samples[at]) > 0 }
}

// An edge is timed half way between the levels, or else at the band's nearest limit.
pub spec fn Transition.is_timed(self, samples: [Sample], levels: Levels, band: DeadBand) -> Bool {
  half_way = levels.low + (levels.high - levels.low) / 2
  first_passes(samples, @edge, max(Int(band.bottom), min(half_way, Int(band.top))), @time)
}

pub fn find_transitions(samples: [Sample], levels: Levels, band: DeadBand) -> List<Transition> {
  claim result.map(transition => transition.edge) == find_edges(samples, band)
  claim alternate(result.map(transition => transition.edge))
  claim are_the_edges(result.map(transition => transition.edge), samples, band)
  claim every transition in result { transition.is_in(samples, band) }
  claim every transition in result { transition.is_timed(samples, levels, band) }

  edges = find_edges(samples, band)

  // An edge is only sure to pass the voltages that are in the band.
  middle = levels.at(50).clamp(band.bottom, band.top)
  List.filled_by(edges.size, i => {
    first = if i == 0 { 0 } else { edges[i - 1].to }
    last = if i == edges.size - 1 { samples.size - 1 } else { edges[i + 1].from }
    Transition {
      edge: edges[i],
      time: time_of_passing(samples, edges[i], middle),
      duration: duration_of(samples, edges[i], levels, first, last),
    }
  })
}

fn time_of_passing(samples: [Sample], edge: Edge, voltage: Sample) -> Ticks {
  proved require edge.to < samples.size
  proved require if edge.direction is :rising {
    samples[edge.from] < voltage < samples[edge.to]
  } else {
    samples[edge.from] > voltage > samples[edge.to]
  }

  claim edge.from * ticks_per_sample < result <= edge.to * ticks_per_sample
  claim first_passes(samples, edge, voltage, result)

  goal = edge.direction.upright(voltage)
  var before = edge.from
  while before + 1 < edge.to and edge.direction.upright(samples[before + 1]) < goal { before += 1 }
  time_of(before) + max(1, ticks_to_reach(voltage, samples[before], samples[before + 1]))
}

// Looks no further back than the sample `first`, and no further on than `last`.
fn duration_of(samples: [Sample], edge: Edge, levels: Levels, first: Int, last: Int) -> Ticks? {
  direction = edge.direction
  (origin, goal) = match direction {
    :rising => (levels.at(10), levels.at(90))
    :falling => (levels.at(90), levels.at(10))
  }

  var left: Int = edge.to - 1
  while direction.upright(samples[left]) > direction.upright(origin) {
    if left == first { return none }
    left -= 1
  }

  var arrived: Int = left + 1
  while direction.upright(samples[arrived]) < direction.upright(goal) {
    if arrived == last { return none }
    arrived += 1
  }

  start = time_of(left) + ticks_to_reach(origin, samples[left], samples[left + 1])
  end = time_of(arrived - 1) + ticks_to_reach(goal, samples[arrived - 1], samples[arrived])
  end - start
}

// How long a straight line from one sample to the next takes to reach a voltage between them.
fn ticks_to_reach(voltage: Int, from: Int, to: Int) -> Ticks {
  require from != to and min(from, to) <= voltage <= max(from, to)
  claim 0 <= result <= ticks_per_sample

  (voltage - from).abs() * ticks_per_sample / (to - from).abs()
}
