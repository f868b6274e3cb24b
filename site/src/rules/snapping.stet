// Where a cursor comes to rest.
import ./sample { Sample, Ticks, ticks_per_sample }
import ./transitions { Transition }
import ./viewport { Viewport }

// The nearest edge that's on the screen. With none there, the cursor stays where it was put.
pub fn snapped(time: Ticks, edges: [Transition], viewport: Viewport) -> Ticks {
  claim if edges.any(edge => viewport.has(edge.time)) {
    viewport.has(result) and any edge in edges { edge.time == result }
  } else {
    result == time
  }

  claim every edge in edges {
    if viewport.has(edge.time) { (result - time).abs() <= (edge.time - time).abs() }
  }

  in_view = edges.filter(edge => viewport.has(edge.time))
  in_view.min_by(edge => (edge.time - time).abs())?.time else time
}

// The voltage on the straight line between the samples on either side.
pub fn voltage_at(samples: [Sample], time: Ticks) -> Int {
  before = Int(samples[time / ticks_per_sample])
  after = Int(samples[time.ceil_div(ticks_per_sample)])
  before + (after - before) * (time % ticks_per_sample) / ticks_per_sample
}

expect [0, 250, 1000].map(time => voltage_at([100, 20], time)) == [100, 80, 20]
