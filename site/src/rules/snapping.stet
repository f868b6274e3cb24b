// Where a cursor comes to rest.
import ./sample { Sample, Ticks, ticks_per_sample }
import ./transitions { Transition }
import ./viewport { Viewport }

// The nearest edge that's on the screen. With none there, the cursor stays where it was put.
pub fn snapped(time: Ticks, edges: [Transition], viewport: Viewport) -> Ticks {
  claim if edges.any(edge => viewport.has(edge.time)) {
    viewport.has(result) and any edge in edges { edge.time == result }
  } else {
    result == time
  }

  claim every edge in edges {
    if viewport.has(edge.time) { (result - time).abs() <= (edge.time - time).abs() }
  }

  in_view = edges.filter(edge => viewport.has(edge.time))
  in_view.min_by(edge => (edge.time - time).abs())?.time else time
}

// Where an arrow key takes a cursor that isn't snapping. A step is about a hundredth of the screen
// in whole samples, or from close up a tenth of a sample, so that it lands on each one.
pub fn nudged(time: Ticks, viewport: Viewport, is_forward: Bool) -> Ticks {
  require 0 <= time <= viewport.length
  claim 0 <= result <= viewport.length
  claim if is_forward {
    result > time or result == viewport.length
  } else {
    result < time or result == 0
  }

  step = max(viewport.size / (100 * ticks_per_sample) * ticks_per_sample, ticks_per_sample / 10)
  steps = if is_forward { time / step + 1 } else { time.ceil_div(step) - 1 }
  (steps * step).clamp(0, viewport.length)
}

// The voltage on the straight line between the samples on either side.
pub fn voltage_at(samples: [Sample], time: Ticks) -> Int {
  before = Int(samples[time / ticks_per_sample])
  after = Int(samples[time.ceil_div(ticks_per_sample)])
  before + (after - before) * (time % ticks_per_sample) / ticks_per_sample
}

expect [0, 250, 1000].map(time => voltage_at([100, 20], time)) == [100, 80, 20]
