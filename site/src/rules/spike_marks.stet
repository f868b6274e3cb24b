// A spike is drawn as a stem and a tip. The stem goes under the suspects, so that noise can't bury
// them, and the tip goes over everything, so that a suspect or a taller spike can't hide it.
import ./envelope { Column }
import ./plot { Plot, is_narrow, plot_width, step_for }
import ./sample { Sample, ticks_per_sample }
import ./spikes { height_at }
import ./strokes { add_stroke }
import ./viewport { Viewport }

// The signal has this voltage on its way to the sample `at`, and again on its way back.
spec fn passes(samples: [Sample], at: Int, voltage: Int) -> Bool {
  0 < at < samples.size - 1
    and min(samples[at - 1], samples[at]) <= voltage <= max(samples[at - 1], samples[at])
    and min(samples[at + 1], samples[at]) <= voltage <= max(samples[at + 1], samples[at])
}

// The stroke is at the spike's time, and has its last `length` microvolts, or all of a shorter one.
spec fn marks(stroke: Column, samples: [Sample], at: Int, length: Int) -> Bool {
  0 < at < samples.size - 1
    and stroke.shows(at, samples[at])
    and stroke.low <= max(samples[at] - length, Int(max(samples[at - 1], samples[at + 1])))
    and stroke.high >= min(samples[at] + length, Int(min(samples[at - 1], samples[at + 1])))
}

spec fn misses_none(
  strokes: [Column],
  samples: [Sample],
  viewport: Viewport,
  spikes: [Size],
  length: Int,
) -> Bool {
  every at in spikes {
    if viewport.start <= at * ticks_per_sample <= viewport.start + viewport.size {
      any stroke in strokes { marks(stroke, samples, at, length) }
    }
  }
}

// Each of the stroke's voltages is in the last `length` microvolts of a spike that's within its
// time.
spec fn is_all_spike(stroke: Column, samples: [Sample], spikes: [Size], length: Int) -> Bool {
  every voltage in Int(stroke.low)..=Int(stroke.high) {
    any at in spikes {
      stroke.start <= at < stroke.end
        and passes(samples, at, voltage)
        and -length <= voltage - samples[at] <= length
    }
  }
}

// A stem runs from the nearer neighbor's voltage out to the spike's.
pub fn stems_of(samples: [Sample], plot: Plot, spikes: [Size]) -> List<Column> {
  spec length = plot.scale.top - plot.scale.bottom
  claim misses_none(result, samples, plot.viewport, spikes, length)
  claim every stem in result { is_all_spike(stem, samples, spikes, length) }
  claim every stem in result { is_narrow(stem, plot.viewport, 500) }

  spike_strokes(samples, plot.viewport, spikes, plot.scale.top - plot.scale.bottom, plot_width / 2)
}

// A tip is the far end of a stem. It's drawn wider, so fewer columns will do.
pub fn tips_of(samples: [Sample], plot: Plot, spikes: [Size]) -> List<Column> {
  spec length = (plot.scale.top - plot.scale.bottom + 79) / 80
  claim misses_none(result, samples, plot.viewport, spikes, length)
  claim every tip in result { is_all_spike(tip, samples, spikes, length) }
  claim every tip in result { is_narrow(tip, plot.viewport, 250) }

  spike_strokes(samples, plot.viewport, spikes, tip_length(plot), plot_width / 4)
}

fn tip_length(plot: Plot) -> Size { (plot.scale.top - plot.scale.bottom).ceil_div(80) }

// With more tips than this on the screen, they'd start to outshine the suspects.
const most_bright_tips = 100

// It's 1 for a few tips, and falls toward 0 as they cover more of the screen.
pub fn brightness_of(tips: [Column], plot: Plot) -> F64 {
  room = most_bright_tips * tip_length(plot)
  F64(room) / F64(max(room, tips.sum(tip => Int(tip.high) - Int(tip.low))))
}

// The last `length` microvolts of each spike in view, in about `count` columns.
fn spike_strokes(
  samples: [Sample],
  viewport: Viewport,
  spikes: [Size],
  length: Size,
  count: Int,
) -> List<Column> {
  require count >= 1
  claim misses_none(result, samples, viewport, spikes, length)
  claim every stroke in result { is_all_spike(stroke, samples, spikes, length) }
  claim every stroke in result { is_narrow(stroke, viewport, count) }
  claim every stroke in result { stroke.is_in_one_step(step_for(viewport, count: count)) }

  (span, step) = (viewport.span(), step_for(viewport, count: count))
  var strokes = List<Column>()
  for at in spikes {
    if at < span.start or at >= span.end { continue }
    tip = samples[at]
    foot = i32(Int(tip) - height_at(samples, at).clamp(-length, length))
    stroke = Column { start: at, end: at + 1, low: min(tip, foot), high: max(tip, foot) }
    add_stroke(edit strokes, stroke, step)
  }

  strokes
}
