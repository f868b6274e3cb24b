// A spike is drawn as a stem and a tip. The stem goes under the suspects, so that noise can't bury
// them, and the tip goes over everything, so that a suspect or a taller spike can't hide it.
import ./bars { add_bar }
import ./envelope { Column }
import ./plot { Plot, plot_width, step_for }
import ./sample { Sample, ticks_per_sample }
import ./spikes { height_at }
import ./viewport { Viewport }

// A stem runs from the nearer neighbor's voltage out to the spike's.
pub fn stems_of(samples: [Sample], plot: Plot, spikes: [Size]) -> List<Column> {
  spike_bars(samples, plot.viewport, spikes, plot.scale.top - plot.scale.bottom, plot_width / 2)
}

// A tip is the far end of a stem. It's drawn wider, so fewer columns will do.
pub fn tips_of(samples: [Sample], plot: Plot, spikes: [Size]) -> List<Column> {
  spike_bars(samples, plot.viewport, spikes, tip_length(plot), plot_width / 4)
}

fn tip_length(plot: Plot) -> Size { (plot.scale.top - plot.scale.bottom).ceil_div(80) }

// With more tips than this on the screen, they'd start to outshine the suspects.
const most_bright_tips = 100

// It's 1 for a few tips, and falls toward 0 as they cover more of the screen.
pub fn brightness_of(tips: [Column], plot: Plot) -> F64 {
  room = most_bright_tips * tip_length(plot)
  F64(room) / F64(max(room, tips.sum(tip => Int(tip.high) - Int(tip.low))))
}

// The signal has this voltage on its way to the sample `at`.
spec fn passes(samples: [Sample], at: Int, voltage: Int) -> Bool {
  0 < at < samples.size
    and min(samples[at - 1], samples[at]) <= voltage <= max(samples[at - 1], samples[at])
}

// The last `length` microvolts of each spike in view, in about `count` columns.
fn spike_bars(
  samples: [Sample],
  viewport: Viewport,
  spikes: [Size],
  length: Size,
  count: Int,
) -> List<Column> {
  // Each is marked at its time and out to its voltage, however far out the zoom is.
  claim every at in spikes {
    if viewport.start <= at * ticks_per_sample <= viewport.start + viewport.size {
      at < samples.size and any bar in result { bar.shows(at, samples[at]) }
    }
  }

  // No mark shows a voltage that the signal doesn't pass through in that column.
  spec width = step_for(viewport, count: count)
  claim every bar in result {
    every voltage in Int(bar.low)..=Int(bar.high) {
      any at in spikes {
        at / width == bar.start / width and passes(samples, at, voltage)
      }
    }
  }

  (span, step) = (viewport.span(), step_for(viewport, count: count))
  var bars = List<Column>()
  for at in spikes {
    if at < span.start or at >= span.end { continue }
    tip = samples[at]
    foot = i32(Int(tip) - height_at(samples, at).clamp(-length, length))
    bar = Column { start: at, end: at + 1, low: min(tip, foot), high: max(tip, foot) }
    add_bar(edit bars, bar, step)
  }

  bars
}
