// What's drawn over the trace to point out findings.
import ./envelope { Column, Span, envelope }
import ./findings { Finding }
import ./plot { Plot, is_narrow, step_for }
import ./sample { Sample, Ticks, ticks_per_sample }
import ./strokes { add_stroke }
import ./viewport { Viewport }

// The samples to draw from one time to another, once they're moved `shift` later and cut to the
// screen.
fn span_between(viewport: Viewport, from: Ticks, to: Ticks, shift: Ticks = 0) -> Span? {
  start = max(0, max(from, viewport.start - shift))
  end = min(viewport.length, min(to, viewport.end() - shift))
  if start > end { return none }
  Span { start: start / ticks_per_sample, end: end.ceil_div(ticks_per_sample) + 1 }
}

// A pulse or a gap takes in both its edges, and a runt or a dip the samples at rest on each side.
spec fn is_part_of(finding: Finding, at: Int) -> Bool {
  match finding.shape {
    :pulse(pulse) | :gap(pulse) => pulse.leading.edge.from <= at <= pulse.trailing.edge.to
    :runt(runt) | :dip(runt) => runt.from <= at <= runt.to
  }
}

// All of a finding that's in view is drawn, and so its peak is, whatever is near it.
spec fn misses_none(
  shapes: [List<Column>],
  samples: [Sample],
  viewport: Viewport,
  findings: [Finding],
) -> Bool {
  every finding in findings {
    every at in 0..samples.size {
      if is_part_of(finding, at)
          and viewport.start <= at * ticks_per_sample <= viewport.start + viewport.size {
        any shape in shapes {
          any column in shape { column.shows(at, samples[at]) }
        }
      }
    }
  }
}

// One of the findings goes through each of the column's voltages, within the column's time.
spec fn is_all_found(column: Column, samples: [Sample], findings: [Finding]) -> Bool {
  every voltage in Int(column.low)..=Int(column.high) {
    any finding in findings { passes(finding, samples, column, voltage) }
  }
}

spec fn passes(finding: Finding, samples: [Sample], column: Column, voltage: Int) -> Bool {
  end = min(column.end, samples.size)
  any at in column.start..end { is_part_of(finding, at) and samples[at] <= voltage }
    and any at in column.start..end { is_part_of(finding, at) and samples[at] >= voltage }
}

spec fn adds_none(
  shapes: [List<Column>],
  samples: [Sample],
  viewport: Viewport,
  findings: [Finding],
) -> Bool {
  every shape in shapes {
    every column in shape {
      is_narrow(column, viewport, 1000) and is_all_found(column, samples, findings)
    }
  }
}

// The columns of each outline that it takes to draw the findings in view.
fn shapes_of(samples: [Sample], viewport: Viewport, findings: [Finding]) -> List<List<Column>> {
  claim misses_none(result, samples, viewport, findings)
  claim adds_none(result, samples, viewport, findings)

  step = step_for(viewport)
  var wide = List<List<Column>>(), strokes = List<Column>()
  for finding in findings {
    invariant every stroke in strokes {
      stroke.is_in_one_step(step) and is_all_found(stroke, samples, findings)
    }

    (from, to) = finding.extent()
    span = span_between(viewport, from, to) else continue
    columns = envelope(samples, span, step)
    if columns is [stroke] { add_stroke(edit strokes, stroke, step) } else { wide.push(columns) }
  }

  wide + strokes.map(stroke => [stroke].list())
}

pub fn outline_of_each(samples: [Sample], plot: Plot, findings: [Finding]) -> Text {
  claim any shapes: List<List<Column>> {
    result == plot.shapes(shapes)
      and misses_none(shapes, samples, plot.viewport, findings)
      and adds_none(shapes, samples, plot.viewport, findings)
  }

  plot.shapes(shapes_of(samples, plot.viewport, findings))
}

// A suspect pulse or a runt may be a good pulse gone wrong, but a spike was never meant to be one.
pub fn is_worth_comparing(finding: Finding, typical: Finding, viewport: Viewport) -> Bool {
  is_large_enough = typical.end() - typical.start() > 2 * viewport.slack()
  is_large_enough
    and finding.is_suspect()
    and not finding.is_spike()
    and finding.shape is :pulse(_) | :runt(_)
}

// A good pulse, with its ringing, lined up with the start of a suspect.
pub fn ghost_outline(samples: [Sample], plot: Plot, typical: Finding, suspect: Finding) -> Text {
  margin = (typical.end() - typical.start()) / 3
  (from, to) = typical.extent()
  start = if suspect.is_runt_or_dip() { from } else { typical.start() }
  shift = suspect.start() - start
  span = span_between(plot.viewport, from - margin, to + margin, shift: shift) else return ""
  plot.outline(envelope(samples, span, step_for(plot.viewport)), shift: shift)
}
