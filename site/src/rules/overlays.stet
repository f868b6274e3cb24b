// What's drawn over the trace to point out findings.
import ./bars { add_bar }
import ./envelope { Column, Span, envelope }
import ./findings { Finding }
import ./plot { Plot, step_for }
import ./sample { Sample, Ticks, ticks_per_sample }
import ./viewport { Viewport }

// The samples to draw from one time to another, once they're moved `shift` later and cut to the
// screen.
fn span_between(viewport: Viewport, from: Ticks, to: Ticks, shift: Ticks = 0) -> Span? {
  start = max(0, max(from, viewport.start - shift))
  end = min(viewport.length, min(to, viewport.end() - shift))
  if start > end { return none }
  Span { start: start / ticks_per_sample, end: end.ceil_div(ticks_per_sample) + 1 }
}

spec fn is_shown_part(finding: Finding, viewport: Viewport, at: Int) -> Bool {
  (from, to) = finding.extent()
  max(from, viewport.start) <= at * ticks_per_sample <= min(to, viewport.start + viewport.size)
}

// The columns of each outline that it takes to draw the findings in view.
fn shapes_of(samples: [Sample], viewport: Viewport, findings: [Finding]) -> List<List<Column>> {
  // All of a finding that's in view is drawn, and so its peak is, whatever is near it.
  claim every finding in findings {
    every at in 0..samples.size {
      if is_shown_part(finding, viewport, at) {
        any shape in result {
          any column in shape { column.shows(at, samples[at]) }
        }
      }
    }
  }

  step = step_for(viewport)
  var wide = List<List<Column>>(), bars = List<Column>()
  for finding in findings {
    (from, to) = finding.extent()
    span = span_between(viewport, from, to) else continue
    columns = envelope(samples, span, step)
    if columns is [bar] { add_bar(edit bars, bar, step) } else { wide.push(columns) }
  }

  wide + bars.map(bar => [bar].list())
}

pub fn outline_of_each(samples: [Sample], plot: Plot, findings: [Finding]) -> Text {
  shapes = shapes_of(samples, plot.viewport, findings)
  shapes.map(shape => if shape.size == 1 { plot.bars(shape) } else { plot.outline(shape) }).join("")
}

// A suspect pulse or a runt may be a good pulse gone wrong, but a spike was never meant to be one.
pub fn is_worth_comparing(finding: Finding, typical: Finding, viewport: Viewport) -> Bool {
  is_large_enough = typical.end() - typical.start() > 2 * viewport.slack()
  is_large_enough
    and finding.is_suspect()
    and not finding.is_spike()
    and finding.shape is :pulse(_) | :runt(_)
}

// A good pulse, with its ringing, lined up with the start of a suspect.
pub fn ghost_outline(samples: [Sample], plot: Plot, typical: Finding, suspect: Finding) -> Text {
  margin = (typical.end() - typical.start()) / 3
  (from, to) = typical.extent()
  start = if suspect.is_runt_or_dip() { from } else { typical.start() }
  shift = suspect.start() - start
  span = span_between(plot.viewport, from - margin, to + margin, shift: shift) else return ""
  plot.outline(envelope(samples, span, step_for(plot.viewport)), shift: shift)
}
