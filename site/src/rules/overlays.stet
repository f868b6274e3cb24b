// What's drawn over the trace to point out findings.
import ./envelope { Span, envelope }
import ./findings { Finding }
import ./plot { Plot, plot_width, step_for }
import ./sample { Sample, Ticks, ticks_per_sample }
import ./viewport { Viewport }

// The findings in view. Of any that end in the same column, only the first is worth drawing.
pub fn distinct_in(
  findings: [Finding],
  viewport: Viewport,
  columns: Int = plot_width,
) -> List<Finding> {
  var distinct = List<Finding>(), free_from = viewport.start
  for finding in findings {
    if finding.end() < free_from or finding.start() > viewport.end() { continue }
    distinct.push(finding)
    free_from = finding.end() + viewport.size / columns
  }

  distinct
}

// The outline of the signal from one time to another, moved `shift` later and cut to the screen.
pub fn outline_between(
  samples: [Sample],
  plot: Plot,
  from: Ticks,
  to: Ticks,
  shift: Ticks = 0,
) -> Text {
  viewport = plot.viewport
  start = max(0, max(from, viewport.start - shift))
  end = min(viewport.length, min(to, viewport.end() - shift))
  if start > end { return "" }
  span = Span { start: start / ticks_per_sample, end: end.ceil_div(ticks_per_sample) + 1 }
  plot.outline(envelope(samples, span, step_for(viewport)), shift: shift)
}

pub fn outline_of_each(samples: [Sample], plot: Plot, findings: [Finding]) -> Text {
  outlines = distinct_in(findings, plot.viewport).map(finding => {
    (from, to) = finding.extent()
    outline_between(samples, plot, from, to)
  })

  outlines.join("")
}

// A suspect pulse or a runt may be a good pulse gone wrong, but a spike was never meant to be one.
pub fn is_worth_comparing(finding: Finding, typical: Finding, viewport: Viewport) -> Bool {
  is_large_enough = typical.end() - typical.start() > 2 * viewport.slack()
  is_large_enough
    and finding.is_suspect()
    and not finding.is_spike()
    and finding.shape is :pulse(_) | :runt(_)
}

// A good pulse, with its ringing, lined up with the start of a suspect.
pub fn ghost_outline(samples: [Sample], plot: Plot, typical: Finding, suspect: Finding) -> Text {
  margin = (typical.end() - typical.start()) / 3
  (from, to) = typical.extent()
  start = if suspect.is_runt_or_dip() { from } else { typical.start() }
  outline_between(samples, plot, from - margin, to + margin, shift: suspect.start() - start)
}
