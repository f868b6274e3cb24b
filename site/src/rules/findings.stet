// Decides what's worth a look, and gives pulses, gaps and runts one shape for listing and visiting.
import ./analysis { Analysis }
import ./measures { Measure }
import ./oddities { Oddity, oddities_of }
import ./outliers { usual_most }
import ./pulses { Pulse }
import ./runts { Runt }
import ./sample { Sample, Ticks, ticks_per_sample, time_of }

pub type Shape = pulse(Pulse) | gap(Pulse) | runt(Runt) | dip(Runt)

// A runt or a dip is a suspect unless it's allowed, by being within the Max for Runt size.
pub data Finding { shape: Shape, oddities: List<Oddity> = [], is_allowed: Bool = false }

// A pulse or a gap begins at its leading edge's time, and a runt or a dip as it leaves its rest.
pub spec fn Finding.beginning(self) -> Int {
  match @shape {
    :pulse(pulse) | :gap(pulse) => pulse.leading.time
    :runt(runt) | :dip(runt) => runt.from * ticks_per_sample
  }
}

pub fn Finding.start(self) -> Ticks {
  claim result == @beginning()

  match @shape {
    :pulse(pulse) | :gap(pulse) => pulse.leading.time
    :runt(runt) | :dip(runt) => time_of(runt.from)
  }
}

pub fn Finding.end(self) -> Ticks {
  match @shape {
    :pulse(pulse) | :gap(pulse) => pulse.trailing.time
    :runt(runt) | :dip(runt) => time_of(runt.to)
  }
}

// A pulse starts and ends half way along its edges, and this takes in the rest of them.
pub fn Finding.extent(self) -> (Ticks, Ticks) {
  match @shape {
    :pulse(pulse) | :gap(pulse) =>
      (time_of(pulse.leading.edge.from), time_of(pulse.trailing.edge.to))
    :runt(_) | :dip(_) => (@start(), @end())
  }
}

// The position of the first sample that's at its peak.
pub fn Finding.peak_at(self, samples: [Sample]) -> Size {
  (from, peak) = match @shape {
    :pulse(pulse) | :gap(pulse) => (pulse.leading.edge.to, pulse.peak)
    :runt(runt) | :dip(runt) => (runt.from, runt.peak)
  }

  from + (samples[from..].find(peak) else panic("a peak is one of the samples"))
}

pub fn Finding.is_runt_or_dip(self) -> Bool { @shape is :runt(_) | :dip(_) }

pub fn Finding.is_suspect(self) -> Bool {
  if @is_runt_or_dip() { not @is_allowed } else { not @oddities.is_empty() }
}

pub fn Finding.is_odd_in(self, measure: Measure) -> Bool {
  @oddities.has(:under(measure)) or @oddities.has(:over(measure))
}

pub fn Finding.is_spike(self) -> Bool {
  :pulse(pulse) = @shape else return false
  pulse.leading.edge.to == pulse.trailing.edge.from and @oddities.has(:under(:width))
}

spec fn Finding.is_from(self, analysis: Analysis) -> Bool {
  match @shape {
    :pulse(pulse) => analysis.pulses.has(pulse)
    :gap(gap) => analysis.gaps.has(gap)
    :runt(runt) => analysis.runts.has(runt)
    :dip(dip) => analysis.dips.has(dip)
  }
}

// Each list is in order of time.
pub data Findings { pulses: List<Finding>, runts: List<Finding>, suspects: List<Finding> }

// Picks the suspects under Automatic. judging.stet does the same job under My limits.
pub fn judge_automatically(analysis: Analysis) -> Findings {
  // The lists have the whole pulses and the runts, each once, and nothing else.
  claim result.pulses.map(it => it.shape) == analysis.pulses.map(it => Shape.pulse(it))
  claim result.runts.map(it => it.shape) == analysis.runts.map(it => Shape.runt(it))

  // No suspect is made up, so none is cut off, and no runt, dip or odd pulse is lost.
  claim every suspect in result.suspects { suspect.is_from(analysis) }
  claim every runt in analysis.runts { result.suspects.has(Finding { shape: :runt(runt) }) }
  claim every dip in analysis.dips { result.suspects.has(Finding { shape: :dip(dip) }) }
  claim every pulse in result.pulses { result.suspects.has(pulse) == (pulse.oddities.size > 0) }
  claim every i in 1..result.suspects.size {
    result.suspects[i - 1].beginning() <= result.suspects[i].beginning()
  }

  pulse_oddities = oddities_of(analysis.pulses, (_, _) => true)
  pulses = List.filled_by(analysis.pulses.size, i => Finding {
    shape: :pulse(analysis.pulses[i]),
    oddities: pulse_oddities[i],
  })

  runts = analysis.runts.map(runt => Finding { shape: :runt(runt) })
  dips = analysis.dips.map(dip => Finding { shape: :dip(dip) })
  suspects = in_order(pulses.filter(pulse => pulse.is_suspect()) + runts + dips)
  Findings { pulses, runts, suspects: in_order(suspects + odd_gaps(analysis, suspects)) }
}

pub fn in_order(findings: [Finding]) -> List<Finding> {
  findings.sorted_by(finding => finding.start())
}

// A narrow pulse makes the gap after it long, and so does a runt in place of a pulse. Such a gap's
// width isn't judged, since it would show one fault twice, and make a missing pulse look less rare.
fn odd_gaps(analysis: Analysis, suspects: [Finding]) -> List<Finding> {
  claim every finding in result { finding.shape is :gap(gap) and analysis.gaps.has(gap) }

  gaps = analysis.gaps
  excuses = Excuses(analysis, suspects)
  all_oddities = oddities_of(gaps, (gap, measure) => match measure {
    :width => not excuses.explain(gap)
    :period | :duty | :rise | :fall => false
    :overshoot => true
  })

  var odd = List<Finding>()
  for i, found in all_oddities {
    // The gap after a spike has no edge to set it ringing, and that's no fault of the gap's.
    oddities = found.filter(oddity => oddity != :under(:overshoot))
    if not oddities.is_empty() { odd.push(Finding { shape: :gap(gaps[i]), oddities }) }
  }

  odd
}

// The suspects that may account for a gap's width, and the longest that a good pulse and gap are.
type Excuses {
  odd_edges: Set<Ticks>,
  runt_starts: List<Ticks>,
  pulse_width: Ticks,
  gap_width: Ticks,
}

fn Excuses.new(analysis: Analysis, suspects: [Finding]) -> Excuses {
  odd_pulses = suspects.filter(suspect => not suspect.is_runt_or_dip())
  Excuses {
    odd_edges: Set.of(
      odd_pulses.map(pulse => pulse.start()) + odd_pulses.map(pulse => pulse.end())
    ),
    runt_starts: suspects.filter(suspect => suspect.is_runt_or_dip()).map(runt => runt.start()),
    pulse_width: usual_most(analysis.pulses.map(pulse => pulse.width())) else 0,
    gap_width: usual_most(analysis.gaps.map(gap => gap.width())) else 0,
  }
}

// An odd pulse beside a gap can give it up to a pulse's width, and a runt inside it a whole cycle.
fn Excuses.explain(self, gap: Pulse) -> Bool {
  (start, end) = (gap.leading.time, gap.trailing.time)
  beside = [start, end].count(time => @odd_edges.has(time))
  inside = @runt_starts.partition_point(time => time <= end)
    - @runt_starts.partition_point(time => time < start)
  longest = @gap_width + beside * @pulse_width + inside * (@pulse_width + @gap_width)
  beside + inside > 0 and gap.width() <= longest + longest / 10
}
