// Everything that's found in a capture, for one choice of levels, dead band and polarity.
import ./edges { Direction, alternate, are_the_edges }
import ./levels { BandSetting, Levels }
import ./pulses { Polarity, Pulse, are_the_pulses, find_pulses }
import ./runts { Gates, Runt, are_the_runts, find_runts }
import ./sample { Sample }
import ./transitions { Transition, find_transitions }

// `gaps` lie between the pulses, and are measured as pulses of the other polarity.
pub data Analysis {
  transitions: List<Transition> = [],
  pulses: List<Pulse> = [],
  gaps: List<Pulse> = [],
  runts: List<Runt> = [],
  dips: List<Runt> = [],
}

pub fn analyze(
  samples: [Sample],
  levels: Levels,
  setting: BandSetting,
  polarity: Polarity,
) -> Analysis {
  spec band = levels.dead_band(setting)
  spec edges = result.transitions.map(transition => transition.edge)
  claim alternate(edges)
  claim are_the_edges(edges, samples, band)
  claim every transition in result.transitions {
    transition.is_in(samples, band) and transition.is_timed(samples, levels, band)
  }

  spec highs = if polarity is :high { result.pulses } else { result.gaps }
  spec lows = if polarity is :high { result.gaps } else { result.pulses }
  claim are_the_pulses(highs, samples, result.transitions, :rising)
  claim are_the_pulses(lows, samples, result.transitions, :falling)
  claim every pulse in result.pulses + result.gaps { pulse.has_true_reach(levels) }

  // None of them is cut off by an end of the capture.
  claim every pulse in result.pulses { pulse.is_whole(samples, band) }
  claim every gap in result.gaps { gap.is_whole(samples, band) }

  claim are_the_runts(result.runts, samples, Gates(:rising, levels, setting))
  claim are_the_runts(result.dips, samples, Gates(:falling, levels, setting))

  transitions = find_transitions(samples, levels, levels.dead_band(setting))
  Analysis {
    pulses: find_pulses(samples, transitions, levels, polarity),
    gaps: find_pulses(samples, transitions, levels, polarity.opposite()),
    runts: find_runts(samples, Gates(:rising, levels, setting)),
    dips: find_runts(samples, Gates(:falling, levels, setting)),
    transitions,
  }
}

// How many pulses were under way as the capture began or ended.
pub fn Analysis.cut_off_count(self, polarity: Polarity) -> Int {
  // Every edge belongs to one pulse. A whole pulse has two of them, and one that's cut off has one.
  spec edges = @transitions.map(transition => transition.edge)
  spec whole =
    @transitions[..max(0, edges.size - 1)].count(it => it.edge.direction == polarity.leading)
  claim if alternate(edges) { 2 * whole + result == edges.size }

  first = @transitions.first() else return 0
  last = @transitions[@transitions.size - 1]
  proof every_other_edge_leads(@transitions, polarity.leading, @transitions.size - 1)
  [first.edge.direction != polarity.leading, last.edge.direction == polarity.leading].count(
    is_cut => is_cut
  )
}

proof fn every_other_edge_leads(transitions: [Transition], direction: Direction, last: Int) {
  require 0 <= last < transitions.size
  claim if alternate(transitions.map(transition => transition.edge)) {
    2 * transitions[..last].count(it => it.edge.direction == direction)
        + (if transitions[0].edge.direction == direction { 0 } else { 1 })
        + (if transitions[last].edge.direction == direction { 1 } else { 0 })
      == last + 1
  }

  if last > 0 { every_other_edge_leads(transitions, direction, last - 1) }
}
