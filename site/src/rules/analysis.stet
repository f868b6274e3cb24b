// Everything that's found in a capture, for one choice of levels, dead band and polarity.
import ./edges { alternate, are_the_edges }
import ./levels { BandSetting, Levels }
import ./pulses { Polarity, Pulse, are_the_pulses, find_pulses }
import ./runts { Gates, Runt, are_the_runts, find_runts }
import ./sample { Sample }
import ./transitions { Transition, find_transitions }

// `gaps` lie between the pulses, and are measured as pulses of the other polarity.
pub data Analysis {
  transitions: List<Transition> = [],
  pulses: List<Pulse> = [],
  gaps: List<Pulse> = [],
  runts: List<Runt> = [],
  dips: List<Runt> = [],
}

pub fn analyze(
  samples: [Sample],
  levels: Levels,
  setting: BandSetting,
  polarity: Polarity,
) -> Analysis {
  spec band = levels.dead_band(setting)
  spec edges = result.transitions.map(transition => transition.edge)
  claim alternate(edges)
  claim are_the_edges(edges, samples, band)
  claim every transition in result.transitions { transition.is_in(samples, band) }

  spec highs = if polarity is :high { result.pulses } else { result.gaps }
  spec lows = if polarity is :high { result.gaps } else { result.pulses }
  claim are_the_pulses(highs, samples, result.transitions, :rising)
  claim are_the_pulses(lows, samples, result.transitions, :falling)

  // None of them is cut off by an end of the capture.
  claim every pulse in result.pulses { pulse.is_whole(samples, band) }
  claim every gap in result.gaps { gap.is_whole(samples, band) }

  claim are_the_runts(result.runts, samples, Gates(:rising, levels, setting))
  claim are_the_runts(result.dips, samples, Gates(:falling, levels, setting))

  transitions = find_transitions(samples, levels, levels.dead_band(setting))
  Analysis {
    pulses: find_pulses(samples, transitions, levels, polarity),
    gaps: find_pulses(samples, transitions, levels, polarity.opposite()),
    runts: find_runts(samples, Gates(:rising, levels, setting)),
    dips: find_runts(samples, Gates(:falling, levels, setting)),
    transitions,
  }
}

// How many pulses were under way as the capture began or ended.
pub fn Analysis.cut_off_count(self, polarity: Polarity) -> Int {
  first = @transitions.first() else return 0
  last = @transitions[@transitions.size - 1]
  [first.edge.direction != polarity.leading, last.edge.direction == polarity.leading].count(
    is_cut => is_cut
  )
}
