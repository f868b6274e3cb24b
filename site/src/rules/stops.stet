// Finding the way among findings.
import ./findings { Finding, Findings }
import ./sample { Ticks }
import ./viewport { Viewport }

// A selection is kept as a place in the capture, since a change of dead band renumbers everything.
// A dip lies inside a pulse, and a runt inside a gap, so it also says which of the two is meant.
pub data Spot { time: Ticks, prefers_runt: Bool }

pub fn spot_of(finding: Finding) -> Spot {
  Spot { time: (finding.start() + finding.end()) / 2, prefers_runt: finding.is_runt_or_dip() }
}

pub fn finding_at(findings: Findings, spot: Spot) -> Finding? {
  here = findings.suspects.filter(suspect => covers(suspect, spot.time))
  if spot.prefers_runt and here.first_where(it => it.is_runt_or_dip()) is some(runt) { return runt }

  // A runt that a limit allows is no suspect, but can still be visited from its own list.
  if spot.prefers_runt and findings.runts.first_where(it => covers(it, spot.time)) is some(runt) {
    return runt
  }

  if here.first_where(it => not it.is_runt_or_dip()) is some(suspect) { return suspect }
  findings.pulses.first_where(pulse => covers(pulse, spot.time))
}

fn covers(finding: Finding, time: Ticks) -> Bool { finding.start() <= time < finding.end() }

// A suspect may be far thinner than a pointer can aim, so a near miss will do.
pub fn suspect_near(findings: Findings, time: Ticks, viewport: Viewport) -> Finding? {
  nearest = try findings.suspects.min_by(suspect => (spot_of(suspect).time - time).abs())
  if (spot_of(nearest).time - time).abs() <= viewport.slack() { nearest } else { none }
}

spec fn are_in_order(stops: [Finding]) -> Bool {
  every later in 0..stops.size {
    every earlier in 0..later { stops[earlier].beginning() < stops[later].beginning() }
  }
}

// These two go round from the last stop to the first. `current` needn't be one of the stops.
pub fn next_stop(stops: [Finding], current: Finding?) -> Finding? {
  claim if current is none { result == stops.first() }
  claim if are_in_order(stops) {
    every i, stop in stops {
      if current == stop {
        result == stops[if i + 1 < stops.size { i + 1 } else { 0 }]
      }
    }
  }

  claim if result is some(stop) { stops.has(stop) } else { stops.is_empty() }

  here = current else return stops.first()
  stops.first_where(stop => stop.start() > here.start()) else try stops.first()
}

pub fn previous_stop(stops: [Finding], current: Finding?) -> Finding? {
  claim if current is none { result == stops.last() }
  claim if are_in_order(stops) {
    every i, stop in stops {
      if current == stop {
        result == stops[if i > 0 { i - 1 } else { stops.size - 1 }]
      }
    }
  }

  claim if result is some(stop) { stops.has(stop) } else { stops.is_empty() }

  here = current else return stops.last()
  stops.last_where(stop => stop.start() < here.start()) else try stops.last()
}

// The good pulse of middling width, to compare a suspect with.
pub fn typical_pulse(findings: Findings) -> Finding? {
  good = findings.pulses.filter(pulse => not pulse.is_suspect())
  good.sorted_by(pulse => pulse.end() - pulse.start()).get(good.size / 2)
}
