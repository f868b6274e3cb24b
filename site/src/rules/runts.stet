// A runt starts rising, gets into the dead band, and falls back without crossing it. A dip is the
// same thing upside down, and is kept here as a runt whose direction is falling.
import ./edges { Direction, is_peak }
import ./levels { BandSetting, Levels }
import ./sample { Sample }

// The signal is at rest at `from` and at `to`, and not in between.
pub data Runt { direction: Direction, from: Size, to: Size, peak: Sample } where from < to

// The signal passes these voltages in order as it makes an edge. `rest` is short of the band, so
// that noise on a slow edge, which may go in and out of the band many times, doesn't make runts.
pub data Gates { direction: Direction, rest: Sample, entry: Sample, exit: Sample }

pub fn Gates.new(direction: Direction, levels: Levels, setting: BandSetting) -> Gates {
  claim result.direction == direction

  // A level extends half way to the band, to a whole percent.
  claim if direction is :rising {
    levels.is_at(result.rest, setting.bottom / 2)
      and levels.is_at(result.entry, setting.bottom)
      and levels.is_at(result.exit, setting.top)
  } else {
    levels.is_at(result.rest, (setting.top + 100) / 2)
      and levels.is_at(result.entry, setting.top)
      and levels.is_at(result.exit, setting.bottom)
  }

  band = levels.dead_band(setting)
  match direction {
    :rising => Gates {
      direction,
      rest: levels.at(setting.bottom / 2),
      entry: band.bottom,
      exit: band.top,
    }
    :falling => Gates {
      direction,
      rest: levels.at(50 + setting.top / 2),
      entry: band.top,
      exit: band.bottom,
    }
  }
}

// The signal leaves its rest, enters the band, and comes back without getting out of the far side.
pub spec fn is_runt(samples: [Sample], gates: Gates, from: Int, to: Int) -> Bool {
  way = gates.direction
  (rest, entry, exit) = (way.upright(gates.rest), way.upright(gates.entry), way.upright(gates.exit))
  0 <= from < to < samples.size
    and way.upright(samples[from]) <= rest
    and way.upright(samples[to]) <= rest
    and every at in from + 1..to { rest < way.upright(samples[at]) <= exit }
    and any at in from + 1..to { way.upright(samples[at]) >= entry }
}

spec fn misses_none(runts: [Runt], samples: [Sample], gates: Gates, end: Int) -> Bool {
  every to in 0..end {
    every from in 0..to {
      if is_runt(samples, gates, from, to) {
        any runt in runts { runt.from == from and runt.to == to }
      }
    }
  }
}

// These are all the runts and nothing else, each once, in order of time and with its own peak.
pub spec fn are_the_runts(runts: [Runt], samples: [Sample], gates: Gates) -> Bool {
  misses_none(runts, samples, gates, samples.size)
    and every i in 1..runts.size { runts[i - 1].to <= runts[i].from }
    and every runt in runts {
      runt.direction == gates.direction
        and is_runt(samples, gates, runt.from, runt.to)
        and is_peak(runt.peak, samples, gates.direction, runt.from + 1, runt.to)
    }
}

pub fn find_runts(samples: [Sample], gates: Gates) -> List<Runt> {
  claim are_the_runts(result, samples, gates)

  way = gates.direction
  (rest, entry, exit) = (way.upright(gates.rest), way.upright(gates.entry), way.upright(gates.exit))
  var runts = List<Runt>()
  var last_at_rest: Size? = none
  var peak_at: Size = 0
  for at, sample in samples {
    invariant every i in (last_at_rest.map(from => from + 1) else 0)..at {
      way.upright(samples[i]) > rest
    }

    invariant if last_at_rest is some(from) {
      from <= peak_at < at
        and way.upright(samples[from]) <= rest
        and every i in from..at { way.upright(samples[i]) <= way.upright(samples[peak_at]) }
    }

    peak = samples[peak_at]
    if way.upright(sample) > rest {
      if way.upright(sample) > way.upright(peak) { peak_at = at }
      continue
    }

    if last_at_rest is some(from) and from < peak_at and entry <= way.upright(peak) <= exit {
      runts.push(Runt { direction: way, from, to: at, peak })
    }

    last_at_rest = at
    peak_at = at
  }

  runts
}
