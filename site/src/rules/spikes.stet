// Finds the single samples that stick out. They're only drawn, and join no list.
import ./findings { Finding }
import ./levels { Levels }
import ./sample { Sample }

// It's above both its neighbors, or below both, by at least a tenth of the swing.
spec fn is_spike(samples: [Sample], levels: Levels, at: Int) -> Bool {
  swing = levels.high - levels.low
  0 < at < samples.size - 1
    and (10 * (samples[at] - max(samples[at - 1], samples[at + 1])) >= swing
      or 10 * (min(samples[at - 1], samples[at + 1]) - samples[at]) >= swing)
}

pub fn least_spike(levels: Levels) -> Int { levels.swing().ceil_div(10) }

// Returns their positions, in order.
pub fn find_spikes(samples: [Sample], levels: Levels) -> List<Size> {
  claim every at in result { is_spike(samples, levels, at) }
  claim every at in 0..samples.size {
    if is_spike(samples, levels, at) { result.has(at) }
  }

  claim every i in 1..result.size { result[i - 1] < result[i] }

  least = least_spike(levels)
  var spikes = List<Size>()
  for at in 1..samples.size - 1 {
    if height_at(samples, at).abs() >= least { spikes.push(at) }
  }

  spikes
}

// How far a sample is above both its neighbors. It's negative below both, and 0 between them.
pub fn height_at(samples: [Sample], at: Size) -> Int {
  (before, after) = (samples[at - 1], samples[at + 1])
  Int(samples[at]) - Int(samples[at].clamp(min(before, after), max(before, after)))
}

// A spike that's the peak of an odd pulse or gap, or of a runt or dip, keeps that suspect's color.
pub data Spikes { plain: List<Size>, odd: List<Size>, runt: List<Size> }

pub fn Spikes.new(samples: [Sample], found: [Size], suspects: [Finding]) -> Spikes {
  claim every at in found {
    result.plain.has(at) or result.odd.has(at) or result.runt.has(at)
  }

  claim every at in result.plain + result.odd + result.runt { found.has(at) }

  is_runt_at = Map.of(suspects, suspect => (suspect.peak_at(samples), suspect.is_runt_or_dip()))
  Spikes {
    plain: found.filter(at => not is_runt_at.has(at)),
    odd: found.filter(at => is_runt_at.get(at) == false),
    runt: found.filter(at => is_runt_at.get(at) == true),
  }
}
