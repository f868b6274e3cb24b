// Chooses between the levels that two trims give.
import ./crowds { has_voltages }
import ./proportions { widths_in_span }
import ../levels { Levels }
import ../sample { Sample }

// What shows that there are two levels: samples that are bunched on each side of the middle, rests
// among samples that aren't, or just a wave's extremes.
pub type Basis = sides | rests_alone | extremes

pub type Candidate {
  pub readonly levels: Levels,
  pub readonly basis: Basis,
  pub readonly rests_elsewhere: Bool,
  visits: Visits,
}

pub fn Candidate.new(
  levels: Levels,
  basis: Basis,
  samples: [Sample],
  sorted: [Sample],
  rests_elsewhere: Bool = false,
) -> Candidate {
  Candidate { levels, basis, rests_elsewhere, visits: Visits(levels, samples, sorted) }
}

// How the signal goes to its rarer level. The visits are steady if they last three samples on
// average, which spikes don't.
data Visits { count: Int, are_steady: Bool, flicker: Flicker }

// How often it changes back after one sample. A digitizer does so when it's between two of its
// codes, and then has hardly any other voltage between the levels.
type Flicker = seldom | often | between_codes

fn Visits.new(levels: Levels, samples: [Sample], sorted: [Sample]) -> Visits {
  middle = levels.at(50)
  var above = 0, changes = 0, lone = 0, changed_at = -1
  for at, sample in samples {
    if sample > middle { above += 1 }
    if at > 0 and (sample > middle) != (samples[at - 1] > middle) {
      changes += 1
      if changed_at == at - 1 { lone += 1 }
      changed_at = at
    }
  }

  count = changes.ceil_div(2)
  flicker: Flicker = if 3 * lone < count {
    :seldom
  } else if has_voltages(sorted, levels.low, levels.high, 4) {
    :often
  } else {
    :between_codes
  }

  Visits { count, are_steady: min(above, samples.size - above) >= 3 * count, flicker }
}

// A baseline's noise is seldom as large as 0.7 V, and a logic signal is seldom smaller.
const large_swing = 700_000

// It takes this many pulses to tell what's usual.
const many_visits = 8

// One swing is *tall* beside another if it's this many times as large. The other's levels then
// count as one voltage.
const tall_ratio = widths_in_span

// And it *towers* over the other if it's this many times as large.
const towering_ratio = 25

// Either these are rare pulses and `inner`, from a larger trim, is their baseline's noise, or
// `inner` is the signal and these are its glitches. The more it looks like a signal, the more it
// takes to beat it.
pub fn Candidate.beats(self, inner: Candidate) -> Bool {
  // Glitches on both sides can put the middle back in the baseline's noise.
  if 2 * @levels.swing() < inner.levels.swing() { return false }

  // Rests that were told apart stand, unless they count as one voltage beside these levels.
  ratio = @levels.swing() / inner.levels.swing()
  if (inner.rests_elsewhere or inner.basis is :rests_alone) and ratio < tall_ratio { return false }

  (are_many, are_steady) = (@visits.count >= many_visits, @visits.are_steady)
  match inner.look_under(ratio) {
    :signal => @dwarfs(inner, ratio) and @visits.count >= 2
    :spikes => @dwarfs(inner, ratio) or (are_many and are_steady)
    :noise => @dwarfs(inner, ratio)
      or ((are_many or inner.is_small()) and (are_steady or ratio >= tall_ratio))
  }
}

fn Candidate.is_small(self) -> Bool { @levels.swing() < large_swing }

// These look like pulses, and they tower over `inner`, or are tall beside it if it's small.
fn Candidate.dwarfs(self, inner: Candidate, ratio: Int) -> Bool {
  are_pulses = @visits.are_steady or @visits.count >= max(many_visits, inner.visits.count / 2)
  are_pulses and ratio >= if inner.is_small() { tall_ratio } else { towering_ratio }
}

type Look = signal | spikes | noise

// What it looks like, under a swing that's `ratio` times its own.
fn Candidate.look_under(self, ratio: Int) -> Look {
  is_flicker = match @visits.flicker {
    :seldom => false
    :often => @is_small() and ratio >= towering_ratio
    :between_codes => true
  }

  if is_flicker or @basis is not :sides { return :noise }
  if @visits.are_steady { :signal } else { :spikes }
}
