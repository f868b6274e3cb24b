// Puts a finding into words.
import ./capture { Capture }
import ./findings { Finding }
import ./levels { Levels }
import ./oddities { Oddity }
import ./pulses { Pulse, reach_of }
import ./units

pub fn title_of(finding: Finding) -> Str {
  match (finding.shape, finding.oddities.first()) {
    (:runt(_), _) => "Runt"
    (:dip(_), _) => "Dip"
    (:pulse(_), none) => "Pulse"
    (:gap(_), none) => "Gap"
    (:pulse(_), _) if finding.is_spike() => "Spike"
    (:pulse(_), some(oddity)) => pulse_title(oddity)
    (:gap(_), some(oddity)) => gap_title(oddity)
  }
}

table pulse_title(oddity: Oddity) -> Str {
  :weak              => "Weak pulse"
  :under(:width)     => "Narrow pulse"
  :over(:width)      => "Wide pulse"
  :under(:rise)      => "Fast rise"
  :over(:rise)       => "Slow rise"
  :under(:fall)      => "Fast fall"
  :over(:fall)       => "Slow fall"
  :under(:overshoot) => "Little overshoot"
  :over(:overshoot)  => "Overshoot"
}

table gap_title(oddity: Oddity) -> Str {
  :weak          => "Shallow gap"
  :under(:width) => "Short gap"
  :over(:width)  => "Long gap"
  else           => "Undershoot"
}

// The figure that backs up the title.
pub fn evidence_for(finding: Finding, capture: Capture, levels: Levels) -> Text {
  match finding.shape {
    :runt(runt) => "{units.percent(reach_of(runt.peak, levels, :rising))} of swing"
    :dip(dip) => "{units.percent(reach_of(dip.peak, levels, :falling))} deep"
    :pulse(pulse) if finding.is_spike() => "one sample, {units.volts(pulse.peak)}"
    :pulse(pulse) | :gap(pulse) => match finding.oddities.first() {
      none => capture.time_text(pulse.width())
      some(:weak) => "{units.percent(pulse.reach)} of swing"
      some(:under(measure) | :over(measure)) => measure.show(measure.value_of(pulse), capture)
    }
  }
}
