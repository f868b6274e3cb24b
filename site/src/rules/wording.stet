// Puts a finding into words.
import ./capture { Capture }
import ./findings { Finding }
import ./levels { Levels }
import ./measures { Measure }
import ./oddities { Oddity }
import ./pulses { Polarity, Pulse, reach_of }
import ./units

pub fn title_of(finding: Finding) -> Str {
  match (finding.shape, finding.oddities.first()) {
    (:runt(_), _) => "Runt"
    (:dip(_), _) => "Dip"
    (:pulse(_), none) => "Pulse"
    (:gap(_), none) => "Gap"
    (:pulse(_), _) if finding.is_spike() => "Spike"
    (:pulse(pulse), some(oddity)) => pulse_title(oddity, pulse.polarity())
    (:gap(gap), some(oddity)) => gap_title(oddity, gap.polarity())
  }
}

table pulse_title(oddity: Oddity, polarity: Polarity) -> Str {
  :weak              | _     => "Weak pulse"
  :under(:width)     | _     => "Narrow pulse"
  :over(:width)      | _     => "Wide pulse"
  :under(:period)    | _     => "Short period"
  :over(:period)     | _     => "Long period"
  :under(:duty)      | _     => "Low duty cycle"
  :over(:duty)       | _     => "High duty cycle"
  :under(:rise)      | _     => "Fast rise"
  :over(:rise)       | _     => "Slow rise"
  :under(:fall)      | _     => "Fast fall"
  :over(:fall)       | _     => "Slow fall"
  :under(:overshoot) | :high => "Little overshoot"
  :under(:overshoot) | :low  => "Little undershoot"
  :over(:overshoot)  | _     => Measure.overshoot.label(polarity)
}

table gap_title(oddity: Oddity, polarity: Polarity) -> Str {
  :weak          | _ => "Shallow gap"
  :under(:width) | _ => "Short gap"
  :over(:width)  | _ => "Long gap"
  _              | _ => Measure.overshoot.label(polarity)
}

// The figure that backs up the title.
pub fn evidence_for(finding: Finding, capture: Capture, levels: Levels) -> Text {
  match finding.shape {
    :runt(runt) => "{units.percent(reach_of(runt.peak, levels, :rising))} of swing"
    :dip(dip) => "{units.percent(reach_of(dip.peak, levels, :falling))} deep"
    :pulse(pulse) if finding.is_spike() => "one sample, {units.volts(pulse.peak)}"
    :pulse(pulse) | :gap(pulse) => match finding.oddities.first() {
      none => capture.time_text(pulse.width())
      some(:weak) => "{units.percent(pulse.reach)} of swing"
      some(:under(measure) | :over(measure)) => measure.show(measure.value_of(pulse), capture)
    }
  }
}
