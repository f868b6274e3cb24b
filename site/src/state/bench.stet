// The capture that's on the bench, how it's measured, and all that follows from those.
import router
import ./criteria
import ../rules/analysis { Analysis, analyze }
import ../rules/breaches { breaches_of }
import ../rules/capture { Capture }
import ../rules/findings { Finding, Findings }
import ../rules/gauge { Gauge }
import ../rules/generator { Recipe, generate }
import ../rules/histogram { Bin }
import ../rules/judging { judge }
import ../rules/level_guess/guess { find_levels }
import ../rules/level_guess/smoothed_levels { levels_when_smoothed }
import ../rules/levels { BandSetting }
import ../rules/own_levels { OwnLevels, levels_in_use }
import ../rules/plot { columns_in, usual_range }
import ../rules/pulses { Polarity }
import ../rules/sample { Ticks }
import ../rules/smoothing { Smoothing, smoothed }
import ../rules/spikes { Spikes, find_spikes }
import ../rules/stops { typical_pulse }
import ../rules/viewport { Viewport }

// The address can ask for another length of opening capture, as in ?samples=5000.
type OpeningSize = Size where 2 <= it <= 4_000_000

fn opening_recipe() -> Recipe {
  asked = router.query("samples")?.to_int() else return Recipe {}
  Recipe { size: OpeningSize.of(asked) else return Recipe {} }
}

pub var captured = generate(opening_recipe())
pub var smoothing = Smoothing.off
pub var polarity = Polarity.high
pub var band = BandSetting { bottom: 20, top: 80 }

// Levels that were typed in, which take the place of those that were found.
pub var own_levels: OwnLevels? = none

// This is what's drawn and measured.
pub live capture = smoothed(@captured, @smoothing)

pub live whole_view = Viewport.whole(@captured.length())
pub live whole_columns = columns_in(@capture.samples, @whole_view)

live found_when_off = find_levels(@captured.samples)

pub live found = if @smoothing is :off {
  @found_when_off
} else {
  levels_when_smoothed(@found_when_off, @captured.samples, @capture.samples)
}

pub live levels = levels_in_use(@own_levels, @found?.levels)
pub live are_levels_in_doubt = @own_levels is none and @found?.rests_elsewhere == true

// This leaves room for the spikes, which are marked as they were captured.
pub live voltage_range = if @smoothing is :off {
  usual_range(@whole_columns, @levels)
} else {
  usual_range(columns_in(@captured.samples, @whole_view), @levels)
}

pub live analysis = match @levels {
  some(levels) => analyze(@capture.samples, levels, @band, @polarity)
  none => Analysis {}
}

pub live gauge = @levels.map(levels => Gauge { levels, rate: @capture.rate })

// A flat capture has no gauge, and nothing to find either way.
pub live findings = if criteria.way is :by_limits and @gauge is some(gauge) {
  judge(@analysis, criteria.in_force, gauge)
} else {
  Findings(@analysis)
}

pub live typical = typical_pulse(@findings)

live found_spikes = match @levels {
  some(levels) => find_spikes(@captured.samples, levels)
  none => List<Size>()
}

// No smoothed suspect is drawn out to a captured spike, so then each needs a stem of its own.
pub live spikes = if @smoothing is :off {
  Spikes(@captured.samples, @found_spikes, @findings.suspects)
} else {
  Spikes(@captured.samples, @found_spikes, [])
}

pub fn load(take opened: Capture) {
  @captured = opened
  @own_levels = none
}

pub fn set_levels(chosen: OwnLevels?) { @own_levels = chosen }

pub fn set_band(chosen: BandSetting) { @band = chosen }

pub fn set_smoothing(chosen: Smoothing) { @smoothing = chosen }

pub fn set_polarity(chosen: Polarity) { @polarity = chosen }

pub fn time_text(time: Ticks) -> Text { @capture.time_text(time) }

// The limits that a finding broke, in words. Under Automatic there are none.
pub fn breaches(finding: Finding) -> List<Text> {
  if criteria.way is :by_limits and @gauge is some(gauge) {
    breaches_of(finding, criteria.in_force, gauge, @capture)
  } else {
    []
  }
}

pub fn bin_text(bin: Bin) -> Text {
  measure = bin.measure
  label = measure.label(@polarity)
  "{label} {measure.show(bin.low, @capture)} to {measure.show(bin.high, @capture)}"
}
