// How the signal is measured, and all that follows from that.
import ./criteria
import ./signal
import ../rules/analysis { Analysis, analyze }
import ../rules/breaches { breaches_of }
import ../rules/findings { Finding, judge_automatically }
import ../rules/gauge { Gauge }
import ../rules/histogram { Bin }
import ../rules/judging { judge_by_limits }
import ../rules/levels { BandSetting }
import ../rules/limits { Limit }
import ../rules/own_levels { OwnLevels, levels_in_use }
import ../rules/plot { columns_in }
import ../rules/pulses { Polarity }
import ../rules/sample { Ticks }
import ../rules/stops { typical_pulse }
import ../rules/viewport { Viewport }

pub var polarity = Polarity.high
pub var band = BandSetting { bottom: 20, top: 80 }

// Levels that were typed in, which take the place of those that were found.
pub var own_levels: OwnLevels? = none

pub live whole_view = Viewport.whole(signal.raw.length())
pub live whole_columns = columns_in(signal.shown.samples, @whole_view)

pub live levels = levels_in_use(@own_levels, signal.found?.levels)
pub live are_levels_in_doubt = @own_levels is none and signal.found?.rests_elsewhere == true

pub live analysis = match @levels {
  some(levels) => analyze(signal.shown.samples, levels, @band, @polarity)
  none => Analysis {}
}

pub live gauge = @levels.map(levels => Gauge { levels, rate: signal.shown.rate })

data Yardstick { limits: List<Limit>, gauge: Gauge }

// What My limits judges by. There's none under Automatic, nor for a flat capture, which has nothing
// to find either way.
live yardstick: Yardstick? = if criteria.way is :by_limits and @gauge is some(gauge) {
  Yardstick { limits: criteria.in_force, gauge }
} else {
  none
}

pub live findings = match @yardstick {
  some(it) => judge_by_limits(@analysis, it.limits, it.gauge)
  none => judge_automatically(@analysis)
}

pub live typical = typical_pulse(@findings)

pub fn set_levels(chosen: OwnLevels?) { @own_levels = chosen }

pub fn set_band(chosen: BandSetting) { @band = chosen }

pub fn set_polarity(chosen: Polarity) { @polarity = chosen }

pub fn time_text(time: Ticks) -> Text { signal.shown.time_text(time) }

// The limits that a finding broke, in words. Under Automatic there are none.
pub fn breaches(finding: Finding) -> List<Text> {
  @yardstick.map(it => breaches_of(finding, it.limits, it.gauge, signal.shown)) else []
}

pub fn bin_text(bin: Bin) -> Text {
  measure = bin.measure
  label = measure.label(@polarity)
  "{label} {measure.show(bin.low, signal.shown)} to {measure.show(bin.high, signal.shown)}"
}
