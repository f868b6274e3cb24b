import ./analysis { analyze }
import ./findings { judge_automatically }
import ./level_guess/guess { find_levels }
import ./levels { BandSetting }
import ./pulses { Polarity }
import ./waves { repeated, wave }

type Reading = i32 where -50 <= it <= 150

test "Next visits each suspect in turn and comes round, whatever the signal" (
  readings: List<Reading>,
  band: BandSetting,
  polarity: Polarity,
  has_clock: Bool,
) {
  clock = repeated(wave([(0, 6), (100, 6)]), if has_clock { 30 } else { 0 })
  samples = clock + readings.map(reading => i32(reading))
  found = find_levels(samples) else return
  findings = judge_automatically(analyze(samples, found.levels, band, polarity))
  var current: Finding? = none
  for suspect in findings.suspects {
    expect next_stop(findings.suspects, current) == suspect
    current = finding_at(findings, spot_of(suspect))
    expect current == suspect
  }

  expect next_stop(findings.suspects, current) == findings.suspects.first()
}
