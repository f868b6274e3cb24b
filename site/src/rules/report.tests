import random
import ./analysis { analyze }
import ./findings { judge_automatically }
import ./pulses { Polarity }
import ./sample { Sample }
import ./waves { plain_band, plain_levels, wave }

// Each level has its usual ringing, which may be none, and a few cycles have more or less.
fn ringing_clock(edit rng: random.Rng) -> List<Sample> {
  (usual_above, usual_below) = (30 * rng.below(2), 30 * rng.below(2))
  var samples = List<Sample>()
  for _ in 0..60 {
    above = if rng.chance(0.03) { rng.below(70) } else { usual_above }
    below = if rng.chance(0.03) { rng.below(70) } else { usual_below }
    samples += wave([(100 + above, 1), (100, 19), (-below, 1), (0, 19)])
  }

  samples
}

test "what's above the high level is only called overshoot, and below the low one undershoot" (
  polarity: Polarity,
  seed: u32,
) {
  var rng = random.new(seed)
  findings =
    judge_automatically(analyze(ringing_clock(edit rng), plain_levels, plain_band, polarity))
  for listed in [findings.suspects, findings.pulses] {
    capture = Capture { name: "", samples: [0, 0], rate: 1.0 }
    rows = csv.rows(report(listed, capture, Gauge { levels: plain_levels, rate: 1.0 }), ',')
    for row in rows[1..] {
      peak = ((row[3].to_float() else panic("it has a peak")) * 1e6).round()
      (name, percent) = if peak >= 100.0 {
        ("overshoot", peak - 100.0)
      } else {
        ("undershoot", peak.abs())
      }

      expect ["pulse", "{name}", "little {name}"].has(row[0].lower_ascii())
      expect row.size == rows[0].size and rows[0].has("{name}_percent")
      expect rows[0][row.size - 2..] == ["period_s", "duty_percent"]
      for column in 6..row.size - 2 {
        expect row[column] == if rows[0][column] == "{name}_percent" { "{percent}" } else { "" }
      }
    }
  }
}
