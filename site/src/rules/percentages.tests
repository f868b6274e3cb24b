// Wants each percentage that's shown to be the nearest to its exact value.
import ./analysis { analyze }
import ./capture { Capture }
import ./findings { judge_automatically }
import ./levels { Levels }
import ./measures { Measure }
import ./waves { plain_band, wave }
import ./wording { evidence_for }

const swing = 1_000_000

fn is_nearest(shown: Str, exact: F64) -> Bool {
  shown.cut('%').0.to_float() is some(percent) and (percent - exact).abs() <= 0.05 + 1e-9
}

// Hundredths of a percent that end in 4 or 5 are on either side of a tie.
test "an overshoot, a duty cycle and the size of a runt or a dip are shown to the nearest tenth" {
  levels = Levels { low: 0, high: swing }
  for part in 210_000..790_000 by 1313 {
    high = part / 1000
    samples = wave([(0, 5), (swing + part, 1), (swing, high), (0, 99), (part, 1), (0, 5)])
      + wave([(swing, 5), (swing - part, 1), (swing, 5)])
    capture = Capture { name: "", samples, rate: 1e6 }
    analysis = analyze(capture.samples, levels, plain_band, :high)
    (pulse, exact) = (analysis.pulses[0], 100.0 * F64(part) / F64(swing))
    expect is_nearest(Measure.overshoot.show(pulse.overshoot(), capture), exact)
    expect is_nearest(Measure.duty.show(pulse.duty(), capture), pulse.duty_percent() else 0.0)
    suspects = judge_automatically(analysis).suspects
    expect suspects.size == 2
    expect suspects.all(suspect => is_nearest(evidence_for(suspect, capture, levels), exact))
  }
}
