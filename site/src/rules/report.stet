// Writes findings as CSV, in plain seconds, volts and percent, for a spreadsheet.
import csv
import ./capture { Capture }
import ./findings { Finding }
import ./gauge { Gauge }
import ./measures { Measure }
import ./pulses { Polarity, Pulse }
import ./sample { Ticks, to_volts }
import ./wording { title_of }

pub fn report(findings: [Finding], capture: Capture, gauge: Gauge) -> Text {
  polarities = polarities_in(findings)
  names: List<Text> = ["what", "start_s", "width_s", "peak_v", "rise_s", "fall_s"]
  var writer = csv.Writer.for_programs(',', line_ending: :lf)
  writer.write_row(
    names
      + polarities.map(it => "{Measure.overshoot.label(it).lower_ascii()}_percent")
      + ["period_s", "duty_percent"]
  )
  for finding in findings {
    writer.write_row(
      cells_for(finding, capture)
        + polarities.map(it => percent_past_level(finding, it, gauge))
        + cycle_cells(finding, capture)
    )
  }

  writer.take_text()
}

// Overshoot and undershoot each get a column if they're in the list, and there's always one.
fn polarities_in(findings: [Finding]) -> List<Polarity> {
  listed = Polarity.all.filter(polarity => findings.any(it => pulse_of(it)?.polarity() == polarity))
  if listed.is_empty() { [:high] } else { listed }
}

fn pulse_of(finding: Finding) -> Pulse? {
  if finding.shape is :pulse(pulse) | :gap(pulse) { pulse } else { none }
}

fn percent_past_level(finding: Finding, polarity: Polarity, gauge: Gauge) -> Text {
  percent = gauge.value(finding.shape, if polarity is :high { :overshoot } else { :undershoot })
  percent.map(it => "{it.round_to(2)}") else ""
}

fn cells_for(finding: Finding, capture: Capture) -> List<Text> {
  place: List<Text> = [
    title_of(finding),
    seconds(finding.start(), capture),
    seconds(finding.end() - finding.start(), capture),
  ]
  measured: List<Text> = match finding.shape {
    :runt(runt) | :dip(runt) => ["{to_volts(runt.peak)}", "", ""]
    :pulse(pulse) | :gap(pulse) => [
      "{to_volts(pulse.peak)}",
      seconds(pulse.rise_time(), capture),
      seconds(pulse.fall_time(), capture),
    ]
  }

  place + measured
}

fn cycle_cells(finding: Finding, capture: Capture) -> List<Text> {
  :pulse(pulse) = finding.shape else return ["", ""]
  [seconds(pulse.period, capture), pulse.duty_percent().map(percent => "{percent}") else ""]
}

fn seconds(time: Ticks?, capture: Capture) -> Text {
  time.map(ticks => "{capture.seconds(ticks)}") else ""
}
