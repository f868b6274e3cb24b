// Writes findings as CSV, in plain seconds, volts and percent, for a spreadsheet.
import csv
import ./capture { Capture }
import ./findings { Finding }
import ./sample { Ticks, to_volts }
import ./wording { title_of }

pub fn report(findings: [Finding], capture: Capture) -> Text {
  var writer = csv.Writer.for_programs(',', line_ending: :lf)
  writer.write_row([
    "what", "start_s", "width_s", "peak_v", "rise_s", "fall_s", "overshoot_percent",
  ])
  for finding in findings { writer.write_row(cells_for(finding, capture)) }
  writer.take_text()
}

fn cells_for(finding: Finding, capture: Capture) -> List<Text> {
  place: List<Text> = [
    title_of(finding),
    seconds(finding.start(), capture),
    seconds(finding.end() - finding.start(), capture),
  ]
  measured: List<Text> = match finding.shape {
    :runt(runt) | :dip(runt) => ["{to_volts(runt.peak)}", "", "", ""]
    :pulse(pulse) | :gap(pulse) => [
      "{to_volts(pulse.peak)}",
      seconds(pulse.rise_time(), capture),
      seconds(pulse.fall_time(), capture),
      "{F64(pulse.overshoot()) / 100.0}",
    ]
  }

  place + measured
}

fn seconds(time: Ticks?, capture: Capture) -> Text {
  time.map(ticks => "{capture.seconds(ticks)}") else ""
}
