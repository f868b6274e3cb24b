// Puts the limits that a suspect broke into words.
import ./capture { Capture }
import ./findings { Finding }
import ./gauge { Gauge }
import ./judging { broken_by }
import ./limits { Limit }
import ./pulses { reach_of }
import ./units

// Any more would show the error in a float.
const most_digits = 13

// Each reads as "Width 10.00 µs, under Min 45 µs", and they're in the order of `limits`.
pub fn breaches_of(
  finding: Finding,
  limits: [Limit],
  gauge: Gauge,
  capture: Capture,
) -> List<Text> {
  broken_by(finding.shape, limits, gauge).map(limit => {
    value = gauge.value(finding.shape, limit.quantity) else panic("it broke the limit")

    // This much covers the rounding of a time to four digits, or of a percentage to one place.
    rounding = if limit.quantity.is_time { value / 1000.0 } else { 0.1 }
    shown = if (value - limit.amount).abs() > rounding {
      usual_text(finding, limit, gauge, capture)
    } else {
      close_text(value, limit)
    }

    way = if limit.side is :min { "under" } else { "over" }
    "{limit.quantity.label} {shown}, {way} {limit.side.label} {amount_text(limit)}"
  })
}

// The value as the rest of the page shows it.
fn usual_text(finding: Finding, limit: Limit, gauge: Gauge, capture: Capture) -> Text {
  match finding.shape {
    :runt(runt) | :dip(runt) => units.percent(reach_of(runt.peak, gauge.levels, runt.direction))
    :pulse(pulse) | :gap(pulse) => {
      measure = limit.quantity.measure() else panic("only a runt's size has no measure")
      measure.show(measure.value_of(pulse), capture)
    }
  }
}

// It has as many digits as it takes not to look equal to the limit.
fn close_text(value: F64, limit: Limit) -> Text {
  is_time = limit.quantity.is_time
  var digits = 4
  while digits < most_digits
      and figure(value, is_time, digits) == figure(limit.amount, is_time, digits) {
    digits += 1
  }

  figure(value, is_time, digits)
}

fn figure(value: F64, is_time: Bool, digits: Int) -> Text {
  if is_time { units.quantity(value, "s", digits: digits) } else { "{value.to_fixed(digits - 3)}%" }
}

fn amount_text(limit: Limit) -> Text {
  if limit.quantity.is_time {
    units.round_quantity(limit.amount, "s", digits: most_digits)
  } else {
    "{limit.amount}%"
  }
}
