// Writes quantities as an instrument does, with four digits and a prefix.
import ./pulses { Share }
import ./sample { to_volts }

const prefixes: List<Text> = ["f", "p", "n", "µ", "m", "", "k", "M", "G", "T"]
const no_prefix = 5

pub fn quantity(value: F64, unit: Str, digits: Int = 4) -> Text {
  (number, prefix) = scaled(value, digits)
  "{number} {prefix}{unit}"
}

// The same with no zeros at the end, for a value that's exact, such as a mark on an axis.
pub fn round_quantity(value: F64, unit: Str, digits: Int = 9) -> Text {
  (number, prefix) = scaled(value, digits)
  var end = number.size
  while number[end - 1] == '0' and number[..end].has('.') { end -= 1 }
  if number[end - 1] == '.' { end -= 1 }
  "{number[..end]} {prefix}{unit}"
}

fn scaled(value: F64, digits: Int) -> (Text, Text) {
  if value == 0.0 { return ("0", "") }

  // Rounding may carry into the next power of ten, as 999.96 does.
  exponent =
    (value.abs() / (1.0 - 0.5 * (10.0).powi(-digits))).log10().floor().to_int_clamped(-99, 99)
  thousands = exponent.floor_div(3).clamp(-no_prefix, prefixes.size - 1 - no_prefix)
  places = (digits - 1 - (exponent - 3 * thousands)).clamp(0, digits)
  ((value / (1000.0).powi(thousands)).to_fixed(places), prefixes[thousands + no_prefix])
}

// Reads text such as "2.5 MS/s", "2.5M" or "2.5e6". The unit may be left out, and u stands for µ.
pub fn read_quantity(text: Str, unit: Str) -> F64? {
  respelled = text.trim().replace("u", "µ").replace("K", "k")
  bare = respelled.strip_suffix(unit) else respelled
  for place, prefix in prefixes {
    number = bare.strip_suffix(prefix)?.trim().to_float() else continue
    return number * (1000.0).powi(place - no_prefix)
  }

  none
}

pub fn volts(microvolts: Int) -> Text { quantity(to_volts(microvolts), "V") }

// A share was rounded down to a hundredth, so what looks like a tie is at least half way.
pub fn percent(share: Share) -> Text { "{(F64((share + 5).floor_div(10)) / 10.0).to_fixed(1)}%" }

// The smallest of 1, 2, 5, 10, 20 and so on, at any power of ten, that's at least `least`.
pub fn round_step(least: F64) -> F64 {
  power = (10.0).pow(least.log10().floor())
  power * ([1.0, 2.0, 5.0].first_where(factor => factor * power >= least) else 10.0)
}
