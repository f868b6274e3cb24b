// The units that a file's numbers may be in. Each has its power of ten.

pub table TimeUnit | symbol: Str | power: Int {
  seconds          | "s"         | 0
  milliseconds     | "ms"        | -3
  microseconds     | "µs"        | -6
  nanoseconds      | "ns"        | -9
  picoseconds      | "ps"        | -12
}

pub table VoltageUnit | symbol: Str | power: Int {
  volts               | "V"         | 0
  millivolts          | "mV"        | -3
  microvolts          | "µV"        | -6
}

pub fn time_unit_of(symbol: Str) -> TimeUnit? {
  TimeUnit.all.first_where(unit => unit.symbol == with_micro_sign(symbol))
}

pub fn voltage_unit_of(symbol: Str) -> VoltageUnit? {
  VoltageUnit.all.first_where(unit => unit.symbol == with_micro_sign(symbol))
}

// The Greek letter mu looks just like the micro sign.
fn with_micro_sign(symbol: Str) -> Text { symbol.replace("u", "µ").replace("\u{3bc}", "µ") }

const exponent_marks = ascii_set("eE")

// The number in `cell`, times ten to the `power`. Multiplying would round it a second time, and
// differently for each unit, so this changes the exponent in the text instead.
pub fn read_scaled(cell: Str, power: Int) -> F64? {
  if power == 0 { return cell.to_float() }
  (digits, exponent) = cell.cut_in(exponent_marks)
  written = try (exponent else "0").to_int()
  "{digits}e{try written.checked_add(power)}".to_float()
}

expect read_scaled("900", -3) == 0.9 and read_scaled("-.5E+2", -6) == -0.00005
expect ["", "e3", "1e", "1e2e3", "3mV"].all(cell => read_scaled(cell, -3) is none)
