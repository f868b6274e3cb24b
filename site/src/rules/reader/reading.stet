// What comes of reading a file: its samples, or the reason that it's refused.
import ./cells { Separator }
import ./file_units { TimeUnit, VoltageUnit, read_scaled }
import ../sample { Sample, from_volts, max_volts }

// `rate` comes from the times, if there were any. `is_wrapped` says that several rows of columns
// became one list.
pub data Reading {
  samples: List<Sample>,
  rate: F64? = none,
  time_unit: TimeUnit? = none,
  voltage_unit: VoltageUnit = :volts,
  heading_lines: Size = 0,
  is_wrapped: Bool = false,
}

pub type ReadError =
  | too_few
  | not_a_number(line: Int, cell: Text)
  | out_of_range(line: Int, cell: Text)
  | missing_value(line: Int)
  | shifted_row(line: Int)
  | uneven_times(line: Int)

pub table ReadError.message(self) -> Text {
  :too_few                  => "There have to be at least two samples."
  :not_a_number(line, cell) => "Line {line}: “{cell}” isn't a number."
  :out_of_range(line, cell) => "Line {line}: {cell} isn't within ±{max_volts} V."
  :missing_value(line)      => "Line {line} has a value missing."
  :shifted_row(line)        => "Line {line} doesn't have its values in the same columns as the first row."
  :uneven_times(line)       => "Line {line}: the first column is read as times, which have to rise in even steps."
}

// A refusal shows this much of a cell.
pub fn excerpt_of(cell: Str) -> Str { cell.first_bytes(24) }

pub fn number_in(cell: Str, separator: Separator, power: Int, line: Int) -> F64 {
  read_scaled(separator.with_point(cell), power)
    else fail ReadError.not_a_number(line, excerpt_of(cell))
}

pub fn sample_in(cell: Str, separator: Separator, unit: VoltageUnit, line: Int) -> Sample {
  from_volts(number_in(cell, separator, unit.power, line)) else {
    suffix = if unit is :volts { "" } else { " {unit.symbol}" }
    fail ReadError.out_of_range(line, "{excerpt_of(cell)}{suffix}")
  }
}
