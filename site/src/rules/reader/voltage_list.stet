// Reads a list of voltages, which has no times.
import ./cells { Columns, is_missing }
import ./file_units { voltage_unit_of }
import ./headings { list_headings }
import ./lines { Lines }
import ./reading { ReadError, Reading, sample_in }
import ./words { has_word_break, is_comment }
import ../sample { Sample }

pub type ListShape = one_column | one_row | wrapped

pub data VoltageList { columns: Columns, shape: ListShape }

pub fn VoltageList.reading(self, lines: Lines) -> Reading {
  units = list_headings(lines.headings()).filter_map(heading => voltage_unit_of(heading.unit))
  voltage_unit = units.first() else :volts

  // A missing value is only refused once there's a sample on each side of it.
  var samples = List<Sample>(), missing_line: Int? = none
  for index in lines.first_row..lines.all.size {
    (row, line, earlier) = (lines.all[index], index + 1, samples.size)
    if is_comment(row) { continue }
    for value in @values_in(row) {
      if is_missing(value) {
        if missing_line is none and not samples.is_empty() { missing_line = line }
        continue
      }

      if missing_line is some(missing) { fail ReadError.missing_value(missing) }
      samples.push(sample_in(value, @columns.separator, voltage_unit, line))
    }

    if samples.size > earlier + 1 and @shape is :one_column { fail ReadError.shifted_row(line) }
  }

  if samples.size < 2 { fail ReadError.too_few }
  Reading { samples, voltage_unit, heading_lines: lines.first_row, is_wrapped: @shape is :wrapped }
}

// A row's values, with an empty one for each that it lacks. That leaves out what follows a
// separator that ends the line, and any columns at the sides that are empty throughout.
fn VoltageList.values_in(self, row: Str) -> List<Text> {
  if not has_word_break(row) and @shape is :one_column { return [row] }
  var cells = @columns.separator.values(row)
  if cells[cells.size - 1].is_empty() { _ = cells.pop() }
  has_value = cells.map(values => values.any(value => not value.is_empty()))
  first = has_value.find(true) else return [""]
  last = has_value.find_last_where(it => it) else panic("there's a first")
  from = min(first, @columns.filled[0])
  to = max(last, min(@columns.filled[@columns.filled.size - 1], cells.size - 1))
  cells[from..=to].flat_map(values => if values.is_empty() { [""] } else { values })
}
