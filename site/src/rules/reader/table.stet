// Reads a table, whose rows have a time and then a voltage for each channel.
import ./cells { Columns, is_numeric, places_where }
import ./file_units { VoltageUnit, time_unit_of, voltage_unit_of }
import ./headings { HeadedColumn }
import ./lines { Lines }
import ./reading { ReadError, Reading, excerpt_of, number_in, sample_in }
import ./times { Times }
import ./words { is_comment }
import ../sample { Sample }

pub data Table { columns: Columns, times: HeadedColumn, channels: List<HeadedColumn> }

pub fn Table.channel_names(self) -> List<Text> {
  headings = @channels.map(channel => channel.heading)
  List.filled_by(headings.size, i => headings[i].label(i + 1, headings))
}

pub fn Table.leaves_out_text(self) -> Bool { 1 + @channels.size < @columns.filled.size }

pub fn Table.reading(self, lines: Lines, channel: HeadedColumn) -> Reading {
  separator = @columns.separator
  time_unit = time_unit_of(@times.heading.unit) else :seconds
  voltage_unit = voltage_unit_of(channel.heading.unit) else :volts
  first_numbers = places_where([separator.cells(lines.rows()[0])], is_numeric)
  var samples = List<Sample>(), times = Times()
  for index in lines.first_row..lines.all.size {
    (text, line) = (lines.all[index], index + 1)
    row = Row { cells: separator.cells(text), line }
    if is_comment(text) or row.cells.all(cell => cell.is_empty()) { continue }

    // Each of these may refuse the row, so one with several faults is refused for the first.
    time = number_in(row.cell_at(@times.place), separator, time_unit.power, line)
    voltage = row.cell_at(channel.place)
    row.check_columns(first_numbers, @columns.count)
    if separator is :spaces { row.check_unit_after(channel.place, voltage_unit) }
    times.add(time, line)
    samples.push(sample_in(voltage, separator, voltage_unit, line))
  }

  Reading { samples, rate: times.rate(), time_unit, voltage_unit, heading_lines: lines.first_row }
}

data Row { cells: List<Text>, line: Int }

fn Row.cell_at(self, place: Size) -> Str {
  if @cells.get(place) is none | some("") { fail ReadError.missing_value(@line) }
  @cells[place]
}

// It needs a value at each place where the first row has a number. With a cell more or less than
// `usual_count`, it's trusted only if its numbers have stayed at just those places.
fn Row.check_columns(self, first_numbers: [Size], usual_count: Size) {
  for place in first_numbers { _ = @cell_at(place) }
  if @cells.size != usual_count and places_where([@cells], is_numeric) != first_numbers {
    fail ReadError.shifted_row(@line)
  }
}

// Spaces cut "20 mV" into two cells, and the 20 mustn't then be read in its column's unit.
fn Row.check_unit_after(self, place: Size, unit: VoltageUnit) {
  next = @cells.get(place + 1) else return
  if voltage_unit_of(next) is some(written) and written != unit {
    fail ReadError.not_a_number(@line, "{excerpt_of(@cells[place])} {next}")
  }
}
