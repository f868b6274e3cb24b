// Reads samples from text: either plain voltages, or rows that have a time and then their channels.
import ./cells { Columns, Separator, is_missing, is_numeric, separator_of }
import ./file_units { time_unit_of, voltage_unit_of }
import ./heading_line { HeadingLine }
import ./headings { Heading, list_headings, table_headings }
import ./reading { ReadError, Reading, excerpt_of, number_in, sample_in }
import ./times { Times }
import ./words { has_word_break, is_comment, starts_with_number, words_of }
import ../sample { Sample }

// This many rows are enough to tell whether the first column is times.
const rows_to_inspect = 20

type Layout = one_column | one_row | wrapped | table

// The lines before `first` are headings. A table's first filled column is its times, and `numeric`
// says which of the others are channels, by their positions among those that are filled.
pub type Sheet {
  lines: List<Text>,
  first: Size,
  layout: Layout,
  columns: Columns,
  numeric: List<Size>,
}

pub fn Sheet.new(text: Str) -> Sheet {
  lines = if text.has('\n') { text.lines() } else { text.split('\r').list() }
  sheet_of(lines.map(line => "{line}"))
}

// `channel` is a position in `channels()`, or 0 for a list.
pub fn Sheet.reading(self, channel: Size) -> Reading {
  reading = if @layout is :table { @read_rows(channel) } else { @read_voltages() }
  if reading.samples.size < 2 { fail ReadError.too_few }
  reading
}

// The names of a table's channels, no matter whether they can be read. A list has none.
pub fn Sheet.channels(self) -> List<Text> {
  if @layout is not :table { return [] }
  headings = @headings()
  channels = @numeric.map(column => headings[column])
  List.filled_by(channels.size, i => channels[i].label(i + 1, channels))
}

pub fn Sheet.leaves_out_text(self) -> Bool {
  @layout is :table and 1 + @numeric.size < @columns.filled.size
}

fn sheet_of(take lines: List<Text>) -> Sheet {
  first = lines.find_where(line => starts_with_number(line)) else fail ReadError.too_few
  rows = lines[first..]

  // A scope may leave its first rows blank, or round its times so that neighbors are equal.
  opening = rows[..min(rows.size, rows_to_inspect)]
  spread = rows.chunks(rows.size.ceil_div(rows_to_inspect)).map(chunk => chunk[0])
  inspected =
    (opening + spread.filter(row => not opening.has(row))).filter(row => not is_comment(row))
  separator = separator_of(inspected)
  cells = inspected.map(row => separator.cells(row))
  filled = places_where(cells, cell => not cell.is_empty())
  columns = Columns { separator, count: cells[0].size, filled }
  numbers = cells.map(row => row.count(is_numeric)).max() else panic("there's a first row")

  // A long list of voltages may be wrapped over several lines. But then its first column won't keep
  // rising, its columns won't each have a heading, and none will be text.
  has_several_rows = rows[1..].any(row => starts_with_number(row))
  is_table = has_several_rows
    and (numbers == 2
      or lines[..first].any(line => HeadingLine.over(line, separator).may_have(numbers))
      or keeps_rising(opening, separator, lapses: 1)
      or keeps_rising(spread, separator, lapses: 0)
      or columns.filled.any(place => is_text(cells, place)))
  layout = layout_of(numbers, has_several_rows, is_table)
  var numeric = List<Size>()
  if layout is :table {
    for column in 1..columns.filled.size {
      if has_cell(cells, columns.filled[column], is_numeric) { numeric.push(column) }
    }
  }

  Sheet { lines, first, layout, columns, numeric }
}

fn has_cell(rows: [List<Text>], place: Size, is_wanted: fn(Str) -> Bool) -> Bool {
  rows.any(cells => cells.get(place) is some(cell) and is_wanted(cell))
}

fn is_text(rows: [List<Text>], place: Size) -> Bool {
  not has_cell(rows, place, is_numeric) and has_cell(rows, place, cell => not is_missing(cell))
}

// The places at which some row has such a cell.
fn places_where(rows: [List<Text>], is_wanted: fn(Str) -> Bool) -> List<Size> {
  var places = List<Size>()
  for place in 0..(rows.map(cells => cells.size).max() else 0) {
    if has_cell(rows, place, is_wanted) { places.push(place) }
  }

  places
}

table layout_of(numbers: Size, has_several_rows: Bool, is_table: Bool) -> Layout {
  0..=1 | _     | _     => :one_column
  _     | false | _     => :one_row
  _     | true  | false => :wrapped
  _     | true  | true  => :table
}

fn Sheet.headings(self) -> List<Heading> { table_headings(@heading_lines(), @columns) }

// Values may be missing before the first sample, and those lines don't stand in for the headings.
fn Sheet.heading_lines(self) -> List<Text> {
  @lines[..@first].filter(line => not words_of(line).all(is_missing))
}

// Whether the first column rises in most of its steps, and fails to in no more than `lapses`.
fn keeps_rising(rows: [Text], separator: Separator, lapses: Size) -> Bool {
  firsts = rows.filter_map(
    row => separator.with_point(try separator.cells(row).first_where(it => not it.is_empty()))
      .to_float()
  )

  var rises = 0
  for i in 1..firsts.size {
    if firsts[i] > firsts[i - 1] { rises += 1 }
  }

  steps = firsts.size - 1
  rises >= 2 and 4 * rises >= 3 * steps and steps - rises <= lapses
}

fn Sheet.read_voltages(self) -> Reading {
  units = list_headings(@heading_lines()).filter_map(heading => voltage_unit_of(heading.unit))
  voltage_unit = units.first() else :volts
  var samples = List<Sample>(), missing_line: Int? = none
  for index in @first..@lines.size {
    (row, line, earlier) = (@lines[index], index + 1, samples.size)
    if is_comment(row) { continue }
    for value in @values_in(row) {
      if is_missing(value) {
        if missing_line is none and not samples.is_empty() { missing_line = line }
        continue
      }

      if missing_line is some(missing) { fail ReadError.missing_value(missing) }
      samples.push(sample_in(value, @columns.separator, voltage_unit, line))
    }

    if samples.size > earlier + 1 and @layout is :one_column { fail ReadError.shifted_row(line) }
  }

  Reading { samples, voltage_unit, heading_lines: @first, is_wrapped: @layout is :wrapped }
}

// A list's row, with an empty value for each that it lacks. That leaves out what follows a
// separator that ends the line, and any columns at the sides that are empty throughout.
fn Sheet.values_in(self, row: Str) -> List<Text> {
  if not has_word_break(row) and @layout is :one_column { return [row] }
  var cells = @columns.separator.values(row)
  if cells[cells.size - 1].is_empty() { _ = cells.pop() }
  has_value = cells.map(values => values.any(value => not value.is_empty()))
  first = has_value.find(true) else return [""]
  last = has_value.find_last_where(it => it) else panic("there's a first")
  from = min(first, @columns.filled[0])
  to = max(last, min(@columns.filled[@columns.filled.size - 1], cells.size - 1))
  cells[from..=to].flat_map(values => if values.is_empty() { [""] } else { values })
}

fn Sheet.read_rows(self, channel: Size) -> Reading {
  (column, headings, separator) = (@numeric[channel], @headings(), @columns.separator)
  (time_place, place) = (@columns.filled[0], @columns.filled[column])
  time_unit = time_unit_of(headings[0].unit) else :seconds
  voltage_unit = voltage_unit_of(headings[column].unit) else :volts
  first_numbers = places_where([separator.cells(@lines[@first])], is_numeric)
  needed = first_numbers + [time_place, place]
  var samples = List<Sample>(), times = Times()
  for index in @first..@lines.size {
    (row, line) = (@lines[index], index + 1)
    cells = separator.cells(row)
    if is_comment(row) or cells.all(cell => cell.is_empty()) { continue }
    if cells.get(time_place) is none | some("") { fail ReadError.missing_value(line) }
    time = number_in(cells[time_place], separator, time_unit.power, line)
    if needed.any(it => cells.get(it) is none | some("")) { fail ReadError.missing_value(line) }

    // A row with a cell more or less is trusted only if its numbers have stayed in their columns.
    if cells.size != @columns.count and places_where([copy cells], is_numeric) != first_numbers {
      fail ReadError.shifted_row(line)
    }

    // Where spaces part the cells, they also part 20 mV.
    if separator is :spaces
        and cells.get(place + 1) is some(next)
        and (voltage_unit_of(next) else voltage_unit) != voltage_unit {
      fail ReadError.not_a_number(line, "{excerpt_of(cells[place])} {next}")
    }

    times.add(time, line)
    samples.push(sample_in(cells[place], separator, voltage_unit, line))
  }

  Reading { samples, rate: times.rate(), time_unit, voltage_unit, heading_lines: @first }
}
