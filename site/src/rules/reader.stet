// Reads samples from text: either plain voltages, or rows that have a time and then their channels.
import ./file_units { TimeUnit, VoltageUnit, read_scaled, time_unit_of, voltage_unit_of }
import ./headings { Heading, list_headings, table_headings }
import ./sample { Sample, from_volts, max_volts }

// `rate` comes from the times, if there were any. `is_wrapped` says that several rows of columns
// became one list.
pub data Reading {
  samples: List<Sample>,
  rate: F64? = none,
  time_unit: TimeUnit? = none,
  voltage_unit: VoltageUnit = :volts,
  heading_lines: Size = 0,
  is_wrapped: Bool = false,
}

pub type ReadError =
  | too_few
  | not_a_number(line: Int, cell: Text)
  | out_of_range(line: Int, cell: Text)
  | short_row(line: Int)
  | shifted_row(line: Int)
  | uneven_times(line: Int)

pub table ReadError.message(self) -> Text {
  :too_few                  => "There have to be at least two samples."
  :not_a_number(line, cell) => "Line {line}: “{cell}” isn't a number."
  :out_of_range(line, cell) => "Line {line}: {cell} isn't within ±{max_volts} V."
  :short_row(line)          => "Line {line} has a value missing."
  :shifted_row(line)        => "Line {line} doesn't have its values in the same columns as the first row."
  :uneven_times(line)       => "Line {line}: the first column is read as times, which have to rise in even steps."
}

const separators = ascii_set(" \t\r,;\"[]")

// This many rows are enough to tell whether the first column is times.
const rows_to_inspect = 20

type Layout = one_column | one_row | wrapped | table

// The lines before `first` are headings. A table's columns are those of its `fullest` row.
pub type Sheet { lines: List<Text>, first: Size, layout: Layout, fullest: Text }

pub fn Sheet.new(text: Str) -> Sheet {
  lines = if text.has('\n') { text.lines() } else { text.split('\r').list() }
  sheet_of(lines.map(line => "{line}"))
}

// `channel` is a position in `channels()`, or 0 for a list.
pub fn Sheet.reading(self, channel: Size) -> Reading {
  reading = if @layout is :table { @read_rows(channel) } else { @read_voltages() }
  if reading.samples.size < 2 { fail ReadError.too_few }
  reading
}

// The names of a table's channels, no matter whether they can be read. A list has none.
pub fn Sheet.channels(self) -> List<Text> {
  if @layout is not :table { return [] }
  headings = @headings()
  channels = @channel_cells().map(cell => headings[cell])
  List.filled_by(channels.size, i => channels[i].label(i + 1, channels))
}

fn sheet_of(take lines: List<Text>) -> Sheet {
  first = lines.find_where(line => first_number(line) is not none) else fail ReadError.too_few
  rows = lines[first..]

  // A scope may leave its first rows blank, or round its times so that neighbors are equal.
  opening = rows[..min(rows.size, rows_to_inspect)]
  spread = rows.chunks(rows.size.ceil_div(rows_to_inspect)).map(chunk => chunk[0])
  inspected = opening + spread

  // A row with blank cells may not show by itself that its comma is a decimal mark.
  if inspected.any(has_decimal_commas) {
    return sheet_of(lines[..first] + rows.map(row => row.replace(",", ".")))
  }

  fullest = inspected.max_by(count_numbers) else panic("there's a first row")
  columns = count_numbers(fullest)

  // A long list of voltages may be wrapped over several lines. But then its first column won't keep
  // rising, and its columns won't each have a heading.
  has_headings = lines[..first].any(line => is_heading_for(line, columns))
  is_table = columns == 2
    or (columns > 2
      and (has_headings or keeps_rising(opening, lapses: 1) or keeps_rising(spread, lapses: 0)))
  has_several_rows = rows[1..].any(row => first_number(row) is not none)
  Sheet { lines, first, layout: layout_of(columns, has_several_rows, is_table), fullest }
}

table layout_of(columns: Size, has_several_rows: Bool, is_table: Bool) -> Layout {
  1 | _     | _     => :one_column
  _ | false | _     => :one_row
  _ | true  | false => :wrapped
  _ | true  | true  => :table
}

fn Sheet.headings(self) -> List<Heading> {
  table_headings(@lines[..@first], @fullest, cells_of(@fullest).size)
}

// Which of a row's cells are channels: the one after the time, and any other that's a number.
fn Sheet.channel_cells(self) -> List<Size> {
  var found = List<Size>()
  for i, cell in cells_of(@fullest) {
    if i == 1 or (i > 1 and cell.to_float() is not none) { found.push(i) }
  }

  found
}

// A heading may be several words, as in "CH1 (V)".
fn is_heading_for(line: Str, columns: Size) -> Bool {
  names = line.strip_prefix("#") else line
  fields = names.replace(";", ",").replace("\t", ",").split(',').list()
  columns == split_cells(names).size or columns == fields.count(field => not field.is_blank())
}

// Whether the first column rises in most of its steps, and fails to in no more than `lapses`.
fn keeps_rising(lines: [Str], lapses: Size) -> Bool {
  firsts = lines.filter_map(first_number)
  var rises = 0
  for i in 1..firsts.size {
    if firsts[i] > firsts[i - 1] { rises += 1 }
  }

  steps = firsts.size - 1
  rises >= 2 and 4 * rises >= 3 * steps and steps - rises <= lapses
}

fn Sheet.read_voltages(self) -> Reading {
  units = list_headings(@lines[..@first]).filter_map(heading => voltage_unit_of(heading.unit))
  voltage_unit = units.first() else :volts
  var samples = List<Sample>()
  for index in @first..@lines.size {
    cells = cells_of(@lines[index])
    for cell in cells { samples.push(sample_in(cell, voltage_unit, index + 1)) }
    if cells.size > 1 and @layout is :one_column { fail ReadError.shifted_row(index + 1) }
  }

  Reading { samples, voltage_unit, heading_lines: @first, is_wrapped: @layout is :wrapped }
}

fn Sheet.read_rows(self, channel: Size) -> Reading {
  cell = @channel_cells()[channel]
  (columns, place) = (count_numbers(@lines[@first]), place_of(cell, @lines[@first]))
  headings = @headings()
  time_unit = time_unit_of(headings[0].unit) else :seconds
  voltage_unit = voltage_unit_of(headings[cell].unit) else :volts
  var samples = List<Sample>(), times = Times {}, stamps = List<Stamp>()
  for index in @first..@lines.size {
    (row, line) = (@lines[index], index + 1)
    cells = cells_of(row)
    if cells.is_empty() { continue }
    time = number_in(cells[0], time_unit.power, line)
    if cells.size < max(cell + 1, columns) { fail ReadError.short_row(line) }
    if place_of(cell, row) != place { fail ReadError.shifted_row(line) }
    if not times.add(time) { fail ReadError.uneven_times(line) }
    samples.push(sample_in(cells[cell], voltage_unit, line))
    stamps.push(Stamp { line, time })
  }

  if first_adrift(stamps, times.mean_step()) is some(line) { fail ReadError.uneven_times(line) }
  Reading { samples, rate: 1.0 / times.mean_step(), time_unit, voltage_unit, heading_lines: @first }
}

// How many columns after the time a cell is, counting the blank ones that `cells_of` leaves out.
fn place_of(cell: Size, row: Str) -> Size {
  var place = 0, cells = 0, was_in_cell = false
  for byte in with_points(row).bytes {
    is_in_cell = not separators.has(byte)
    if is_in_cell and not was_in_cell { cells += 1 }
    if cells > cell { break }
    if cells >= 1 and byte is ',' | ';' | '\t' { place += 1 }
    was_in_cell = is_in_cell
  }

  place
}

type Times { count: Int = 0, first: F64 = 0.0, last: F64 = 0.0 }

fn Times.mean_step(self) -> F64 { (@last - @first) / F64(@count - 1) }

// Returns false if the time is out of step. Instruments round their times, so this lets a step be
// off by nearly half, which still catches a missing row.
fn Times.add(edit self, time: F64) -> Bool {
  step = time - @last
  if not time.is_finite() or (@count >= 1 and step <= 0.0) { return false }
  if @count >= 2 and not step.is_near(@mean_step(), 0.45 * @mean_step()) { return false }
  if @count == 0 { @first = time }
  @last = time
  @count += 1
  true
}

data Stamp { line: Int, time: F64 }

// Steps that are each nearly right can add up. This finds the line by which some stretch of the
// capture would be measured wrongly, by more than a sample and 1%.
fn first_adrift(stamps: [Stamp], step: F64) -> Int? {
  var ahead = 0.0, behind = 0.0
  for i in 1..stamps.size {
    gained = (stamps[i].time - stamps[i - 1].time) / step - 1.0
    ahead = max(0.0, ahead + gained - 0.01)
    behind = max(0.0, behind - gained - 0.01)
    if max(ahead, behind) > 1.0 { return stamps[i].line }
  }

  none
}

fn cells_of(line: Str) -> List<Text> {
  if line.starts_with("#") { [] } else { split_cells(with_points(line)) }
}

fn with_points(line: Str) -> Text {
  if has_decimal_commas(line) { line.replace(",", ".") } else { line }
}

// Where semicolons or tabs part the cells, a comma is a decimal mark.
fn has_decimal_commas(line: Str) -> Bool {
  line.has(',')
    and (line.has(';') or line.trim().has('\t'))
    and not (line.starts_with("#") or line.contains(",\t") or line.contains("];"))
}

fn split_cells(line: Str) -> List<Text> {
  var cells = List<Text>()
  var start = line.skip(0, separators)
  while start < line.size {
    end = start + (line[start..].find_in(separators) else line.size - start)
    cells.push(line[start..end])
    start = line.skip(end, separators)
  }

  cells
}

fn first_number(line: Str) -> F64? { (try cells_of(line).first()).to_float() }

fn count_numbers(line: Str) -> Size { cells_of(line).count(cell => cell.to_float() is not none) }

fn number_in(cell: Str, power: Int, line: Int) -> F64 {
  read_scaled(cell, power) else fail ReadError.not_a_number(line, cell.first_bytes(24))
}

fn sample_in(cell: Str, unit: VoltageUnit, line: Int) -> Sample {
  from_volts(number_in(cell, unit.power, line)) else {
    suffix = if unit is :volts { "" } else { " {unit.symbol}" }
    fail ReadError.out_of_range(line, "{cell.first_bytes(24)}{suffix}")
  }
}
