// Cuts a row into its cells. words.stet says how this differs from the other ways to cut a line.
import ./file_units { voltage_unit_of }

// These are in order of precedence, since a comma may be a decimal mark between the first two.
pub table Separator | marks: AsciiSet  | padding: AsciiSet | has_decimal_commas: Bool {
  semicolon         | ascii_set(";")   | ascii_set(" \t")  | true
  tab               | ascii_set("\t")  | ascii_set(" ")    | true
  comma             | ascii_set(",")   | ascii_set(" \t")  | false
  spaces            | ascii_set(" \t") | ascii_set(" \t")  | false
}

// Every separator's marks, and what may be left of a line's ending.
pub const any_separator = ascii_set(" \t\r,;")

// It's the one that follows a row's first number, since a later cell may have any in its text.
pub fn separator_of(rows: [Text]) -> Separator {
  Separator.all.first_where(separator => rows.any(row => separator.parts(row))) else :spaces
}

fn Separator.parts(self, row: Str) -> Bool {
  if row.find_in(@marks) is none { return false }
  cells = @cells(row)
  first = cells.first_where(cell => not is_missing(cell)) else return false

  // A tab that starts the row may only indent it.
  start = if self is :tab { cells.find(first) else 0 } else { 0 }
  has_later_cell = cells[start + 1..].any(cell => not cell.is_empty())

  // A semicolon that only ends the row still shows that its comma is a decimal mark.
  ends_decimal = self is :semicolon and cells.size > 1 and first.has(',') and not row.contains("];")
  (has_later_cell or ends_decimal) and @is_number(first) and not first.ends_with(",")
}

// A table's row, as its cells, with the empty ones too.
pub fn Separator.cells(self, row: Str) -> List<Text> {
  @split(@bare(row)).map(cell => unquoted(cell))
}

// A list's row, as the values in each cell, where spaces may part several.
pub fn Separator.values(self, row: Str) -> List<List<Text>> {
  plain = @with_point(@bare(row))
  cells = if self is :tab { @split(plain) } else { Separator.comma.split(plain.replace(";", ",")) }
  cells.map(cell => Separator.spaces.split(cell).map(value => unquoted(value)))
}

// A row may be in brackets, and may end in another kind of separator.
fn Separator.bare(self, row: Str) -> Text {
  var end = row.size
  while end > 0
      and any_separator.has(row[end - 1])
      and (self is :spaces or not @marks.has(row[end - 1])) {
    end -= 1
  }

  row[..end].replace("[", " ").replace("]", " ")
}

// Quotes only count in a cell that starts with one, so 5" is just a length. Cells keep theirs.
fn Separator.split(self, line: Str) -> List<Str> {
  var cells = List<Str>(), at = 0
  loop {
    start = line.skip(at, @padding)
    if self is :spaces and start == line.size { return cells }
    may_quote = line.get(start) == '"'
    var is_quoted = false
    at = start
    while at < line.size and (is_quoted or not @marks.has(line[at])) {
      if may_quote and line[at] == '"' { is_quoted = not is_quoted }
      at += 1
    }

    cells.push(line[start..at].trim())
    if at == line.size { return cells }
    at += 1
  }
}

fn unquoted(cell: Str) -> Text {
  cell.strip_prefix("\"")?.strip_suffix("\"")?.trim() else cell
}

pub fn Separator.with_point(self, cell: Str) -> Text {
  if @has_decimal_commas { cell.replace(",", ".") } else { cell }
}

pub fn Separator.is_number(self, cell: Str) -> Bool { @with_point(cell).to_float() is not none }

// It's empty, or it's a spreadsheet's error, such as #N/A, #DIV/0! or the ##### of a narrow column.
pub fn is_missing(cell: Str) -> Bool {
  name = cell.strip_prefix("#") else return cell.is_empty()
  name.starts_with("N/")
    or name.ends_with("!")
    or name.ends_with("?")
    or name is "NA" | "NV" | "GETTING_DATA"
    or (name.size >= 2 and name.count("#") == name.size)
}

const unit_letters = ascii_set_where(c => c is 'a'..='z' | 'A'..='Z')

// Whether a cell was meant as a number, though it may be written as 20 mV, 3,300 or −1. Such a cell
// is refused, where text is left out.
pub fn is_numeric(cell: Str) -> Bool {
  if cell.to_float() is not none { return true }
  bare = cell.replace("\u{2212}", "-").replace("µ", "u").replace(",", "").replace(" ", "")
  digits = bare.trim_end_chars(unit_letters)
  unit = bare[digits.size..]
  digits.to_float() is not none and (unit.is_empty() or voltage_unit_of(unit) is not none)
}

// A column goes by its *place*, which is its position among a row's cells, empty ones included.
// The first row has `count` cells, and the columns at the places in `filled` aren't always empty.
pub data Columns { separator: Separator, count: Size, filled: List<Size> }

pub fn has_cell(rows: [List<Text>], place: Size, is_wanted: fn(Str) -> Bool) -> Bool {
  rows.any(cells => cells.get(place) is some(cell) and is_wanted(cell))
}

// The places at which some row has such a cell.
pub fn places_where(rows: [List<Text>], is_wanted: fn(Str) -> Bool) -> List<Size> {
  var places = List<Size>()
  for place in 0..(rows.map(cells => cells.size).max() else 0) {
    if has_cell(rows, place, is_wanted) { places.push(place) }
  }

  places
}
