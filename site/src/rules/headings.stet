// Matches a line of headings to the columns under it.

// `unit` is whatever is in the round or square brackets at the heading's end.
pub data Heading { unit: Text }

const padding = ascii_set(" \t\r,;\"#")

fn Heading.new(field: Str) -> Heading {
  text = field.trim_chars(padding)
  for (opening, closing) in [("(", ")"), ("[", "]")] {
    if text.strip_suffix(closing)?.cut_last_text(opening) is some((_, some(unit))) {
      return Heading { unit: unit.trim() }
    }
  }

  Heading { unit: "" }
}

// A heading for each of the `count` values in `row`, from the last of `lines` that isn't blank.
pub fn table_headings(lines: [Str], row: Str, count: Size) -> List<Heading> {
  claim result.size == count

  fields = fields_over(last_filled(lines), row, count)
  List.filled_by(count, column => Heading(fields.get(column) else ""))
}

// A list has no columns to match, so these are all the headings on that line.
pub fn list_headings(lines: [Str]) -> List<Heading> {
  line = last_filled(lines)
  split_where(line, at => line[at] is ',' | ';' | '\t').map(field => Heading(field))
}

fn last_filled(lines: [Str]) -> Text { lines.last_where(is_filled) else "" }

// A spreadsheet writes a blank line as just its commas.
fn is_filled(text: Str) -> Bool { not text.trim_chars(padding).is_empty() }

// These are in order of precedence, since a name may have a comma where the others part the cells.
const separators: List<u8> = [';', '\t', ',']

fn fields_over(line: Str, row: Str, count: Size) -> List<Text> {
  used = separators.filter(mark => split_at(line, mark).size > 1)
  separator = used.first_where(mark => row.has(mark))
    else (used.first() else return split_at_spaces(line, count))
  fields = split_at(line, separator)

  // Tabs may be doubled just to line things up. Otherwise a blank column keeps its own heading.
  filled = fields.filter(field => not field.is_blank())
  if separator == '\t' and filled.size == count { return filled }
  var over_values = List<Text>()
  for place, cell in split_at(row, separator) {
    if is_filled(cell) { over_values.push(fields.get(place) else "") }
  }

  if over_values.size == count { over_values } else { fields }
}

// A heading may have spaces of its own, so this looks for a way to get one for each column.
fn split_at_spaces(marked: Str, count: Size) -> List<Text> {
  line = marked.trim_prefix("#").trim()
  at_wide_gaps = split_where(line, at => line[at] == ' ' and line.get(at + 1) == ' ')
  after_units = split_where(line, at => line[at] == ' ' and line.get(at - 1) is some(')' | ']' | '"'))
  before_names = split_where(line, at => line[at] == ' ' and line.get(at + 1) is not some('(' | '['))
  [at_wide_gaps, after_units, before_names]
    .map(parts => parts.filter(part => not part.is_blank()))
    .first_where(parts => parts.size == count) else [line]
}

// Splits the line at each ASCII character that's chosen, unless that's between quotes.
fn split_where(line: Str, is_cut: fn(Size) -> Bool) -> List<Text> {
  has_paired_quotes = line.count("\"") % 2 == 0
  var parts = List<Text>(), start = 0, is_quoted = false
  for at, byte in line.bytes {
    if byte == '"' and has_paired_quotes { is_quoted = not is_quoted }
    if is_quoted or not is_cut(at) { continue }
    parts.push(line[start..at])
    start = at + 1
  }

  parts + [line[start..]]
}

fn split_at(line: Str, separator: u8) -> List<Text> { split_where(line, at => line[at] == separator) }
