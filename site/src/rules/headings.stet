// Matches a line of headings to the columns under it.

// `unit` is whatever is in the round or square brackets at the heading's end, and `name` is what
// comes before them.
pub data Heading { text: Text, name: Text, unit: Text }

const padding = ascii_set(" \t\r,;\"")

fn Heading.new(field: Str) -> Heading {
  text = field.trim_chars(padding)
  for (opening, closing) in [("(", ")"), ("[", "]")] {
    if text.strip_suffix(closing)?.cut_last_text(opening) is some((name, some(unit))) {
      return Heading { text, name: name.trim(), unit: unit.trim() }
    }
  }

  Heading { text, name: text, unit: "" }
}

// A channel goes by its number, unless its heading names it and tells it from the others.
pub fn Heading.label(self, number: Int, all: [Heading]) -> Text {
  if @text.is_empty() { return "Channel {number}" }
  is_own = not @name.is_empty() and all.count(other => other.text == @text) == 1
  if is_own { @text } else { "Channel {number} {@text}" }
}

// A heading for each of the `count` values in `row`, from the last of `lines` that isn't blank.
pub fn table_headings(lines: [Text], row: Str, count: Size) -> List<Heading> {
  claim result.size == count

  last = lines.find_last_where(line => is_filled(line)) else return headings_over("", row, count)
  own = headings_over(lines[last], row, count)

  // A line such as "(us),(mV),(V)" or "second,Volt,Volt" leaves the names to the line above it.
  above = headings_over(last_filled(lines[..last]), row, count)
  are_unnamed = own[1..].all(it => it.name.is_empty()) or own[1..].all(it => it == own[1])
  if not are_unnamed or above[1..].any(it => it.name.is_empty()) { return own }
  List.filled_by(count, i => {
    (name, unit) = (above[i].name, own[i].unit)
    Heading { text: if unit.is_empty() { name } else { "{name} ({unit})" }, name, unit }
  })
}

fn headings_over(line: Str, row: Str, count: Size) -> List<Heading> {
  fields = fields_over(line, row, count)
  List.filled_by(count, column => Heading(fields.get(column) else ""))
}

// A list has no columns to match, so these are all the headings on the last line that isn't blank.
pub fn list_headings(lines: [Text]) -> List<Heading> {
  line = last_filled(lines)
  split_where(line, at => line[at] is ',' | ';' | '\t').map(field => Heading(field))
}

fn last_filled(lines: [Text]) -> Text { lines.last_where(line => is_filled(line)) else "" }

// A spreadsheet writes a blank line as just its commas.
fn is_filled(text: Str) -> Bool { not text.trim_prefix("#").trim_chars(padding).is_empty() }

// These are in order of precedence, since a name may have a comma where the others part the cells.
const separators: List<u8> = [';', '\t', ',']

fn fields_over(line: Str, row: Str, count: Size) -> List<Text> {
  used = separators.filter(mark => split_at(line, mark).size > 1)
  separator = used.first_where(mark => row.has(mark))
    else (used.first() else return split_at_spaces(line, row, count))
  fields = split_at(line, separator)

  // Tabs may be doubled just to line things up. Otherwise a blank column keeps its own heading.
  filled = fields.filter(field => not field.is_blank())
  if separator == '\t' and filled.size == count { return filled }
  var over_values = List<Text>()
  for place, cell in split_at(row, separator) {
    if is_filled(cell) { over_values.push(fields.get(place) else "") }
  }

  if over_values.size == count { over_values } else { fields }
}

// A heading may have spaces of its own, so this looks for a way to get one for each column.
fn split_at_spaces(marked: Str, row: Str, count: Size) -> List<Text> {
  line = marked.trim_prefix("#").trim()

  // Plain words over a CSV are its title, however many there are.
  if (row.has(',') or row.has(';')) and not (line.has('(') or line.has('[')) { return [line] }
  at_wide_gaps = split_where(line, at => line[at] == ' ' and line.get(at + 1) == ' ')
  after_units =
    split_where(line, at => line[at] == ' ' and line.get(at - 1) is some(')' | ']' | '"'))
  before_names =
    split_where(line, at => line[at] == ' ' and line.get(at + 1) is not some('(' | '['))
  [at_wide_gaps, after_units, before_names]
      .map(parts => parts.filter(part => not part.is_blank()))
      .first_where(parts => parts.size == count)
    else [line]
}

// Splits the line at each ASCII character that's chosen, unless that's between quotes.
fn split_where(line: Str, is_cut: fn(Size) -> Bool) -> List<Text> {
  has_paired_quotes = line.count("\"") % 2 == 0
  var parts = List<Text>(), start = 0, is_quoted = false
  for at, byte in line.bytes {
    if byte == '"' and has_paired_quotes { is_quoted = not is_quoted }
    if is_quoted or not is_cut(at) { continue }
    parts.push(line[start..at])
    start = at + 1
  }

  parts + [line[start..]]
}

fn split_at(line: Str, separator: u8) -> List<Text> {
  split_where(line, at => line[at] == separator)
}
