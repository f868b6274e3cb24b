// Matches a line of headings to the columns under it.
import ./cells { Columns, Separator }
import ./heading_line { HeadingLine, sure_marks }

// `unit` is whatever is in the round or square brackets at the heading's end, and `name` is what
// comes before them.
pub data Heading { text: Text, name: Text, unit: Text }

const padding = ascii_set(" \t\r,;\"")

fn Heading.new(field: Str) -> Heading {
  text = field.trim_chars(padding)
  for (opening, closing) in [("(", ")"), ("[", "]")] {
    if text.strip_suffix(closing)?.cut_last_text(opening) is some((name, some(unit))) {
      return Heading { text, name: name.trim(), unit: unit.trim() }
    }
  }

  Heading { text, name: text, unit: "" }
}

// A channel goes by its number, unless its heading names it and tells it from the others.
pub fn Heading.label(self, number: Int, all: [Heading]) -> Text {
  if @text.is_empty() { return "Channel {number}" }
  is_own = not @name.is_empty() and all.count(other => other.text == @text) == 1
  if is_own { @text } else { "Channel {number} {@text}" }
}

pub data HeadedColumn { place: Size, heading: Heading }

// Each column that's filled, with its heading.
pub fn headed_columns(lines: [Text], columns: Columns) -> List<HeadedColumn> {
  headings = table_headings(lines, columns)
  List.filled_by(headings.size, i => HeadedColumn {
    place: columns.filled[i],
    heading: headings[i],
  })
}

// They come from the last of `lines` that isn't blank.
fn table_headings(lines: [Text], columns: Columns) -> List<Heading> {
  claim result.size == columns.filled.size

  last = lines.find_last_where(line => is_filled(line)) else return headings_over("", columns)
  own = headings_over(lines[last], columns)

  // A line such as "(us),(mV),(V)" or "second,Volt,Volt" leaves the names to the line above it.
  above = headings_over(last_filled(lines[..last]), columns)
  are_unnamed = own[1..].all(it => it.name.is_empty()) or own[1..].all(it => it == own[1])
  if not are_unnamed or above[1..].any(it => it.name.is_empty()) { return own }
  List.filled_by(own.size, i => {
    (name, unit) = (above[i].name, own[i].unit)
    Heading { text: if unit.is_empty() { name } else { "{name} ({unit})" }, name, unit }
  })
}

fn headings_over(line: Str, columns: Columns) -> List<Heading> {
  fields = fields_over(HeadingLine.over(line, columns.separator), columns)
  List.filled_by(columns.filled.size, column => Heading(fields.get(column) else ""))
}

// A list has no columns to match, so these are all the headings on the last line that isn't blank.
pub fn list_headings(lines: [Text]) -> List<Heading> {
  line = last_filled(lines)
  HeadingLine(line).split_where(at => sure_marks.has(line[at])).map(field => Heading(field))
}

fn last_filled(lines: [Text]) -> Text { lines.last_where(line => is_filled(line)) else "" }

// A spreadsheet writes a blank line as just its commas.
fn is_filled(text: Str) -> Bool { not text.trim_prefix("#").trim_chars(padding).is_empty() }

// The tries are in README.md's order: a separator that fits, spaces, and then one that doesn't fit.
fn fields_over(line: HeadingLine, columns: Columns) -> List<Text> {
  in_line = Separator.all.filter(it => it is not :spaces and line.split(it).size > 1)
  if first_fitting(in_line, line, columns) is some(it) { return split_at(it, line, columns) }
  if split_at_spaces(line, columns) is some(fields) { return fields }
  if in_line.first() is some(it) { split_at(it, line, columns) } else { [line.text] }
}

// Over columns that spaces part, a comma or a semicolon may just be in a heading's name, so it has
// to give a heading for each column. Otherwise any separator fits, and the rows' own fits best.
fn first_fitting(in_line: [Separator], line: HeadingLine, columns: Columns) -> Separator? {
  if columns.separator is :spaces and in_line.any(it => it is :comma | :semicolon) {
    in_line.first_where(it => gives_one_each(it, line, columns))
  } else if in_line.has(columns.separator) {
    columns.separator
  } else {
    in_line.first()
  }
}

// A blank field may be a blank heading, or may come from a stray separator. Any reading will do.
fn gives_one_each(separator: Separator, line: HeadingLine, columns: Columns) -> Bool {
  fields = line.split(separator)

  // Every blank is a stray, as in "t,,a,b," over three columns.
  fits_without_blanks = fields.count(field => not field.is_empty()) == columns.filled.size

  // Only the blanks after the last name are strays, as in "t,,b,".
  fits_to_last_name = fields.find_last_where(field => not field.is_empty()) == columns.count - 1

  // None is a stray, as in "t,a,". But a separator that ends a line with wide gaps always is.
  has_stray_end = fields.last() == "" and line.text.trim().contains("  ")
  fits_with_blanks = fields.size == columns.count and not has_stray_end

  fits_without_blanks or fits_to_last_name or fits_with_blanks
}

fn split_at(separator: Separator, line: HeadingLine, columns: Columns) -> List<Text> {
  fields = line.split(separator)

  // Tabs may be doubled just to line things up. Otherwise a blank column keeps its own heading.
  is_in_step =
    separator == columns.separator and (separator is not :tab or fields.size == columns.count)
  named = fields.filter(field => not field.is_empty())
  if not is_in_step and named.size == columns.filled.size { return named }
  columns.filled.map(place => fields.get(place) else "")
}

const not_plain = ascii_set("([,;")

// A heading may have spaces of its own, so this looks for a way to get one for each column.
fn split_at_spaces(line: HeadingLine, columns: Columns) -> List<Text>? {
  text = line.text

  // Plain words over a CSV are its title, however many there are.
  is_csv = columns.separator is :comma | :semicolon
  is_plain = text.find_in(not_plain) is none
  if is_csv and is_plain { return none }
  at_wide_gaps = line.split_where(at => text[at] == ' ' and text.get(at + 1) == ' ')
  after_units =
    line.split_where(at => text[at] == ' ' and text.get(at - 1) is some(')' | ']' | '"'))
  before_names = line.split_where(at => is_before_name(text, at))

  // A pair of quotes may start a heading, and a lone one needn't end it. But plain words with
  // quotes among them are likelier to be a title.
  around_quotes = line.split_where(at => {
    if is_plain or not is_before_name(text, at) { return false }
    line.is_paired_quote(at - 1)
      or line.is_paired_quote(at + 1)
      or text.get(at - 1) is some(')' | ']')
  })

  [at_wide_gaps, after_units, before_names, around_quotes]
    .map(parts => parts.filter(part => part is not "" | "," | ";"))
    .first_where(parts => parts.size == columns.filled.size)
}

fn is_before_name(text: Str, at: Size) -> Bool {
  text[at] == ' ' and text.get(at + 1) is not some('(' | '[')
}
