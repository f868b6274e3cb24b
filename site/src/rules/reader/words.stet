// Tells what kind of line this is, before the file's separator is known.
//
// The reader cuts up a line in three ways, because it knows more about some lines than others:
// - `words_of`, here, cuts at whatever might be a separator, and at quotes too. That's good enough
//   to recognize a line, but it would cut "3,300" in two, so no value is read from it.
// - `Separator.cells` cuts a row at the file's own separator. Programs write rows, so a quote only
//   counts at the start of a cell, as in any CSV.
// - `HeadingLine` cuts headings. People write those, and may part them otherwise than the rows, so
//   a pair of quotes counts at the start of any word, and a lone quote doesn't count at all.
import ./cells { is_missing, is_numeric }

const word_breaks = ascii_set(" \t\r,;\"[]")

pub fn words_of(line: Str) -> List<Str> {
  line.split_in(word_breaks).filter(word => not word.is_empty())
}

pub fn has_word_break(line: Str) -> Bool { line.find_in(word_breaks) is not none }

// A row may start with # too, if its first value is a spreadsheet's error.
pub fn is_comment(line: Str) -> Bool {
  line.starts_with("#") and not words_of(line).all(word => is_missing(word) or is_numeric(word))
}

// A typographic minus is refused later, so that its row isn't skipped as a heading.
pub fn starts_with_number(line: Str) -> Bool {
  first = words_of(line).first_where(word => not is_missing(word)) else return false
  not is_comment(line) and first.trim_prefix("\u{2212}").to_float() is not none
}
