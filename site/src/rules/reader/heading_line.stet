// Cuts a line of headings, but never inside what one heading encloses. words.stet says how this
// differs from the other ways to cut a line.
import ./cells { Separator, any_separator }
import ./words { words_of }

// The marks of each separator but spaces, which a heading often has of its own.
pub const sure_marks = ascii_set(",;\t")

// `is_enclosed` has an entry for each byte of the text. Quotes and brackets enclose themselves too.
pub type HeadingLine { pub readonly text: Str, is_enclosed: List<Bool> }

pub fn HeadingLine.new(text: Str) -> HeadingLine { HeadingLine { text, is_enclosed: quoted(text) } }

// Over columns that spaces part, round brackets enclose their commas and semicolons, as quotes do.
// A # that makes the line a comment is no part of the first heading.
pub fn HeadingLine.over(text: Str, between_cells: Separator) -> HeadingLine {
  var line = HeadingLine(text.trim_prefix("#"))
  if between_cells is :spaces {
    for (opening, closing) in line.bracketed_marks() {
      line.is_enclosed[opening..=closing].fill(true)
    }
  }

  line
}

pub fn HeadingLine.split(self, separator: Separator) -> List<Text> {
  @split_where(at => separator.marks.has(@text[at]))
}

// Splits it at each ASCII character that's chosen, unless that's enclosed, and trims the parts.
pub fn HeadingLine.split_where(self, is_cut: fn(Size) -> Bool) -> List<Text> {
  var parts = List<Text>(), start = 0
  for at in 0..@text.size {
    if @is_enclosed[at] or not is_cut(at) { continue }
    parts.push(@text[start..at].trim())
    start = at + 1
  }

  parts + [@text[start..].trim()]
}

// Whether there's a quote at this place, and it isn't a lone one.
pub fn HeadingLine.is_paired_quote(self, at: Int) -> Bool {
  @text.get(at) == '"' and @is_enclosed[at]
}

// Whether it could be just this many headings, of one word each or with sure marks between them.
// That's a rough count, to tell whether the rows below are a table at all.
pub fn HeadingLine.may_have(self, count: Size) -> Bool {
  masked = @masked()
  count == words_of(masked).size
    or count == masked.split_in(sure_marks).count(field => not field.is_blank())
}

// The text, with an underscore for each comma and semicolon that belongs to a heading.
fn HeadingLine.masked(self) -> Text {
  var bytes = @text.bytes.list()
  for at, edit byte in bytes {
    if @is_enclosed[at] and byte is ',' | ';' { byte = '_' }
  }

  bytes.utf8() else panic("only ASCII was replaced")
}

// Where the outermost pairs of round brackets are that have a comma or a semicolon between them.
fn HeadingLine.bracketed_marks(self) -> List<(Size, Size)> {
  var pairs = List<(Size, Size)>(), unclosed = List<Size>(), last_mark = 0
  for at, byte in @text.bytes {
    if @is_enclosed[at] { continue }
    match byte {
      ',' | ';' => last_mark = at
      '(' => unclosed.push(at)
      ')' => if unclosed.pop() is some(opening) and opening < last_mark {
        while pairs.last() is some((inner, _)) and inner > opening { _ = pairs.pop() }
        pairs.push((opening, at))
      }
      else => {}
    }
  }

  pairs
}

// Which bytes are between a pair of quotes. Any other quote is just a character.
fn quoted(text: Str) -> List<Bool> {
  var is_quoted = List.filled(text.size, false), at = 0
  while at < text.size {
    if may_open_quotes(text, at) and closing_quote(text, at) is some(last) {
      is_quoted[at..=last].fill(true)
      at = last
    }

    at += 1
  }

  is_quoted
}

const before_quotes = ascii_set(" \t,;#=:([")

// Inches may be written as 5", as 5 " or as (").
fn may_open_quotes(text: Str, at: Size) -> Bool {
  if text[at] != '"' or (at > 0 and not before_quotes.has(text[at - 1])) { return false }
  follows_number = text.get(at - 2) is some('0'..='9') and text[at - 1] == ' '
  match text.get(at + 1) {
    some(')' | ']') => false
    some(' ') => not follows_number
    else => true
  }
}

// The last quote of the word that starts at `first`, which runs on for as long as a quote is open.
fn closing_quote(text: Str, first: Size) -> Size? {
  var last = first, at = first + 1, is_open = true
  while at < text.size and (is_open or not any_separator.has(text[at])) {
    if text[at] == '"' {
      is_open = not is_open
      last = at
    }

    at += 1
  }

  opens_another = not is_open and any_separator.has(text[last - 1]) and last + 1 < at
  if is_open or opens_another { none } else { last }
}
