// Parts a file's headings from its rows.
import ./cells { is_missing }
import ./reading { ReadError }
import ./words { starts_with_number, words_of }

// `first_row` is the position of the first line that starts with a number.
pub data Lines { all: List<Text>, first_row: Size }

pub fn Lines.new(text: Str) -> Lines {
  all = if text.has('\n') { text.lines() } else { text.split('\r').list() }
  first_row = all.find_where(line => starts_with_number(line)) else fail ReadError.too_few
  Lines { all: all.map(line => "{line}"), first_row }
}

pub fn Lines.rows(self) -> [Text] { @all[@first_row..] }

pub fn Lines.above_rows(self) -> [Text] { @all[..@first_row] }

// Values may be missing before the first sample, and those lines don't stand in for the headings.
pub fn Lines.headings(self) -> List<Text> {
  @above_rows().filter(line => not words_of(line).all(is_missing))
}
