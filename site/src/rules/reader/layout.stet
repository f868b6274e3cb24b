// Guesses how a file is laid out, from a few of its rows: first the separator, then whether it's a
// table or a list, and last which of a table's columns are channels.
import ./cells { Columns, Separator, has_cell, is_missing, is_numeric, places_where, separator_of }
import ./heading_line { HeadingLine }
import ./headings { headed_columns }
import ./lines { Lines }
import ./table { Table }
import ./voltage_list { VoltageList }
import ./words { is_comment, starts_with_number }

pub type Layout = table(Table) | list(VoltageList)

pub fn layout_of(lines: Lines) -> Layout {
  survey = Survey(lines.rows())
  columns = survey.columns
  if survey.most_numbers < 2 {
    :list(VoltageList { columns, shape: :one_column })
  } else if not lines.rows()[1..].any(row => starts_with_number(row)) {
    :list(VoltageList { columns, shape: :one_row })
  } else if not survey.looks_like_table(lines.above_rows()) {
    :list(VoltageList { columns, shape: :wrapped })
  } else {
    :table(survey.table_under(lines.headings()))
  }
}

const rows_to_inspect = 20

// `opening` has the first rows, and `spread` has as many from throughout, since a scope may leave
// its first rows blank, or round its times so that neighbors are equal. `cells` has those of both,
// and `most_numbers` is how many numbers the fullest of them has.
data Survey {
  opening: [Text],
  spread: List<Text>,
  cells: List<List<Text>>,
  columns: Columns,
  most_numbers: Size,
}

fn Survey.new(rows: [Text]) -> Survey {
  opening = rows[..min(rows.size, rows_to_inspect)]
  spread = rows.chunks(rows.size.ceil_div(rows_to_inspect)).map(chunk => chunk[0])
  inspected =
    (opening + spread.filter(row => not opening.has(row))).filter(row => not is_comment(row))
  separator = separator_of(inspected)
  cells = inspected.map(row => separator.cells(row))
  filled = places_where(cells, cell => not cell.is_empty())
  columns = Columns { separator, count: cells[0].size, filled }
  most_numbers = cells.map(row => row.count(is_numeric)).max() else panic("there's a first row")
  Survey { opening, spread, cells, columns, most_numbers }
}

// A long list of voltages may be wrapped over several lines. But then its first column won't keep
// rising, its columns won't each have a heading, and none will be text.
fn Survey.looks_like_table(self, above_rows: [Text]) -> Bool {
  separator = @columns.separator
  @most_numbers == 2
    or above_rows.any(line => HeadingLine.over(line, separator).may_have(@most_numbers))
    or keeps_rising(@opening, separator, lapses: 1)
    or keeps_rising(@spread, separator, lapses: 0)
    or @columns.filled.any(place => @is_text(place))
}

// The first column that's filled has the times, and each later one that has numbers is a channel.
fn Survey.table_under(self, headings: [Text]) -> Table {
  filled = headed_columns(headings, @columns)
  channels = filled[1..].filter(column => @has_numbers(column.place))
  Table { columns: @columns, times: filled[0], channels }
}

fn Survey.has_numbers(self, place: Size) -> Bool { has_cell(@cells, place, is_numeric) }

fn Survey.is_text(self, place: Size) -> Bool {
  not @has_numbers(place) and has_cell(@cells, place, cell => not is_missing(cell))
}

// Whether the first column rises in most of its steps, and fails to in no more than `lapses`.
fn keeps_rising(rows: [Text], separator: Separator, lapses: Size) -> Bool {
  firsts = rows.filter_map(
    row => separator.with_point(try separator.cells(row).first_where(it => not it.is_empty()))
      .to_float()
  )

  var rises = 0
  for i in 1..firsts.size {
    if firsts[i] > firsts[i - 1] { rises += 1 }
  }

  steps = firsts.size - 1
  rises >= 2 and 4 * rises >= 3 * steps and steps - rises <= lapses
}
