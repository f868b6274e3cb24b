// Writes files in the styles of instruments and spreadsheets, for the reader's tests.

pub table Style | separator: Str | point: Str {
  comma         | ","            | "."
  spaced        | ", "           | "."
  tabbed        | ",\t"          | "."
  tab           | "\t"           | "."
  two_tabs      | "\t\t"         | "."
  tab_and_comma | "\t"           | ","
  semicolon     | ";"            | ","
  space         | " "            | "."
  aligned       | "   "          | "."
}

pub fn Style.number(self, written: Str) -> Text { written.replace(".", @point) }

// Each row is followed by `ending`. `above` and `below` go around the first, which may be headings.
pub fn Style.file_of(
  self,
  rows: [List<Text>],
  ending: Str,
  above: Str = "",
  below: Str = "",
) -> Text {
  lines = rows.map(cells => "{cells.join(@separator)}{ending}")
  "{above}{lines[0]}{below}{lines[1..].join("")}"
}

pub fn rows_of(columns: [List<Text>]) -> List<List<Text>> {
  List.filled_by(columns[0].size, at => columns.map(cells => cells[at]))
}
