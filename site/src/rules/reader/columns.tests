// Writes tables that have text among their channels, and wants each sample from its own cell.
import random
import ./reading { ReadError }
import ./sheets { channels_in, joined, read_samples }
import ./styles { Style, rows_of }
import ../sample { Sample }

// These can quote a cell of text, and leave one empty.
type TextStyle = Style where it is :comma | :spaced | :tab | :semicolon

const notes: List<Text> = [
  "2027-01-08 12:00:00", "Run 1", "8 Jan 2027", "1 of 5", "ok", "5\" lead", "a; b", "hot, 3, 4",
  "say \"2\", 7", "x\t9", "[4] done", "",
]

// Each is something other than one number.
const spoiled: List<Text> = ["3.3 V", "20mV", "1 2", "3.3.0", "1,234.5", "#N/A", "7%", "\u{2212}1"]

// A spreadsheet quotes a cell if it has to, and some programs quote any.
fn quoted(cell: Str, style: Style, edit rng: random.Rng) -> Text {
  needs_quotes = cell.contains(style.separator.first_bytes(1))
  if needs_quotes or rng.chance(0.1) { "\"{cell.replace("\"", "\"\"")}\"" } else { cell }
}

// `cells` starts with the heading. A column of text has no samples.
data Column { cells: List<Text>, samples: List<Sample>? = none }

fn channel_named(name: Str, rows: Size, style: Style, edit rng: random.Rng) -> Column {
  tenths = List.filled_by(rows, _ => rng.between(0, 33_000))
  Column {
    cells: ["{name} (mV)"] + tenths.map(it => "{it / 10}{style.point}{it % 10}"),
    samples: tenths.map(it => i32(100 * it)),
  }
}

// The times, and then up to three channels and three columns of text, in any order.
fn some_columns(style: Style, edit rng: random.Rng) -> List<Column> {
  rows = rng.between(3, 120)
  var columns =
    List.filled_by(rng.between(1, 3), i => channel_named("CH{i}", rows, style, edit rng))
  for i in 0..rng.between(0, 3) {
    (usual, varies) = (rng.below(notes.size), rng.chance(0.5))
    cells = List.filled_by(rows, _ => notes[if varies { rng.below(notes.size) } else { usual }])
    columns.push(Column { cells: ["Note {i}"] + cells })
  }

  rng.shuffle(edit columns)
  [Column { cells: ["Time (us)"] + List.filled_by(rows, at => "{at}") }] + columns
}

// Its last line has no ending.
fn quoted_file(columns: [Column], style: Style, edit rng: random.Rng) -> Text {
  rows = rows_of(columns.map(column => column.cells))
    .map(cells => cells.map(cell => quoted(cell, style, edit rng)))
  ending = if rng.chance(0.5) { "\n" } else { "\r\n" }
  style.file_of(rows, ending).trim_suffix(ending)
}

test "the choices are just the columns of numbers, and each gives its own" (
  style: TextStyle,
  seed: u32,
) {
  var rng = random.new(seed)
  columns = some_columns(style, edit rng)
  text = quoted_file(columns, style, edit rng)
  channels = columns.filter(column => column.samples is not none)
  expect channels_in(text) == channels.map(column => column.cells[0])
  for channel, column in channels {
    expect read_samples(text, channel: channel) succeeds
    expect read_samples(text, channel: channel).samples == column.samples
  }
}

test "a cell that isn't one number is refused with its line, and only in its own channel" (
  style: TextStyle,
  seed: u32,
) {
  var rng = random.new(seed)
  var columns = some_columns(style, edit rng)
  places = List.filled_by(columns.size, i => i).filter(i => columns[i].samples is not none)
  (bad, line) = (rng.below(places.size), rng.between(2, columns[0].cells.size))
  columns[places[bad]].cells[line - 1] = spoiled[rng.below(spoiled.size)]
  text = quoted_file(columns, style, edit rng)
  for channel, place in places {
    if channel == bad {
      cell = columns[place].cells[line - 1]
      expect read_samples(text, channel: channel) fails ReadError.not_a_number(line, cell)
    } else {
      expect read_samples(text, channel: channel) succeeds
      expect read_samples(text, channel: channel).samples == columns[place].samples
    }
  }
}

type Slip = lost_cell | extra_cell

test "a row that has lost or gained a cell never gives another column's sample" (
  slip: Slip,
  seed: u32,
) {
  var rng = random.new(seed)
  (separator, count) = (each(",", "\t", ";", "   "), rng.between(30, 200))
  var rows = List.filled_by(count, at => ["{at}", "1", "ok", "2", "3", "ok"].map(it => "{it}"))
  from = if rng.chance(0.3) { 0 } else { rng.below(count - 10) }
  place = rng.between(1, 4)
  for edit row in rows[from..from + rng.between(1, 10)] {
    match slip {
      :lost_cell => _ = row.remove(place)
      :extra_cell => row.insert(place, if seed % 2 == 0 { "300" } else { "hot" })
    }
  }

  headings = ["Time", "A", "Note", "B", "C", "State"].join(separator)
  text = "{headings}\n{joined(rows, separator)}"
  for channel in 0..max(1, channels_in(text).size) {
    expect read_samples(text, channel: channel) fails _
  }
}
