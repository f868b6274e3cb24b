// Writes lists of voltages in a column, in a row or wrapped, with and without a value missing.
import random
import ./reading { ReadError }
import ./sheets { read_samples }
import ./styles { Style }

const list_styles: List<Style> = [:comma, :spaced, :semicolon, :tab]
const blanks: List<Text> = ["", " ", `""`, "#N/A", "#DIV/0!", "#VALUE!", "#NAME?", "#####"]

// Two to a row would be a table.
fn some_width(count: Size, edit rng: random.Rng) -> Size {
  [1, count, rng.between(3, 8)][rng.below(3)]
}

// Its first column never rises, so it can't be taken for times.
fn some_millivolts(edit rng: random.Rng) -> List<Int> {
  List.filled_by(rng.between(30, 300), at => 3300 - at)
}

// The first row is on line 2.
fn written(cells: [Text], width: Size, edit rng: random.Rng) -> Text {
  style = list_styles[rng.below(list_styles.size)]
  ending = ["\n", "\r\n", "{style.separator}\n"][rng.below(3)]
  style.file_of(cells.chunks(width).map(row => row.list()), ending, above: "Probe (mV)\n")
}

test "a list that lacks a value is refused with its line" (seed: u32) {
  var rng = random.new(seed)
  var cells = some_millivolts(edit rng).map(it => "{it}")
  (width, blank) = (some_width(cells.size, edit rng), blanks[rng.below(blanks.size)])
  var at = rng.between(1, cells.size - 2)

  // An empty last cell would be just a separator that ends its line.
  if width > 1 and at % width == width - 1 and blank.is_blank() { at -= 1 }
  cells[at] = blank
  expect read_samples(written(cells, width, edit rng)) fails ReadError.missing_value(2 + at / width)
}

test "what's missing before the first sample or after the last changes nothing" (seed: u32) {
  var rng = random.new(seed)
  millivolts = some_millivolts(edit rng)
  [before, after] = [0, 1].map(_ => List.filled(rng.below(4), blanks[rng.below(blanks.size)]))
    else panic("there are two")
  cells = before + millivolts.map(it => "{it}") + after
  text = written(cells, [1, cells.size][rng.below(2)], edit rng)
  expect read_samples(text) succeeds
  expect read_samples(text).samples == millivolts.map(it => i32(1000 * it))
}

test "a whole list is read whole, however it's wrapped" (seed: u32) {
  var rng = random.new(seed)
  millivolts = some_millivolts(edit rng)
  text = written(millivolts.map(it => "{it}"), some_width(millivolts.size, edit rng), edit rng)
  expect read_samples(text) succeeds
  expect read_samples(text).samples == millivolts.map(it => i32(1000 * it))
}
