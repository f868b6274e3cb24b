// Headings that have commas and semicolons of their own.
import random
import ./reading { ReadError }
import ./sheets { channels_in, clock_and_reset, clock_rows, joined, read_samples }

fn clock_table(separator: Str) -> Text { joined(clock_and_reset(), separator) }

// Wants a clock of 900 mV and a reset of 1.8 V under these names, at 1 MS/s.
fn expect_clock(text: Str, names: [Text]) {
  expect channels_in(text) == names
  for channel in 0..names.size {
    (rise, high) = [(50, 900_000), (80, 1_800_000)][channel]
    reading = read_samples(text, channel: channel)
    expect reading.rate is some(rate) and rate.is_near(1e6, 1e-3)
    expect reading.samples
      == List.filled_by(clock_rows, at => i32(if at % 100 < rise { 0 } else { high }))
  }
}

test "a comma or a semicolon in quotes belongs to its heading, whatever parts the columns" {
  clock = each("CLK, pin 3 (mV)", "CLK; pin 3 (mV)")
  rows = clock_table(each("   ", "\t", ",", ";"))
  expect_clock("Time (us)   \"{clock}\"   RESET (V)\n{rows}", [clock, "RESET (V)"])
}

test "so it does between single spaces" {
  text = "Time(us) \"CLK, pin 3 (mV)\" RESET(V)\n{clock_table(" ")}"
  expect_clock(text, ["CLK, pin 3 (mV)", "RESET(V)"])
}

test "so it does over two columns, where the comma would give a heading for each" {
  rows = joined(clock_and_reset().map(cells => cells[..2].list()), "   ")
  expect_clock("Time (us)   \"CLK, pin 3 (mV)\"\n{rows}", ["CLK, pin 3 (mV)"])
}

test "over columns that spaces part, a comma in round brackets belongs to its heading" {
  (space, last) = (each("   ", " "), each("v(out)", "v(c,d)"))
  rows = clock_and_reset(clock_high: "0.9").map(cells => ["{cells[0]}e-6"] + cells[1..])
  expect_clock("time{space}v(a,b){space}{last}\n{joined(rows, space)}", ["v(a,b)", last])
}

test "spaces part the headings if they give one for each column, and a comma doesn't" {
  text = "Time (us)   CLK, pin 3 (mV)   RESET (V)\n{clock_table("   ")}"
  expect_clock(text, ["CLK, pin 3 (mV)", "RESET (V)"])
}

test "commas may part the headings over columns that spaces part" {
  headings = each("# Time (us), CLK (mV), RESET (V)", "Time (us),CLK (mV),RESET (V)")
  expect_clock("{headings}\n{clock_table("   ")}", ["CLK (mV)", "RESET (V)"])
}

test "a CSV's heading may be in quotes, or have a lone one" {
  (written, name) = each((`"CLK, pin 3 (mV)"`, "CLK, pin 3 (mV)"), (`5" lead (mV)`, `5" lead (mV)`))
  expect_clock("Time (us),{written},RESET (V)\n{clock_table(",")}", [name, "RESET (V)"])
}

test "a comma in quotes makes neither a table a wrapped list, nor a wrapped list a table" {
  rows = "0,5,5\n0,5,0\n5,0,0"
  expect read_samples("\"CLK, pin 3\",RESET,DATA\n{rows}") fails ReadError.uneven_times(3)
  expect read_samples("\"Probe 1, pin 3, top (mV)\"\n{rows}").samples.size == 9
}

test "over columns that spaces part, semicolons come before commas, and brackets before both" {
  rows = "0 1 1\n1 1 1\n2 1 1"
  expect channels_in("t,a;b,c (mV);d\n{rows}") == ["b,c (mV)", "d"]
  expect read_samples("t,a;b,c (mV);d\n{rows}").samples == [1000, 1000, 1000]
  expect channels_in("(t, a, b)\n{rows}") == ["Channel 1", "Channel 2"]
}

fn names_over(headings: Str, row: Str) -> Text {
  channels_in("{headings}\n0{row}\n1{row}\n2{row}").join("|")
}

test names_over {
  // Commas come before spaces, and are used too if neither gives a heading for each column.
  "Time (us)   CLK, pin 3 (mV)", " 1"             => "pin 3 (mV)"
  "t, a (mV), b (V), c (V)", " 1 2"               => "a (mV)|b (V)"
  "t,v(a,b)", " 1 2"                              => "v(a,b)|Channel 2"
  "t (us) , a (mV)", " 1 2"                       => "a (mV)|Channel 2"

  // A heading may be blank, but a comma that ends a line with wide gaps adds none.
  "t (us), CH 1 (mV),", " 1 2"                    => "CH 1 (mV)|Channel 2"
  "t (us),,RESET pin 3 (V)", " 1 2"               => "Channel 1|RESET pin 3 (V)"
  "t (us)   CLK, pin 3 (mV)   RESET (V),", " 1 2" => "CLK, pin 3 (mV)|RESET (V)"

  // Brackets have to be round and closed, and to be over spaces. Without a comma they hold nothing.
  "t (us,a (mV),b (V)", " 1 2"                    => "a (mV)|b (V)"
  "t,v[a,b]", " 1 2"                              => "v[a|b]"
  "t,v(a,b)", ",1,2"                              => "v(a|b)"
  "t (x y) z", " 1 2"                             => "y)|z"

  // A quote may be doubled or lone, or be around just a part of its heading.
  `t   "5"" lead, top"   b`, " 1 2"               => `5"" lead, top|b`
  `t,probe "A,"CLK, pin 3"`, ",1,2"               => `probe "A|CLK, pin 3`
  `t,probe "A, B" (mV),b`, ",1,2"                 => `probe "A, B" (mV)|b`
  `t(us) lead 5" b(V)`, " 1 2"                    => "lead 5|b(V)"

  // Quotes set a heading off from the words before it, but not from its unit.
  `t "CLK" (mV)`, " 1 2"                          => "Channel 1|Channel 2"
  `Sample time "CLK, pin 3 (mV)"`, " 1"           => "CLK, pin 3 (mV)"
  `t "CLK, pin 3 (mV)" RESET pin (V)`, " 1 2"     => "CLK, pin 3 (mV)|RESET pin (V)"

  // Words with no comma or bracket among them may be a title.
  `Board A "rev 2" first run`, " 1 2"             => "Channel 1|Channel 2"
  `t "CLK, pin 3" RESET`, ",1,2"                  => "CLK, pin 3|RESET"
  `My "third" capture`, ",1,2"                    => "Channel 1|Channel 2"
}

fn one_of(choices: [Text], edit rng: random.Rng) -> Text { choices[rng.below(choices.size)] }

// What may stand between two words of a heading in quotes.
const quoted_joints: List<Text> = [
  ",", ";", ", ", "; ", " , ", ",,", ";   ", ",\t", "), ", " (", " ",
]

// Each has a quote that's just a character.
const lone_quotes: List<Text> = [`5" lead`, `5 " lead`, `x"`, `½" tip`, `Length(")`]

// A heading as it's written, and as it's to be offered.
data Drawn { written: Text, name: Text }

fn plain_heading(name: Str, unit: Str, edit rng: random.Rng) -> Drawn {
  whole = "{name}{one_of(["", " "], edit rng)}({unit})"
  Drawn { written: whole, name: whole }
}

fn quoted_heading(name: Str, unit: Str, edit rng: random.Rng) -> Drawn {
  words = List.filled_by(rng.between(1, 3), _ => "{one_of(quoted_joints, edit rng)}pin")
  whole = "{name}{words.join("")} ({unit})"
  Drawn { written: "\"{whole}\"", name: whole }
}

// Column 0 has the times, in microseconds, and the others are in these units by turns.
const drawn_units: List<(Text, Int)> = [("V", 1_000_000), ("mV", 1000), ("uV", 1)]

fn unit_of(column: Size) -> Text {
  if column == 0 { "us" } else { drawn_units[column % 3].0 }
}

// Wants each channel under its own heading, with its own cells and in its own unit.
fn expect_own_columns(headings: [Drawn], between_headings: Str, between_cells: Str) {
  rows = List.filled_by(
    5,
    at => List.filled_by(headings.size, column => "{10 * column + at}").join(between_cells),
  )
  text = "{headings.map(it => it.written).join(between_headings)}\n{rows.join("\n")}"
  expect channels_in(text) == headings[1..].map(it => it.name)
  for column in 1..headings.size {
    reading = read_samples(text, channel: column - 1)
    expect reading.rate is some(rate) and rate.is_near(1e6, 1e-3)
    expect reading.samples
      == List.filled_by(5, at => i32((10 * column + at) * drawn_units[column % 3].1))
  }
}

test "each heading names its own column, whatever is in its quotes or its neighbors'" (seed: u32) {
  var rng = random.new(seed)
  for between_headings in [",", ", ", ";", "\t", "   ", " "] {
    for between_cells in [",", ";", "\t", "   ", " "] {
      headings = List.filled_by(rng.between(2, 5), column => {
        // Between single spaces, a bracket that ends a word ends its heading.
        lone = one_of(lone_quotes[..if between_headings == " " { 4 } else { 5 }], edit rng)
        match rng.below(4) {
          0 => plain_heading("CH{column}", unit_of(column), edit rng)
          1 => plain_heading("CH{column} {lone} A", unit_of(column), edit rng)
          else => quoted_heading("CH{column}", unit_of(column), edit rng)
        }
      })

      expect_own_columns(headings, between_headings, between_cells)
    }
  }
}

const bracketed: List<Text> = [
  "(a,b)",
  "(a;b)",
  "(a, b)",
  "(a , b; c)",
  "(v(a),v(b))",
  "(v(a,b), c)",
  `("a)",b)`,
]

test "over columns that spaces part, whatever is in round brackets stays in its heading" (
  seed: u32,
) {
  var rng = random.new(seed)
  for between_headings in [",", ", ", ";", "\t", "   ", " "] {
    headings = List.filled_by(rng.between(2, 5), column => {
      whole = "v{column}{one_of(bracketed, edit rng)}({unit_of(column)})"
      match rng.below(4) {
        0 => plain_heading("CH{column}", unit_of(column), edit rng)
        1 => quoted_heading("CH{column}", unit_of(column), edit rng)
        else => Drawn { written: whole, name: whole }
      }
    })

    expect_own_columns(headings, between_headings, one_of(["   ", " "], edit rng))
  }
}

test "over such columns, the headings are parted by whatever alone gives one for each" (seed: u32) {
  var rng = random.new(seed)
  for between_headings in [",", ", ", ";", "\t", "   "] {
    marks = [",", ";"].filter(mark => not between_headings.contains(mark))
    headings = List.filled_by(rng.between(2, 5), column => {
      words = List.filled_by(rng.below(3), _ => "{marks[rng.below(marks.size)]} pin")
      plain_heading("CH{column}{words.join("")}", unit_of(column), edit rng)
    })

    is_ambiguous = marks.any(mark => headings.sum(it => it.name.count(mark)) == headings.size - 1)
    if not is_ambiguous { expect_own_columns(headings, between_headings, "   ") }
  }
}

test "headings in quotes are told apart from the plain words between them" (seed: u32) {
  var rng = random.new(seed)
  headings = [quoted_heading("Time", "us", edit rng)] + List.filled_by(rng.between(2, 5), i => {
    words = "CH{i}{" pin".repeat(rng.below(3))}"
    is_plain = unit_of(i + 1) == "V"
    if is_plain {
      Drawn { written: words, name: words }
    } else {
      quoted_heading(words, unit_of(i + 1), edit rng)
    }
  })

  expect_own_columns(headings, " ", each(",", ";", "\t", " "))
}

// These rows have no times, so only their headings can tell a table from a wrapped list.
fn is_taken_for_table(headings: Str, width: Size, between_cells: Str) -> Bool {
  rows = List.filled(4, List.filled(width, "1").join(between_cells))
  not channels_in("{headings}\n{rows.join("\n")}").is_empty()
}

test "a comma or a semicolon in quotes counts for as much as a letter, in telling a table" (
  seed: u32,
) {
  var rng = random.new(seed)
  headings = List.filled_by(rng.between(1, 5), _ => quoted_heading("CH", "mV", edit rng).written)
  lettered = headings.map(heading => heading.replace(",", "x").replace(";", "x"))
  (between_headings, between_cells) = (each(",", ";", "\t", " "), each(",", " "))
  for width in 3..12 {
    expect is_taken_for_table(headings.join(between_headings), width, between_cells)
      == is_taken_for_table(lettered.join(between_headings), width, between_cells)
  }
}

test "so does one in round brackets, over columns that spaces part" (seed: u32) {
  var rng = random.new(seed)
  line = List.filled_by(rng.between(1, 5), _ => "v{one_of(bracketed, edit rng)}").join(" ")
  for width in 3..12 {
    expect is_taken_for_table(line, width, " ")
      == is_taken_for_table(line.replace(",", "x").replace(";", "x"), width, " ")
  }
}
