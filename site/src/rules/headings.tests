// Headings that have commas and semicolons of their own.
import ./reader { ReadError }
import ./sheets { channels_in, read_samples }

const rows_in_t = 10_050

// The ticket's table T has the row's number, a clock of 900 mV and a reset of 1.8 V.
fn row_of_t(at: Int) -> List<Text> {
  ["{at}", if at % 100 < 50 { "0" } else { "900" }, if at % 100 < 80 { "0" } else { "1.8" }]
}

fn table_t(separator: Str) -> Text {
  List.filled_by(rows_in_t, at => row_of_t(at).join(separator)).join("\n")
}

// Wants T's channels under these names, at 1 MS/s and with each sample in its right unit.
fn expect_t(text: Str, names: [Text]) {
  expect channels_in(text) == names
  for channel in 0..names.size {
    (rise, high) = [(50, 900_000), (80, 1_800_000)][channel]
    reading = read_samples(text, channel: channel)
    expect reading.rate is some(rate) and rate.is_near(1e6, 1e-3)
    expect reading.samples
      == List.filled_by(rows_in_t, at => i32(if at % 100 < rise { 0 } else { high }))
  }
}

test "a comma or a semicolon in quotes belongs to its heading, whatever parts the columns" {
  clock = each("CLK, pin 3 (mV)", "CLK; pin 3 (mV)")
  rows = table_t(each("   ", "\t", ",", ";"))
  expect_t("Time (us)   \"{clock}\"   RESET (V)\n{rows}", [clock, "RESET (V)"])
}

test "so it does between single spaces" {
  text = "Time(us) \"CLK, pin 3 (mV)\" RESET(V)\n{table_t(" ")}"
  expect_t(text, ["CLK, pin 3 (mV)", "RESET(V)"])
}

test "so it does over two columns, where the comma would give a heading for each" {
  rows = List.filled_by(rows_in_t, at => row_of_t(at)[..2].join("   ")).join("\n")
  expect_t("Time (us)   \"CLK, pin 3 (mV)\"\n{rows}", ["CLK, pin 3 (mV)"])
}

test "commas may part the headings over columns that spaces part" {
  headings = each("# Time (us), CLK (mV), RESET (V)", "Time (us),CLK (mV),RESET (V)")
  expect_t("{headings}\n{table_t("   ")}", ["CLK (mV)", "RESET (V)"])
}

test "a CSV's heading may be in quotes, or have a lone one" {
  (written, name) = each((`"CLK, pin 3 (mV)"`, "CLK, pin 3 (mV)"), (`5" lead (mV)`, `5" lead (mV)`))
  expect_t("Time (us),{written},RESET (V)\n{table_t(",")}", [name, "RESET (V)"])
}

test "a comma in quotes makes neither a table a wrapped list, nor a wrapped list a table" {
  rows = "0,5,5\n0,5,0\n5,0,0"
  expect read_samples("\"CLK, pin 3\",RESET,DATA\n{rows}") fails ReadError.uneven_times(3)
  expect read_samples("\"Probe 1, pin 3, top (mV)\"\n{rows}").samples.size == 9
}
