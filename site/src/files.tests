// A file's units and channels, from the dialog to the measurements.
import test_tabs { BrowserTab, css, role }
import ./fixtures { levels, open_small, plain_clock, statistics, text_of }
import ./rules/reader/sheets { clock_and_reset, joined }

with test_tabs

// Five pulses of three samples.
fn clock(high: Str) -> List<Text> {
  List.filled_by(33, at => if at % 6 < 3 { "0" } else { "{high}" })
}

// The times are 0, 0.5, 1 and so on.
fn csv(headings: Str, channels: [List<Text>]) -> Text {
  rows = List.filled_by(33, at => "{F64(at) / 2.0},{channels.map(cells => cells[at]).join(",")}")
  "{headings}\n{rows.join("\n")}"
}

fn drop_file(tab: BrowserTab, bytes: [u8]) {
  tab.add_file("scope.csv", "text/csv", bytes)
  tab.drop_files(css(".drop-zone"), ["scope.csv"])
}

fn open_dialog() -> BrowserTab {
  tab = open_small()
  tab.click("Paste or open samples")
  tab
}

fn open_file(bytes: [u8]) -> BrowserTab {
  tab = open_dialog()
  drop_file(tab, bytes)
  tab
}

// Presses Measure, and gives the levels and each pulse's width.
fn measure(tab: BrowserTab) -> (Text, List<Text>) {
  tab.click("Measure")
  (low, high) = levels(tab)
  ("{low} V to {high} V", tab.texts(css(".finding small")))
}

fn five(width: Str) -> List<Text> { List.filled(5, "{width}") }

test "a table is measured in the units of its headings" {
  headings = each("Time (us),CH1 (mV)", "Time,Channel A\n(us),(mV)\n")
  tab = open_file(csv(headings, [clock("900")]))
  expect tab.value("Sample rate") == "2 MS/s"
  expect text_of(tab, "#units") == "Times are taken as microseconds, and voltages as millivolts."
  expect measure(tab) == ("0 V to 0.9 V", five("1.500 µs"))
}

test "the limit of 1000 V applies after converting, and the rate can still be corrected" {
  tab = open_file(csv("Time (us),CH1 (mV)", [clock("1000001")]))
  expect tab.texts(role(:alert)) == ["Line 5: 1000001 mV isn't within ±1000 V."]
  drop_file(tab, csv("Time (us),CH1 (mV)", [clock("3300")]))
  tab.type("Sample rate", "1k")
  expect measure(tab) == ("0 V to 3.3 V", five("3.000 ms"))
}

test "a single column has a unit too, which is volts unless it's a listed one" {
  (heading, unit, high) =
    each(("Voltage [mV]", "millivolts", "0.9"), ("Voltage (raw)", "volts", "900"))
  tab = open_file("{heading}\n{clock("900").join("\n")}")
  expect text_of(tab, "#units") == "Voltages are taken as {unit}."
  expect measure(tab) == ("0 V to {high} V", five("3.000 µs"))
}

test "an old instrument's µ is read, though it isn't in UTF-8" {
  text = csv("Time (µs),CH1 (µV)", [clock("900000")])
  tab = open_file(text.bytes.replace("µ", [0xb5]))
  expect measure(tab) == ("0 V to 0.9 V", five("1.500 µs"))
}

test "the dialog says when it has run columns together" {
  tab = open_file(clock("3.3").map(cell => "{cell},1,5").join("\n"))
  expect text_of(tab, "figcaption") == "Found 99 samples. Voltages are taken as volts."
  expect text_of(tab, "#wrapped").starts_with("The columns were read as one list")
  drop_file(tab, csv("", [clock("3.3"), clock("1")]))
  expect tab.count(css("#wrapped")) == 0
}

// One pulse of twelve samples.
fn reset() -> List<Text> {
  List.filled_by(33, at => if 10 <= at < 22 { "900" } else { "0" })
}

const two_headings = "Time (us),CLK (V),RESET (mV)"

fn two_channels() -> Text { csv(two_headings, [clock("3.3"), reset()]) }

// The scope's mark for a voltage that was off its screen is on line 5.
fn overloaded() -> Text { two_channels().replace("\n1.5,3.3,", "\n1.5,9.9e37,") }

fn chosen(tab: BrowserTab) -> Text {
  tab.texts(css("option"))[tab.value("Channel").to_int() else panic("it's a position")]
}

test "each channel can be measured, in its own unit" {
  set_time_limit(2m)
  tab = open_file(two_channels())
  expect tab.texts(css("option")) == ["CLK (V)", "RESET (mV)"]
  tab.type("Channel", "RESET (mV)")
  expect text_of(tab, "#units") == "Times are taken as microseconds, and voltages as millivolts."
  expect measure(tab) == ("0 V to 0.9 V", ["6.000 µs"])

  tab.paste(css("h1"), two_channels())
  expect chosen(tab) == "CLK (V)"
  expect text_of(tab, "#units") == "Times are taken as microseconds, and voltages as volts."
  expect measure(tab) == ("0 V to 3.3 V", five("1.500 µs"))
}

test "another channel can be chosen when one is out of range" {
  tab = open_file(overloaded())
  expect tab.texts(role(:alert)) == ["Line 5: 9.9e37 isn't within ±1000 V."]
  expect tab.is_disabled("Measure")
  tab.type("Channel", "RESET (mV)")
  expect measure(tab) == ("0 V to 0.9 V", ["6.000 µs"])
}

test "a corrected rate outlasts a change of channel, even to one that's refused" {
  tab = open_file(overloaded())
  tab.type("Channel", "RESET (mV)")
  tab.type("Sample rate", "1 MS/s")
  tab.type("Channel", "CLK (V)")
  tab.type("Channel", "RESET (mV)")
  expect tab.value("Sample rate") == "1 MS/s"
}

test "the choice outlasts Escape, but each new file starts at its first channel" {
  tab = open_file(two_channels())
  tab.type("Channel", "RESET (mV)")
  tab.press("escape")
  tab.click("Paste or open samples")
  expect chosen(tab) == "RESET (mV)"
  drop_file(tab, csv("", [clock("3.3"), reset()]))
  expect chosen(tab) == "Channel 1"
  tab.type("Channel", "Channel 2")
  drop_file(tab, csv("", [clock("3.3")]))
  expect tab.count(css("dialog select")) == 0 and not tab.is_disabled("Measure")
}

test "a typed table keeps its channel when a line is corrected, but not when it's replaced" {
  tab = open_dialog()
  tab.paste("Samples", two_channels())
  tab.type("Channel", "RESET (mV)")
  tab.press_in("Samples", "backspace")
  expect tab.texts(role(:alert)) == ["Line 34 has a value missing."]
  tab.press_in("Samples", "1")
  expect chosen(tab) == "RESET (mV)" and not tab.is_disabled("Measure")

  tab.press_in("Samples", "ctrl+a")
  tab.paste("Samples", csv(two_headings, [clock("5"), reset()]))
  expect chosen(tab) == "CLK (V)" and not tab.is_disabled("Measure")
  tab.type("Channel", "RESET (mV)")
  tab.type("Samples", "0, 5, 0")
  expect text_of(tab, "figcaption") == "Found 3 samples. Voltages are taken as volts."
}

fn logged_table() -> Text {
  rows = clock_and_reset(clock_high: "3.3")
    .map(cells => cells[..1] + ["2027-01-08 12:00:00"] + cells[1..])
  "Time (us),Logged,CH1 (V),CH2 (V)\n{joined(rows, ",")}"
}

test "a column of dates is no channel, and doesn't shift the others" {
  set_time_limit(2m)
  tab = open_file(logged_table())
  expect tab.texts(css("option")) == ["CH1 (V)", "CH2 (V)"]
  tab.type("Channel", "CH2 (V)")
  expect measure(tab).0 == "0 V to 1.8 V" and text_of(tab, ".count.pulses") == "100"
  expect statistics(tab, 1) == List.filled(3, "20.00 µs")
}

test "a heading with a comma of its own names its channel, and gives its unit" {
  set_time_limit(2m)
  (name, high, width) = each(("CLK, pin 3 (mV)", "0.9", "50.00"), ("RESET (V)", "1.8", "20.00"))
  headings = `Time (us)   "CLK, pin 3 (mV)"   RESET (V)`
  tab = open_file("{headings}\n{joined(clock_and_reset(), "   ")}")
  expect tab.texts(css("option")) == ["CLK, pin 3 (mV)", "RESET (V)"]
  tab.type("Channel", name)
  expect tab.value("Sample rate") == "1 MS/s"
  expect measure(tab).0 == "0 V to {high} V" and text_of(tab, ".count.pulses") == "100"
  expect statistics(tab, 1) == List.filled(3, "{width} µs")
}

test "the dialog names the one channel that's left when the other is text" {
  tab = open_file(csv(two_headings, [List.filled(33, "NaN"), reset()]))
  expect text_of(tab, "#only-channel") == "The only column of voltages is RESET (mV)."
  drop_file(tab, csv("Time (us),RESET (mV)", [reset()]))
  expect tab.count(css("#only-channel")) == 0
}

test "a cell has to be one number and nothing else, though it may be in quotes" {
  tab = open_dialog()
  for (cell, shown) in [(`"3,300"`, "3,300"), ("3.3 V", "3.3 V")] {
    tab.type("Samples", "Time (us),CH1 (mV)\n0,20\n1,{cell}\n2,20")
    expect tab.texts(role(:alert)) == ["Line 3: “{shown}” isn't a number."]
  }

  tab.type("Samples", "Time (us),CH1 (mV)\n0,20\n1,\"3300\"\n2,20")
  expect measure(tab) == ("0.02 V to 3.3 V", ["1.000 µs"])
}

test "a list with values missing is refused with the line, and makes up no narrow pulse" {
  set_time_limit(2m)
  var lines = plain_clock().map(volts => "{volts}")
  lines[2059..2069].fill(each(`""`, "", "#N/A"))
  tab = open_file("CH1 (V)\n{lines.join("\n")}")
  expect tab.texts(role(:alert)) == ["Line 2061 has a value missing."]
    and tab.is_disabled("Measure")
}

test "an empty cell in a row is refused, but a last separator and outer blank lines are harmless" {
  tab = open_dialog()
  tab.type("Samples", "0,0,1,,1,0")
  expect tab.texts(role(:alert)) == ["Line 1 has a value missing."]
  tab.type("Samples", "\n\n0, 0, 1, 1, 0,\n\n")
  expect text_of(tab, "figcaption").starts_with("Found 5 samples.")
}

test "a column that counts samples is taken for seconds, and the rate can be corrected" {
  set_time_limit(2m)
  volts = plain_clock()
  rows = List.filled_by(volts.size, at => "{at},{volts[at]},")
  tab = open_file("X,CH1,Start,Increment,\nSequence,Volt,-3e-6,2e-9\n{rows.join("\n")}")
  expect tab.value("Sample rate") == "1 S/s"
  tab.type("Sample rate", "500 MS/s")
  tab.click("Measure")
  expect text_of(tab, ".count.pulses") == "100" and statistics(tab, 1) == List.filled(3, "100.0 ns")
}
