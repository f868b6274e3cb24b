import ./reading { ReadError, Reading }
import ./sheets { channels_in, read_samples }
import ../sample { to_volts }

type Voltage = i32 where -1_000_000_000 <= it <= 1_000_000_000

test "voltages may be on lines of their own, in a row, or wrapped" {
  text = each(
    "0\n3.3\n-1e-3\n.5",
    "0\r\n3.3\r\n# probe moved\r\n-0.001\r\n+0.5\r\n",
    "[0, 3.3, -1E-3, 0.5]",
    "0 3.3 -0.001\n0.5",
  )
  expect read_samples(text)
    == Reading { samples: [0, 3_300_000, -1000, 500_000], is_wrapped: text.starts_with("0 3.3") }
}

test "a time column gives the rate, and headings are skipped" {
  text = each(
    "Model,DS1054\nTime (s),CH1,CH2\n-0.25,1.5,9\n0,2,9\n0.25,3,9\n",
    "Modell;DS1054\nZeit;CH1;CH2\n-0,25;1,5;9\n0;2;9\n0,25;3;9",
    "\ntime\tone\ttwo\n-0,25\t1,5\t9\n0\t2\t9\n0,25\t3\t9",
  )
  expect read_samples(text) == Reading {
    samples: [1_500_000, 2_000_000, 3_000_000],
    rate: 4.0,
    time_unit: :seconds,
    heading_lines: 2,
  }

  expect channels_in(text).size == 2
}

fn units_of(headings: Str, rows: Str) -> Text {
  reading = read_samples("{headings}\n{rows}")
  "{reading.time_unit?.symbol else "-"} {reading.voltage_unit.symbol}"
}

test units_of {
  "t (ms),v (mV)\nt,v", "0,1\n1,1"             => "s V"
  "t (ms),v (mV)\n,\n", "0,1\n1,1"             => "ms mV"
  "ms,mV", "0,1\n1,1"                          => "s V"
  "(ms) t,v (mV]", "0,1\n1,1"                  => "s V"
  ",( mV )", "0,1\n1,1"                        => "s mV"
  "t (ns)", "0,1\n1,1"                         => "ns V"
  "t (ps),v (uV),start,step (mV)", "0,1\n1,1"  => "ps µV"
  "t (ms),a (V),b (mV)", "0,,1\n1,,1"          => "ms mV"
  ",t (ms),v (mV)", ",0,1\n,1,1"               => "ms mV"
  "t (ms),a; b (mV)", "0,1\n1,1"               => "ms mV"
  "t, rel (ms);v (mV)", "0,5;1\n1,5;1"         => "ms mV"
  "t (ms),v (mV)", "0,5;1\n1,5;1"              => "ms mV"
  "t (ms),5\" lead (mV),b (V)", "0,1,2\n1,1,2" => "ms mV"
  "# t (ms) v (mV)", "0\t1\n1\t1"              => "ms mV"
  "Time CH1 (mV)", "0 1\n1 1"                  => "s mV"
  "Voltage, probe 1 (mV)", "0\n1"              => "- mV"
  "Voltage (mV)", "0,9,0\n0,9,0"               => "- mV"
}

fn names_under(headings: Str) -> Text { channels_in("{headings}\n0,1,2\n1,1,2\n2,1,2").join("|") }

test names_under {
  "Run,1,2\nt,V(in),V(out)"     => "V(in)|V(out)"
  "t,CLK (V),RESET# [mV]"       => "CLK (V)|RESET# [mV]"
  "t,\"CLK, pin 3\",RESET#"     => "CLK, pin 3|RESET#"
  ""                            => "Channel 1|Channel 2"
  "My third capture"            => "Channel 1|Channel 2"
  "a,b,c\nt,,RESET"             => "Channel 1|RESET"
  "t,A,B (uV)\n(us),(mV),\n"    => "A (mV)|B"
  "Model,DS1054\n(us),(mV),(V)" => "Channel 1 (mV)|Channel 2 (V)"
  "X,CH1,CH2\nsecond,Volt,Volt" => "CH1|CH2"
  "second,Volt,Volt"            => "Channel 1 Volt|Channel 2 Volt"
}

test "only a table has channels, and a column of words isn't one" {
  expect channels_in(each("", "a,b,c", "0\n1", "0,1,5", "0,1,5\n0,1,5")).is_empty()
  text = "t,a,state,b (mV)\n0,1,ok,2\n1,1,ok,3\n2,1,ok,4"
  expect channels_in(text) == ["a", "b (mV)"]
  expect read_samples(text, channel: 1).samples == [2000, 3000, 4000]
}

test "a row with a value missing is refused, whichever channel is read" {
  channel = each(0, 1)
  text = "t,a,b\n0,1,2\n{each("1,,2", "1,1,")}\n2,1,2"
  expect read_samples(text, channel: channel) fails ReadError.missing_value(3)
  expect read_samples("t,a,b\n0,1,\n1,1,2", channel: 1) fails ReadError.missing_value(2)
  expect read_samples("t,a,b,c\n0,1,,3\n1,1,2,3", channel: 1) fails ReadError.missing_value(2)
}

fn read_with_fifth_line(line: Str) -> Reading { read_samples("t,a,b\n0,1,1\n1,1,1\n2,1,1\n{line}") }

test "a row with several faults is refused for just one" {
  expect read_with_fifth_line("x,,1") fails ReadError.not_a_number(5, "x")
  expect read_with_fifth_line("9,x,") fails ReadError.missing_value(5)
  expect read_with_fifth_line("9,x,1,1") fails ReadError.shifted_row(5)
  expect read_with_fifth_line("9,x,1") fails ReadError.uneven_times(5)
  expect read_with_fifth_line("3,1,x").samples == List.filled(4, i32(1_000_000))
}

test "times may be rounded, but not missing, repeated or out of order" {
  expect read_samples("0,1\n0.3,1\n0.7,1\n1,1").rate == 3.0
  expect read_samples("0,1\n1,1\n2,1\n4,1") fails ReadError.uneven_times(4)
  expect read_samples("0,1\n2,1\n3,1\n4,1") fails ReadError.uneven_times(3)
  expect read_samples("0,1\n0,1") fails ReadError.uneven_times(2)
  expect read_samples("0,1,1\n1,1,1\n2,1,1\n3,1,1\n2,1,1") fails ReadError.uneven_times(5)
}

test "times whose step changes part way are refused" {
  times = List.filled_by(100, i => 10 * i) + List.filled_by(100, i => 1000 + 14 * i)
  expect read_samples(times.map(time => "{time},0").join("\n")) fails ReadError.uneven_times(_)
}

test "a table's columns aren't run together into one signal" {
  expect read_samples("CH1,CH2,CH3\n0,5,5\n0,5,0\n5,0,0") fails ReadError.uneven_times(3)
  expect read_samples("0,7\r1,8\r").samples == [7_000_000, 8_000_000]
}

test "nor are they if its headings have units, or are set apart from it" {
  headings = each("CH1 (V),CH2 (V),CH3 (V)", "CH1,CH2,CH3\n", "# CH1,CH2,CH3")
  expect read_samples("{headings}\n0,5,5\n0,5,0\n5,0,0") fails ReadError.uneven_times(_)
}

test "times aren't read as voltages because the first row is blank" {
  text = "x-axis,1,2\nsecond,Volt,Volt\n-2e-6,,\n-1e-6,0.1,5\n0,3.3,5\n1e-6,3.3,5"
  expect read_samples(text) fails ReadError.missing_value(3)
}

test "a blank cell doesn't bring in the next channel's voltage" {
  expect read_samples("t,a,b\n0,,9\n1,0,9\n2,0,9") fails ReadError.missing_value(2)
  expect read_samples("t,a,b\n0,1,\n1,,9\n2,1,") fails ReadError.missing_value(3)
  expect read_samples("t  a  b\n0     9\n1  0  9\n2  0  9") fails ReadError.shifted_row(3)
  expect read_samples("t  a  b\n0  0  9\n1     9\n2  0  9") fails ReadError.missing_value(3)
}

test "a column of values with units is a channel, and is refused" {
  text = "t,a,b\n0,20 mV,1\n1,3.3 V,1"
  expect channels_in(text) == ["a", "b"]
  expect read_samples(text) fails ReadError.not_a_number(2, "20 mV")
  expect read_samples("0 3 V\n1 20 mV") fails ReadError.not_a_number(2, "20 mV")
}

test "a comma that isn't in quotes doesn't cut a value short" {
  text = "t,a (mV)\n0,20\n1,3,300\n2,20\n".replace("\n", each("\n", ",\n"))
  expect read_samples(text) fails ReadError.shifted_row(3)
}

test "rows with a typographic minus aren't skipped as headings" {
  text = "t (us);a (mV)\n\u{2212}1;900\n0;0\n1;900"
  expect read_samples(text) fails ReadError.not_a_number(2, "\u{2212}1")
}

test "between tabs, a column with no heading doesn't take that of an empty one" {
  expect channels_in("t\t\tb\tc\n0\t1\t2\t\n1\t1\t2\t\n2\t1\t2\t") == ["Channel 1", "b"]
}

test "a row may be in brackets, or end in any separator" {
  text =
    each("[[0, 1],\n [1, 2]]", "[0 1;\n 1 2];", "0, 1;\n1, 2;", "0\t1\t\n1\t2", "0,1\n1,2,done")
  expect read_samples(text).samples == [1_000_000, 2_000_000]
}

test "a decimal comma doesn't split a sample in two, nor does a list's comma join two" {
  expect read_samples(
    each("0\n0,02\n3\n3,3", "0,5\t\n1\t3,3\n1,5\t0")
  ) fails ReadError.missing_value(1)
  expect read_samples(each("[0,3,0,\n0,3];", "0.0,\t3,\t0,\n0,\t3")).samples
    == [0, 3_000_000, 0, 0, 3_000_000]
}

test "a mistake is refused with its line, and never skipped" {
  expect read_samples("volts\n1\n2\n3µV\n4") fails ReadError.not_a_number(4, "3µV")
  expect read_samples("1\n2000") fails ReadError.out_of_range(2, "2000")
  expect read_samples("0,1,5\n1,1,5\n2,,5") fails ReadError.missing_value(3)
  expect read_samples(each("", "hello", "5")) fails ReadError.too_few
}

test "a blank line in a list is a missing value, but a comment or an empty column isn't" {
  expect read_samples("0\r\n3.3\r\n\r\n# probe moved\r\n0") fails ReadError.missing_value(3)
  expect read_samples("0,0,1,#N/A\n1,1,0") fails ReadError.missing_value(1)
  expect read_samples("0,1,1\n0,,\n0,1,1") fails ReadError.missing_value(2)
  text = each("1\n#\n### Moved\n#2\n2", "1,,\n2,,", ",1\n,2", "[\n1,\n2\n]", "1;\n2;", `"1" "2"`)
  expect read_samples(text).samples == [1_000_000, 2_000_000]
}

test "a quoted value in a list isn't cut at its comma" {
  text = each("20\n\"3,300\"\n20", "20\n\"3,300\",20,0", "\n20,\"3,300\",20")
  expect read_samples(text) fails ReadError.not_a_number(2, "3,300")
}

test "a spreadsheet's error in place of a time is refused" {
  expect read_samples("t,a (mV)\n#N/A,1\n1,1\n2,1") fails ReadError.not_a_number(2, "#N/A")
  expect read_samples("0,1\n#N/A,#N/A\n2,1") fails ReadError.not_a_number(2, "#N/A")
}

test "voltages read back as they were written" (
  first: Voltage,
  second: Voltage,
  rest: List<Voltage>,
) {
  samples = [i32(first), i32(second)] + rest.map(voltage => i32(voltage))
  text = samples.map(sample => "{to_volts(sample)}").join(each("\n", ", "))
  expect read_samples(text).samples == samples
}

test "no text makes it panic" (text: Text) {
  for channel in 0..max(1, channels_in(text).size) {
    _ = read_samples(text, channel: channel) catch error { expect not error.message().is_empty() }
  }
}
