// Writes one signal in many ways. Its measurements follow from its samples and its rate, so those
// have to come back exactly the same.
import random
import ./sheets { read_samples }
import ./styles { Style, rows_of }

// Each unit has its power of ten. Those that aren't listed count as seconds or volts.
const time_units: List<(Text, Int)> = [
  ("s", 0), ("ms", -3), ("us", -6), ("µs", -6), ("\u{3bc}s", -6), ("ns", -9), ("ps", -12),
  ("MS", 0), ("min", 0), ("mV", 0),
]

const voltage_units: List<(Text, Int)> = [
  ("V", 0), ("mV", -3), ("uV", -6), ("µV", -6), ("\u{3bc}V", -6),
  ("mv", 0), ("MV", 0), ("kV", 0), ("raw", 0), ("ms", 0),
]

const names: List<Text> = ["", "CH1", "Channel A", "V(out)", "Probe (10x) tip", "mV", "ms"]

// Writes `digits` times ten to the `power` exactly, with or without an exponent.
fn decimal(digits: Int, power: Int, edit rng: random.Rng) -> Text {
  if rng.chance(0.3) { return "{digits}{["e", "E"][rng.below(2)]}{power}" }
  scale = (10).pow(-power)
  "{if digits < 0 { "-" } else { "" }}{digits.abs() / scale}.{(digits.abs() % scale).zero_pad(-power)}"
}

fn heading(unit: Str, style: Style, edit rng: random.Rng) -> Text {
  bracketed = if rng.chance(0.5) { "({unit})" } else { "[{unit}]" }
  if rng.chance(0.2) { return "\"Pin 3{style.separator}top {bracketed}\"" }
  name = names[rng.below(names.size)]
  whole = "{name}{" ".repeat(rng.below(2))}{bracketed}"

  // Between single spaces, nothing else could tell a name's own brackets from a heading's end.
  if style is :space and name.has('(') { "\"{whole}\"" } else { whole }
}

// A heading in one of the units, and then the values, which count in tens to the `power`.
fn column(
  values: [Int],
  power: Int,
  units: [(Text, Int)],
  style: Style,
  edit rng: random.Rng,
) -> List<Text> {
  (unit, unit_power) = units[rng.below(units.size)]
  cells = values.map(value => style.number(decimal(value, power - unit_power, edit rng)))
  [heading(unit, style, edit rng)] + cells
}

fn untidy_file(columns: [List<Text>], style: Style, edit rng: random.Rng) -> Text {
  [notes, mark, trailer, space] = [
    "Delay (ms),Offset (uV)\n",
    "# ",
    "{style.separator}\r",
    " \n",
  ].map(it => if rng.chance(0.3) { it } else { "" }) else panic("there are four")
  style.file_of(rows_of(columns), "{trailer}\n", above: "{notes}{mark}", below: space)
}

// Half of them are half way between two microvolts, where a product's rounding would show.
fn some_nanovolts(edit rng: random.Rng) -> List<Int> {
  List.filled_by(40, _ => 500 * rng.between(-9_000_000, 9_000_000))
    + [-1_000_000_000_000, 1_000_000_000_000]
}

test "a table reads the same in any column and any listed units" (style: Style, seed: u32) {
  var rng = random.new(seed)
  nanovolts = some_nanovolts(edit rng)
  step = rng.between(1, 5_000_000)
  picoseconds = List.filled_by(nanovolts.size, at => (at - 9) * step)
  plain = read_samples(
    List.filled_by(nanovolts.size, at => "{picoseconds[at]}e-12,{nanovolts[at]}e-9").join("\n")
  )

  times = column(picoseconds, -12, time_units, style, edit rng)
  var channels = List.filled_by(
    rng.below(4),
    _ => column(some_nanovolts(edit rng), -9, voltage_units, style, edit rng),
  )
  channel = rng.below(channels.size + 1)
  channels.insert(channel, column(nanovolts, -9, voltage_units, style, edit rng))
  text = untidy_file([times] + channels, style, edit rng)
  expect read_samples(text, channel: channel) succeeds
  reading = read_samples(text, channel: channel)
  expect (reading.samples, reading.rate) == (plain.samples, plain.rate)
}

test "a single column reads the same in any of the listed units" (seed: u32) {
  var rng = random.new(seed)
  nanovolts = some_nanovolts(edit rng)
  text = untidy_file([column(nanovolts, -9, voltage_units, :comma, edit rng)], :comma, edit rng)
  expect read_samples(text) succeeds
  expect read_samples(text).samples
    == read_samples(nanovolts.map(it => "{it}e-9").join("\n")).samples
}
