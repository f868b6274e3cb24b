// Writes tables as instruments and spreadsheets do, and reads them back.
import random
import ./reading { Reading }
import ./sheets { channels_in, read_samples }
import ./styles { Style }
import ../sample { Sample, to_volts }

// An empty cell keeps its place in these.
type BlankStyle = Style where it is not :two_tabs | :space | :aligned

type Damage = nothing | blank_start | blank_cells | coarse_times | no_times

fn scope_file(rows: [List<Text>], style: Style, has_headings: Bool, edit rng: random.Rng) -> Text {
  ending = if rng.chance(0.3) { "{style.separator}\r\n" } else { "\n" }
  body = rows.map(row => row.map(cell => style.number(cell)))
  if not has_headings { return style.file_of(body, ending) }

  [mark, unit, space] = ["# ", " (V)", "\n"].map(it => if rng.chance(0.5) { it } else { "" })
    else panic("there are three")
  headings = List.filled_by(rows[0].size, i => "CH{i}{unit}")
  style.file_of([headings] + body, ending, above: "Scope 1\n{mark}", below: space)
}

test "a table gives just the chosen channel, or is refused if it's damaged" (
  style: BlankStyle,
  damage: Damage,
  seed: u32,
) {
  var rng = random.new(seed)
  (count, channels) =
    (rng.between(100, 300), rng.between(if damage is :no_times { 2 } else { 1 }, 4))
  voltages =
    List.filled_by(count, _ => List.filled_by(channels, _ => i32(rng.between(-4, 12) * 250_000)))
  var rows = voltages.map(row => row.map(voltage => "{to_volts(voltage)}"))
  blank_rows = rng.between(1, 30)
  for at, edit row in rows {
    if damage is :blank_start and at < blank_rows { row.fill("") }
    if damage is :blank_cells and (at == 0 or (channels > 1 and seed % 2 == 0)) {
      row[at % channels] = ""
    }

    time = if damage is :coarse_times { at - at % 3 } else { at }
    if damage is not :no_times { row.insert(0, "{F64(time - 50) / 1000.0}") }
  }

  // Without times or headings, a table looks just like a list that's wrapped.
  text = scope_file(rows, style, damage is :no_times or rng.chance(0.7), edit rng)
  offered = channels_in(text).size
  expect offered == channels or damage is not :nothing
  for channel in 0..max(1, offered) {
    reading = read_samples(text, channel: channel) catch _ {
      expect damage is not :nothing
      continue
    }

    expect reading.samples == voltages.map(row => row[channel])
    expect reading.rate is some(rate) and rate.is_near(1000.0, 1e-6)
  }
}

// For a stretch of the capture, each step is this percentage of the usual one.
type Pace = Int where 50 <= it <= 150

test "if times are accepted, every width is right to a sample and 1%" (pace: Pace, seed: u32) {
  var rng = random.new(seed)
  (start, length) = (rng.below(150), rng.below(150))
  var times: List<Int> = [0]
  for at in 0..200 {
    times.push(times[at] + if start <= at < start + length { pace } else { 100 })
  }

  reading = read_samples(times.map(time => "{time},0").join("\n")) catch _ {
    expect (pace - 100).abs() * length >= 45
    return
  }

  rate = reading.rate else panic("it has times")
  for to in 0..times.size {
    for from in 0..to {
      expect (F64(times[to] - times[from]) * rate).is_near(
        F64(to - from),
        1.001 + 0.01 * F64(to - from),
      )
    }
  }
}

type Tenths = Int where 30 <= it <= 300

test "even times are accepted, though they're rounded to a third of a step" (
  step: Tenths,
  start: u16,
) {
  text = List.filled_by(500, at => "{(Int(start) + at * step) / 10},0").join("\n")
  expect read_samples(text).rate is some(rate) and (rate * F64(step)).is_near(10.0, 0.01)
}

test "a noisy list that's wrapped isn't taken for a table" {
  var rng = random.new(1)
  for _ in 0..3000 {
    (width, count) = (rng.between(3, 10), rng.between(20, 30))
    samples = List.filled_by(width * count, _ => i32(rng.below(3_300_000)))
    text = samples.chunks(width).map(row => row.map(it => "{to_volts(it)}").join(", ")).join("\n")
    expect read_samples(text) succeeds
    expect read_samples(text) == Reading { samples, is_wrapped: true }
  }
}
