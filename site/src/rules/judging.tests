import random
import ./analysis { analyze }
import ./capture { read_rate }
import ./levels { Levels }
import ./limits { Limits, Quantity, Side, read_amount }
import ./pulses { Polarity }
import ./stops { finding_at, next_stop, spot_of }
import ./waves { glitchy_clock, plain_band, plain_levels, wave }
import ./wording { title_of }

// A limit in whole hundredths of a percent, or whole picoseconds.
data Plain { quantity: Quantity, side: Side, units: Int }

fn typed(plain: [Plain]) -> List<Limit> {
  plain.map(it => {
    text = if it.quantity.is_time { "{it.units} ps" } else { "{it.units}e-2 %" }
    amount = read_amount(text, it.quantity) else panic("it isn't empty")
    Limit { quantity: it.quantity, side: it.side, amount }
  })
}

// A slow model, from README.md's words and with no floats. A value is a fraction, in a Plain's
// units.
type Fraction { above: Int, below: Int }
type Judged { start: Int, values: Map<Quantity, Fraction>, is_always_suspect: Bool }

fn model_of(analysis: Analysis, polarity: Polarity, rate: Int, has_runt_max: Bool) -> List<Judged> {
  var all = List<Judged>()
  edges = analysis.transitions
  for stretch in analysis.pulses + analysis.gaps {
    at = edges.find(stretch.leading) else panic("it starts at an edge")
    (start, is_high) = (edges[at].time, edges[at].edge.direction is :rising)
    width = edges[at + 1].time - start
    var ticks = Map<Quantity, Int>(), values = Map<Quantity, Fraction>()
    if is_high == (polarity is :high) {
      ticks[:width] = width
      if edges.get(at + 2) is some(next) {
        ticks[:period] = next.time - start
        values[:duty] = Fraction { above: 10_000 * width, below: next.time - start }
      }

      for edge in edges[at..at + 2] {
        if edge.duration is some(time) {
          ticks[if edge.edge.direction is :rising { Quantity.rise } else { Quantity.fall }] = time
        }
      }
    } else {
      ticks[:gap_width] = width
    }

    for quantity, time in ticks {
      values[quantity] = Fraction { above: time * 1_000_000_000, below: rate }
    }

    reach = if is_high { Int(stretch.peak) } else { 100 - Int(stretch.peak) }
    values[if is_high { Quantity.overshoot } else { Quantity.undershoot }] = Fraction {
      above: 100 * max(0, reach - 100),
      below: 1,
    }

    all.push(Judged { start, values, is_always_suspect: reach < 90 })
  }

  for runt in analysis.runts + analysis.dips {
    size = if runt.direction is :rising { Int(runt.peak) } else { 100 - Int(runt.peak) }
    var values = Map<Quantity, Fraction>()
    values[:runt_size] = Fraction { above: 100 * size, below: 1 }
    all.push(Judged { start: runt.from * 1000, values, is_always_suspect: not has_runt_max })
  }

  all.sorted_by(it => it.start)
}

fn Judged.breaks(self, limit: Plain) -> Bool {
  value = @values.get(limit.quantity) else return false
  if limit.side is :min {
    value.above < limit.units * value.below
  } else {
    value.above > limit.units * value.below
  }
}

// Each is at one of the capture's own values, or a unit from it, so that there are many ties.
fn some_limits(model: [Judged], edit rng: random.Rng) -> List<Plain> {
  var limits = List<Plain>()
  for quantity in Quantity.all {
    values = model.filter_map(it => it.values.get(quantity))
    for side in Side.all {
      if values.is_empty() or rng.chance(0.75) or (side is :min and not quantity.has_min) {
        continue
      }

      value = values[rng.below(values.size)]
      limits.push(Plain {
        quantity,
        side,
        units: max(0, value.above / value.below + rng.below(3) - 1),
      })
    }
  }

  limits
}

const rates: List<(Text, Int)> = [
  ("1M", 1_000_000), ("500 MS/s", 500_000_000), ("1.1M", 1_100_000), ("48k", 48_000),
]

test "suspects and tallies agree with a slow model" (polarity: Polarity, seed: u32) {
  set_time_limit(2m)
  var rng = random.new(seed)
  analysis = analyze(glitchy_clock(edit rng), plain_levels, plain_band, polarity)
  (rate_text, rate) = rates[rng.below(rates.size)]
  gauge = Gauge { levels: plain_levels, rate: read_rate(rate_text) else panic("it's a rate") }
  plain = some_limits(model_of(analysis, polarity, rate, false), edit rng)
  model = model_of(analysis, polarity, rate, plain.any(it => it.quantity is :runt_size))
  limits = typed(plain)

  findings = judge_by_limits(analysis, limits, gauge)
  wanted = model.filter(it => it.is_always_suspect or plain.any(limit => it.breaks(limit)))
  expect findings.suspects.map(it => it.start()) == wanted.map(it => it.start)
  for i, suspect in findings.suspects {
    expect broken_by(suspect.shape, limits, gauge)
      == typed(plain.filter(it => wanted[i].breaks(it)))
  }

  for i, limit in plain {
    expect tally_of(limits[i], analysis, gauge) == Tally {
      broke: model.count(it => it.breaks(limit)),
      judged: model.count(it => it.values.has(limit.quantity)),
    }
  }

  // Next gets to every suspect, and to every runt, whether it's a suspect or not.
  for stops in [findings.suspects, findings.runts] {
    var current: Finding? = none
    for stop in stops {
      expect next_stop(stops, current) == stop
      current = finding_at(findings, spot_of(stop))
      expect current == stop
    }
  }
}

test "a percentage is judged before it's rounded to a hundredth" {
  levels = Levels { low: 0, high: 1_000_000 }
  (quantity, most, steps) = each(
    (Quantity.overshoot, 5000, [(0, 1), (1_500_001, 1), (0, 1)]),
    (Quantity.undershoot, 5000, [(1_000_000, 1), (-500_001, 1), (1_000_000, 1)]),
    (Quantity.runt_size, 2500, [(0, 1), (250_001, 1), (0, 1)]),
    (Quantity.runt_size, 2500, [(1_000_000, 1), (749_999, 1), (1_000_000, 1)]),
  )
  analysis = analyze(wave(steps), levels, plain_band, :high)
  for (units, count) in [(most, 1), (most + 1, 0)] {
    limits = typed([Plain { quantity, side: :max, units }])
    expect judge_by_limits(analysis, limits, Gauge { levels, rate: 1e6 }).suspects.size == count
  }
}

test "a weak pulse is named for a limit that it breaks, if there is one" {
  analysis =
    analyze(wave([(0, 5), (85, 5), (15, 5), (100, 9), (0, 5)]), plain_levels, plain_band, :high)
  gauge = Gauge { levels: plain_levels, rate: 1e6 }
  expect judge_by_limits(analysis, [], gauge).suspects.map(it => "{title_of(it)}")
    == ["Weak pulse", "Shallow gap"]
  limits = typed([Plain { quantity: :width, side: :min, units: 6_000_000 }])
  expect judge_by_limits(analysis, limits, gauge).suspects.map(it => "{title_of(it)}")
    == ["Narrow pulse", "Shallow gap"]
}

test "with no whole pulse there's nothing to judge, unless there's a suspect" {
  gauge = Gauge { levels: plain_levels, rate: 1e6 }
  expect verdict_on(judge_by_limits(analyze([0, 100], plain_levels, plain_band, :high), [], gauge))
    == :nothing
  expect verdict_on(
    judge_by_limits(analyze([0, 50, 0], plain_levels, plain_band, :high), [], gauge)
  ) == :failed
  expect verdict_on(
    judge_by_limits(analyze([0, 100, 0], plain_levels, plain_band, :high), [], gauge)
  ) == :passed
}
