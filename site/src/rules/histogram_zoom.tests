import random
import ./analysis { analyze }
import ./findings { judge_automatically }
import ./waves { plain_band, plain_levels, wave }

fn pulses_of(capture: Capture) -> List<Finding> {
  judge_automatically(analyze(capture.samples, plain_levels, plain_band, :high)).pulses
}

// Every measure ranges over a few powers of ten, and a weak pulse has no rise or fall time.
fn varied_capture(edit rng: random.Rng) -> Capture {
  var steps: List<(Int, Int)> = [(0, 2)]
  for _ in 0..rng.below(60) {
    [rise, width, fall, peak] =
      [6, 11, 6, 11].map(bits => rng.below((2).pow(rng.below(bits)))) else panic("there are four")
    steps += [
      (rng.between(30, 70), rise),
      (if rng.chance(0.1) { 85 } else { 100 + peak }, 1 + width),
    ]
    steps += [(rng.between(30, 70), fall), (0, 2)]
  }

  Capture { name: "", samples: wave(steps), rate: [1e6, 44_100.0, 3e9][rng.below(3)] }
}

// `members` is a plain list of the pulses that the zoom should have.
fn try_every_zoom(zoom: Zoom, members: [Finding], pulses: [Finding], capture: Capture) {
  bars = zoom.bars(pulses, capture)
  expect bars == histogram(members, zoom.measure(), capture)
  expect bars.sum(bar => bar.count) + zoom.outside_count(pulses)
    == pulses.count(pulse => value_of(pulse, zoom.measure()) is not none)

  for bar in bars {
    (part, own) = (zoom.part_of(bar), pulses_in(bar.bin, members))
    expect pulses_in(part, pulses) == own
    are_parted = histogram(own, zoom.measure(), capture).count(inner => inner.count > 0) > 1
    expect can_zoom_in(part, pulses, capture) == are_parted
    if are_parted { try_every_zoom(:inside(part), own, pulses, capture) }
  }
}

test "every zoom is drawn as if its bar's pulses were all there were" (
  measure: Measure,
  seed: u32,
) {
  var rng = random.new(seed)
  capture = varied_capture(edit rng)
  pulses = pulses_of(capture)
  try_every_zoom(:whole(measure), pulses, pulses, capture)
}

test "a bar that sticks out of the zoom doesn't take in the pulses out there" {
  samples = wave([(0, 1), (100, 1), (0, 1), (100, 124), (0, 1), (100, 123), (0, 1)])
  capture = Capture { name: "", samples, rate: 1e6 }
  pulses = pulses_of(capture)
  zoom = Zoom.inside(Bin { measure: :width, low: 0, high: 124_000 })
  last = zoom.bars(pulses, capture).last() else panic("it has bars")
  expect (last.bin.high, last.count) == (125_000, 1)
  expect pulses_in(zoom.part_of(last), pulses) == [pulses[2]]
}
