import ./levels { BandSetting }
import ./transitions { find_transitions }
import ./waves { plain_band, plain_levels, wave }

type Reading = i32 where -20 <= it <= 120

fn pulses_in(
  samples: [Sample],
  polarity: Polarity = :high,
  band: BandSetting = plain_band,
) -> List<Pulse> {
  transitions = find_transitions(samples, plain_levels, plain_levels.dead_band(band))
  find_pulses(samples, transitions, plain_levels, polarity)
}

test "a pulse is measured between its samples" {
  // It passes 10% at 1.25, 50% at 2.25 and 90% at 3.25, and comes down by them at 6.1, 6.5 and 6.9.
  [pulse] = pulses_in([0, 0, 40, 80, 120, 100, 100, 0, 0]) else panic("there's one pulse")
  expect pulse.width() == 4250
  expect pulse.rise_time() == 2000 and pulse.fall_time() == 800
  expect pulse.peak == 120 and pulse.overshoot() == 2000
}

test "a low pulse falls first, and overshoots downward" {
  [pulse] =
    pulses_in([100, 100, 60, 20, -20, 0, 0, 100], polarity: :low) else panic("there's one pulse")
  expect pulse.width() == 4250
  expect pulse.rise_time() == 800 and pulse.fall_time() == 2000
  expect pulse.overshoot() == 2000
}

test "pulses that either end cuts off are left out" {
  samples = wave([(100, 9), (0, 2), (100, 3), (0, 4), (100, 7)])
  expect pulses_in(samples).map(pulse => pulse.width()) == [3000]
  expect pulses_in(samples, polarity: :low).map(pulse => pulse.width()) == [2000, 4000]
  expect pulses_in([50, 100, 100, 0, 100, 100, 50]).is_empty()
}

test "a pulse that stops short of 90% doesn't borrow a rise time from the next" {
  [weak, full] = pulses_in([0, 85, 0, 100, 0]) else panic("there are two pulses")
  expect weak.rise_time() is none and weak.fall_time() is none and weak.overshoot() == 0
  expect full.rise_time() == 800
}

test "a band that leaves out the half-way voltage is timed at its nearest limit" {
  band = BandSetting { bottom: 10, top: 30 }
  expect pulses_in([0, 40, 0], band: band).map(pulse => pulse.width()) == [500]
}

test "any signal can be measured with any band, and no time is negative" (
  readings: List<Reading>,
  band: BandSetting,
  polarity: Polarity,
) {
  for pulse in pulses_in(readings.map(reading => i32(reading)), polarity: polarity, band: band) {
    expect pulse.width() > 0
    if pulse.rise_time() is some(time) { expect time > 0 }
    if pulse.fall_time() is some(time) { expect time > 0 }
  }
}

// A slow model of a rise time, in samples. It gets a stretch of signal that has one rising edge,
// which comes out of the band at `cleared`.
fn rise_in(stretch: [F64], cleared: Size) -> F64? {
  left = try stretch[..cleared].find_last_where(voltage => voltage <= 10.0)
  arrived = left + try stretch[left..].find_where(voltage => voltage >= 90.0)
  late_start = (10.0 - stretch[left]) / (stretch[left + 1] - stretch[left])
  early_end = (stretch[arrived] - 90.0) / (stretch[arrived] - stretch[arrived - 1])
  F64(arrived - left) - late_start - early_end
}

// In steps of 5%, samples often land just on a limit.
type Fives = i32 where -2 <= it <= 22

test "rise and fall times agree with a slow model" (fives: List<Fives>, band: BandSetting) {
  samples = fives.map(it => i32(it) * 5)
  transitions = find_transitions(samples, plain_levels, plain_levels.dead_band(band))
  for i, transition in transitions {
    edge = transition.edge
    start = if i == 0 { 0 } else { transitions[i - 1].edge.to }
    end = transitions.get(i + 1)?.edge.to else samples.size
    upright =
      samples[start..end].map(it => F64(if edge.direction is :rising { it } else { 100 - it }))
    match rise_in(upright, edge.to - start) {
      some(time) =>
        expect transition.duration is some(ticks) and F64(ticks).is_near(1000.0 * time, 1.0)
      none => expect transition.duration is none
    }
  }
}

test "a period ends at the next leading edge, even that of a pulse that's cut off" {
  samples = wave([(100, 9), (0, 2), (100, 3), (0, 4), (100, 1), (0, 5), (100, 7)])
  expect pulses_in(samples).map(pulse => (pulse.period, pulse.duty()))
    == [(7000, 4285), (6000, 1666)]
  expect pulses_in(samples, polarity: :low).map(pulse => (pulse.period, pulse.duty()))
    == [(5000, 4000), (5000, 8000), (none, none)]
}
