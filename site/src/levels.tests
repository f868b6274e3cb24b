// The levels that are found on faulty boards, and the verdicts that follow from them.
import test_tabs { BrowserTab, css, open_tab, role }
import ./fixtures {
  cycles, enter_limit, levels, open_with, open_with_limits, plain_clock, pulse_train, spiked_sine,
  statistics, text_of,
}

with test_tabs

// A hundred pulses of this width, one in every 100 samples. The first `runts` stop at `height`.
fn with_runts(runts: Int, width: Int = 50, height: F64 = 0.7) -> List<F64> {
  pulse_train(List.filled(runts, width), 100 - width, high: height, last_gap: 0)
    + pulse_train(List.filled(100 - runts, width), 100 - width)
}

test "a board with many runts keeps its high level, and fails" {
  set_time_limit(2m)
  (runts, width) = each((26, 50), (30, 10))
  tab = open_with_limits(with_runts(runts, width: width))
  expect levels(tab) == ("0", "1") and text_of(tab, "#verdict") == "Fail"
  expect tab.texts(role(:tab)) == ["Suspects {runts}", "Runts {runts}", "Pulses {100 - runts}"]
}

test "upside down, it has the same levels, and as many dips" {
  set_time_limit(2m)
  tab = open_with_limits(with_runts(26).map(volts => 1.0 - volts))
  expect levels(tab) == ("0", "1") and text_of(tab, "#verdict") == "Fail"
  expect text_of(tab, "#stop") == "Dip at 49.00 µs 1 of 26 suspects"
}

// Whether the Levels panel and the verdict say that the signal rests elsewhere too.
fn warnings(tab: BrowserTab) -> List<Bool> {
  ["#levels", "#limits [role=status]"].map(part => tab.has_text(css(part), "rests elsewhere too"))
}

fn relay_drive() -> List<F64> {
  cycles([(0.0, 50), (40.0, 6), (12.0, 44)], times: 100) + cycles([(0.0, 50)])
}

test "a relay's kick is overshoot, and there are warnings until a level is typed" {
  set_time_limit(3m)
  tab = open_with_limits(relay_drive())
  enter_limit(tab, "Overshoot Max", "100")
  expect levels(tab) == ("0", "12") and text_of(tab, "#verdict") == "Fail"
  expect statistics(tab, 1) == List.filled(3, "50.35 µs")
  expect statistics(tab, 6) == List.filled(3, "233.3%")
  expect warnings(tab) == [true, true] and not tab.is_visible("Found automatically")
  enter_limit(tab, each("Low (V)", "High (V)"), "11")
  expect warnings(tab) == [false, false]
  tab.click("Find again")
  expect warnings(tab) == [true, true]
}

test "typing the level that was found ends the warnings too, but passing through its field doesn't" {
  set_time_limit(3m)
  key = each("enter", "tab")
  tab = open_with_limits(relay_drive())
  tab.press_in("High (V)", key)
  for refused in ["twelve", "-1"] {
    tab.type("High (V)", refused)
    tab.press(key)
  }

  expect warnings(tab) == [true, true]
  tab.press_in("High (V)", "ctrl+a")
  for pressed in ["1", "2", key] { tab.press(pressed) }
  expect warnings(tab) == [false, false] and levels(tab) == ("0", "12")
}

test "a long dropout isn't the low level" {
  set_time_limit(2m)
  clock = cycles([(1.0, 50), (1.4, 50)], times: 400)
  tab = open_with(cycles([(0.0, 10_000)]) + clock + cycles([(1.0, 50)]))
  expect levels(tab) == ("1", "1.4") and text_of(tab, ".count.pulses") == "400"

  // Under Automatic there's no verdict to doubt.
  expect warnings(tab) == [true, false]
}

test "a board that's mostly runts passes, but with both warnings" {
  set_time_limit(2m)
  tab = open_with_limits(with_runts(74))
  expect levels(tab) == ("0", "0.7") and text_of(tab, "#verdict") == "Pass"
  expect warnings(tab) == [true, true]
}

test "a clock, a sine and the opening capture get no warning" {
  set_time_limit(3m)
  tab = match each("clock", "sine", "opening") {
    "clock" => open_with(plain_clock())
    "sine" => open_with(spiked_sine())
    else => open_tab("/")
  }

  tab.click("My limits")
  expect warnings(tab) == [false, false]
}

test "two surges become High from 25 swings, or from ten on a small signal" {
  set_time_limit(2m)
  (swing, surge, high, pulses) = each(
    (1.0, 24.9, "1", "102"),
    (1.0, 25.0, "25", "2"),
    (0.5, 4.9, "0.5", "102"),
    (0.5, 5.0, "5", "2"),
  )
  var volts = plain_clock().map(it => swing * it)
  for at in [2020, 4020] { volts[at..at + 5].fill(surge) }
  tab = open_with(volts)
  expect levels(tab) == ("0", high) and text_of(tab, ".count.pulses") == pulses
}

test "runts that outlast rare pulses become High with no warning, until High is typed" {
  set_time_limit(2m)
  tab = open_with_limits(with_runts(55, width: 10, height: 0.3))
  expect levels(tab) == ("0", "0.3") and text_of(tab, "#verdict") == "Pass"
  expect warnings(tab) == [false, false]
  enter_limit(tab, "High (V)", "1")
  expect tab.texts(role(:tab)) == ["Suspects 55", "Runts 55", "Pulses 45"]
  expect text_of(tab, "#verdict") == "Fail"
}

test "a smoothed relay's drive keeps its levels and warnings, and its kick fails either polarity" {
  set_time_limit(3m)
  tab = open_with_limits(relay_drive())
  tab.click("9 samples")
  enter_limit(tab, "Overshoot Max", "100")
  expect levels(tab) == ("0", "12") and warnings(tab) == [true, true]
  expect statistics(tab, 1) == List.filled(3, "53.15 µs")
  expect statistics(tab, 6) == List.filled(3, "155.6%")
  expect text_of(tab, ".count.suspects") == "100"
  tab.click("Low pulses")
  expect statistics(tab, 1) == List.filled(3, "46.85 µs")
  expect tab.texts(role(:tab)) == ["Suspects 100", "Runts 0", "Pulses 99"]
}
