// What Smooth does to the measurements and the levels, and what the choice outlasts.
import test_tabs { BrowserTab, css, open_blank_tab, role }
import ./fixtures {
  download, enter_limit, faulty_clock, levels, open_with, open_with_limits, paste_volts, path_of,
  plain_clock, pulse_train, shown_times, spiked_sine, statistics, text_of,
}

with test_tabs

fn chosen(tab: BrowserTab) -> Text { text_of(tab, ".smooth [aria-pressed=true]") }

test "a clean clock keeps its samples, edges and widths, and only rises more slowly" {
  set_time_limit(3m)
  tab = open_with(plain_clock())
  expect chosen(tab) == "Off"

  // Thirds and ninths of a volt are rounded, which costs a nanosecond.
  for (choice, rise_time, note) in [
    ("Off", "800.0 ns", ""),
    ("3 samples", "2.399 µs", " · smoothed over 3 samples"),
    ("5 samples", "4.000 µs", " · smoothed over 5 samples"),
    ("9 samples", "7.199 µs", " · smoothed over 9 samples"),
    ("5 samples", "4.000 µs", " · smoothed over 5 samples"),
  ] {
    tab.click(choice)
    expect text_of(tab, "#about-capture") == "Pasted samples · 10,050 samples at 1 MS/s{note}"
    expect text_of(tab, "#counts") == "200 edges and 100 whole pulses."
    expect tab.texts(role(:tab)) == ["Suspects 0", "Runts 0", "Pulses 100"]
    expect tab.texts(css("#findings tbody tr"))[0] == "Pulse 50.00 µs 49.50 µs"
    expect statistics(tab, 1) == List.filled(3, "50.00 µs")
    expect statistics(tab, 4) == List<Text>.filled(3, rise_time)
  }
}

// A hundred specks of noise, and one real runt.
fn furry_clock() -> List<F64> {
  var volts = plain_clock()
  for at in 30..10_000 by 100 { volts[at..at + 2].fill(0.25) }
  volts[3010..3020].fill(0.6)
  volts
}

fn download_list(tab: BrowserTab, list: Str) -> Text {
  tab.click(css(".count.{list}"))
  download(tab).text()
}

fn download_each_list(tab: BrowserTab) -> List<Text> {
  [download_list(tab, "suspects"), download_list(tab, "runts"), download_list(tab, "pulses")]
}

test "smoothing leaves the one real runt, and Off brings back the very same downloads" {
  set_time_limit(3m)
  tab = open_with(furry_clock())
  expect text_of(tab, ".count.runts") == "101"
  at_first = download_each_list(tab)
  expect at_first.map(file => file.lines().size) == [102, 102, 101]
  for (choice, row) in [
    ("3 samples", "Runt,0.003008,0.000013,0.6,,,,,"),
    ("5 samples", "Runt,0.003007,0.000015,0.6,,,,,"),
  ] {
    tab.click(choice)
    expect tab.texts(role(:tab)) == ["Suspects 1", "Runts 1", "Pulses 100"]
    expect download_list(tab, "suspects").lines()[1..] == [row]
  }

  tab.click("Off")
  expect download_each_list(tab) == at_first
}

test "the verdict follows the smoothed overshoot" {
  set_time_limit(2m)
  var volts = plain_clock()
  volts[2075..2077].fill(1.5)
  tab = open_with_limits(volts)
  enter_limit(tab, "Overshoot Max", "30")
  for (choice, verdict, greatest) in [
    ("Off", "Fail", "50.0%"),
    ("3 samples", "Fail", "33.3%"),
    ("5 samples", "Pass", "20.0%"),
  ] {
    tab.click(choice)
    expect text_of(tab, "#verdict") == verdict and statistics(tab, 6)[2] == greatest
    expect tab.value("Overshoot Max") == "30"
  }
}

test "a narrow pulse is smoothed into a runt" {
  set_time_limit(2m)
  var volts = plain_clock()
  volts[2053..2100].fill(0.0)
  tab = open_with(volts)
  expect text_of(tab, "#counts") == "200 edges and 100 whole pulses."
  expect tab.texts(css(".finding")) == ["Narrow pulse 3.000 µs"]
  tab.click("5 samples")
  expect text_of(tab, "#counts") == "198 edges and 99 whole pulses."
  expect tab.texts(css(".finding")) == ["Runt 60.0% of swing"]
}

test "the cursors read the smoothed voltages, though the capture is shorter than the mean" {
  tab = open_with([0.0, 1.0])
  tab.click("9 samples")
  tab.click("Snap to edges")
  tab.press_in("Cursor A", "left")
  tab.press_in("Cursor B", "right")
  expect tab.texts(css("#cursor-readings dd"))[..2] == ["0 s, 444.4 mV", "1 µs, 555.6 mV"]
}

fn what_smoothing_keeps(tab: BrowserTab) -> List<Text> {
  times = tab.texts(css("#cursor-readings dd")).map(reading => "{reading.cut(',').0}")
  times + [shown_times(tab), tab.value("High (V)"), text_of(tab, ".band .muted")]
}

test "smoothing keeps the view, the cursors, a typed level and the band, and outlasts the capture" {
  set_time_limit(2m)
  tab = open_with(plain_clock())
  enter_limit(tab, "High (V)", "1.02")
  tab.type("Top of the dead band", "70")
  tab.click("Next")
  tab.click("Fit cursors to the selection")
  (before, trace) = (what_smoothing_keeps(tab), path_of(tab, "#signal"))
  expect before[..2] == ["49.51 µs", "99.49 µs"] and before[5..] == ["1.02", "20% to 70%"]
  tab.click("5 samples")
  expect what_smoothing_keeps(tab) == before and path_of(tab, "#signal") != trace
  expect text_of(tab, "#about-capture").ends_with("smoothed over 5 samples")
  paste_volts(tab, furry_clock())
  expect chosen(tab) == "5" and text_of(tab, ".count.runts") == "1"
}

test "the choice outlasts Generate, but not a reload" {
  set_time_limit(2m)
  tab = open_with(faulty_clock())
  tab.click("9 samples")
  tab.click("Generate…")
  tab.type("Length", "100,000 samples")
  tab.click("Generate")
  expect text_of(tab, "#about-capture")
    == "Generated 3.3 V clock · 100,000 samples at 500 MS/s · smoothed over 9 samples"
  tab.reload()
  expect chosen(tab) == "Off"
  expect text_of(tab, "#about-capture") == "Generated 3.3 V clock · 100 samples at 500 MS/s"
}

test "it can be turned off when it has made the signal flat" {
  tab = open_with([0.0, 1.0, 0.0, 0.0, 1.0, 0.0])
  tab.click("3 samples")
  expect text_of(tab, "#counts") == "0 edges and 0 whole pulses." and tab.value("High (V)") == "1"
  tab.click("Off")
  expect text_of(tab, "#counts") == "4 edges and 2 whole pulses." and tab.value("High (V)") == "1"
}

test "narrow pulses keep their levels and widths, and still break a limit" {
  set_time_limit(2m)
  tab = open_with_limits(pulse_train(List.filled(100, 10), 90))
  tab.click("9 samples")
  expect levels(tab) == ("0", "1") and text_of(tab, ".count.pulses") == "100"
  expect statistics(tab, 1) == List.filled(3, "10.00 µs") and statistics(tab, 6)[2] == "0.0%"
  enter_limit(tab, "Width Min", "12 µs")
  expect text_of(tab, "#verdict") == "Fail" and text_of(tab, ".count.suspects") == "100"
}

test "a sine with a spike keeps its levels" {
  set_time_limit(2m)
  tab = open_with(spiked_sine())
  for choice in ["Off", "3 samples"] {
    tab.click(choice)
    expect levels(tab) == ("0", "0.5")
    expect tab.texts(css(".count.runts, .count.pulses")) == ["0", "99"]
  }
}

test "pulses that are flattened become runts" {
  tab = open_with(pulse_train(List.filled(10, 3), 30))
  tab.click("9 samples")
  expect levels(tab) == ("0", "1")
  expect tab.texts(role(:tab)) == ["Suspects 10", "Runts 10", "Pulses 0"]
}

// It's too noisy for Off, but the noise cancels over any nine samples.
fn drowned_clock(pulses: Int = 10) -> List<F64> {
  (clock, noise) = (
    pulse_train(List.filled(pulses, 50), 50),
    [0.6, -0.6, 0.3, -0.3, 0.0, 0.45, -0.45, 0.15, -0.15],
  )
  List.filled_by(clock.size, at => clock[at] + noise[at % 9])
}

test "under heavy noise, the levels come from the smoothed samples" {
  set_time_limit(2m)
  tab = open_with(drowned_clock(pulses: 100))
  expect tab.is_visible("Unclear, so using the extremes")
  tab.click("9 samples")
  expect levels(tab) == ("0", "1") and tab.is_visible("Found automatically")
  expect tab.texts(css(".count.runts, .count.pulses")) == ["0", "100"]
}

test "only a level that was typed stays, so the other leaves nothing smoothed behind" {
  set_time_limit(2m)
  (field, typed, smoothed, plain) = each(
    ("High (V)", "1.1", ("0", "1.1"), ("-0.6", "1.1")),
    ("Low (V)", "-0.1", ("-0.1", "1"), ("-0.1", "1.6")),
  )
  tab = open_with(drowned_clock())
  enter_limit(tab, field, typed)
  never_smoothed = download_list(tab, "pulses")
  tab.click("9 samples")
  expect levels(tab) == smoothed
  tab.click("Find again")
  expect levels(tab) == ("0", "1")
  enter_limit(tab, field, typed)
  tab.click("Off")
  expect levels(tab) == plain and download_list(tab, "pulses") == never_smoothed
}

test "two typed levels both stay" {
  tab = open_with(drowned_clock())
  enter_limit(tab, "Low (V)", "-0.1")
  tab.click("9 samples")
  enter_limit(tab, "High (V)", "1.1")
  for choice in ["Off", "3 samples"] {
    tab.click(choice)
    expect levels(tab) == ("-0.1", "1.1")
  }
}

test "a typed level keeps its partner if the one that's found would cross it" {
  tab = open_with(drowned_clock())
  enter_limit(tab, "High (V)", "-0.02")
  tab.click("9 samples")
  expect levels(tab) == ("-0.6", "-0.02")
}

test "the keyboard chooses, and the shortcuts still work from there" {
  set_time_limit(2m)
  tab = open_with(furry_clock())
  tab.focus("Low (V)")
  for key in ["shift+tab", "shift+tab", "enter"] { tab.press(key) }
  expect chosen(tab) == "5" and tab.is_focused("5 samples")
  tab.press("n")
  expect text_of(tab, "#stop") == "Runt at 3.007 ms 1 of 1 suspect"
  for key in ["shift+tab", "shift+tab", "space"] { tab.press(key) }
  expect chosen(tab) == "Off" and text_of(tab, ".count.runts") == "101"
}

test "a finger chooses on a small phone, straight from typing a level" {
  set_time_limit(2m)
  tab = open_blank_tab()
  tab.add_touch_screen()
  tab.resize(320, 667)
  tab.visit("/?samples=100")
  paste_volts(tab, furry_clock())
  tab.type("High (V)", "1.02")
  tab.tap("5 samples")
  expect chosen(tab) == "5" and text_of(tab, ".count.runts") == "1"
  expect tab.value("High (V)") == "1.02"
  expect not tab.overflows_horizontally(css("html"))
    and not tab.overflows_horizontally(css("#levels"))
}

test "the panel keeps its height when a level is refused while smoothing, in any window" {
  set_time_limit(2m)
  tab = open_with(faulty_clock())
  tab.resize(each(320, 900, 1280), 800)
  tab.click("9 samples")
  before = tab.bounding_box(css("#levels")).height
  enter_limit(tab, "Low (V)", "99")
  expect tab.count(role(:alert)) == 1 and tab.bounding_box(css("#levels")).height == before
}

test "nothing panics when it's used at random while smoothing" {
  set_time_limit(5m)
  tab = open_with(faulty_clock())
  tab.click("9 samples")
  tab.run_random_steps(60)
}
