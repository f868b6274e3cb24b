import test_tabs { BrowserTab, css, role }
import ./fixtures { download, levels, open_with, paste_volts, plain_clock, statistics, text_of }

with test_tabs

// Between two high stretches that the ends cut off, there are three whole pulses. The first is
// square, the second overshoots, and the third rises slowly.
const volts = [
  10.0, 10.0, 10.0, 10.0, 10.0, 10.0, 10.0, 10.0, 10.0,
  0.0, 0.0, 10.0, 10.0,
  0.0, 0.0, 0.0, 12.5, 10.0, 10.0,
  0.0, 0.0, 0.0, 0.0, 5.0, 10.0, 10.0, 10.0, 10.0,
  0.0, 0.0, 10.0,
]

test "the statistics cover the whole pulses, and leave out those that are cut off" {
  tab = open_with(volts)
  expect tab.texts(css("#statistics tbody tr")) == [
    "Width – 2.000 µs 3.100 µs 4.500 µs 1.023 µs",
    "Period – 4.900 µs 6.500 µs 7.600 µs 1.109 µs",
    "Duty cycle – 40.8% 40.8% 69.2% 13.4%",
    "Rise time – 640.0 ns 800.0 ns 1.600 µs 420.0 ns",
    "Fall time – 800.0 ns 800.0 ns 800.0 ns 0 s",
    "Overshoot – 0.0% 0.0% 25.0% 11.8%",
  ]
  expect text_of(tab, "#counts")
    == "8 edges and 3 whole pulses. Left out: 2 cut off by the capture."
}

test "the list, its download and the histogram leave out the pulses that are cut off" {
  tab = open_with(volts)
  expect tab.texts(role(:tab)) == ["Suspects 0", "Runts 0", "Pulses 3"]
  expect tab.texts(css("#findings tbody tr"))
    == ["Pulse 2.000 µs 10.50 µs", "Pulse 3.100 µs 15.40 µs", "Pulse 4.500 µs 23.00 µs"]
  expect tab.count(css("button.slot")) == 3
  expect tab.count(css("button.slot[aria-label$=': 1 pulse']")) == 3
  expect download(tab).text().lines()[1..] == [
    "Pulse,0.0000105,0.000002,10,8e-7,8e-7,0,0.0000049,40.816326530612244",
    "Pulse,0.0000154,0.0000031,12.5,6.4e-7,8e-7,25,0.0000076,40.78947368421053",
    "Pulse,0.000023,0.0000045,10,0.0000016,8e-7,0,0.0000065,69.23076923076923",
  ]
}

test "low pulses can be measured instead" {
  tab = open_with(volts)
  tab.click("Low pulses")
  expect tab.texts(css("#statistics tbody tr"))[0] == "Width – 2.000 µs 2.450 µs 4.500 µs 1.021 µs"
  expect text_of(tab, "#counts") == "8 edges and 4 whole pulses."
}

test "a flat capture has nothing to measure" {
  tab = open_with([2.0, 2.0, 2.0])
  expect tab.texts(css("#statistics tbody tr"))[0] == "Width – – – – –"
  expect text_of(tab, "#counts") == "0 edges and 0 whole pulses."
  expect tab.is_visible("The signal is flat to within 0.1 mV, so it has no levels to find.")
}

test "noise on an edge adds edges only once the dead band is narrower than it" {
  tab = open_with([0.0, 0.0, 0.0, 0.0, 10.0, 6.0, 10.0, 6.0, 16.0, 16.0, 16.0, 16.0, 0.0])
  expect levels(tab) == ("0", "16")
  expect text_of(tab, "#counts") == "2 edges and 1 whole pulse."
  tab.type("Bottom of the dead band", "40")
  expect text_of(tab, "#counts") == "2 edges and 1 whole pulse."
  tab.type("Top of the dead band", "50")
  expect text_of(tab, "#counts") == "6 edges and 3 whole pulses."
  expect text_of(tab, "#band-volts") == "An edge has to cross all of 6.400 V to 8.000 V."

  // The scale runs from -1 V to 17 V.
  expect tab.attribute(css(".dead-band"), "y") == "200"
  expect tab.attribute(css(".dead-band"), "height") == "35.6"
  expect tab.attribute(css(".level"), "d") == "M0,377.8H1000M0,22.2H1000"
}

test "a level can be corrected, until it's found again or another capture is opened" {
  tab = open_with(volts)
  tab.type("High (V)", "12.5")
  tab.press("enter")
  expect text_of(tab, "#counts") == "2 edges and 1 whole pulse."
  if each(true, false) { tab.click("Find again") } else { paste_volts(tab, volts) }
  expect tab.value("High (V)") == "10" and tab.is_visible("Found automatically")
}

test "a low level that isn't under the high one is refused" {
  tab = open_with(volts)
  tab.type("Low (V)", "10")
  tab.press("enter")
  expect tab.texts(role(:alert))
    == ["Low has to be at least 0.1 mV under high, and both within ±1000 V."]
  expect tab.value("Low (V)") == "0"
  tab.type("Low (V)", "-1")
  tab.press("enter")
  expect tab.texts(role(:alert)).is_empty()
}

test "a click isn't lost when it leaves a level that's refused" {
  tab = open_with(volts)
  tab.resize(1280, 800)
  tab.click("Next")
  tab.type("High (V)", "9000000000000000")
  tab.click("Fit cursors to the selection")
  expect tab.count(role(:alert)) == 1 and not tab.is_disabled("Clear the cursors")
}

test "no panel or control moves when a level is refused, in any window" {
  set_time_limit(2m)
  tab = open_with(volts)
  tab.resize(each(320, 900, 1280), 800)
  parts = [".scope", "#findings", "#histogram", "#statistics", "#levels", "#levels .band"]
  before = parts.map(part => place_of(tab, part))
  tab.type("Low (V)", "10")
  tab.press("enter")
  expect tab.count(role(:alert)) == 1
  expect parts.map(part => place_of(tab, part)) == before
}

// Its top on the page, however that's scrolled, and its height.
fn place_of(tab: BrowserTab, selector: Str) -> (F64, F64) {
  box = tab.bounding_box(css(selector))
  ((box.y - tab.bounding_box(css("main")).y).round(), box.height.round())
}

test "a percentage is rounded to the nearest, on the page and in a download" {
  set_time_limit(2m)
  var clock = plain_clock()
  clock[2075] = 1.08959
  tab = open_with(clock)
  expect statistics(tab, 6)[2] == "9.0%"
  expect download(tab).text().contains(",1.08959,8e-7,8e-7,8.96,")
}
