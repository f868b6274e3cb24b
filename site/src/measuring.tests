import test_tabs { css }
import ./fixtures { open_with, text_of }

with test_tabs

// Between two high stretches that the ends cut off, there are three whole pulses. The first is
// square, the second overshoots, and the third rises slowly.
const volts = [
  10.0, 10.0, 10.0, 10.0, 10.0, 10.0, 10.0, 10.0, 10.0,
  0.0, 0.0, 10.0, 10.0,
  0.0, 0.0, 0.0, 12.5, 10.0, 10.0,
  0.0, 0.0, 0.0, 0.0, 5.0, 10.0, 10.0, 10.0, 10.0,
  0.0, 0.0, 10.0,
]

test "the statistics cover the whole pulses, and leave out those that are cut off" {
  tab = open_with(volts)
  expect tab.texts(css("#statistics tbody tr")) == [
    "Width 2.000 µs 3.100 µs 4.500 µs 1.023 µs",
    "Rise time 640.0 ns 800.0 ns 1.600 µs 420.0 ns",
    "Fall time 800.0 ns 800.0 ns 800.0 ns 0 s",
    "Overshoot 0.0% 0.0% 25.0% 11.8%",
  ]
  expect text_of(tab, "#counts")
    == "8 edges and 3 whole pulses. Left out: 2 cut off by the capture."
}

test "low pulses can be measured instead" {
  tab = open_with(volts)
  tab.click("Low pulses")
  expect tab.texts(css("#statistics tbody tr"))[0] == "Width 2.000 µs 2.450 µs 4.500 µs 1.021 µs"
  expect text_of(tab, "#counts") == "8 edges and 4 whole pulses."
}

test "a flat capture has nothing to measure" {
  tab = open_with([2.0, 2.0, 2.0])
  expect tab.texts(css("#statistics tbody tr"))[0] == "Width – – – –"
  expect text_of(tab, "#counts") == "0 edges and 0 whole pulses."
}
