import test_tabs { css, role }
import ./fixtures { faulty_clock, open_with, paste_volts, pulse_train, text_of }

with test_tabs

fn three_widths() -> List<F64> {
  pulse_train([10, 30, 10, 50, 30, 10], 10, high: 10.0, last_gap: 1)
}

const middle_bar = "Width 30.00 µs to 31.00 µs: 2 pulses"

test "the bars count the pulses of each width" {
  tab = open_with(three_widths())
  expect tab.count(css("button.slot")) == 3
  expect tab.name_of(css(".slot:first-child")) == "Width 10.00 µs to 11.00 µs: 3 pulses"
  expect tab.name_of(css(".slot:nth-child(21)")) == middle_bar
  expect tab.name_of(css(".slot:last-child")) == "Width 50.00 µs to 51.00 µs: 1 pulse"
  expect tab.attribute(css(".slot:last-child .bar"), "style") == "height: 50%;"
  expect tab.texts(css("#histogram .axis span")) == ["10.00 µs", "30.50 µs", "51.00 µs"]
}

test "clicking a bar visits its pulses, and no others" {
  tab = open_with(three_widths())
  tab.click(middle_bar)
  expect tab.texts(css("#findings tbody tr"))
    == ["Pulse 30.00 µs 29.50 µs", "Pulse 30.00 µs 149.5 µs"]
  expect text_of(tab, "#stop") == "Pulse at 29.50 µs 1 of 2 pulses"
  tab.click(middle_bar)
  expect text_of(tab, "#stop") == "Pulse at 149.5 µs 2 of 2 pulses"
  tab.click("Next")
  expect text_of(tab, "#stop") == "Pulse at 29.50 µs 1 of 2 pulses"
  tab.click("Show all pulses")
  expect text_of(tab, "#stop") == "Pulse at 29.50 µs 2 of 6 pulses"
}

test "a chosen bar is forgotten with its polarity or its capture" {
  tab = open_with(three_widths())
  tab.click(middle_bar)
  if each(true, false) {
    tab.click("Low pulses")
  } else {
    paste_volts(tab, pulse_train([4, 4, 4, 4, 4], 10, high: 10.0, last_gap: 1))
  }

  expect tab.texts(role(:tab))[2] == "Pulses 5"
}

test "pulses can be counted by another measure, whose odd ones are marked" {
  tab = open_with(faulty_clock())
  tab.click(role(:button, "Overshoot"))
  expect tab.count(css(".bar.odd")) == 1 and tab.count(css(".slot:last-child .bar.odd")) == 1
  tab.click("Overshoot 50.0% to 52.0%: 1 pulse")
  expect text_of(tab, "#stop") == "Overshoot at 309.5 µs 1 of 1 pulse"
}
