import test_tabs { BrowserTab, css, role }
import ./fixtures { download, open_with, pulse_train, text_of }

with test_tabs

fn ten_pulses() -> List<F64> { pulse_train(List.filled(10, 10), 30) }

fn period_and_duty(tab: BrowserTab) -> List<Text> { tab.texts(css("#statistics tbody tr"))[1..3] }

test "each pulse but the last has a period and a duty cycle" {
  tab = open_with(ten_pulses())
  tab.click("Next")
  expect period_and_duty(tab)
    == ["Period 40.00 µs 40.00 µs 40.00 µs 40.00 µs 0 s", "Duty cycle 25.0% 25.0% 25.0% 25.0% 0.0%"]
  expect text_of(tab, "#frequency") == "Frequency 25.00 kHz"
  tab.click("Previous")
  expect tab.texts(css("#statistics .selected"))[..3] == ["10.00 µs", "–", "–"]
  tab.click(role(:button, "Duty cycle"))
  expect tab.name_of(css("button.slot")) == "Duty cycle 25.0% to 25.1%: 9 pulses"
  tab.click("Low pulses")
  expect tab.name_of(css("button.slot")) == "Duty cycle 75.0% to 75.1%: 9 pulses"
}

test "a pulse that's cut off still ends the period before it" {
  tab = open_with(ten_pulses()[..400])
  expect tab.texts(role(:tab))[2] == "Pulses 9"
  tab.click(role(:button, "Period"))
  expect tab.name_of(css("button.slot")) == "Period 40.00 µs to 40.05 µs: 9 pulses"
}

test "the frequency comes from the median period, and one pulse has none" {
  expect text_of(open_with(pulse_train([10, 20, 470, 10], 30)), "#frequency")
    == "Frequency 20.00 kHz"
  tab = open_with(pulse_train([10], 30))
  expect text_of(tab, "#frequency") == "Frequency –"
  expect period_and_duty(tab) == ["Period – – – – –", "Duty cycle – – – – –"]
}

test "a duty cycle is rounded only once" {
  // 5 of 9 is 55.556%.
  expect period_and_duty(open_with(pulse_train([5, 5], 4)))[1]
    == "Duty cycle – 55.6% 55.6% 55.6% 0.0%"
}

test "the histogram zooms in on periods" {
  tab = open_with(pulse_train([10, 10, 12, 5000, 10], 30))
  tab.click(role(:button, "Period"))
  tab.click("Period 0 s to 200.0 µs: 3 pulses")
  tab.press("z")
  expect text_of(tab, "#outside") == "Zoomed in, with 1 of 4 pulses outside."
  tab.click("Period 42.00 µs to 42.05 µs: 1 pulse")
  expect text_of(tab, "#stop") == "Pulse at 109.5 µs 1 of 1 pulse"
}

test "a download has a period and a duty cycle for each pulse but the last" {
  tab = open_with(pulse_train([10, 20, 10], 30))
  expect download(tab).text().lines() == [
    "what,start_s,width_s,peak_v,rise_s,fall_s,overshoot_percent,period_s,duty_percent",
    "Pulse,0.0000295,0.00001,1,8e-7,8e-7,0,0.00004,25",
    "Pulse,0.0000695,0.00002,1,8e-7,8e-7,0,0.00005,40",
    "Pulse,0.0001195,0.00001,1,8e-7,8e-7,0,,",
  ]
}
