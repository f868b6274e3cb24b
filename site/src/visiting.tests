import test_tabs { BrowserTab, css, open_blank_tab, role }
import ./fixtures {
  download, faulty_clock, open_with, paste_volts, plain_clock, points_of, pulse_train, shown_times,
  text_of,
}

with test_tabs

test "the suspects are listed, and the runts have a list of their own" {
  tab = open_with(faulty_clock())
  expect tab.texts(role(:tab)) == ["Suspects 4", "Runts 2", "Pulses 28"]
  expect tab.texts(css("#findings tbody tr")) == [
    "Runt 40.0% of swing 109.0 µs",
    "Narrow pulse 4.000 µs 209.5 µs",
    "Overshoot 50.0% 309.5 µs",
    "Runt 70.0% of swing 509.0 µs",
  ]
  tab.click("Runts 2")
  expect tab.texts(css("#findings tbody tr"))
    == ["Runt 40.0% of swing 109.0 µs", "Runt 70.0% of swing 509.0 µs"]
  tab.click("Next")
  expect text_of(tab, "#stop") == "Runt at 509.0 µs 2 of 2 runts"
}

test "a capture opens at its first suspect, and Next and Previous go round them" {
  tab = open_with(faulty_clock())
  expect text_of(tab, "#stop") == "Runt at 109.0 µs 1 of 4 suspects"
  tab.press("n")
  expect text_of(tab, "#stop") == "Narrow pulse at 209.5 µs 2 of 4 suspects"
  expect shown_times(tab) == "184.5 µs to 238.5 µs"
  tab.click("Previous")
  tab.click("Previous")
  expect text_of(tab, "#stop") == "Runt at 509.0 µs 4 of 4 suspects"
  tab.click("Next")
  expect text_of(tab, "#findings [aria-current]") == "Runt 40.0% of swing"
}

test "on a phone, visiting a suspect doesn't scroll the screen out of view" {
  tab = open_blank_tab()
  tab.resize(375, 667)
  tab.visit("/?samples=100")
  paste_volts(tab, faulty_clock())
  for _ in 0..4 {
    tab.press("n")
    expect tab.bounding_box(css(".app")).y == 0.0
  }

  expect text_of(tab, "#stop") == "Runt at 109.0 µs 1 of 4 suspects"
}

test "a list that's beside the screen scrolls to the selection" {
  tab = open_with(faulty_clock())
  tab.resize(each(860, 1280), 800)
  tab.click("Pulses 28")
  for _ in 0..6 { tab.press("p") }
  expect text_of(tab, "#stop") == "Pulse at 589.5 µs 28 of 28 pulses"
  list = tab.bounding_box(css("#findings"))
  scope = tab.bounding_box(css(".scope"))
  expect tab.bounding_box(css("#limits")).y == scope.y
  expect (list.y + list.height).round() == (scope.y + scope.height).round()
  expect tab.bounding_box(css("#findings [aria-current]")).overlaps(list)
}

test "a row visits its own finding, however the table is sorted" {
  tab = open_with(faulty_clock())
  tab.click("What")
  tab.click("Overshoot 50.0%")
  expect text_of(tab, "#stop") == "Overshoot at 309.5 µs 3 of 4 suspects"
}

test "a selected runt stays selected when a lower dead band makes it a pulse" {
  tab = open_with(faulty_clock())
  tab.click("Runt 70.0% of swing")
  tab.type("Top of the dead band", "60")
  expect tab.texts(role(:tab)) == ["Suspects 4", "Runts 1", "Pulses 29"]
  expect text_of(tab, "#stop") == "Weak pulse at 509.7 µs 4 of 4 suspects"
}

test "a click on the trace selects the pulse there, and one between pulses selects nothing" {
  tab = open_with(faulty_clock())
  tab.click("Show the whole capture")
  tab.point_at(css("#screen"), 58.0, 200.0)
  tab.pointer_down()
  tab.pointer_up()
  expect text_of(tab, "#stop") == "Pulse at 29.50 µs" and shown_times(tab) == "0 s to 600.0 µs"
  tab.point_at(css("#screen"), 75.0, 200.0)
  tab.pointer_down()
  tab.pointer_up()
  expect text_of(tab, "#stop") == "4 suspects to visit"
}

test "nothing of the last capture stays selected in one that has no findings" {
  tab = open_with(faulty_clock())
  paste_volts(tab, [1.0, 1.0])
  expect text_of(tab, "#stop") == "0 pulses to visit" and tab.is_disabled("Next")
  tab.press("n")
  expect tab.is_visible("There are no whole pulses here.")
}

// The screen then runs from 0 to 600 µs, and from -0.9375 V to 15.9375 V.
test "suspects are traced in their own colors, over a typical pulse" {
  tab = open_with(faulty_clock())
  tab.click("Narrow pulse 4.000 µs")
  tab.click("Show the whole capture")
  runts = points_of(tab, "#screen .runt")
  expect runts.has((183.3, 283.0)) and runts.has((850.0, 211.9))
  odd = points_of(tab, "#screen .odd")
  expect odd.has((350.0, 140.7)) and odd.has((520.0, 22.2))
  expect odd.all(((x, _)) => 348.0 < x < 357.0 or 514.0 < x < 534.0)

  // The typical pulse is high from 210 µs to 219 µs.
  tops = points_of(tab, "#ghost").filter(((_, y)) => y == 140.7).map(((x, _)) => x)
  expect tops.has(350.0) and tops.has(365.0) and tops.all(x => 350.0 <= x <= 365.0)
  expect text_of(tab, ".selection") == "4.000 µs"
}

test "a click near a suspect in the overview visits it" {
  tab = open_with(faulty_clock())
  tab.point_at(css("#overview"), 528.0, 200.0)
  tab.pointer_down()
  tab.pointer_up()
  expect text_of(tab, "#stop") == "Overshoot at 309.5 µs 3 of 4 suspects"
}

test "the statistics show the selected pulse beside the rest" {
  tab = open_with(faulty_clock())
  expect tab.texts(css("#statistics .selected")) == List.filled(6, "–")
  tab.click("Overshoot 50.0%")
  expect tab.texts(css("#statistics .selected"))
    == ["10.00 µs", "20.00 µs", "50.0%", "800.0 ns", "800.0 ns", "50.0%"]
  expect tab.texts(css("#statistics .odd")) == ["50.0%"]
}

test "the list that's showing can be downloaded" {
  tab = open_with(faulty_clock())
  file = download(tab)
  expect file.name == "suspects.csv"
  expect file.text().lines() == [
    "what,start_s,width_s,peak_v,rise_s,fall_s,overshoot_percent,period_s,duty_percent",
    "Runt,0.000109,0.000011,4,,,,,",
    "Narrow pulse,0.0002095,0.000004,10,8e-7,8e-7,0,0.00002,20",
    "Overshoot,0.0003095,0.00001,15,8e-7,8e-7,50,0.00002,50",
    "Runt,0.000509,0.000011,7,,,,,",
  ]
}

fn speaks_of_too_few(tab: BrowserTab) -> Bool {
  tab.click("Suspects 0")
  expect tab.has_text(css("#findings"), "Nothing stands out.")
  tab.has_text(css("#findings"), "It takes at least eight pulses")
}

test "a hundred good pulses aren't called too few" {
  expect not speaks_of_too_few(open_with(plain_clock()))
}

test "the list speaks of too few pulses just when a narrow one among them would be missed" {
  set_time_limit(2m)
  count = each(1, 7, 8, 9)
  tab = open_with(pulse_train(List.filled(count - 1, 50) + [10], 50))
  is_missed = text_of(tab, ".count.suspects") == "0"
  paste_volts(tab, pulse_train(List.filled(count, 50), 50))
  expect speaks_of_too_few(tab) == is_missed and is_missed == (count < 8)
}
