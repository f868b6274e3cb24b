// What editing a limit changes, what it leaves alone, and how that goes in each size of window.
import test_tabs { BrowserTab, css, open_blank_tab, role }
import ./fixtures {
  download, enter_limit, faulty_clock, open_with, open_with_limits, paste_volts, path_of, points_of,
  pulse_train, shown_times, text_of,
}

with test_tabs

fn what_limits_leave(tab: BrowserTab) -> List<Text> {
  [shown_times(tab), path_of(tab, "#signal")] + tab.texts(
    css("#cursor-readings, #outside, #histogram .axis, #statistics, .count.runts, .count.pulses")
  )
}

test "limits keep the view, the cursors, the histogram's zoom and every measurement" {
  set_time_limit(2m)
  tab = open_with(pulse_train([10, 12, 10, 900, 10], 30))
  tab.click(css("button.slot[aria-label$=': 4 pulses']"))
  tab.press("z")
  tab.press("c")
  before = what_limits_leave(tab)
  expect text_of(tab, "#outside") == "Zoomed in, with 1 of 5 pulses outside."
  tab.click("My limits")
  expect what_limits_leave(tab) == before
  enter_limit(tab, "Width Min", "11u")
  expect what_limits_leave(tab) == before and text_of(tab, ".count.suspects") == "3"
  tab.click("Automatic")
  expect what_limits_leave(tab) == before
}

test "the marks, the download and the amber bars follow the limits" {
  set_time_limit(2m)
  tab = open_with_limits(faulty_clock())
  enter_limit(tab, "Overshoot Max", "49")
  enter_limit(tab, "Runt size Max", "40")
  tab.click("Show the whole capture")

  // The overshoot is at 310 µs of 600, and the taller runt at 510 µs.
  for drawing in ["#screen", "#overview"] {
    (odd, runts) = (points_of(tab, "{drawing} .odd"), points_of(tab, "{drawing} .runt"))
    expect odd.size > 0 and odd.all(((x, _)) => 514.0 < x < 534.0)
    expect runts.size > 0 and runts.all(((x, _)) => 848.0 < x < 867.0)
  }

  expect download(tab).text().lines()[1..]
    == ["Overshoot,0.0003095,0.00001,15,8e-7,8e-7,50,0.00002,50", "Runt,0.000509,0.000011,7,,,,,"]
  expect tab.count(css(".bar.odd")) == 0
  tab.click(role(:button, "Overshoot"))
  expect tab.count(css(".bar.odd")) == 1 and tab.count(css(".slot:last-child .bar.odd")) == 1
}

test "limits outlast Generate, the levels and the dead band, but not a reload" {
  set_time_limit(2m)
  tab = open_with_limits(faulty_clock())
  enter_limit(tab, "Width Min", "5u")
  enter_limit(tab, "High (V)", "9.5")
  tab.type("Top of the dead band", "60")
  expect text_of(tab, "#limits small") == "1 of 29 broke it"
  tab.click("Generate…")
  tab.type("Length", "100,000 samples")
  tab.type("Faults", "0")
  tab.click("Generate")
  expect text_of(tab, "#limits small") == "199 of 199 broke it"
  tab.reload()
  expect tab.attribute("Automatic", "aria-pressed") == "true"
  tab.click("My limits")
  expect tab.value("Width Min") == "" and tab.count(css("#limits small")) == 0
}

test "the keyboard enters and removes limits, and what's typed runs no command" {
  set_time_limit(2m)
  tab = open_with(pulse_train([10, 20, 10], 30))
  tab.press_in("My limits", "enter")
  tab.press("tab")
  expect tab.is_focused("Width Min")
  for key in ["1", "5", "0", "0", "0", ".", "0", "n", "tab"] { tab.press(key) }
  expect tab.is_focused("Width Max")
  expect (text_of(tab, "#verdict"), text_of(tab, "#stop")) == ("Fail", "2 suspects to visit")
  enter_limit(tab, "Width Min", "")
  expect text_of(tab, "#verdict") == "Pass" and tab.count(css("#limits small")) == 0
}

test "a list that was chosen stays when a limit makes suspects" {
  tab = open_with_limits(pulse_train([10, 20, 10], 30))
  tab.click("Runts 0")
  enter_limit(tab, "Width Min", "15u")
  expect tab.attribute("Runts 0", "aria-selected") == "true"
}

test "a finger sets a limit on a phone" {
  set_time_limit(2m)
  tab = open_blank_tab()
  tab.add_touch_screen()
  tab.resize(375, 667)
  tab.visit("/?samples=100")
  paste_volts(tab, faulty_clock())
  tab.tap("My limits")
  enter_limit(tab, "Runt size Max", "70")
  expect text_of(tab, "#verdict") == "Pass" and is_in_window(tab, "#verdict", 667)
  expect not tab.overflows_horizontally(css("html"))
}

fn is_in_window(tab: BrowserTab, selector: Str, height: Int) -> Bool {
  box = tab.bounding_box(css(selector))
  box.y >= 0.0 and box.y + box.height <= F64(height)
}

test "on a laptop, the trace and the verdict are in sight from every field" {
  set_time_limit(3m)
  (width, height) = each((1024, 640), (1280, 600), (1440, 800))
  tab = open_with_limits(faulty_clock())
  tab.resize(width, height)
  tab.press("c")
  tab.focus("Width Min")
  for _ in 1..15 {
    tab.press("tab")
    expect ["#screen", "#verdict", "input:focus"].all(part => is_in_window(tab, part, height))
  }

  expect tab.is_focused("Runt size Max")
  (scope, readings) = (tab.bounding_box(css(".scope")), tab.bounding_box(css("#cursor-readings")))
  expect readings.y + readings.height < scope.y + scope.height
}

test "no panel or field moves when a limit is entered or refused, in any window" {
  set_time_limit(3m)
  tab = open_with_limits(faulty_clock())
  tab.resize(each(320, 900, 1280), 800)
  tab.click("Next")
  before = places(tab)
  enter_limit(tab, "Runt size Max", "10")
  enter_limit(tab, "Width Min", "5u")
  enter_limit(tab, "Period Max", "fast")
  enter_limit(tab, "Overshoot Max", "-1")
  expect tab.count(role(:alert)) == 2 and tab.count(css("#breaches")) == 1
  expect places(tab) == before and not tab.overflows_horizontally(css("html"))
}

// The tops of some parts, however the page is scrolled.
fn places(tab: BrowserTab) -> List<F64> {
  ["#overview", "#limits", "#limit-runt_size", "#findings", "#histogram", "#levels"].map(
    part => (tab.bounding_box(css(part)).y - tab.bounding_box(css("main")).y).round()
  )
}

test "nothing panics when it's used at random under My limits" {
  set_time_limit(5m)
  tab = open_with_limits(faulty_clock())
  enter_limit(tab, "Duty cycle Min", "50")
  enter_limit(tab, "Runt size Max", "50")
  tab.run_random_steps(60)
}
