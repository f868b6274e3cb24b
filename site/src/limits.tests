// The suspects, tallies and verdicts under My limits.
import test_tabs { BrowserTab, css, role }
import ./fixtures {
  enter_limit, open_with, open_with_limits, paste_volts, plain_clock, pulse_train, strokes_in,
  text_of,
}

with test_tabs

// The verdict, the number of suspects, and the tally of each limit that's set.
fn judgment(tab: BrowserTab) -> List<Text> {
  tab.texts(css("#verdict")) + tab.texts(css(".count.suspects")) + tab.texts(css("#limits small"))
}

fn rows(tab: BrowserTab) -> List<Text> { tab.texts(css(".finding")) }

fn titles(tab: BrowserTab) -> List<Text> { tab.texts(css(".finding strong")) }

test "a duty cycle that equals its Max passes, and the limit follows the polarity" {
  tab = open_with_limits(pulse_train(List.filled(10, 10), 30))
  expect judgment(tab) == ["Pass", "0"]
  enter_limit(tab, "Duty cycle Max", "25")
  expect judgment(tab) == ["Pass", "0", "0 of 9 broke it"]
  tab.click("Suspects 0")
  expect tab.is_visible("Nothing breaks your limits.")
  tab.click("Low pulses")
  expect judgment(tab) == ["Fail", "9", "9 of 9 broke it"]
  expect rows(tab) == List.filled(9, "High duty cycle Duty cycle 75.0%, over Max 25%")
}

fn some_narrow() -> List<F64> {
  pulse_train(List.filled_by(600, i => if i % 33 == 7 { 10 } else { 50 }), 50)
}

const both_broken: List<Text> = ["Fail", "18", "18 of 600 broke it", "18 of 599 broke it"]

test "a limit finds a fault that's too common for Automatic" {
  set_time_limit(3m)
  tab = open_with(some_narrow())
  expect tab.attribute("Automatic", "aria-pressed") == "true" and judgment(tab) == ["0"]
  tab.click("My limits")
  enter_limit(tab, "Width Min", "10 µs")
  expect judgment(tab) == ["Pass", "0", "0 of 600 broke it"]
  enter_limit(tab, "Width Min", "45u")
  expect judgment(tab) == ["Fail", "18", "18 of 600 broke it"]
  tab.click("Next")
  expect text_of(tab, "#stop") == "Narrow pulse at 749.5 µs 1 of 18 suspects"
  expect tab.count(css(".bar.odd")) == 1
  expect tab.attribute(css("[aria-label$=': 18 pulses'] .bar.odd"), "style") == "height: 100%;"

  enter_limit(tab, "Period Min", "90e-6")
  expect judgment(tab) == both_broken
  expect Set.of(rows(tab)) == Set.of(["Narrow pulse Width 10.00 µs, under Min 45 µs"])
  expect tab.texts(css("#breaches li"))
    == ["Width 10.00 µs, under Min 45 µs", "Period 60.00 µs, under Min 90 µs"]
  tab.click("Automatic")
  expect judgment(tab) == ["0"] and tab.count(css(".bar.odd, #breaches")) == 0
  tab.click("My limits")
  expect judgment(tab) == both_broken
  expect (tab.value("Width Min"), tab.value("Period Min")) == ("45u", "90e-6")
}

test "a refused limit leaves the earlier one in force, and limits outlast the capture" {
  set_time_limit(3m)
  tab = open_with_limits(some_narrow())
  enter_limit(tab, "Width Min", "45u")
  enter_limit(tab, "Period Min", "90e-6")
  for (field, text, message) in [
    ("Width Min", "fast", "Min refused: not a time, such as 45 ns."),
    ("Width Min", "-1", "Min refused: it's negative."),
    ("Width Max", "40 µs", "Max refused: it's below the Min."),
  ] {
    enter_limit(tab, field, text)
    expect text_of(tab, "#limit-width [role=alert]") == message
    expect judgment(tab) == both_broken
    expect (tab.value("Width Min"), tab.value("Width Max")) == ("45u", "")
  }

  tab.paste(css("h1"), some_narrow().map(value => "{value}").join("\n"))
  tab.type("Sample rate", "2 MS/s")
  tab.click("Measure")
  expect judgment(tab) == ["Fail", "600", "600 of 600 broke it", "599 of 599 broke it"]
  paste_volts(tab, List.filled(100, 0.0))
  expect judgment(tab) == ["Nothing to judge", "0", "0 of 0 broke it", "0 of 0 broke it"]
}

test "pauses between bursts pass if they're within the Max for Gap width" {
  set_time_limit(3m)
  burst = pulse_train(List.filled(8, 20), 20)[20..320]
  var volts = List.filled(20, 0.0)
  for i in 0..20 {
    volts += burst + List.filled(if i < 19 { 200 + 100 * i } else { 5000 }, 0.0)
  }

  tab = open_with(volts)
  expect judgment(tab) == ["19"] and titles(tab).all(title => title == "Long gap")
  tab.click("My limits")
  enter_limit(tab, "Gap width Max", "2 ms")
  expect judgment(tab) == ["Pass", "0", "0 of 159 broke it"]
  enter_limit(tab, "Gap width Max", "1.9 ms")
  expect judgment(tab) == ["Fail", "1", "1 of 159 broke it"]
  tab.click("Next")
  expect text_of(tab, "#stop") == "Long gap at 24.62 ms 1 of 1 suspect"
  expect text_of(tab, "#breaches") == "Gap width 2.000 ms, over Max 1.9 ms"
}

test "small runts are let off, but stay in their list and are still marked as spikes" {
  set_time_limit(3m)
  var volts = plain_clock()
  for at in 25..10_000 by 100 { volts[at] = 0.25 }
  volts[3010] = 0.6
  volts[5075] = 0.3
  tab = open_with_limits(volts)
  tab.click("Show the whole capture")
  for (text, wanted, pink) in [
    ("", ["Fail", "102"].list(), 102),
    ("25%", ["Fail", "2", "2 of 102 broke it"].list(), 2),
    ("60", ["Fail", "1", "1 of 102 broke it"].list(), 1),
  ] {
    enter_limit(tab, "Runt size Max", text)
    expect judgment(tab) == wanted.map(it => "{it}") and tab.texts(role(:tab))[1] == "Runts 101"
    expect (strokes_in(tab, "#runt-tips").size, strokes_in(tab, "#plain-tips").size)
      == (pink, 102 - pink)
  }

  expect rows(tab) == ["Dip Runt size 70.0%, over Max 60%"]
  enter_limit(tab, "Runt size Max", "25%")
  expect rows(tab) == ["Runt Runt size 60.0%, over Max 25%", "Dip Runt size 70.0%, over Max 25%"]
  tab.click("Runts 101")
  tab.click("Next")
  expect text_of(tab, "#stop") == "Runt at 124.0 µs 2 of 101 runts"
}

test "overshoot and undershoot are judged in pulses and gaps alike" {
  set_time_limit(2m)
  var volts = plain_clock()
  volts[2075] = 1.5
  volts[6025] = -0.4
  tab = open_with_limits(volts)
  tab.click(each("High pulses", "Low pulses"))
  enter_limit(tab, "Overshoot Max", "45")
  enter_limit(tab, "Undershoot Max", "45")
  expect judgment(tab) == ["Fail", "1", "1 of 100 broke it", "0 of 99 broke it"]
  expect rows(tab) == ["Overshoot Overshoot 50.0%, over Max 45%"]
  enter_limit(tab, "Overshoot Max", "50")
  enter_limit(tab, "Undershoot Max", "30")
  expect judgment(tab) == ["Fail", "1", "0 of 100 broke it", "1 of 99 broke it"]
  expect rows(tab) == ["Undershoot Undershoot 40.0%, over Max 30%"]
}

test "a weak pulse fails the board, though it has no rise time to judge" {
  set_time_limit(2m)
  var volts = plain_clock()
  volts[2050..2100].fill(0.85)
  tab = open_with_limits(volts)
  enter_limit(tab, "Rise time Max", "800 ns")
  expect judgment(tab) == ["Fail", "1", "0 of 99 broke it"]
    and rows(tab) == ["Weak pulse 85.0% of swing"]
  enter_limit(tab, "Rise time Max", "799 ns")
  expect judgment(tab) == ["Fail", "100", "99 of 99 broke it"]
}

test "a flat capture has nothing to judge" {
  tab = open_with_limits(List.filled(100, 1.0))
  enter_limit(tab, "Width Min", "1 µs")
  expect judgment(tab) == ["Nothing to judge", "0", "0 of 0 broke it"]
}
