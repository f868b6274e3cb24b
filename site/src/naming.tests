// Above the high level is overshoot, and below the low level is undershoot.
import test_tabs { BrowserTab, css, role }
import ./fixtures { download, open_with, plain_clock, text_of }

with test_tabs

fn open_ringing() -> BrowserTab {
  var volts = plain_clock()
  volts[2075] = 1.5
  volts[6025] = -0.4
  open_with(volts)
}

test "a peak has one name in the list, on the screen and in a download, for either polarity" {
  tab = open_ringing()

  // Only a pulse has a period, and the other suspect is a gap.
  (pulses, high_cycle, low_cycle) =
    each(("High pulses", "0.0001,50", ","), ("Low pulses", ",", "0.0001,50"))
  tab.click(pulses)
  expect tab.texts(css(".finding")) == ["Overshoot 50.0%", "Undershoot 40.0%"]
  tab.click("Undershoot 40.0%")
  expect text_of(tab, "#stop strong") == "Undershoot"
  expect download(tab).text().lines() == [
    "what,start_s,width_s,peak_v,rise_s,fall_s,overshoot_percent,undershoot_percent,period_s,duty_percent",
    "Overshoot,0.0020495,0.00005,1.5,8e-7,8e-7,50,,{high_cycle}",
    "Undershoot,0.0059995,0.00005,-0.4,8e-7,8e-7,,40,{low_cycle}",
  ]
}

test "the statistics, the histogram and its download name their measure by the pulses' side" {
  (pulses, name, most, bar) = each(
    ("High pulses", "Overshoot", "50.0%", "50.0% to 52.0%"),
    ("Low pulses", "Undershoot", "40.0%", "40.0% to 41.0%"),
  )
  tab = open_ringing()
  tab.click(pulses)
  cells = tab.texts(css("#statistics tbody tr"))[5].words().list()
  expect (cells[0], cells[4]) == (name, most)
  tab.click(role(:button, name))
  tab.click("{name} {bar}: 1 pulse")
  expect text_of(tab, ".note span") == "{name} {bar}"
  expect download(tab).text().lines()[0]
    == "what,start_s,width_s,peak_v,rise_s,fall_s,{name.lower_ascii()}_percent,period_s,duty_percent"
}
