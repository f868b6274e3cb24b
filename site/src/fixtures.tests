// What the page tests share.
import math { tau }
import test_tabs { BrowserTab, TestFile, css, open_tab }
import ./rules/paths { Stroke, corners_of, strokes_of }

// The usual million samples would add seconds to every test.
pub fn open_small() -> BrowserTab { open_tab("/?samples=100") }

// Opens the page and pastes these volts, at 1 MS/s, so that a sample is a microsecond.
pub fn open_with(volts: [F64]) -> BrowserTab {
  tab = open_small()
  paste_volts(tab, volts)
  tab
}

pub fn paste_volts(tab: BrowserTab, volts: [F64]) {
  tab.paste(css("h1"), volts.map(value => "{value}").join("\n"))
  tab.click("Measure")
}

// The text of the one element that matches.
pub fn text_of(tab: BrowserTab, selector: Str) -> Text {
  texts = tab.texts(css(selector))
  [text] = texts else panic("{texts.size} elements match {selector}")
  text
}

// A measure's Min, Median and Max. The rows count from 1.
pub fn statistics(tab: BrowserTab, row: Int) -> List<Text> {
  cells = tab.texts(css("#statistics tbody tr:nth-child({row}) > *"))
  cells[2..5].list()
}

pub fn levels(tab: BrowserTab) -> (Text, Text) { (tab.value("Low (V)"), tab.value("High (V)")) }

// Downloads the list that's showing. Chromium drops downloads after ten in a burst, so this checks
// that one came.
pub fn download(tab: BrowserTab) -> TestFile {
  earlier = tab.downloads().size
  tab.click("Download this list")
  expect tab.downloads().size == earlier + 1
  tab.downloads()[earlier]
}

pub fn path_of(tab: BrowserTab, selector: Str) -> Text {
  tab.attribute(css(selector), "d") else panic("{selector} isn't a path")
}

pub fn points_of(tab: BrowserTab, selector: Str) -> List<(F64, F64)> {
  corners_of(path_of(tab, selector))
}

pub fn strokes_in(tab: BrowserTab, selector: Str) -> List<Stroke> {
  strokes_of(path_of(tab, selector))
}

// The times at the two sides of the screen, as in "0 s to 100.0 µs".
pub fn shown_times(tab: BrowserTab) -> Text {
  tab.name_of(css("#overview")).replace("The whole capture. On screen: ", "")
}

// Each step is a voltage, and how many samples it lasts.
pub fn cycles(steps: [(F64, Int)], times: Int = 1) -> List<F64> {
  steps.flat_map(((volts, count)) => List.filled(count, volts)).repeat(times)
}

// Each pulse follows `gap` samples at 0 V. There's one more gap at the end, which may be shorter.
pub fn pulse_train(widths: [Int], gap: Int, high: F64 = 1.0, last_gap: Int? = none) -> List<F64> {
  cycles(widths.flat_map(width => [(0.0, gap), (high, width)]) + [(0.0, last_gap else gap)])
}

// A 10 V clock that's low for 10 µs and high for 10 µs, 30 times, with four faults:
// - a runt of 4 V in place of the pulse at 110 µs, and one of 7 V at 510 µs
// - a pulse of only 4 µs at 210 µs
// - an overshoot to 15 V in the pulse at 310 µs
pub fn faulty_clock() -> List<F64> {
  var volts = pulse_train(List.filled(30, 10), 10, high: 10.0, last_gap: 1)
  volts[110..120].fill(4.0)
  volts[510..520].fill(7.0)
  volts[214..220].fill(0.0)
  volts[312] = 15.0
  volts
}

// At 0 V for 50 samples and at 1 V for 50, a hundred times over, and then at 0 V for 50.
pub fn plain_clock() -> List<F64> { pulse_train(List.filled(100, 50), 50) }

// A hundred cycles from 0 V to 0.5 V, with a spike of 3 V on one crest.
pub fn spiked_sine() -> List<F64> {
  var volts = List.filled_by(10_000, at => 0.25 + 0.25 * (tau * F64(at) / 100.0).sin())
  volts[5025] = 3.0
  volts
}

pub fn open_with_limits(volts: [F64]) -> BrowserTab {
  tab = open_with(volts)
  tab.click("My limits")
  tab
}

pub fn enter_limit(tab: BrowserTab, field: Str, text: Str) {
  tab.type(field, text)
  tab.press("enter")
}
