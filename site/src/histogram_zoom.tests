import test_tabs { BrowserTab, css, open_blank_tab, role }
import ./fixtures { open_with, paste_volts, pulse_train, text_of }

with test_tabs

fn stalled() -> List<F64> {
  pulse_train(
    List.filled(100, 50) + List.filled(10, 10) + [20_000] + List.filled(89, 50),
    50,
    high: 3.3,
  )
}

// Its bars have 21 pulses and 1, and the first of them has an odd one among 20 good ones.
fn short_stall() -> List<F64> {
  pulse_train(List.filled(10, 30) + [10, 2000] + List.filled(10, 30), 50, high: 3.3)
}

fn bar_of(count: Int) -> Text {
  css("button.slot[aria-label$=': {count.with_noun("pulse", "pulses")}']")
}

fn has_bars(tab: BrowserTab, counts: [Int]) -> Bool {
  tab.count(css("button.slot")) == counts.size
    and counts.all(count => tab.count(bar_of(count)) == 1)
}

fn zoom_in_on(tab: BrowserTab, count: Int) {
  tab.click(bar_of(count))
  tab.click("Zoom in on bar")
}

fn is_zoomed(tab: BrowserTab) -> Bool { text_of(tab, "#outside").starts_with("Zoomed in") }

test "zooming in parts the narrow pulses from the good ones, and changes nothing else" {
  set_time_limit(2m)
  tab = open_with(stalled())
  expect has_bars(tab, [199, 1])
  expect tab.is_disabled("Zoom in on bar") and tab.is_disabled("Whole histogram")
  tab.click(bar_of(199))
  statistics = tab.texts(css("#statistics tbody tr"))
  expect statistics[0].starts_with("Width 50.00 µs 10.00 µs 50.00 µs 20.00 ms")

  tab.click("Zoom in on bar")
  expect has_bars(tab, [10, 189]) and tab.count(css(".bar.odd")) == 0
  expect tab.texts(css("#histogram .axis span")) == ["10.00 µs", "30.50 µs", "51.00 µs"]
  expect text_of(tab, "#outside") == "Zoomed in, with 1 of 200 pulses outside."
  expect tab.texts(css("#statistics tbody tr")) == statistics
  expect tab.is_disabled("Zoom in on bar")

  tab.click(bar_of(10))
  expect tab.texts(role(:tab)) == ["Suspects 1", "Runts 0", "Pulses 10"]
  expect tab.texts(css(".finding")) == List.filled(10, "Pulse 10.00 µs")
  expect text_of(tab, "#stop") == "Pulse at 10.05 ms 1 of 10 pulses"

  tab.click(role(:button, "Rise time"))
  expect has_bars(tab, [200]) and tab.is_disabled("Zoom in on bar")
  tab.click(role(:button, "Width"))
  expect has_bars(tab, [199, 1]) and not is_zoomed(tab)
}

test "it zooms in again for as long as that parts the pulses, and one press goes back" {
  set_time_limit(5m)
  tab = open_with(
    pulse_train(List.filled(5, 52) + List.filled(193, 54) + [1000, 500_000], 50, high: 3.3)
  )
  expect has_bars(tab, [199, 1])
  zoom_in_on(tab, 199)
  expect has_bars(tab, [198, 1])
  expect text_of(tab, "#outside") == "Zoomed in, with 1 of 200 pulses outside."
  zoom_in_on(tab, 198)
  for count in [5, 193] {
    tab.click(bar_of(count))
    expect tab.is_disabled("Zoom in on bar")
    tab.press("z")
    expect has_bars(tab, [5, 193])
  }

  expect text_of(tab, "#outside") == "Zoomed in, with 2 of 200 pulses outside."
  tab.click("Whole histogram")
  expect has_bars(tab, [199, 1]) and not is_zoomed(tab)
}

test "a bar that sticks out of the zoom visits no pulse that's outside" {
  tab = open_with(
    pulse_train([1500] + List.filled(2, 1504) + List.filled(4, 1505) + [1700], 50, high: 3.3)
  )
  zoom_in_on(tab, 3)
  tab.click("Width 1.504 ms to 1.506 ms: 2 pulses")
  expect tab.texts(css(".finding small")) == ["1.504 ms", "1.504 ms"]
  expect tab.attribute(bar_of(2), "aria-pressed") == "true"
  expect text_of(tab, "#outside") == "Zoomed in, with 5 of 8 pulses outside."
}

test "the keyboard zooms in and out, and keeps its place among the bars" {
  tab = open_with(short_stall())
  tab.press_in(bar_of(21), "enter")
  tab.press("z")
  expect has_bars(tab, [1, 20])
  expect tab.count(css(".bar.odd")) == 1 and tab.count(css(".slot:first-child .bar.odd")) == 1
  tab.press("tab")
  expect tab.is_focused(bar_of(1))
  tab.press("h")
  expect has_bars(tab, [21, 1])
}

test "a finger zooms in on a phone, by another measure" {
  tab = open_blank_tab()
  tab.add_touch_screen()
  tab.resize(375, 800)
  tab.visit("/?samples=100")
  var volts = pulse_train(List.filled(12, 50), 50, high: 3.3)
  volts[120] = -0.033
  volts[220] = -3.0
  paste_volts(tab, volts)
  tab.tap("Low pulses")
  tab.tap(role(:button, "Undershoot"))
  tab.tap(bar_of(10))
  tab.tap("Zoom in on bar")
  expect has_bars(tab, [9, 1])
  expect text_of(tab, "#outside") == "Zoomed in, with 1 of 11 pulses outside."
  expect not tab.overflows_horizontally(css("html"))
}

type Change = capture | levels | found_levels | band | smoothing | polarity

test "whatever measures the pulses anew brings back the whole histogram" {
  set_time_limit(2m)
  tab = open_with(short_stall())
  for change in Change.all {
    zoom_in_on(tab, 21)

    // Choosing what's already chosen is no change.
    tab.click(role(:button, "Width"))
    tab.click("High pulses")
    tab.click(css(".smooth [aria-pressed=true]"))
    expect is_zoomed(tab)
    match change {
      :capture => paste_volts(tab, short_stall())
      :levels => {
        tab.type("High (V)", "3.2")
        tab.press("enter")
      }
      :found_levels => tab.click("Find again")
      :band => tab.type("Top of the dead band", "70")
      :smoothing => tab.click("3 samples")
      :polarity => tab.click("Low pulses")
    }

    expect not is_zoomed(tab)
  }
}
