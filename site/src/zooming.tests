import test_tabs { BrowserTab, css }
import ./fixtures { open_with, points_of, shown_times }

with test_tabs

// The capture is 800 µs long.
fn open_flat() -> BrowserTab { open_with(List.filled(801, 1.0)) }

test "buttons and keys zoom and pan" {
  tab = open_flat()
  expect shown_times(tab) == "0 s to 800.0 µs" and tab.is_disabled("Zoom out")
  tab.click("Zoom in")
  expect shown_times(tab) == "200.0 µs to 600.0 µs"
  expect tab.attribute(css(".frame"), "x") == "250"
    and tab.attribute(css(".frame"), "width") == "500"
  tab.press(".")
  expect shown_times(tab) == "300.0 µs to 700.0 µs"
  tab.press("0")
  expect shown_times(tab) == "0 s to 800.0 µs"
}

test "+ zooms in on a keyboard where it takes Shift" {
  tab = open_flat()
  tab.press("+")
  expect shown_times(tab) == "200.0 µs to 600.0 µs"
}

test "the trace follows a drag until it's let go, and the wheel zooms" {
  tab = open_flat()
  tab.click("Zoom in")
  tab.point_at(css("#screen"), 500.0, 200.0)
  tab.pointer_down()
  tab.point_at(css("#screen"), 750.0, 200.0)
  tab.pointer_up()
  tab.point_at(css("#screen"), 100.0, 200.0)
  expect shown_times(tab) == "100.0 µs to 500.0 µs"
  for _ in 0..10 { tab.scroll_by(css("#screen"), 0.0, 200.0) }
  expect shown_times(tab) == "0 s to 800.0 µs"
}

test "the overview moves the screen, and lets go when a touch is interrupted" {
  tab = open_flat()
  tab.click("Zoom in")
  tab.finger_down(css("#overview"), 500.0, 200.0)
  tab.finger_move(css("#overview"), 900.0, 200.0)
  tab.cancel_touch()
  tab.point_at(css("#overview"), 100.0, 200.0)
  expect shown_times(tab) == "400.0 µs to 800.0 µs"
}

test "a single-sample spike is drawn at its full height at every zoom" {
  set_time_limit(120s)
  var volts = List.filled(50_001, 0.0)
  (spike, tip) = each((16.0, 22.2), (-16.0, 377.8))
  volts[25_000] = spike
  tab = open_with(volts)
  strip = points_of(tab, "#overview .trace:not(.suspect)")
  expect strip.any(((x, y)) => x.is_near(500.0, 1.0) and y == tip)
  loop {
    expect points_of(tab, "#signal").any(((x, y)) => x.is_near(500.0, 1.0) and y == tip)
    if tab.is_disabled("Zoom in") { break }
    tab.click("Zoom in")
  }

  expect points_of(tab, "#signal").size == 22
}
