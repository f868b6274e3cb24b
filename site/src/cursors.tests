import test_tabs { BrowserTab, css }
import ./fixtures { faulty_clock, open_with, paste_volts, shown_times }

with test_tabs

fn readings(tab: BrowserTab) -> List<Text> { tab.texts(css("#cursor-readings dd")) }

fn open_whole_clock() -> BrowserTab {
  tab = open_with(faulty_clock())
  tab.click("Show the whole capture")
  tab
}

fn rail_x(tab: BrowserTab, microseconds: F64) -> F64 {
  tab.bounding_box(css("#rail")).width * microseconds / 600.0
}

fn drag_on_rail(tab: BrowserTab, from: F64, to: F64) {
  tab.point_at(css("#rail"), rail_x(tab, from), 10.0)
  tab.pointer_down()
  tab.point_at(css("#rail"), rail_x(tab, to), 60.0)
  tab.pointer_up()
}

test "dragged cursors snap to the nearest edge, and a runt isn't one" {
  tab = open_whole_clock()
  drag_on_rail(tab, 1.0, 111.0)
  drag_on_rail(tab, 599.0, 146.0)
  expect readings(tab)
    == ["99.5 µs, falling edge", "149.5 µs, rising edge", "50.00 µs", "20.00 kHz"]
  left = tab.bounding_box(css("#screen")).x
  expect tab.bounding_boxes(css(".cursor-line"))[1].x.is_near(left + rail_x(tab, 149.5), 1.0)
}

test "a cursor snaps to an edge on the screen, though one off it is nearer" {
  tab = open_with(faulty_clock())
  tab.click("Narrow pulse 4.000 µs")
  expect shown_times(tab) == "184.5 µs to 238.5 µs"

  // There's a falling edge at 239.5 µs.
  tab.point_at(css("#rail"), tab.bounding_box(css("#rail")).width - 1.0, 10.0)
  tab.pointer_down()
  tab.pointer_up()
  expect readings(tab) == ["229.5 µs, rising edge"]
}

test "without snapping, a cursor that's dragged off the end reads the last sample" {
  tab = open_whole_clock()
  tab.click("Snap to edges")
  drag_on_rail(tab, 1.0, 650.0)
  expect readings(tab) == ["600 µs, 0 V"]
}

test "a cursor lets go when its touch is interrupted" {
  tab = open_whole_clock()
  tab.finger_down(css("#rail"), rail_x(tab, 51.0), 10.0)
  tab.cancel_touch()
  tab.point_at(css("#rail"), rail_x(tab, 200.0), 10.0)
  expect readings(tab) == ["49.5 µs, rising edge"]
}

test "the arrow keys take a cursor from edge to edge, and the screen follows it" {
  tab = open_with(faulty_clock())
  tab.click("Narrow pulse 4.000 µs")
  tab.press("c")
  expect readings(tab)
    == ["209.5 µs, rising edge", "213.5 µs, falling edge", "4.000 µs", "250.0 kHz"]
  tab.press_in("Cursor B", "left")
  expect readings(tab)[2..] == ["0 s"]
  for _ in 0..3 { tab.press("right") }
  expect readings(tab)[1] == "239.5 µs, falling edge" and shown_times(tab) == "212.5 µs to 266.5 µs"
}

test "without snapping, the arrow keys take a cursor onto a runt" {
  tab = open_with(faulty_clock())
  tab.press("c")
  tab.click("Snap to edges")
  for _ in 0..10 { tab.press_in("Cursor A", "right") }
  expect readings(tab)[0] == "110 µs, 4.000 V"
}

test "without snapping, the keys read every sample either way, and stop at the ends" {
  set_time_limit(2m)
  volts = each([1, 9, 8, 2], [3, 3, 3, 3])
  tab = open_with(volts.map(value => F64(value)))
  tab.click("Snap to edges")
  wanted = List.filled_by(4, at => "{at} {if at == 0 { "s" } else { "µs" }}, {volts[at]}.000 V")
  for (arrow, passed) in [("right", wanted[1..].list()), ("left", wanted[..3].reversed())] {
    var seen = List<Text>()
    for _ in 0..32 {
      tab.press_in("Cursor A", arrow)
      if readings(tab) is [reading] and seen.last() != reading { seen.push(reading) }
    }

    expect seen.filter(reading => wanted.has(reading)) == passed and seen.last() == passed.last()
  }
}

test "the cursors go when they're cleared, or a shorter capture is opened" {
  tab = open_with(faulty_clock())
  tab.click("Fit cursors to the selection")
  expect readings(tab)[..3] == ["109 µs, 0 V", "120 µs, 0 V", "11.00 µs"]
  if each(true, false) { tab.click("Clear the cursors") } else { paste_volts(tab, [0.0, 1.0]) }
  expect readings(tab).is_empty()
}
