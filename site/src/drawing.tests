import test_tabs { BrowserTab, css }
import ./fixtures { faulty_clock, open_with, plain_clock, points_of, text_of }

with test_tabs

// Where an element's middle is on the screen, from 0 to 1 across and down.
fn place_of(tab: BrowserTab, target: Str) -> (F64, F64) {
  (screen, box) = (tab.bounding_box(css("#screen")), tab.bounding_box(target))
  (
    (box.x + box.width / 2.0 - screen.x) / screen.width,
    (box.y + box.height / 2.0 - screen.y) / screen.height,
  )
}

test "the axes' labels line up with the trace" {
  // The screen runs from 0 to 2 µs, and from -1 V to 17 V.
  tab = open_with([0.0, 16.0, 8.0])
  expect place_of(tab, css(".voltage-axis span", text: "15 V")).1.is_near(2.0 / 18.0, 0.005)
  expect place_of(tab, css(".time-axis span", text: "1.5 µs")).0.is_near(0.75, 0.005)
}

test "the selection is marked where it is, and stays between the fingers of a pinch" {
  tab = open_with(faulty_clock())
  tab.click("Narrow pulse 4.000 µs")
  tab.click("Show the whole capture")
  expect place_of(tab, css(".selection")).0.is_near(211.5 / 600.0, 0.002)

  // Two fingers spread to twice their distance, about the pulse.
  tab.finger_down(css("#screen"), 252.5, 200.0)
  tab.finger_down(css("#screen"), 452.5, 200.0, finger: 2)
  tab.finger_move(css("#screen"), 152.5, 200.0)
  tab.finger_move(css("#screen"), 552.5, 200.0, finger: 2)
  expect place_of(tab, css(".selection")).0.is_near(211.5 / 600.0, 0.002)
  share = tab.bounding_box(css(".selection")).width / tab.bounding_box(css("#screen")).width
  expect share.is_near(4.0 / 300.0, 0.001)
}

fn is_label_whole(tab: BrowserTab) -> Bool {
  (screen, label) = (tab.bounding_box(css(".glass")), tab.bounding_box(css(".selection span")))
  screen.x <= label.x and label.x + label.width <= screen.x + screen.width
}

test "the width of a pulse at the screen's side is shown whole, on a laptop and on a phone" {
  set_time_limit(2m)
  var volts = plain_clock()
  volts[100..104].fill(1.0)
  tab = open_with(volts)
  tab.resize(each(1280, 375), 800)
  tab.click("Show the whole capture")
  expect text_of(tab, ".selection") == "54.00 µs" and is_label_whole(tab)
}

test "wherever the selection is panned, its label is whole while it's in view, and gone after" {
  set_time_limit(3m)
  tab = open_with(faulty_clock())
  tab.resize(each(1280, 320), 800)
  tab.click("Narrow pulse 4.000 µs")
  key = each(",", ".")
  var labels = List<Int>()
  for _ in 0..4 {
    (screen, mark) = (tab.bounding_box(css("#screen")), tab.bounding_box(css(".selection")))
    is_in_view = mark.x < screen.x + screen.width and mark.x + mark.width > screen.x
    labels.push(tab.count(css(".selection span")))
    expect if is_in_view { is_label_whole(tab) } else { labels.last() == 0 }
    tab.press(key)
  }

  expect labels == [1, 1, 1, 0]
}

test "a row's thumbnail is of its own pulse" {
  // It shows 205.334 µs to 217.666 µs, and the pulse is at 10 V from 210 µs to 213 µs.
  points = points_of(open_with(faulty_clock()), "tr:has(.runt) + tr .finding.odd path")
  tops = points.filter(((_, y)) => y == 140.7).map(((x, _)) => x)
  expect tops[..4] == [378.4, 459.5, 540.5, 621.6] and tops.size == 8
}

test "a dip is listed by its depth, and isn't among the runts" {
  tab = open_with([0.0, 0.0, 0.0, 10.0, 10.0, 7.0, 10.0, 10.0, 0.0, 0.0])
  expect tab.texts(css("#findings tbody tr")) == ["Dip 30.0% deep 4.000 µs"]
  expect tab.is_visible("Runts 0")
}
