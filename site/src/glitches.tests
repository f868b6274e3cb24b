// What shows of small faults in a capture so busy that, from far out, it's a solid band.
import test_tabs { BrowserTab, css, role }
import ./fixtures { cycles, open_with, strokes_in, text_of }
import ./rules/paths { union_of }

with test_tabs

// Shows the whole of a million samples, which are 250 at 0 V and 250 at 3.3 V, but for the changes.
fn open_clock(changes: [(Int, F64)]) -> BrowserTab {
  var volts = cycles([(0.0, 250), (3.3, 250)], times: 2000)
  for (at, value) in changes { volts[at] = value }
  tab = open_with(volts)
  tab.press("0")
  expect text_of(tab, "#counts")
    == "3,999 edges and 1,999 whole pulses. Left out: 1 cut off by the capture."
  tab
}

// The ranges of volts that a path covers near x, on the clock's scale of -0.20625 V to 3.50625 V.
fn volts_near(tab: BrowserTab, selector: Str, x: F64) -> List<(F64, F64)> {
  strokes = strokes_in(tab, selector).filter(stroke => stroke.x.is_near(x, 1.5))
  union_of(strokes.map(stroke => (volts_at(stroke.bottom), volts_at(stroke.top))))
}

fn volts_at(y: F64) -> F64 { (3.50625 - 3.7125 * y / 400.0).round_to(2) }

// The kinds of mark that are on the screen.
fn marks_on(tab: BrowserTab) -> List<Text> {
  kinds: List<Text> = [
    "#screen .odd", "#screen .runt", "#odd-tips", "#runt-tips", "#spikes", "#plain-tips",
  ]
  kinds.filter(kind => not strokes_in(tab, kind).is_empty())
}

// Zooms in by a step, and keeps what's at x where it is. Returns false at the closest zoom.
fn zoom_in_at(tab: BrowserTab, x: F64) -> Bool {
  if tab.is_disabled("Zoom in") { return false }
  tab.finger_down(css("#screen"), x, 190.0)
  tab.finger_down(css("#screen"), x, 210.0, finger: 2)
  tab.finger_move(css("#screen"), x, 230.0, finger: 2)
  tab.cancel_touch()
  true
}

test "a runt is drawn to its peak, though a smaller one comes just before it" {
  set_time_limit(2m)
  tab = open_clock([(300_100, 0.7), (300_600, 2.5), (600_600, 2.5)])
  expect tab.texts(role(:tab)) == ["Suspects 3", "Runts 3", "Pulses 1,999"]
  for runts in ["#screen .suspect.runt", "#overview .suspect.runt"] {
    expect volts_near(tab, runts, 300.6) == [(0.0, 2.5)]
    expect volts_near(tab, runts, 600.6) == [(0.0, 2.5)]
  }
}

test "a dip and a runt that are close together both show, and nothing between them is colored" {
  set_time_limit(2m)
  tab = open_clock([(300_400, 2.5), (300_600, 1.0)])
  expect tab.texts(role(:tab)) == ["Suspects 2", "Runts 1", "Pulses 1,999"]
  for runts in ["#screen .suspect.runt", "#overview .suspect.runt"] {
    expect volts_near(tab, runts, 300.5) == [(0.0, 1.0), (2.5, 3.3)]
  }
}

test "the worst of a burst of runts shows at every zoom" {
  set_time_limit(2m)
  tab = open_clock(List.filled_by(50, i => (300_002 + 2 * i, 0.7)) + [(300_050, 2.5)])
  expect tab.texts(role(:tab)) == ["Suspects 50", "Runts 50", "Pulses 1,999"]
  x = 300_050.0 / 999.999
  expect volts_near(tab, "#overview .suspect.runt", x) == [(0.0, 2.5)]
  loop {
    expect volts_near(tab, "#screen .suspect.runt", x).last()?.1 == 2.5
    if not zoom_in_at(tab, x) { break }
  }
}

test "spikes that are too small to be suspects show at every zoom, and join no list" {
  set_time_limit(3m)
  tab = open_clock([(100_100, 0.6), (200_400, 2.7)])
  expect tab.texts(role(:tab)) == ["Suspects 0", "Runts 0", "Pulses 1,999"]
  (at, volts) = each((100_100.0, (0.0, 0.6)), (200_400.0, (2.7, 3.3)))
  x = at / 999.999
  loop {
    expect volts_near(tab, "#spikes", x) == [volts]
    expect marks_on(tab) == ["#spikes", "#plain-tips"]
    if not zoom_in_at(tab, x) { break }
  }
}

test "a spike is marked from exactly a tenth of the swing that's in use" {
  set_time_limit(2m)
  tab = open_clock([(100_100, 0.33), (200_100, 0.329999)])
  expect volts_near(tab, "#spikes", 100.1) == [(0.0, 0.33)]
  expect volts_near(tab, "#spikes", 200.1) == []
  tab.type("High (V)", "3.2")
  tab.press("enter")
  expect volts_near(tab, "#spikes", 200.1) == [(0.0, 0.33)]
}

test "nothing is marked on a clean clock, at any zoom" {
  set_time_limit(2m)
  tab = open_clock([])
  loop {
    expect marks_on(tab) == []
    if not zoom_in_at(tab, 500.0) { break }
  }
}

test "a spike's tip is drawn over a suspect, and takes its color only if it's that suspect's peak" {
  set_time_limit(2m)

  // A small spike beside a runt, and another in a pulse that overshoots.
  tab = open_clock([(300_100, 0.6), (300_600, 2.5), (500_300, 2.7), (500_400, 4.0)])
  expect tab.texts(role(:tab)) == ["Suspects 2", "Runts 1", "Pulses 1,999"]
  expect strokes_in(tab, "#plain-tips").map(stroke => stroke.x) == [300.1, 500.3]
  expect strokes_in(tab, "#runt-tips").map(stroke => stroke.x) == [300.6]
  expect strokes_in(tab, "#odd-tips").map(stroke => stroke.x) == [500.4]
  expect tab.count(css("#signal ~ #spikes ~ .odd ~ .runt ~ .tips")) == 1
}
