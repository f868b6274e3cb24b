import random
import test_tabs { BrowserTab, css }
import ./fixtures { faulty_clock, levels, open_with, plain_clock, points_of, strokes_in, text_of }
import ./rules/plot { Plot, Scale }
import ./rules/sample { Sample, time_of }
import ./rules/viewport { Viewport }
import ./rules/waves { glitchy_clock }

with test_tabs

// Where a spike belongs on the screen. Its foot is at the voltage of the nearer neighbor.
data Place { x: F64, tip: F64, foot: F64 }

// The samples are in volts, and the swing is 100 V.
fn spikes_in(volts: [Sample], plot: Plot) -> List<Place> {
  var places = List<Place>()
  for at in 1..volts.size - 1 {
    (tip, neighbors) = (volts[at], [volts[at - 1], volts[at + 1]])
    if neighbors.all(it => tip >= it + 10) or neighbors.all(it => tip <= it - 10) {
      foot = neighbors.min_by(it => (it - tip).abs()) else panic("there are two")
      places.push(Place {
        x: plot.x(time_of(at)),
        tip: plot.y(Int(tip) * 1_000_000),
        foot: plot.y(Int(foot) * 1_000_000),
      })
    }
  }

  places
}

// A mark that's drawn for several spikes may be off in time by half its width.
const slack = 2.11

fn expect_marked(tab: BrowserTab, spikes: [Place]) {
  tips = ["#plain-tips", "#odd-tips", "#runt-tips"].flat_map(path => strokes_in(tab, path))
  for spike in spikes.filter(it => 0.0 <= it.x <= 1000.0) {
    expect tips.any(
      stroke => stroke.x.is_near(spike.x, slack) and stroke.top <= spike.tip <= stroke.bottom
    )
  }

  for stroke in tips + strokes_in(tab, "#spikes") {
    near = spikes.filter(it => it.x.is_near(stroke.x, slack))
    expect stroke.is_within(near.map(it => (min(it.tip, it.foot), max(it.tip, it.foot))))
  }
}

test "every spike in view has a mark out to its voltage, and nothing else has one" {
  set_time_limit(5m)
  follow_spikes_in(each(0..10), "Off")
}

test "the spikes of a smoothed trace are marked just as they were captured" {
  set_time_limit(5m)
  (seed, smoothing) = each((0, "3 samples"), (1, "5 samples"), (2, "9 samples"))
  follow_spikes_in(seed, smoothing)
}

fn follow_spikes_in(seed: Int, smoothing: Str) {
  var rng = random.new(seed)
  var volts = glitchy_clock(edit rng)

  // These fix the scale at -40 V to 140 V, and are as near the ends as a spike can be.
  volts[1] = -30
  volts[volts.size - 2] = 130
  scale = Scale { bottom: -40_000_001, top: 140_000_001 }

  tab = open_with(volts.map(value => F64(value)))
  if smoothing != "Off" { tab.click(smoothing) }
  expect levels(tab) == ("0", "100")
  tab.click("Show the whole capture")
  var viewport = Viewport.whole(time_of(volts.size - 1))
  for _ in 0..6 {
    expect_marked(tab, spikes_in(volts, Plot { viewport, scale }))
    tab.click("Zoom in")
    is_left = rng.chance(0.5)
    tab.press(if is_left { "," } else { "." })
    viewport = viewport.zoomed(2.0).panned(if is_left { -0.25 } else { 0.25 })
  }
}

test "a surge that's smoothed into a suspect keeps a stem, and room on the screen" {
  var volts = plain_clock()
  volts[5025] = 15.0
  tab = open_with(volts)
  expect tab.count(css(".finding")) == 1 and strokes_in(tab, "#spikes").is_empty()
  tab.click("5 samples")
  tab.press("0")

  // The scale runs from a sixteenth under 0 V to a sixteenth over 15 V, and the trace gets to 3 V.
  expect strokes_in(tab, "#spikes").map(stroke => (stroke.x, stroke.top, stroke.bottom))
    == [(500.0, 22.2, 377.8)]
  expect points_of(tab, "#signal").map(((_, y)) => y).min() == 306.7
}

test "spikes show though smoothing has made the signal flat" {
  tab = open_with([0.0, 1.0, 0.0, 0.0, 1.0, 0.0])
  tab.click("3 samples")
  expect text_of(tab, "#counts") == "0 edges and 0 whole pulses."
  expect strokes_in(tab, "#spikes").map(stroke => (stroke.x, stroke.top, stroke.bottom))
    == [(200.0, 22.2, 377.8), (800.0, 22.2, 377.8)]
}

test "the page says how large a spike has to be, and that its mark isn't smoothed" {
  tab = open_with(faulty_clock())
  limit = "Spikes are marked from a tenth of the swing, 1.000 V."
  expect text_of(tab, "#spike-limit") == limit
  tab.click("3 samples")
  expect text_of(tab, "#spike-limit") == "{limit} Their blue marks aren't smoothed."
}

test "the spikes of noise fade, and are joined into few marks" {
  set_time_limit(2m)
  tab = open_with(faulty_clock())
  expect tab.attribute(css("#plain-tips"), "stroke-opacity") == "1"
  tab.click("Generate…")
  tab.type("Noise", "60")
  tab.click("Generate")
  tab.click("Show the whole capture")
  opacity = tab.attribute(css("#plain-tips"), "stroke-opacity")?.to_float() else panic("it's set")
  expect 0.2 <= opacity < 0.25

  // There are some 80,000, at the levels and on the edges, and each column gets just a few marks.
  expect 2 * 500 <= strokes_in(tab, "#spikes").size <= 4 * 500
  expect 2 * 250 <= strokes_in(tab, "#plain-tips").size <= 10 * 250
}
