import random
import test_tabs { BrowserTab, css }
import ./fixtures { bars_in, faulty_clock, open_with, text_of }
import ./rules/plot { Plot, Scale }
import ./rules/sample { Sample, time_of }
import ./rules/viewport { Viewport }
import ./rules/waves { glitchy_clock }

with test_tabs

// Where a spike belongs on the screen. Its foot is at the voltage of the nearer neighbor.
data Place { x: F64, tip: F64, foot: F64 }

// The samples are in volts, and the swing is 100 V.
fn spikes_in(volts: [Sample], plot: Plot) -> List<Place> {
  var places = List<Place>()
  for at in 1..volts.size - 1 {
    (tip, neighbors) = (volts[at], [volts[at - 1], volts[at + 1]])
    if neighbors.all(it => tip >= it + 10) or neighbors.all(it => tip <= it - 10) {
      foot = neighbors.min_by(it => (it - tip).abs()) else panic("there are two")
      places.push(Place {
        x: plot.x(time_of(at)),
        tip: plot.y(Int(tip) * 1_000_000),
        foot: plot.y(Int(foot) * 1_000_000),
      })
    }
  }

  places
}

// A mark that's drawn for several spikes may be off in time by half its width.
const slack = 2.11

fn expect_marked(tab: BrowserTab, spikes: [Place]) {
  tips = ["#plain-tips", "#odd-tips", "#runt-tips"].flat_map(path => bars_in(tab, path))
  for spike in spikes.filter(it => 0.0 <= it.x <= 1000.0) {
    expect tips.any(bar => bar.x.is_near(spike.x, slack) and bar.top <= spike.tip <= bar.bottom)
  }

  for bar in tips + bars_in(tab, "#spikes") {
    near = spikes.filter(it => it.x.is_near(bar.x, slack))
    expect bar.is_within(near.map(it => (min(it.tip, it.foot), max(it.tip, it.foot))))
  }
}

test "every spike in view has a mark out to its voltage, and nothing else has one" {
  set_time_limit(5m)
  var rng = random.new(each(0..10))
  var volts = glitchy_clock(edit rng)

  // These fix the scale at -40 V to 140 V, and are as near the ends as a spike can be.
  volts[1] = -30
  volts[volts.size - 2] = 130
  scale = Scale { bottom: -40_000_001, top: 140_000_001 }

  tab = open_with(volts.map(value => F64(value)))
  expect (tab.value("Low (V)"), tab.value("High (V)")) == ("0", "100")
  tab.press("0")
  var viewport = Viewport.whole(time_of(volts.size - 1))
  for _ in 0..6 {
    expect_marked(tab, spikes_in(volts, Plot { viewport, scale }))
    tab.click("Zoom in")
    is_left = rng.chance(0.5)
    tab.press(if is_left { "," } else { "." })
    viewport = viewport.zoomed(2.0).panned(if is_left { -0.25 } else { 0.25 })
  }
}

test "the page says how large a spike has to be" {
  expect text_of(open_with(faulty_clock()), "#spike-limit")
    == "Spikes are marked from a tenth of the swing, 1.000 V."
}

test "the spikes of noise fade, and are joined into few marks" {
  set_time_limit(2m)
  tab = open_with(faulty_clock())
  expect tab.attribute(css("#plain-tips"), "stroke-opacity") == "1"
  tab.click("Generate…")
  tab.type("Noise", "60")
  tab.click("Generate")
  tab.click("Show the whole capture")
  opacity = tab.attribute(css("#plain-tips"), "stroke-opacity")?.to_float() else panic("it's set")
  expect 0.2 <= opacity < 0.25

  // There are some 80,000, at the levels and on the edges, and each column gets just a few marks.
  expect 2 * 500 <= bars_in(tab, "#spikes").size <= 4 * 500
  expect 2 * 250 <= bars_in(tab, "#plain-tips").size <= 10 * 250
}
