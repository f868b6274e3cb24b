import random
import ./analysis { analyze }
import ./findings { judge_automatically }
import ./paths { strokes_of }
import ./plot { Scale }
import ./sample { time_of }
import ./waves { glitchy_clock, plain_band, plain_levels, repeated, some_views }

const roomy = Scale { bottom: -50, top: 150 }

// Where each of a finding's samples belongs in the drawing.
fn places_of(samples: [Sample], plot: Plot, finding: Finding) -> List<(F64, F64)> {
  (from, to) = finding.extent()
  first = from / ticks_per_sample
  List.filled_by((to - from) / ticks_per_sample + 1, i => {
    (plot.x(time_of(first + i)), plot.y(samples[first + i]))
  })
}

test "all of every suspect in view is colored, and nothing else is" (seed: u32) {
  var rng = random.new(seed)
  samples = glitchy_clock(edit rng)
  suspects = judge_automatically(analyze(samples, plain_levels, plain_band, :high)).suspects
  for viewport in some_views(samples, edit rng) {
    plot = Plot { viewport, scale: roomy }
    strokes = strokes_of(outline_of_each(samples, plot, suspects))
    shapes = suspects.map(suspect => places_of(samples, plot, suspect))
    for (x, y) in shapes.flatten() {
      if 0.0 < x < 1000.0 { expect strokes.any(stroke => stroke.reaches(x, y)) }
    }

    for stroke in strokes {
      expect stroke.is_within(shapes.filter_map(places => {
        ys = places.filter(((x, _)) => stroke.is_at(x)).map(((_, y)) => y)
        (try ys.min(), try ys.max())
      }))
    }
  }
}

test "ten thousand runts take no more than a stroke for each column" {
  samples = repeated([0, 50, 0, 0, 0], 10_000)
  runts = judge_automatically(analyze(samples, plain_levels, plain_band, :high)).runts
  plot = Plot { viewport: Viewport.whole(time_of(samples.size - 1)), scale: roomy }
  expect runts.size == 10_000 and strokes_of(outline_of_each(samples, plot, runts)).size == 1000
}
