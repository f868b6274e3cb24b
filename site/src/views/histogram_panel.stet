import ../rules/histogram { Bar, histogram }
import ../rules/measures { Measure }
import ../state/bench
import ../state/tour

pub view HistogramPanel() {
  var measure = Measure.width

  live bars = histogram(bench.findings.pulses, @measure, bench.capture)

  <section id="histogram" class="panel">
    <header>
      <h2>"Histogram"</h2>
      <div class="segmented" role="group" aria-label="What to count pulses by">
        for choice in Measure.all {
          <button class="small" aria-pressed={choice == @measure} on.click={@measure = choice}>
            {choice.label(bench.polarity)}
          </button>
        }
      </div>
    </header>
    if @bars.map(bar => bar.count).max() is some(tallest) {
      <div class="bars">
        for bar in @bars key bar.bin.low { <BarButton bar={bar} tallest={tallest}/> }
      </div>
      <Axis measure={@measure} low={@bars[0].bin.low} high={@bars[@bars.size - 1].bin.high}/>
      <p class="hint">"Click a bar to visit its pulses. Heights are logarithmic."</p>
    } else {
      <p class="hint">"There are no pulses to count."</p>
    }
  </section>
}

// On a linear scale, one pulse in thousands would be too small to see.
fn height_of(count: Int, tallest: Int) -> F64 {
  (100.0 * F64(count).log1p() / F64(tallest).log1p()).round()
}

view BarButton(bar: Bar, tallest: Int) {
  label = "{bench.bin_text(bar.bin)}: {bar.count.with_noun("pulse", "pulses")}"

  if bar.count == 0 {
    <span class="slot"></span>
  } else {
    <button
      class="plain slot"
      aria-label={label}
      data-tip={label}
      aria-pressed={tour.bin == bar.bin}
      on.click={tour.visit_bin(bar.bin)}
    >
      <span class="bar" style.height="{height_of(bar.count, tallest)}%">
        if bar.odd_count > 0 {
          <span class="bar odd" style.height="{height_of(bar.odd_count, bar.count)}%"></span>
        }
      </span>
    </button>
  }
}

view Axis(measure: Measure, low: Int, high: Int) {
  <div class="axis">
    for value in [low, (low + high) / 2, high] { <span>{measure.show(value, bench.capture)}</span> }
  </div>
}
