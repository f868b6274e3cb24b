import icons { Icon }
import ./command_button { CommandButton }
import ../rules/histogram { Bar }
import ../rules/measures { Measure }
import ../state/bench
import ../state/chart
import ../state/signal
import ../state/tour

pub view HistogramPanel() {
  <section id="histogram" class="panel">
    <header>
      <h2>"Histogram"</h2>
      <div class="segmented" role="group" aria-label="What to count pulses by">
        for choice in Measure.all {
          <button
            class="small"
            aria-pressed={choice == chart.measure}
            on.click={chart.choose_measure(choice)}
          >
            {choice.label(bench.polarity)}
          </button>
        }
      </div>
    </header>
    bars = chart.bars
    if bars.map(bar => bar.count).max() is some(tallest) {
      // This takes the focus when a zoom removes the bar that had it.
      <div class="bars" role="group" aria-label="Bars" tabindex="-1">
        for bar in bars key bar.bin.low { <BarButton bar={bar} tallest={tallest}/> }
      </div>
      <Axis measure={chart.measure} low={bars[0].bin.low} high={bars[bars.size - 1].bin.high}/>
      <ZoomControls/>
    } else {
      <p class="hint">"There are no pulses to count."</p>
    }
  </section>
}

view ZoomControls() {
  <div class="zoom">
    <p id="outside" class="hint" role="status">
      if chart.zoom is :inside(_) {
        all = chart.bars.sum(bar => bar.count) + chart.outside
        "Zoomed in, with {chart.outside.with_commas()} of {all.with_commas()} pulses outside."
      } else {
        "Click a bar to visit its pulses. Heights are logarithmic."
      }
    </p>
    <div class="zoom-buttons">
      <CommandButton class="small" command={:zoom_on_bar}>
        <Icon name={icons.zoom_in}/>"Zoom in"
      </CommandButton>
      <CommandButton class="small" command={:whole_histogram}>"Whole"</CommandButton>
    </div>
  </div>
}

// On a linear scale, one pulse in thousands would be too small to see.
fn height_of(count: Int, tallest: Int) -> F64 {
  (100.0 * F64(count).log1p() / F64(tallest).log1p()).round()
}

view BarButton(bar: Bar, tallest: Int) {
  label = "{bench.bin_text(bar.bin)}: {bar.count.with_noun("pulse", "pulses")}"

  if bar.count == 0 {
    <span class="slot"></span>
  } else {
    <button
      class="plain slot"
      aria-label={label}
      data-tip={label}
      aria-pressed={tour.bin == chart.zoom.part_of(bar)}
      on.click={tour.visit_bin(chart.zoom.part_of(bar))}
    >
      <span class="bar" style.height="{height_of(bar.count, tallest)}%">
        if bar.odd_count > 0 {
          <span class="bar odd" style.height="{height_of(bar.odd_count, bar.count)}%"></span>
        }
      </span>
    </button>
  }
}

view Axis(measure: Measure, low: Int, high: Int) {
  <div class="axis">
    for value in [low, (low + high) / 2, high] { <span>{measure.show(value, signal.shown)}</span> }
  </div>
}
