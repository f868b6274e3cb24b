// Marks on the screen for the suspects, the spikes and the selection.
import ../rules/overlays { ghost_outline, is_worth_comparing, outline_of_each }
import ../rules/plot { Plot }
import ../rules/spike_marks { brightness_of, stems_of, tips_of }
import ../state/bench
import ../state/display
import ../state/raw_spikes
import ../state/signal
import ../state/tour

live ghost = match (bench.typical, tour.selected) {
  (some(typical), some(finding)) if is_worth_comparing(finding, typical, display.viewport) =>
    ghost_outline(signal.shown.samples, display.plot, typical, finding)
  else => ""
}

live odd_pulses = bench.findings.suspects.filter(suspect => not suspect.is_runt_or_dip())
live runts_and_dips = bench.findings.suspects.filter(suspect => suspect.is_runt_or_dip())

live plain_tips = tips_of(signal.raw.samples, display.plot, raw_spikes.by_color.plain)
live brightness = brightness_of(@plain_tips, display.plot)

pub view Ghost() {
  <path id="ghost" class="trace ghost" d={@ghost}/>
}

// From far out a busy trace is a solid band, and these colors are what shows inside it.
pub view SuspectTraces(plot: Plot) {
  odd = outline_of_each(signal.shown.samples, plot, @odd_pulses)
  runts = outline_of_each(signal.shown.samples, plot, @runts_and_dips)

  <path class="trace suspect odd" d={odd}/>
  <path class="trace suspect runt" d={runts}/>
  if not runts.is_empty() { <path class="trace suspect stripes" d={odd}/> }
}

pub view SpikeStems() {
  stems = stems_of(signal.raw.samples, display.plot, raw_spikes.by_color.plain)

  <path
    id="spikes"
    class="spike"
    stroke-opacity={0.6 + 0.4 * @brightness}
    d={display.plot.strokes(stems)}
  />
}

pub view SpikeTips() {
  (samples, plot) = (signal.raw.samples[..], display.plot)

  <g class="spike tips">
    <path id="runt-tips" d={plot.strokes(tips_of(samples, plot, raw_spikes.by_color.runt))}/>
    <path id="odd-tips" d={plot.strokes(tips_of(samples, plot, raw_spikes.by_color.odd))}/>
    <path id="plain-tips" stroke-opacity={0.2 + 0.8 * @brightness} d={plot.strokes(@plain_tips)}/>
  </g>
}

pub view Breaches() {
  finding = tour.selected else return
  breaches = bench.breaches(finding)

  if breaches.is_empty() { return }

  <ul
    id="breaches"
    class="odd"
    class.runt={finding.is_runt_or_dip()}
    aria-label="Limits that it broke"
  >
    for breach in breaches { <li>{breach}</li> }
  </ul>
}

// This is HTML, since text in the stretched drawing would be stretched too.
pub view Selection() {
  finding = tour.selected else return
  left = display.viewport.across(finding.start()).clamp(-0.1, 1.1)
  right = display.viewport.across(finding.end()).clamp(-0.1, 1.1)

  <div
    class="selection"
    class.odd={finding.is_suspect()}
    class.runt={finding.is_runt_or_dip()}
    style.left="{left * 100.0}%"
    style.width="{(right - left) * 100.0}%"
    style.--middle="{(left + right) * 50.0}cqw"
  >
    if right >= 0.0 and left <= 1.0 {
      <span>{bench.time_text(finding.end() - finding.start())}</span>
    }
  </div>
  if not @ghost.is_empty() { <p class="legend hint">"A typical pulse"</p> }
}
