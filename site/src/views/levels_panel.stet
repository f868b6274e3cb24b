// The levels that were found, which can be corrected, the dead band between them, and Smooth.
import widgets/range_slider
import ../rules/levels { BandSetting, Levels, are_apart }
import ../rules/own_levels { Level, after_typing }
import ../rules/sample { Sample, from_volts, max_volts, to_volts }
import ../rules/smoothing { Smoothing }
import ../rules/spikes { least_spike }
import ../rules/units
import ../state/bench
import ../state/session
import ../state/signal

pub view LevelsPanel() {
  <section id="levels" class="panel">
    <header>
      <h2>"Levels"</h2>
      if bench.own_levels is not none {
        <button class="small ghost" on.click={session.choose_levels(none)}>"Find again"</button>
      } else if bench.are_levels_in_doubt {
        <span class="badge warning">"A guess: it rests elsewhere too"</span>
      } else if signal.found is some(found) {
        if found.is_clear {
          <span class="badge">"Found automatically"</span>
        } else {
          <span class="badge warning">"Unclear, so using the extremes"</span>
        }
      }
    </header>
    <SmoothChoice/>
    if bench.levels is some(levels) {
      <LevelFields levels={levels}/>
      <BandSlider levels={levels}/>
    } else {
      <p class="hint">"The signal is flat to within 0.1 mV, so it has no levels to find."</p>
    }
  </section>
}

view SmoothChoice() {
  <div class="smooth">
    <span>"Smooth"</span>
    <div class="segmented" role="group" aria-label="Smooth">
      for smoothing in Smoothing.all {
        <button
          class="small"
          aria-label={if smoothing is :off { "Off" } else { "{smoothing.label} samples" }}
          aria-pressed={smoothing == signal.smoothing}
          on.click={session.choose_smoothing(smoothing)}
        >
          {smoothing.label}
        </button>
      }
    </div>
    <span class="muted">"samples"</span>
  </div>
}

view LevelFields(levels: Levels) {
  var is_refused = false

  task forget_refusal {
    restart on levels

    @is_refused = false
  }

  fn choose(typed: Level, low: Sample?, high: Sample?) {
    if low is some(lower) and high is some(higher) and are_apart(lower, higher) {
      chosen = Levels { low: lower, high: higher }
      session.choose_levels(after_typing(bench.own_levels, typed, chosen))
    } else {
      @is_refused = true
    }
  }

  places = if levels.swing() >= 100_000 { 3 } else { 6 }

  <div class="pair">
    <LevelField
      label="Low (V)"
      volts={to_volts(levels.low).round_to(places)}
      on.enter={choose(:low, from_volts(value), levels.high)}
    />
    <LevelField
      label="High (V)"
      volts={to_volts(levels.high).round_to(places)}
      on.enter={choose(:high, levels.low, from_volts(value))}
    />
  </div>
  <div class="remark">
    if @is_refused {
      <p class="danger" role="alert">
        "Low has to be at least 0.1 mV under high, and both within ±{max_volts} V."
      </p>
    } else {
      <p id="spike-limit" class="hint">
        "Spikes are marked from a tenth of the swing, {units.volts(least_spike(levels))}."
        if signal.is_smoothed { " Their blue marks aren't smoothed." }
      </p>
    }
  </div>
}

// A browser reports no change if what's typed is what was there, though that confirms a guess.
view LevelField(label: Str, volts: F64, on.enter: F64) {
  var is_typing = false

  fn confirm() {
    if @is_typing { on.enter(volts) }
    @is_typing = false
  }

  <label
    on.input={@is_typing = true}
    on.change={@is_typing = false}
    on.keyup.enter={confirm()}
    on.focusout={confirm()}
  >
    {label}
    <input value={volts} on.change={on.enter(value)}/>
  </label>
}

view BandSlider(levels: Levels) {
  var range = range_slider.Range { low: bench.band.bottom, high: bench.band.top }

  task apply_range {
    restart on @range

    session.choose_band(BandSetting { bottom: @range.low, top: @range.high })
  }

  band = levels.dead_band(bench.band)

  <div class="band">
    <div class="row">
      <span>"Dead band"</span>
      <span class="end muted">"{bench.band.bottom}% to {bench.band.top}%"</span>
    </div>
    <range_slider.Slider
      aria-label="Dead band"
      low_label="Bottom of the dead band"
      high_label="Top of the dead band"
      min={10}
      max={90}
      value={edit @range}
    />
    <p id="band-volts" class="hint">
      "An edge has to cross all of {units.volts(band.bottom)} to {units.volts(band.top)}."
    </p>
  </div>
}
