// The oscilloscope's screen, with its axes.
import extra/gestures
import ./annotations { Breaches, Ghost, Selection, SpikeStems, SpikeTips, SuspectTraces }
import ./cursor_parts { CursorLines, CursorRail }
import ../rules/levels { Levels }
import ../rules/plot { Mark, plot_height, plot_width, time_marks, voltage_marks }
import ../state/bench
import ../state/display
import ../state/signal
import ../state/tour

// With no more samples than this in view, there's room to mark each one.
const most_dots = 120

pub view Screen() {
  var pointers = gestures.Pointers()

  live times = time_marks(signal.shown, display.viewport)
  live voltages = voltage_marks(display.plot.scale)

  <div class="screen">
    <Breaches/>
    <CursorRail/>
    <div class="voltage-axis">
      for mark in @voltages {
        <span style.top="{display.plot.down(mark.at) * 100.0}%">{mark.label}</span>
      }
    </div>
    <div class="glass">
      <svg
        id="screen"
        class="stretched"
        viewBox="0 0 {plot_width} {plot_height}"
        preserveAspectRatio="none"
        role="img"
        aria-label="The signal"
        on.pointerdown={if event.button == 0 { @pointers.press(event) }}
        on.pointermove={if @pointers.move(event) is some(motion) { follow(motion, event.width) }}
        on.pointerup={
          if @pointers.lift(event) { tour.pick(display.viewport.time_at(event.x / event.width)) }
        }
        on.pointercancel={@pointers.cancel(event)}
        on.wheel.prevent={turn_wheel(event)}
      >
        <Grid times={@times} voltages={@voltages}/>
        if bench.levels is some(levels) { <LevelLines levels={levels}/> }
        <Ghost/>
        <path id="signal" class="trace" d={display.plot.outline(display.columns)}/>
        <SpikeStems/>
        <SuspectTraces plot={display.plot}/>
        if display.columns.size <= most_dots {
          <path class="trace dots" d={display.plot.dots(display.columns)}/>
        }
        <SpikeTips/>
      </svg>
      <div class="overlay">
        if bench.levels is some(levels) { <BandLabel levels={levels}/> }
        <Selection/>
        <CursorLines/>
      </div>
    </div>
    <div class="time-axis">
      for mark in @times {
        across = display.viewport.across(mark.at)

        // A label at the very end would stick out of the panel.
        if across > 0.96 { continue }
        <span class.wide-only={mark.number % 2 != 0} style.left="{across * 100.0}%">
          {mark.label}
        </span>
      }
    </div>
  </div>
}

fn follow(motion: gestures.Motion, width: F64) {
  display.zoom(motion.scale, across: motion.x / width, moved: motion.dx / width)
}

// Scrolling up and down zooms, and scrolling sideways pans.
fn turn_wheel(event: PointerEvent) {
  follow(gestures.wheel(event, always_zooms: event.dy.abs() > event.dx.abs()), event.width)
}

view Grid(times: [Mark], voltages: [Mark]) {
  <g class="grid">
    for mark in times { <path d="M{display.plot.x(mark.at)},0V{plot_height}"/> }
    for mark in voltages { <path d="M0,{display.plot.y(mark.at)}H{plot_width}"/> }
  </g>
}

view LevelLines(levels: Levels) {
  band = levels.dead_band(bench.band)
  (top, bottom) = (display.plot.y(band.top), display.plot.y(band.bottom))

  <rect class="dead-band" y={top} width={plot_width} height={(bottom - top).round_to(1)}/>
  <path
    class="level"
    d="M0,{display.plot.y(levels.low)}H{plot_width}M0,{display.plot.y(levels.high)}H{plot_width}"
  />
}

view BandLabel(levels: Levels) {
  <span
    class="band-label"
    style.top="{display.plot.down(levels.dead_band(bench.band).top) * 100.0}%"
  >
    "dead band"
  </span>
}
