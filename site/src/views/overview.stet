// The whole capture in a strip, with a frame round the part that's on the screen.
import extra/gestures
import ./annotations { SuspectTraces }
import ../rules/plot { Plot, Scale, plot_height, plot_width }
import ../rules/sample { Ticks }
import ../rules/stops { suspect_near }
import ../state/bench
import ../state/display
import ../state/tour

const narrowest_frame = 7.0

pub view Overview() {
  var pointers = gestures.Pointers()

  live whole = Plot {
    viewport: bench.whole_view,
    scale: Scale.covering(bench.whole_columns, display.voltage_range.0, display.voltage_range.1),
  }

  live outline = @whole.outline(bench.whole_columns)

  <div class="overview">
    <svg
      id="overview"
      class="stretched"
      viewBox="0 0 {plot_width} {plot_height}"
      preserveAspectRatio="none"
      role="img"
      aria-label="The whole capture. On screen: {bench.time_text(display.viewport.start)} to {bench.time_text(display.viewport.end())}"
      on.pointerdown={if event.button == 0 { @pointers.press(event) }}
      on.pointermove={if @pointers.move(event) is not none { display.center_on(time_under(event)) }}
      on.pointerup={if @pointers.lift(event) { go_to(time_under(event)) }}
      on.pointercancel={@pointers.cancel(event)}
    >
      <path class="trace" d={@outline}/>
      <SuspectTraces plot={@whole}/>
      <Frame left={@whole.x(display.viewport.start)} right={@whole.x(display.viewport.end())}/>
    </svg>
  </div>
}

fn time_under(event: PointerEvent) -> Ticks { bench.whole_view.time_at(event.x / event.width) }

fn go_to(time: Ticks) {
  match suspect_near(bench.findings, time, bench.whole_view) {
    some(suspect) => tour.visit(suspect)
    none => display.center_on(time)
  }
}

view Frame(left: F64, right: F64) {
  width = max(right - left, narrowest_frame)

  <rect class="frame" x={(left + right - width) / 2.0} width={width} y="0" height={plot_height}/>
}
