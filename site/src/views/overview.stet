// The whole capture in a strip, with a frame round the part that's on the screen.
import ../rules/plot { Plot, Scale, plot_height, plot_width }
import ../state/bench
import ../state/display

const narrowest_frame = 7.0

pub view Overview() {
  var is_held = false

  live whole = Plot {
    viewport: bench.whole_view,
    scale: Scale.covering(bench.whole_columns, bench.voltage_range.0, bench.voltage_range.1),
  }

  live outline = @whole.outline(bench.whole_columns)

  fn drag(event: PointerEvent) {
    if @is_held {
      display.center_on(bench.whole_view.time_at(event.x / event.width))
    }
  }

  <div class="overview">
    <svg
      id="overview"
      class="stretched"
      viewBox="0 0 {plot_width} {plot_height}"
      preserveAspectRatio="none"
      role="img"
      aria-label="The whole capture. On screen: {bench.time_text(display.viewport.start)} to {bench.time_text(display.viewport.end())}"
      on.pointerdown={
        @is_held = event.button == 0
        drag(event)
      }
      on.pointermove={drag(event)}
      on.pointerup={@is_held = false}
      on.pointercancel={@is_held = false}
    >
      <path class="trace" d={@outline}/>
      <Frame left={@whole.x(display.viewport.start)} right={@whole.x(display.viewport.end())}/>
    </svg>
  </div>
}

view Frame(left: F64, right: F64) {
  width = max(right - left, narrowest_frame)

  <rect class="frame" x={(left + right - width) / 2.0} width={width} y="0" height={plot_height}/>
}
