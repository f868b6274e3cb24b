// The oscilloscope's screen, with its axes.
import ../rules/plot { Mark, plot_height, plot_width, time_marks, voltage_marks }
import ../state/bench
import ../state/display

// With no more samples than this in view, there's room to mark each one.
const most_dots = 120

pub view Screen() {
  live times = time_marks(bench.capture, display.viewport)
  live voltages = voltage_marks(display.plot.scale)

  <div class="screen">
    <div class="voltage-axis">
      for mark in @voltages {
        <span style.top="{display.plot.down(mark.at) * 100.0}%">{mark.label}</span>
      }
    </div>
    <div class="glass">
      <svg
        id="screen"
        class="stretched"
        viewBox="0 0 {plot_width} {plot_height}"
        preserveAspectRatio="none"
        role="img"
        aria-label="The signal"
      >
        <Grid times={@times} voltages={@voltages}/>
        <path id="signal" class="trace" d={display.plot.outline(display.columns)}/>
        if display.columns.size <= most_dots {
          <path class="trace dots" d={display.plot.dots(display.columns)}/>
        }
      </svg>
    </div>
    <div class="time-axis">
      for mark in @times {
        across = display.viewport.across(mark.at)

        // A label at the very end would stick out of the panel.
        if across > 0.96 { continue }
        <span class.wide-only={mark.number % 2 != 0} style.left="{across * 100.0}%">
          {mark.label}
        </span>
      }
    </div>
  </div>
}

view Grid(times: [Mark], voltages: [Mark]) {
  <g class="grid">
    for mark in times { <path d="M{display.plot.x(mark.at)},0V{plot_height}"/> }
    for mark in voltages { <path d="M0,{display.plot.y(mark.at)}H{plot_width}"/> }
  </g>
}
