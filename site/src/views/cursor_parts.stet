// The cursors' handles, their lines and what they read.
import ./command_button { CommandButton }
import ../rules/snapping { voltage_at }
import ../rules/units
import ../state/bench
import ../state/cursors { Cursor }
import ../state/signal

// A press anywhere on the rail takes hold of the nearer handle.
pub view CursorRail() {
  var held: Cursor? = none

  fn grab(event: PointerEvent) {
    if event.button != 0 { return }
    @held = cursors.nearest_to(event.x / event.width)
    drag(event)
  }

  fn drag(event: PointerEvent) {
    if @held is some(cursor) { cursors.drag(cursor, event.x / event.width) }
  }

  <div
    id="rail"
    on.pointerdown={grab(event)}
    on.pointermove={drag(event)}
    on.pointerup={@held = none}
    on.pointercancel={@held = none}
  >
    for cursor in Cursor.all { <Handle cursor={cursor}/> }
  </div>
}

view Handle(cursor: Cursor) {
  percent = cursors.handle_across(cursor) * 100.0

  <span
    class="handle"
    class.waiting={cursors.across(cursor) is none}
    style.left="{percent}%"
    role="slider"
    tabindex="0"
    aria-label="Cursor {cursor.label}"
    aria-valuenow={percent.round()}
    aria-valuetext={reading_of(cursor) else "not placed"}
    on.keydown.left.prevent={cursors.step(cursor, is_forward: false)}
    on.keydown.right.prevent={cursors.step(cursor, is_forward: true)}
  >
    {cursor.label}
  </span>
}

pub view CursorLines() {
  for cursor in Cursor.all {
    if cursors.across(cursor) is some(across) {
      <div class="cursor-line" style.left="{across * 100.0}%"></div>
    }
  }
}

fn reading_of(cursor: Cursor) -> Text? {
  time = try cursors.time_of(cursor)
  what = match bench.analysis.transitions.first_where(edge => edge.time == time) {
    some(transition) => "{transition.edge.direction.name} edge"
    none => units.volts(voltage_at(signal.shown.samples, time))
  }

  "{units.round_quantity(signal.shown.seconds(time), "s", digits: 7)}, {what}"
}

pub view CursorReadout() {
  <div class="readout">
    if Cursor.all.all(cursor => cursors.time_of(cursor) is none) {
      <p class="hint">"Scroll or pinch to zoom, and drag to pan. Slide A and B in to measure."</p>
    } else {
      <Readings/>
    }
    <div class="row">
      <CommandButton class="ghost small" command={:fit_cursors}>"Fit cursors"</CommandButton>
      <CommandButton class="ghost small" command={:clear_cursors}>"Clear"</CommandButton>
      <label>
        <input
          type="checkbox"
          role="switch"
          checked={cursors.snaps}
          on.change={cursors.set_snapping(checked)}
        />
        "Snap to edges"
      </label>
    </div>
  </div>
}

view Readings() {
  <dl id="cursor-readings">
    for cursor in Cursor.all {
      if reading_of(cursor) is some(reading) {
        <div><dt>{cursor.label}</dt><dd>{reading}</dd></div>
      }
    }
    if cursors.time_of(:a) is some(a) and cursors.time_of(:b) is some(b) {
      <div><dt>"Δt"</dt><dd>{bench.time_text(b - a)}</dd></div>
      if a != b {
        <div>
          <dt>"1/Δt"</dt><dd>{units.quantity(1.0 / signal.shown.seconds((b - a).abs()), "Hz")}</dd>
        </div>
      }
    }
  </dl>
}
