// The panel that has the screen and its controls.
import icons { Icon }
import ./command_button { CommandButton }
import ./cursor_parts { CursorReadout }
import ./overview { Overview }
import ./screen { Screen }
import ../rules/wording { title_of }
import ../state/bench
import ../state/tour

pub view Scope() {
  <section class="panel scope" aria-label="Oscilloscope">
    <header>
      <TourControls/>
      <ZoomButtons/>
    </header>
    <Screen/>
    <Overview/>
    <CursorReadout/>
  </section>
}

view TourControls() {
  all = tour.route_stops.size.with_noun(tour.route.noun, tour.route.name)

  <div class="buttons tour">
    <CommandButton class="icon small" command={:previous}>
      <Icon name={icons.chevron_left}/>
    </CommandButton>
    <CommandButton class="icon small" command={:next}>
      <Icon name={icons.chevron_right}/>
    </CommandButton>
    <p id="stop" role="status">
      if tour.selected is some(finding) {
        <strong class.odd={finding.is_suspect()} class.runt={finding.is_runt_or_dip()}>
          {title_of(finding)}
        </strong>
        " at {bench.time_text(finding.start())} "
        if tour.position is some(place) {
          <span class="muted">"{(place + 1).with_commas()} of {all}"</span>
        }
      } else {
        <span class="muted">"{all} to visit"</span>
      }
    </p>
  </div>
}

view ZoomButtons() {
  <div class="buttons">
    <CommandButton class="ghost icon small" command={:zoom_out}>
      <Icon name={icons.zoom_out}/>
    </CommandButton>
    <CommandButton class="ghost icon small" command={:zoom_in}>
      <Icon name={icons.zoom_in}/>
    </CommandButton>
    <CommandButton class="ghost icon small" command={:show_all}>
      <Icon name={icons.maximize}/>
    </CommandButton>
  </div>
}
