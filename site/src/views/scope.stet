// The panel that has the screen and its controls.
import icons { Icon }
import ./command_button { CommandButton }
import ./overview { Overview }
import ./screen { Screen }

pub view Scope() {
  <section class="panel scope" aria-label="Oscilloscope">
    <header>
      <ZoomButtons/>
    </header>
    <Screen/>
    <Overview/>
  </section>
}

view ZoomButtons() {
  <div class="buttons">
    <CommandButton class="ghost icon small" command={:zoom_out}>
      <Icon name={icons.zoom_out}/>
    </CommandButton>
    <CommandButton class="ghost icon small" command={:zoom_in}>
      <Icon name={icons.zoom_in}/>
    </CommandButton>
    <CommandButton class="ghost icon small" command={:show_all}>
      <Icon name={icons.maximize}/>
    </CommandButton>
  </div>
}
