// The panel that has the screen and its controls.
import ./screen { Screen }

pub view Scope() {
  <section class="panel scope" aria-label="Oscilloscope">
    <Screen/>
  </section>
}
