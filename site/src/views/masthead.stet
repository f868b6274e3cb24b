import icons { Icon }
import widgets/menus
import widgets/shortcuts
import ./generator_dialog { GeneratorDialog }
import ../rules/units
import ../state/commands
import ../state/importing
import ../state/signal

pub view Masthead() {
  var is_generating = false

  capture = signal.shown

  <header>
    <img src="/icon.svg" alt="" width="34" height="34"/>
    <hgroup>
      <h1>"Captured Signal Scope"</h1>
      <p id="about-capture" class="hint">
        "{capture.name} · {capture.samples.size.with_commas()} samples"
        " at {units.round_quantity(capture.rate, "S/s", digits: 4)}"
        if signal.is_smoothed { " · smoothed over {signal.smoothing.count()} samples" }
      </p>
    </hgroup>
    <menus.Popover class="ghost wide-only" popup_label="Keyboard shortcuts">
      view label() { <Icon name={icons.keyboard}/>"Keys" }
      <shortcuts.Sheet commands={commands.all}/>
    </menus.Popover>
    <button on.click={@is_generating = true}><Icon name={icons.activity}/>"Generate…"</button>
    <button class="primary" on.click={importing.begin()}>
      <Icon name={icons.clipboard_paste}/>"Paste or open samples"
    </button>
  </header>
  if @is_generating { <GeneratorDialog on.close={@is_generating = false}/> }
}
