import widgets/dialog
import ../rules/generator { Pattern, Recipe, generate }
import ../state/session

table Length | samples: Size {
  short      | 100_000
  usual      | 1_000_000
  long       | 4_000_000
}

// These last from one opening of the dialog to the next.
var recipe = Recipe {}
var length = Length.usual

pub view GeneratorDialog(on.close) {
  fn accept() {
    session.open(generate(Recipe {
      ..@recipe,
      size: @length.samples,
      seed: Random.below(1_000_000),
    }))

    on.close()
  }

  <dialog.Dialog aria-label="Generate a capture" on.close={on.close()}>
    <form on.submit={accept()}>
      <h3>"Generate a capture"</h3>
      <label>
        "Signal"
        <select value={edit @recipe.pattern}>
          for pattern in Pattern.all { <option value={pattern.name}>{pattern.label}</option> }
        </select>
      </label>
      <label>
        "Length"
        <select value={edit @length}>
          for choice in Length.all {
            <option value={choice.name}>"{choice.samples.with_commas()} samples"</option>
          }
        </select>
      </label>
      <label>
        "Faults: up to {@recipe.faults}"
        <input type="range" aria-label="Faults" min="0" max="30" value={edit @recipe.faults}/>
        <small>"Runts, spikes, ringing and more, hidden in new places each time."</small>
      </label>
      <label>
        "Noise: {(F64(@recipe.noise) / 10.0).to_fixed(1)}% of the swing"
        <input type="range" aria-label="Noise" min="0" max="60" value={edit @recipe.noise}/>
      </label>
      <footer>
        <button type="button" on.click={on.close()}>"Cancel"</button>
        <button class="primary">"Generate"</button>
      </footer>
    </form>
  </dialog.Dialog>
}
