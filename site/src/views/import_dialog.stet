import icons { Icon }
import uploads
import widgets/dialog
import ../rules/plot { Plot, Scale, columns_in, plot_height, plot_width }
import ../rules/reader/reading { Reading }
import ../rules/sample { time_of }
import ../rules/viewport { Viewport }
import ../state/importing

const longest_paste_to_edit = 20_000

pub view ImportDialog() {
  <dialog.Dialog aria-label="Open samples" on.close={importing.hide()}>
    <form on.submit={importing.accept()}>
      <h3>"Open samples"</h3>
      <uploads.DropZone class="stack" on.files={importing.hold_first(value)}>
        if importing.held is some(held) {
          <HeldSource name={held.name}/>
        } else {
          <SampleField/>
        }
      </uploads.DropZone>
      if importing.channels.size > 1 {
        <ChannelField/>
      } else if importing.leaves_out_text and importing.channels.first() is some(name) {
        <p id="only-channel" class="hint">"The only column of voltages is {name}."</p>
      }
      match importing.outcome {
        some(:read(reading)) => <Preview reading={reading}/>
        some(:refused(message)) => <p class="alert danger" role="alert">{message}</p>
        none => if importing.hold_file.running { <p role="status">"Reading the file…"</p> }
      }
      <label>
        "Sample rate"
        <input
          aria-label="Sample rate"
          aria-invalid={importing.rate is none}
          value={importing.rate_text}
          on.input={importing.set_rate_text(value)}
        />
        if importing.rate is none {
          <small class="danger">"Write a rate such as 500 MS/s, 48k or 2e6."</small>
        }
      </label>
      <footer>
        <button type="button" on.click={importing.finish()}>"Cancel"</button>
        <button class="primary" disabled={not importing.is_ready}>"Measure"</button>
      </footer>
    </form>
  </dialog.Dialog>
}

view SampleField() {
  fn catch_long_paste(event: TextEvent) {
    if event.text.size <= longest_paste_to_edit { return }
    event.prevent_default()
    importing.hold_text(event.text)
  }

  <label>
    "Samples"
    <textarea
      aria-label="Samples"
      autofocus
      spellcheck="false"
      placeholder="0.02, 0.01, 1.4, 3.41, 3.29, …"
      value={importing.typed}
      on.input={importing.set_typed(value)}
      on.paste={catch_long_paste(event)}
    ></textarea>
    <small>
      "Voltages, parted by lines, commas or spaces. Or a scope's CSV, with the time first on each row."
      " They're in volts and seconds, unless a heading gives a unit such as (mV) or [µs]."
    </small>
  </label>
  <div class="row">
    <uploads.FileButton multiple={false} on.files={importing.hold_first(value)}>
      <Icon name={icons.folder_open}/>"Choose a file"
    </uploads.FileButton>
    <span class="hint">"or drop one here. Nothing leaves your device."</span>
  </div>
}

view HeldSource(name: Str) {
  <div class="row">
    <Icon name={icons.file_text}/>
    <strong>{name}</strong>
    <button type="button" class="small end" on.click={importing.discard()}>
      "Use something else"
    </button>
  </div>
}

view ChannelField() {
  <label>
    "Channel"
    <select
      aria-label="Channel"
      value={importing.channel}
      on.change={importing.choose_channel(value)}
    >
      for channel, name in importing.channels key channel {
        <option value={channel}>{name}</option>
      }
    </select>
  </label>
}

view Preview(reading: Reading) {
  viewport = Viewport.whole(time_of(reading.samples.size - 1))
  columns = columns_in(reading.samples, viewport, count: 400)
  plot = Plot { viewport, scale: Scale.covering(columns, columns[0].low, columns[0].high) }

  <figure>
    <svg
      class="stretched"
      viewBox="0 0 {plot_width} {plot_height}"
      preserveAspectRatio="none"
      role="img"
      aria-label="A preview of the samples"
    >
      <path class="trace" d={plot.outline(columns)}/>
    </svg>
    <figcaption class="hint">
      "Found {reading.samples.size.with_commas()} samples."
      if reading.heading_lines > 0 {
        " Skipped {reading.heading_lines.with_noun("line", "lines")} of headings."
      }
      " "
      <span id="units">
        if reading.time_unit is some(unit) {
          "Times are taken as {unit.name}, and voltages as {reading.voltage_unit.name}."
        } else {
          "Voltages are taken as {reading.voltage_unit.name}."
        }
      </span>
    </figcaption>
  </figure>
  if reading.is_wrapped {
    <p id="wrapped" class="alert warning" role="status">
      "The columns were read as one list, row after row, since they have neither a heading each nor rising times."
    </p>
  }
}
