import icons { Icon }
import uploads
import widgets/dialog
import ../rules/capture { Capture, read_rate }
import ../rules/plot { Plot, Scale, columns_in, plot_height, plot_width }
import ../rules/reader/reading { Reading }
import ../rules/sample { time_of }
import ../rules/units
import ../rules/viewport { Viewport }
import ../state/importing
import ../state/session

const longest_paste_to_edit = 20_000
const usual_rate = "1 MS/s"

// These outlast the dialog, so that Escape or a stray click outside it loses nothing.
var rate_text = usual_rate
var suggested_rate = usual_rate

live reading: Reading? = if importing.outcome is some(:read(found)) { found } else { none }
live rate_from_times = @reading?.rate
live rate = read_rate(@rate_text)
live is_ready = @reading is not none and @rate is not none and not importing.hold_file.running

// A rate that was typed gives way to a new table's times, but not to another of its channels.
task suggest_rate {
  restart on @rate_from_times, importing.chosen_channel

  is_same_table = importing.chosen_channel is not none
  was_typed = @rate_text != @suggested_rate
  if is_same_table and was_typed { return }
  @suggested_rate =
    @rate_from_times.map(found => units.round_quantity(found, "S/s", digits: 7)) else usual_rate
  if @rate_from_times is not none or not was_typed { @rate_text = @suggested_rate }
}

fn accept() {
  name = importing.source?.name else return
  samples = @reading?.samples else return
  session.open(Capture { name, samples, rate: @rate else return })
  finish()
}

fn finish() {
  importing.set_typed("")
  @rate_text = usual_rate
  importing.discard()
  importing.hide()
}

pub view ImportDialog() {
  <dialog.Dialog aria-label="Open samples" on.close={importing.hide()}>
    <form on.submit={accept()}>
      <h3>"Open samples"</h3>
      <uploads.DropZone class="stack" on.files={hold_first(value)}>
        if importing.held is some(held) {
          <HeldSource name={held.name}/>
        } else {
          <SampleField/>
        }
      </uploads.DropZone>
      if importing.channels.size > 1 {
        <ChannelField/>
      } else if importing.leaves_out_text and importing.channels.first() is some(name) {
        <p id="only-channel" class="hint">"The only column of voltages is {name}."</p>
      }
      match importing.outcome {
        some(:read(reading)) => <Preview reading={reading}/>
        some(:refused(message)) => <p class="alert danger" role="alert">{message}</p>
        none => if importing.hold_file.running { <p role="status">"Reading the file…"</p> }
      }
      <label>
        "Sample rate"
        <input aria-label="Sample rate" aria-invalid={@rate is none} value={edit @rate_text}/>
        if @rate is none {
          <small class="danger">"Write a rate such as 500 MS/s, 48k or 2e6."</small>
        }
      </label>
      <footer>
        <button type="button" on.click={finish()}>"Cancel"</button>
        <button class="primary" disabled={not @is_ready}>"Measure"</button>
      </footer>
    </form>
  </dialog.Dialog>
}

pub fn hold_first(files: [File]) {
  if files.first() is some(file) { importing.hold_file(file) }
}

view SampleField() {
  fn catch_long_paste(event: TextEvent) {
    if event.text.size <= longest_paste_to_edit { return }
    event.prevent_default()
    importing.hold_text(event.text)
  }

  <label>
    "Samples"
    <textarea
      aria-label="Samples"
      autofocus
      spellcheck="false"
      placeholder="0.02, 0.01, 1.4, 3.41, 3.29, …"
      value={importing.typed}
      on.input={importing.set_typed(value)}
      on.paste={catch_long_paste(event)}
    ></textarea>
    <small>
      "Voltages, parted by lines, commas or spaces. Or a scope's CSV, with the time first on each row."
      " They're in volts and seconds, unless a heading gives a unit such as (mV) or [µs]."
    </small>
  </label>
  <div class="row">
    <uploads.FileButton multiple={false} on.files={hold_first(value)}>
      <Icon name={icons.folder_open}/>"Choose a file"
    </uploads.FileButton>
    <span class="hint">"or drop one here. Nothing leaves your device."</span>
  </div>
}

view HeldSource(name: Str) {
  <div class="row">
    <Icon name={icons.file_text}/>
    <strong>{name}</strong>
    <button type="button" class="small end" on.click={importing.discard()}>
      "Use something else"
    </button>
  </div>
}

view ChannelField() {
  <label>
    "Channel"
    <select
      aria-label="Channel"
      value={importing.channel}
      on.change={importing.choose_channel(value)}
    >
      for channel, name in importing.channels key channel {
        <option value={channel}>{name}</option>
      }
    </select>
  </label>
}

view Preview(reading: Reading) {
  viewport = Viewport.whole(time_of(reading.samples.size - 1))
  columns = columns_in(reading.samples, viewport, count: 400)
  plot = Plot { viewport, scale: Scale.covering(columns, columns[0].low, columns[0].high) }

  <figure>
    <svg
      class="stretched"
      viewBox="0 0 {plot_width} {plot_height}"
      preserveAspectRatio="none"
      role="img"
      aria-label="A preview of the samples"
    >
      <path class="trace" d={plot.outline(columns)}/>
    </svg>
    <figcaption class="hint">
      "Found {reading.samples.size.with_commas()} samples."
      if reading.heading_lines > 0 {
        " Skipped {reading.heading_lines.with_noun("line", "lines")} of headings."
      }
      " "
      <span id="units">
        if reading.time_unit is some(unit) {
          "Times are taken as {unit.name}, and voltages as {reading.voltage_unit.name}."
        } else {
          "Voltages are taken as {reading.voltage_unit.name}."
        }
      </span>
    </figcaption>
  </figure>
  if reading.is_wrapped {
    <p id="wrapped" class="alert warning" role="status">
      "The columns were read as one list, row after row, since they have neither a heading each nor rising times."
    </p>
  }
}
