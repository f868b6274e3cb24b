// Samples that are on their way in. The capture on the bench stays until they're accepted.
import ./session
import ../rules/capture { Capture, read_rate }
import ../rules/reader/reader { Sheet }
import ../rules/reader/reading { Reading }
import ../rules/units

const byte_order_mark = "\u{feff}"
const usual_rate = "1 MS/s"

pub type Outcome = read(Reading) | refused(message: Text)

pub type Content = sheet(Sheet) | refused(message: Text)

pub data Source { name: Text, content: Content }

pub var is_open = false

// These outlast the dialog, so that Escape or a stray click outside it loses nothing.
pub var typed = ""
pub var rate_text = usual_rate
var suggested_rate = usual_rate

// A file or a long paste is held here, since a text field with a million lines would hang the page.
pub var held: Source? = none

// Each source starts with none chosen, and its first channel is read.
pub var chosen_channel: Size? = none

pub live source: Source? = if @held is none and not @typed.is_blank() {
  pasted(@typed)
} else {
  @held
}

pub live channels = if @source?.content is some(:sheet(sheet)) {
  sheet.channels()
} else {
  List<Text>()
}

pub live leaves_out_text = @source?.content is some(:sheet(sheet)) and sheet.leaves_out_text()

pub live channel: Size = @chosen_channel else 0

pub live outcome: Outcome? = if @source is some(source) {
  outcome_of(source, @channel)
} else {
  none
}

tested claim @channel == 0 or @channel < @channels.size

live reading: Reading? = if @outcome is some(:read(found)) { found } else { none }
live rate_from_times = @reading?.rate
pub live rate = read_rate(@rate_text)
pub live is_ready = @reading is not none and @rate is not none and not hold_file.running

// A rate that was typed gives way to a new table's times, but not to another of its channels.
task suggest_rate {
  restart on @rate_from_times, @chosen_channel

  is_same_table = @chosen_channel is not none
  was_typed = @rate_text != @suggested_rate
  if is_same_table and was_typed { return }
  @suggested_rate =
    @rate_from_times.map(found => units.round_quantity(found, "S/s", digits: 7)) else usual_rate
  if @rate_from_times is not none or not was_typed { @rate_text = @suggested_rate }
}

fn pasted(text: Str) -> Source { Source { name: "Pasted samples", content: content_of(text) } }

fn content_of(text: Str) -> Content {
  sheet = Sheet(text) catch error { return :refused(error.message()) }
  :sheet(sheet)
}

fn outcome_of(source: Source, channel: Size) -> Outcome {
  match source.content {
    :sheet(sheet) => :read(sheet.reading(channel) catch error { return :refused(error.message()) })
    :refused(message) => :refused(message)
  }
}

pub fn begin() { @is_open = true }

pub fn choose_channel(chosen: Size) { @chosen_channel = chosen }

pub fn set_rate_text(text: Str) { @rate_text = text }

// Correcting a line keeps the chosen channel, but several new lines at once are a new table.
pub fn set_typed(text: Str) {
  known = Set.of(@typed.lines().map(line => "{line}"))
  is_new = text.lines().count(line => not known.has(line)) > 1
  @typed = text
  if is_new or @channel >= @channels.size { @chosen_channel = none }
}

pub fn hold_text(text: Str) {
  discard()
  @is_open = true
  hold(pasted(text))
}

pub fn hold_first(files: [File]) {
  if files.first() is some(file) { hold_file(file) }
}

pub action hold_file(file: File) {
  restart if running

  @is_open = true
  hold(none)
  content = match await Files.read_bytes(file) {
    some(bytes) => content_of(decoded(bytes))
    none => Content.refused("That file couldn't be read.")
  }

  hold(Source { name: Files.name(file), content })
}

fn hold(take next: Source?) {
  @held = next
  @chosen_channel = none
}

// Old instruments write the µ of their headings in Latin-1.
fn decoded(file: [u8]) -> Text {
  bytes = file.strip_prefix(byte_order_mark) else file
  bytes.utf8() else Text.from_latin1(bytes)
}

pub fn discard() {
  hold_file.stop()
  hold(none)
}

pub fn hide() { @is_open = false }

pub fn accept() {
  name = @source?.name else return
  samples = @reading?.samples else return
  session.open(Capture { name, samples, rate: @rate else return })
  finish()
}

// Closes the dialog, and empties it for the next time.
pub fn finish() {
  set_typed("")
  @rate_text = usual_rate
  discard()
  hide()
}
