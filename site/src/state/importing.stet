// Samples that are on their way in. The capture on the bench stays until they're accepted.
import ../rules/reader { Reading, read_samples }

const byte_order_mark = "\u{feff}"

pub type Outcome = read(Reading) | refused(message: Text)

pub data Source { name: Text, outcome: Outcome }

pub var is_open = false

// A file or a long paste is held here, since a text field with a million lines would hang the page.
pub var held: Source? = none

pub fn pasted(text: Str) -> Source { Source { name: "Pasted samples", outcome: outcome_of(text) } }

fn outcome_of(text: Str) -> Outcome {
  reading = read_samples(text) catch error { return :refused(error.message()) }
  :read(reading)
}

pub fn begin() { @is_open = true }

pub fn hold_text(text: Str) {
  discard()
  @is_open = true
  @held = pasted(text)
}

pub action hold_file(file: File) {
  restart if running

  @is_open = true
  @held = none
  outcome = match await Files.read_bytes(file) {
    some(bytes) => outcome_of(decoded(bytes.strip_prefix(byte_order_mark) else bytes))
    none => Outcome.refused("That file couldn't be read.")
  }

  @held = Source { name: Files.name(file), outcome }
}

// Old instruments write the µ of their headings in Latin-1.
fn decoded(bytes: [u8]) -> Text { bytes.utf8() else Text.from_latin1(bytes) }

pub fn discard() {
  hold_file.stop()
  @held = none
}

pub fn hide() { @is_open = false }
