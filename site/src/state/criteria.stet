// The way of judging, and the limits that were entered. These outlast the capture.
import ../rules/limits { Limits, Quantity, Side, read_amount }

pub table Way | label: Str {
  automatic   | "Automatic"
  by_limits   | "My limits"
}

pub var way = Way.automatic
pub var entered = Limits()

// Each field goes on showing its limit as it was typed.
var texts = Map<(Quantity, Side), Text>()

pub live in_force = @entered.in_force()

pub fn text_of(quantity: Quantity, side: Side) -> Text { @texts.get((quantity, side)) else "" }

pub fn set_way(chosen: Way) { @way = chosen }

// If this fails, with a Refusal, nothing has changed.
pub fn enter(quantity: Quantity, side: Side, text: Str) {
  @entered.set(quantity, side, read_amount(text, quantity))
  @texts[(quantity, side)] = text.trim()
}
