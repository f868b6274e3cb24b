// The limits that a person enters from a datasheet.
import ./measures { Measure }
import ./units

// They're in the order that the page lists them, and that a suspect's broken limits are given in.
pub table Quantity | label: Str   | is_time: Bool | has_min: Bool {
  width            | "Width"      | true          | true
  period           | "Period"     | true          | true
  duty             | "Duty cycle" | false         | true
  rise             | "Rise time"  | true          | true
  fall             | "Fall time"  | true          | true
  gap_width        | "Gap width"  | true          | true
  overshoot        | "Overshoot"  | false         | false
  undershoot       | "Undershoot" | false         | false
  runt_size        | "Runt size"  | false         | false
}

// The measure of a pulse or a gap that it limits.
pub table Quantity.measure(self) -> Measure? {
  :width or :gap_width      => :width
  :period                   => :period
  :duty                     => :duty
  :rise                     => :rise
  :fall                     => :fall
  :overshoot or :undershoot => :overshoot
  :runt_size                => none
}

pub table Side | label: Str {
  min          | "Min"
  max          | "Max"
}

// Seconds or percent. A time isn't kept in ticks, since those change with the sample rate.
pub type Amount = F64 where 0.0 <= it < F64.infinity()

pub data Limit { quantity: Quantity, side: Side, amount: Amount }

// Floats can make 800 ns and 0.8 µs differ in their last digit. This is more than that, and far
// less than a tick in the longest capture.
const float_error = 1e-14

fn is_under(value: F64, least: F64) -> Bool { value * (1.0 + float_error) < least }

fn is_over(value: F64, most: F64) -> Bool { value * (1.0 - float_error) > most }

pub fn Limit.is_broken_by(self, value: F64) -> Bool {
  // A value that's within its limit passes, and so does one that's equal to it.
  claim if result and value >= 0.0 {
    if @side is :min { value < @amount } else { value > @amount }
  }

  // One that's beyond it by a part in a trillion doesn't.
  claim if 1e-30 <= value <= 1e30 {
    beyond = if @side is :min { @amount - value } else { value - @amount }
    if beyond >= 1e-12 * value { result }
  }

  if @side is :min { is_under(value, @amount) } else { is_over(value, @amount) }
}

pub type Refusal = unreadable | negative | crossed

// Returns none for a field that's been emptied.
pub fn read_amount(text: Str, quantity: Quantity) -> Amount? {
  // A datasheet may have a Greek µ, and a space that doesn't break or is thin.
  var plain = text.replace("\u{3bc}", "µ")
  for space in ["\u{a0}", "\u{2009}", "\u{202f}"] { plain = plain.replace(space, " ") }
  bare = plain.trim()
  if bare.is_empty() { return none }

  read = if quantity.is_time {
    units.read_quantity(bare, "s")
  } else {
    (bare.strip_suffix("%") else bare).trim().to_float()
  }

  number = read else fail Refusal.unreadable
  if number < 0.0 { fail Refusal.negative }
  Amount.of(number.abs()) else fail Refusal.unreadable
}

pub type Limits { amounts: Map<(Quantity, Side), Amount> }
  // No Min is above its Max.
  claim every quantity: Quantity {
    not are_crossed(@amounts.get((quantity, :min)), @amounts.get((quantity, :max)))
  }

fn are_crossed(least: Amount?, most: Amount?) -> Bool {
  least is some(low) and most is some(high) and is_over(low, high)
}

pub fn Limits.new() -> Limits { Limits { amounts: Map() } }

pub fn Limits.amount(self, quantity: Quantity, side: Side) -> Amount? {
  @amounts.get((quantity, side))
}

// With no amount, this removes the limit.
pub fn Limits.set(edit self, quantity: Quantity, side: Side, amount: Amount?) {
  claim fails
    == if side is :min {
      are_crossed(amount, old @amount(quantity, :max))
    } else {
      are_crossed(old @amount(quantity, :min), amount)
    }

  // If it's refused, the earlier limit stays in force. No other limit ever changes.
  claim every any_quantity: Quantity {
    every any_side: Side {
      is_set = succeeds and any_quantity == quantity and any_side == side
      @amount(any_quantity, any_side)
        == if is_set { amount } else { (old self).amount(any_quantity, any_side) }
    }
  }

  least = if side is :min { amount } else { @amount(quantity, :min) }
  most = if side is :max { amount } else { @amount(quantity, :max) }
  if are_crossed(least, most) { fail Refusal.crossed }
  match amount {
    some(chosen) => @amounts[(quantity, side)] = chosen
    none => _ = @amounts.swap_remove((quantity, side))
  }
}

// They're in the page's order, whatever order they were entered in.
pub fn Limits.in_force(self) -> List<Limit> {
  claim every limit in result { @amount(limit.quantity, limit.side) == limit.amount }
  claim every quantity: Quantity {
    every side: Side {
      if @amount(quantity, side) is some(amount) { result.has(Limit { quantity, side, amount }) }
    }
  }

  Quantity.all.flat_map(
    quantity => Side.all.filter_map(side => @amount(quantity, side)
      .map(amount => Limit { quantity, side, amount }))
  )
}
