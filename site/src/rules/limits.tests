fn amount_of(text: Str, quantity: Quantity) -> Amount {
  read_amount(text, quantity) else panic("it isn't empty")
}

test "a time is read with or without its prefix and unit" {
  text =
    each("45 µs", "45u", " 45us ", "45e-6", "0.045 ms", "45000n", "45\u{a0}\u{3bc}s", "0.000045 s")
  expect amount_of(text, :width).is_near(45e-6, 1e-19)
}

test "a percentage is read with or without its sign" {
  expect amount_of(each("25", "25%", " 25.0 % ", "2.5e1"), :duty) == 25.0
}

test "an empty field has no limit, and zero is one" {
  quantity = each(Quantity.width, Quantity.overshoot)
  expect read_amount(each("", "  "), quantity) is none
  expect "{amount_of(each("0", "-0"), quantity)}" == "0"
}

test "unreadable text and negative values are refused" {
  for text in ["fast", "ns", "45 V", "25%", "1,5 ns", "inf", "nan", "1e999", "1e308 Ts"] {
    expect read_amount(text, :width) fails Refusal.unreadable
  }

  for text in ["%", "25%%", "45 ns", "2k"] {
    expect read_amount(text, :duty) fails Refusal.unreadable
  }

  expect read_amount("-1", :width) fails Refusal.negative
  expect read_amount("-0.5%", :duty) fails Refusal.negative
}

test "a Min may equal its Max, however they're written, but can't be above it" (count: u16) {
  var limits = Limits()
  limits.set(:rise, :min, amount_of("{count}000 ns", :rise))
  limits.set(:rise, :max, amount_of("{count}e-6", :rise))
  limits.set(:rise, :min, amount_of("{count}u", :rise))
  before = limits.in_force()
  expect limits.set(:rise, :min, amount_of("{count}.001u", :rise)) fails Refusal.crossed
  expect limits.in_force() == before
}

test "limits are listed in the page's order" {
  var limits = Limits()
  limits.set(:runt_size, :max, 25.0)
  limits.set(:width, :max, 2.0)
  limits.set(:period, :min, 3.0)
  limits.set(:width, :min, 1.0)
  limits.set(:period, :min, none)
  expect limits.in_force().map(limit => "{limit.quantity.label} {limit.side.label}")
    == ["Width Min", "Width Max", "Runt size Max"]
}
