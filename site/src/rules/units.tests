test "a quantity has four digits and a prefix" {
  expect quantity(0.0000012344, "s") == "1.234 µs"
  expect quantity(-0.05, "V") == "-50.00 mV"
  expect quantity(500e6, "Hz") == "500.0 MHz"
  expect quantity(0.0, "V") == "0 V"
}

test "rounding carries into the next prefix" {
  expect quantity(999.94e-9, "s") == "999.9 ns"
  expect quantity(999.96e-9, "s") == "1.000 µs"
}

test "a round quantity loses only the zeros after its point" {
  expect round_quantity(0.0002, "s") == "200 µs"
  expect round_quantity(0.0012005, "s") == "1.2005 ms"
  expect round_quantity(0.0, "s") == "0 s"
}

test "steps go 1, 2, 5" {
  expect [1.0, 1.1, 3.0, 60.0].map(round_step) == [1.0, 2.0, 5.0, 100.0]
}

test "a quantity is read with or without its prefix and unit" {
  expect read_quantity(each("2.5 MS/s", " 2.5M", "2500K", "2.5e6 S/s"), "S/s") == 2.5e6
  expect read_quantity(each("", "M", "fast", "2 V"), "S/s") is none
}
