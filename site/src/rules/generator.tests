import ./level_guess/guess { find_levels }
import ./sample { to_volts }

test "a capture has the size and the levels that were asked for" {
  pattern = each(Pattern.clock, Pattern.serial, Pattern.motor, Pattern.strobe)
  capture = generate(Recipe { pattern, size: 30_000 })
  expect capture.samples.size == 30_000
  found = find_levels(capture.samples) else panic("it isn't flat")
  expect found.is_clear and not found.rests_elsewhere
  expect to_volts(found.levels.low).is_near(0.0, pattern.volts / 200.0)
  expect to_volts(found.levels.high).is_near(pattern.volts, pattern.volts / 200.0)
}

test "a seed repeats its capture, and another seed doesn't" {
  recipe = Recipe { size: 2000 }
  expect generate(recipe) == generate(recipe)
  expect generate(recipe) != generate(Recipe { ..recipe, seed: 2 })
}
