import test_tabs { css, open_tab, role }
import ./fixtures { faulty_clock, levels, open_small, open_with, text_of }

with test_tabs

test "the page opens on a million generated samples" {
  set_time_limit(120s)
  tab = open_tab(each("/", "/?samples=1"))
  expect tab.texts(css("#about-capture"))
    == ["Generated 3.3 V clock · 1,000,000 samples at 500 MS/s"]
  expect tab.texts(css(".voltage-axis span")) == ["0 V", "1 V", "2 V", "3 V", "4 V", "5 V"]
  expect tab.texts(role(:tab)) == ["Suspects 10", "Runts 3", "Pulses 1,996"]
}

test "the generator makes the capture that's asked for" {
  tab = open_small()
  tab.click("Generate…")
  tab.type("Signal", "12 V motor drive")
  tab.type("Length", "100,000 samples")
  tab.type("Faults", "1")
  tab.type("Noise", "0")
  tab.click("Generate")
  expect text_of(tab, "#about-capture") == "Generated 12 V motor drive · 100,000 samples at 16 MS/s"
  expect levels(tab) == ("0", "12")

  // Of its 125 cycles, one has the runt and the last is cut off.
  expect tab.texts(role(:tab)) == ["Suspects 1", "Runts 1", "Pulses 123"]
}

test "the page fits a phone, a tablet and a laptop" {
  tab = open_with(faulty_clock())
  tab.press("c")
  for width in [375, 900, 1280] {
    tab.resize(width, 800)
    expect not tab.overflows_horizontally(css("html"))
    expect not tab.overflows_horizontally(css(".readings"))
  }
}

test "nothing panics when it's used at random" {
  set_time_limit(5m)
  open_with(faulty_clock()).run_random_steps(80)
}
