import test_tabs { BrowserTab, css, role }
import ./fixtures { levels, open_small, open_with, points_of, statistics, text_of }

with test_tabs

test "typed samples are checked, with their rate, before they replace the capture" {
  tab = open_small()
  tab.click("Paste or open samples")
  expect tab.is_disabled("Measure")
  tab.type("Samples", "0\n5\nfive")
  expect tab.texts(role(:alert)) == ["Line 3: “five” isn't a number."]
  expect tab.is_disabled("Measure")

  tab.type("Samples", "0\n5\n5")
  tab.type("Sample rate", "0")
  expect tab.is_disabled("Measure") and tab.is_visible("Write a rate such as 500 MS/s, 48k or 2e6.")
  tab.type("Sample rate", "48k")
  tab.click("Measure")
  expect text_of(tab, "#about-capture") == "Pasted samples · 3 samples at 48 kS/s"
}

test "pasted samples are drawn in proportion" {
  // The scale runs from -1 V to 17 V.
  points = points_of(open_with([0.0, 16.0, 8.0]), "#signal")
  expect points[..3] == [(0.0, 377.8), (500.0, 22.2), (1000.0, 200.0)]
}

test "a dropped file brings its name and its rate" {
  tab = open_small()
  tab.add_file("bus.csv", "text/csv", "t,a,b\n0,0,9\n4e-9,3,9\n8e-9,0,9\n".bytes)
  tab.drop_files(css("main"), ["bus.csv"])
  expect text_of(tab, "figcaption")
    == "Found 3 samples. Skipped 1 line of headings."
      + " Times are taken as seconds, and voltages as volts."
  expect tab.texts(css("option")) == ["a", "b"]
  tab.click("Measure")
  expect text_of(tab, "#about-capture") == "bus.csv · 3 samples at 250 MS/s"
}

test "a file's byte order mark doesn't cost it its first sample" {
  tab = open_small()
  tab.add_file("excel.csv", "text/csv", "\u{feff}1\n2\n3".bytes)
  tab.click("Paste or open samples")
  tab.drop_files(css(".drop-zone"), ["excel.csv"])
  expect text_of(tab, "figcaption") == "Found 3 samples. Voltages are taken as volts."
}

test "a long paste stays out of the field, and Cancel forgets it and keeps the capture" {
  tab = open_with([0.0, 1.0])
  tab.click("Paste or open samples")
  tab.paste("Samples", "1.25\n".repeat(5000))
  expect text_of(tab, "figcaption") == "Found 5,000 samples. Voltages are taken as volts."
  expect tab.count(css("textarea")) == 0
  tab.click("Cancel")
  expect text_of(tab, "#about-capture") == "Pasted samples · 2 samples at 1 MS/s"
  tab.click("Paste or open samples")
  expect tab.value("Samples") == "" and tab.is_disabled("Measure")
}

fn click_outside_dialog(tab: BrowserTab) {
  tab.point_at(css("dialog"), -20.0, 20.0)
  tab.pointer_down()
  tab.pointer_up()
}

test "a stray click outside the dialog doesn't lose the samples that were typed" {
  tab = open_small()
  tab.click("Paste or open samples")
  tab.type("Samples", "0, 5, 0")
  click_outside_dialog(tab)
  tab.click("Paste or open samples")
  expect tab.value("Samples") == "0, 5, 0"
}

test "only Cancel and Measure empty the dialog, however its samples came" {
  set_time_limit(2m)
  tab = open_small()
  tab.add_file("bus.csv", "text/csv", "0,0\n1,5\n2,0\n".bytes)
  source = each("typed", "file")
  tab.click("Paste or open samples")
  for button in ["Cancel", "Measure"] {
    if source == "typed" {
      tab.type("Samples", "0, 5, 0")
    } else {
      tab.drop_files(css(".drop-zone"), ["bus.csv"])
    }

    tab.type("Sample rate", "48k")
    for is_by_key in [true, false] {
      if is_by_key { tab.press("escape") } else { click_outside_dialog(tab) }
      expect tab.count(css("dialog form")) == 0
      tab.click("Paste or open samples")
      expect tab.texts(css("figcaption")) is [caption] and caption.starts_with("Found 3 samples.")
      expect tab.value("Sample rate") == "48k"
    }

    tab.click(button)
    tab.click("Paste or open samples")
    expect (tab.value("Samples"), tab.value("Sample rate")) == ("", "1 MS/s")
  }
}

test "a file's rate goes with the file, but a rate that was typed stays" {
  tab = open_small()
  tab.add_file("bus.csv", "text/csv", "0,0\n4e-9,3\n".bytes)
  tab.drop_files(css("main"), ["bus.csv"])
  expect tab.value("Sample rate") == "250 MS/s"
  is_typed = each(false, true)
  if is_typed { tab.type("Sample rate", "48k") }
  if each(true, false) {
    tab.click("Use something else")
    tab.type("Samples", "0, 5, 0")
  } else {
    tab.press("escape")
    tab.paste(css("h1"), "0, 5, 0")
  }

  expect tab.value("Sample rate") == if is_typed { "48k" } else { "1 MS/s" }
}

test "a million pasted samples are measured, and their one spike is found" {
  set_time_limit(5m)
  half = ("0\n".repeat(50) + "3.3\n".repeat(50)).repeat(5000)
  tab = open_small()
  tab.paste(css("h1"), half + "0\n0\n5\n" + half)
  tab.click("Measure")
  expect text_of(tab, "#counts")
    == "20,001 edges and 10,000 whole pulses. Left out: 1 cut off by the capture."
  expect tab.texts(css("#findings tbody tr")) == ["Spike one sample, 5.000 V 500.0 ms"]
}

test "the example in README.md gives what it says" {
  tab = open_small()
  tab.click("Paste or open samples")
  tab.paste("Samples", "0 0 0 3.3 3.3 3.3 0 0 0 1.5 1.5 0 0 0 3.3 3.3 3.3 0 0 0")
  expect tab.value("Sample rate") == "1 MS/s"
  tab.click("Measure")
  expect levels(tab) == ("0", "3.3")
  expect text_of(tab, "#counts") == "4 edges and 2 whole pulses."
  expect statistics(tab, 1) == List.filled(3, "3.000 µs")
  expect tab.texts(css(".finding")) == ["Runt 45.5% of swing"]
}
