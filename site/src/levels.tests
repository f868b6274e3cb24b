// The levels that are found on faulty boards, and the verdicts that follow from them.
import test_tabs { BrowserTab, role }
import ./fixtures { open_with_limits, text_of }

with test_tabs

// A hundred pulses of this width, one in every 100 samples. The first `runts` stop at 0.7 V.
fn runty_clock(runts: Int, width: Int = 50) -> List<F64> {
  List.filled_by(10_100 - width, at => {
    height = if at / 100 < runts { 0.7 } else { 1.0 }
    if at % 100 < 100 - width { 0.0 } else { height }
  })
}

fn levels(tab: BrowserTab) -> (Text, Text) { (tab.value("Low (V)"), tab.value("High (V)")) }

test "a board with many runts keeps its high level, and fails" {
  set_time_limit(2m)
  (runts, width) = each((26, 50), (30, 10))
  tab = open_with_limits(runty_clock(runts, width: width))
  expect levels(tab) == ("0", "1") and text_of(tab, "#verdict") == "Fail"
  expect tab.texts(role(:tab)) == ["Suspects {runts}", "Runts {runts}", "Pulses {100 - runts}"]
}

test "upside down, it has the same levels, and as many dips" {
  set_time_limit(2m)
  tab = open_with_limits(runty_clock(26).map(volts => 1.0 - volts))
  expect levels(tab) == ("0", "1") and text_of(tab, "#verdict") == "Fail"
  expect text_of(tab, "#stop") == "Dip at 49.00 µs 1 of 26 suspects"
}
