// What the reader's tests share.
import ./reader { Sheet }
import ./reading { Reading }

pub fn read_samples(text: Str, channel: Size = 0) -> Reading { Sheet(text).reading(channel) }

pub fn channels_in(text: Str) -> List<Text> {
  Sheet(text).channels() catch _ { return [] }
}

pub const clock_rows = 10_050

// Each row has its number, a clock that's high for the last 50 rows of each hundred, and a reset
// that's at 1.8 for the last 20.
pub fn clock_and_reset(clock_high: Str = "900") -> List<List<Text>> {
  List.filled_by(clock_rows, at => [
    "{at}",
    if at % 100 < 50 { "0" } else { "{clock_high}" },
    if at % 100 < 80 { "0" } else { "1.8" },
  ])
}

pub fn joined(rows: [List<Text>], separator: Str) -> Text {
  rows.map(cells => cells.join(separator)).join("\n")
}
