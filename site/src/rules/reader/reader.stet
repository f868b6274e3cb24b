// Reads samples from text: either plain voltages, or rows that have a time and then their channels.
//
// Once for each file, lines.stet parts the headings from the rows, and layout.stet guesses what the
// rows are. Then table.stet reads whichever channel is chosen, or voltage_list.stet reads the list.
import ./layout { Layout, layout_of }
import ./lines { Lines }
import ./reading { Reading }

pub type Sheet { lines: Lines, layout: Layout }

pub fn Sheet.new(text: Str) -> Sheet {
  lines = Lines(text)
  layout = layout_of(lines)
  Sheet { lines, layout }
}

// `channel` is a position in `channels()`, or 0 for a list.
pub fn Sheet.reading(self, channel: Size) -> Reading {
  match @layout {
    :table(table) => table.reading(@lines, table.channels[channel])
    :list(list) => list.reading(@lines)
  }
}

// The names of a table's channels, no matter whether they can be read. A list has none.
pub fn Sheet.channels(self) -> List<Text> {
  if @layout is :table(table) { table.channel_names() } else { [] }
}

pub fn Sheet.leaves_out_text(self) -> Bool { @layout is :table(table) and table.leaves_out_text() }
