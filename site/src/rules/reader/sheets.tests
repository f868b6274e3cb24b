// What the reader's tests share.
import ./reader { Sheet }
import ./reading { Reading }

pub fn read_samples(text: Str, channel: Size = 0) -> Reading { Sheet(text).reading(channel) }

pub fn channels_in(text: Str) -> List<Text> {
  Sheet(text).channels() catch _ { return [] }
}
