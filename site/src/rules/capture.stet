import ./sample { Sample, Ticks, ticks_per_sample, time_of }
import ./units

// Samples a second. The limits are those within which times still have a prefix.
pub type Rate = F64 where 1e-6 <= it <= 1e12

pub fn Rate.seconds(self, time: Ticks) -> F64 { F64(time) / (F64(ticks_per_sample) * self) }

pub fn read_rate(text: Str) -> Rate? {
  Rate.of(try units.read_quantity(text.replace("Hz", "S/s").replace("Sa/s", "S/s"), "S/s"))
}

expect read_rate("48 kHz") == 48e3 and read_rate("1 GSa/s") == 1e9
expect read_rate("0") is none and read_rate("-5M") is none

// It takes two samples to draw a line.
pub data Capture { name: Text, samples: List<Sample>, rate: Rate } where samples.size >= 2

// The time from the first sample to the last.
pub fn Capture.length(self) -> Ticks { time_of(@samples.size - 1) }

pub fn Capture.seconds(self, time: Ticks) -> F64 { @rate.seconds(time) }

pub fn Capture.time_text(self, time: Ticks) -> Text { units.quantity(@seconds(time), "s") }
