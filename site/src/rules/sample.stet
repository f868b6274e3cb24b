// Voltages and times are whole numbers, so that the rules about them are exact.

pub const max_volts = 1000
pub const microvolts_per_volt = 1_000_000
pub const max_microvolts = max_volts * microvolts_per_volt

// One reading, in microvolts. It's 32 bits wide so that a browser packs a million of them tightly.
pub type Sample = i32

// Time counts in ticks from the first sample. An edge usually falls between two samples, so a tick
// is much finer than a sample.
pub type Ticks = Int
pub const ticks_per_sample = 1000

pub fn time_of(position: Int) -> Ticks { position * ticks_per_sample }

// Returns none for a voltage that's out of range, or isn't a number.
pub fn from_volts(volts: F64) -> Sample? {
  microvolts = (volts * F64(microvolts_per_volt)).round()
  i32.of(try microvolts.to_int(low: -max_microvolts, high: max_microvolts))
}

pub fn to_volts(microvolts: Int) -> F64 { F64(microvolts) / F64(microvolts_per_volt) }

expect from_volts(-3.3) == -3_300_000
expect from_volts(1000.1) is none and from_volts(F64.nan()) is none
