// A low and a high level, and the dead band between them. level_guess/ finds them in a capture.
import ./edges { DeadBand }
import ./sample { Sample }

pub type Percent = Int where 0 <= it <= 100

// Any closer than this, and rounding to microvolts could put the dead band on a level itself.
const least_swing = 100

pub fn are_apart(low: Sample, high: Sample) -> Bool { Int(high) - Int(low) >= least_swing }

pub data Levels { low: Sample, high: Sample } where are_apart(low, high)

pub fn Levels.swing(self) -> Int { Int(@high) - Int(@low) }

// Whether a voltage is this far of the way from the low level to the high one, rounded down.
pub spec fn Levels.is_at(self, voltage: Int, percent: Int) -> Bool {
  100 * (voltage - @low) <= percent * (@high - @low) < 100 * (voltage + 1 - @low)
}

pub fn Levels.at(self, percent: Percent) -> Sample {
  claim @low <= result <= @high
  claim @is_at(result, percent)

  i32(Int(@low) + @swing() * percent / 100)
}

// A dead band as a person chooses it, so that it follows the levels.
pub data BandSetting { bottom: Percent, top: Percent } where 10 <= bottom <= top <= 90

pub fn Levels.dead_band(self, setting: BandSetting) -> DeadBand {
  // A signal that goes from one level to the other always crosses the band.
  claim @low < result.bottom and result.top < @high

  // It's the band that was chosen.
  claim @is_at(result.bottom, setting.bottom) and @is_at(result.top, setting.top)

  DeadBand { bottom: @at(setting.bottom), top: @at(setting.top) }
}
