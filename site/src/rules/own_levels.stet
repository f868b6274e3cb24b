// A level that was typed takes the place of the one that was found. The other goes on being found,
// so that nothing of a smoothed signal is left in it once Smooth is off.
import ./levels { Levels, are_apart }

pub type Level = low | high

// `levels` has both as they were when the latest was typed.
pub data OwnLevels { levels: Levels, is_low_typed: Bool, is_high_typed: Bool }

spec fn OwnLevels.is_typed(self, level: Level) -> Bool {
  if level is :low { @is_low_typed } else { @is_high_typed }
}

pub fn after_typing(earlier: OwnLevels?, typed: Level, levels: Levels) -> OwnLevels {
  claim result.levels == levels
  claim every level: Level {
    result.is_typed(level) == (level == typed or (earlier is some(own) and own.is_typed(level)))
  }

  OwnLevels {
    levels,
    is_low_typed: typed is :low or earlier?.is_low_typed == true,
    is_high_typed: typed is :high or earlier?.is_high_typed == true,
  }
}

pub fn levels_in_use(own_levels: OwnLevels?, found_levels: Levels?) -> Levels? {
  claim if own_levels is none { result == found_levels }

  // A typed level stays, whatever is found.
  claim if own_levels is some(own) {
    result is some(used)
      and (not own.is_low_typed or used.low == own.levels.low)
      and (not own.is_high_typed or used.high == own.levels.high)
  }

  // The other is the one that's found, if that's clear of the typed one.
  claim if own_levels is some(own) and found_levels is some(found) {
    (own.is_low_typed or own.levels.high - found.low < 100 or result?.low == found.low)
      and (own.is_high_typed or found.high - own.levels.low < 100 or result?.high == found.high)
  }

  own = own_levels else return found_levels
  found = found_levels else return own.levels
  low = if own.is_low_typed { own.levels.low } else { found.low }
  high = if own.is_high_typed { own.levels.high } else { found.high }
  if are_apart(low, high) { Levels { low, high } } else { own.levels }
}
