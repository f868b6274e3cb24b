// A level that was typed takes the place of the one that was found. The other goes on being found,
// so that nothing of a smoothed signal is left in it once Smooth is off.
import ./levels { Levels, are_apart }

pub type Level = low | high

// `levels` has both as they were when the latest was typed.
pub data OwnLevels { levels: Levels, is_low_typed: Bool, is_high_typed: Bool }

pub fn after_typing(earlier: OwnLevels?, typed: Level, levels: Levels) -> OwnLevels {
  OwnLevels {
    levels,
    is_low_typed: typed is :low or earlier?.is_low_typed == true,
    is_high_typed: typed is :high or earlier?.is_high_typed == true,
  }
}

pub fn levels_in_use(own_levels: OwnLevels?, found_levels: Levels?) -> Levels? {
  own = own_levels else return found_levels
  found = found_levels else return own.levels
  low = if own.is_low_typed { own.levels.low } else { found.low }
  high = if own.is_high_typed { own.levels.high } else { found.high }
  if are_apart(low, high) { Levels { low, high } } else { own.levels }
}
