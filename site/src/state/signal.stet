// The capture before and after Smooth.
import router
import ../rules/capture { Capture }
import ../rules/generator { Recipe, generate }
import ../rules/level_guess/guess { find_levels }
import ../rules/level_guess/smoothed_levels { levels_when_smoothed }
import ../rules/smoothing { Smoothing, smoothed }

// The address can ask for another length of opening capture, as in ?samples=5000.
type OpeningSize = Size where 2 <= it <= 4_000_000

fn opening_recipe() -> Recipe {
  asked = router.query("samples")?.to_int() else return Recipe {}
  Recipe { size: OpeningSize.of(asked) else return Recipe {} }
}

// The samples as they were captured. Spikes have to come from these, or Smooth would hide them.
pub var raw = generate(opening_recipe())

pub var smoothing = Smoothing.off

// This is what's drawn and measured.
pub live shown = smoothed(@raw, @smoothing)

pub live is_smoothed = @smoothing is not :off

live found_in_raw = find_levels(@raw.samples)

pub live found = levels_when_smoothed(@found_in_raw, @smoothing, @raw.samples, @shown.samples)

pub fn load(take opened: Capture) { @raw = opened }

pub fn set_smoothing(chosen: Smoothing) { @smoothing = chosen }
