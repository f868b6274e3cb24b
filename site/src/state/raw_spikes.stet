// A spike has to show at every zoom, so spikes are marked as they were captured, and the screen
// keeps room for them. Nothing else that's drawn goes around Smooth.
import ./bench
import ./signal
import ../rules/envelope { Column }
import ../rules/plot { columns_in }
import ../rules/spikes { Spikes, find_spikes }
import ../rules/viewport { Viewport }

live positions = match bench.levels {
  some(levels) => find_spikes(signal.raw.samples, levels)
  none => List<Size>()
}

// No smoothed suspect is drawn out to a raw spike, so then each spike needs a stem of its own.
pub live by_color = Spikes(
  signal.raw.samples,
  @positions,
  if signal.is_smoothed { [] } else { bench.findings.suspects[..] },
)

// The raw samples' columns in a viewport. With Smooth off those are `shown_columns`, which saves
// going through the samples again.
pub fn columns(viewport: Viewport, shown_columns: [Column]) -> List<Column> {
  if signal.is_smoothed { columns_in(signal.raw.samples, viewport) } else { shown_columns }
}
