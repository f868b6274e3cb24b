// The capture that's on the bench, how it's measured, and all that follows from those.
import ../rules/capture { Capture }
import ../rules/generator { Recipe, generate }
import ../rules/levels { find_levels }
import ../rules/plot { columns_in, usual_range }
import ../rules/sample { Ticks }
import ../rules/units
import ../rules/viewport { Viewport }

pub var capture = generate(Recipe {})

pub live whole_view = Viewport.whole(@capture.length())
pub live whole_columns = columns_in(@capture.samples, @whole_view)
pub live found = find_levels(@capture.samples)
pub live levels = @found?.levels
pub live voltage_range = usual_range(@whole_columns, @levels)

pub fn load(take opened: Capture) { @capture = opened }

pub fn time_text(time: Ticks) -> Text { units.quantity(@capture.seconds(time), "s") }
