// What a key or a toolbar's button can do. The keys, the buttons and the help share this one table.
import widgets/shortcuts
import ./chart
import ./cursors { Cursor }
import ./display
import ./tour

pub table Command | label: Str                     | keys: Str {
  next            | "Next"                         | "n"
  previous        | "Previous"                     | "p"
  zoom_in         | "Zoom in"                      | "plus"
  zoom_out        | "Zoom out"                     | "-"
  show_all        | "Show the whole capture"       | "0"
  pan_left        | "Pan left"                     | ","
  pan_right       | "Pan right"                    | "."
  fit_cursors     | "Fit cursors to the selection" | "c"
  clear_cursors   | "Clear the cursors"            | "x"
  zoom_on_bar     | "Zoom in on bar"               | "z"
  whole_histogram | "Whole histogram"              | "h"
}

pub live all = Command.all.map(id => shortcuts.Command { id, label: id.label, keys: id.keys })

// Many keyboards type + with Shift, which the listener takes for another shortcut.
pub live heard = @all + [shortcuts.Command { id: Command.zoom_in, label: "", keys: "shift+plus" }]

pub fn is_possible(command: Command) -> Bool {
  match command {
    :next | :previous => not tour.route_stops.is_empty()
    :zoom_in => display.viewport.can_zoom_in()
    :zoom_out | :show_all | :pan_left | :pan_right => display.viewport.can_zoom_out()
    :fit_cursors => tour.selected is not none
    :clear_cursors => Cursor.all.any(cursor => cursors.time_of(cursor) is not none)
    :zoom_on_bar => chart.is_zoomable
    :whole_histogram => chart.zoom is :inside(_)
  }
}

pub fn run(command: Command) {
  match command {
    :next => tour.next()
    :previous => tour.previous()
    :zoom_in => display.zoom(2.0)
    :zoom_out => display.zoom(0.5)
    :show_all => display.show_all()
    :pan_left => display.pan(-0.25)
    :pan_right => display.pan(0.25)
    :fit_cursors => if tour.selected is some(it) { cursors.put_at(it.start(), it.end()) }
    :clear_cursors => cursors.clear()
    :zoom_on_bar => chart.zoom_in()
    :whole_histogram => chart.show_whole()
  }
}
