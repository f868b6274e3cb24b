// Two cursors for measuring by hand. They keep their times as the screen moves, so they can measure
// between things that are far apart.
import ./bench
import ./display
import ../rules/sample { Ticks }
import ../rules/snapping { nudged, snapped }

// While a cursor isn't on the screen, its handle waits at `home`, ready to be dragged in.
pub table Cursor | label: Str | home: F64 {
  a              | "A"        | 0.0
  b              | "B"        | 1.0
}

var times = Map<Cursor, Ticks>()
pub var snaps = true

pub fn time_of(cursor: Cursor) -> Ticks? { @times.get(cursor) }

// How far across the screen a cursor is, if it's on it.
pub fn across(cursor: Cursor) -> F64? {
  time = try time_of(cursor)
  if display.viewport.has(time) { display.viewport.across(time) } else { none }
}

pub fn handle_across(cursor: Cursor) -> F64 { across(cursor) else cursor.home }

pub fn nearest_to(place: F64) -> Cursor {
  if (handle_across(:a) - place).abs() <= (handle_across(:b) - place).abs() { :a } else { :b }
}

pub fn drag(cursor: Cursor, place: F64) {
  time = display.viewport.time_at(place.clamp(0.0, 1.0))
  @times[cursor] = if @snaps {
    snapped(time, bench.analysis.transitions, display.viewport)
  } else {
    time
  }
}

pub fn step(cursor: Cursor, is_forward: Bool) {
  from = display.viewport.time_at(handle_across(cursor))
  time = if not @snaps {
    nudged(from, display.viewport, is_forward)
  } else if is_forward {
    bench.analysis.transitions.first_where(edge => edge.time > from)?.time else return
  } else {
    bench.analysis.transitions.last_where(edge => edge.time < from)?.time else return
  }

  @times[cursor] = time
  if not display.viewport.has(time) { display.center_on(time) }
}

pub fn put_at(first: Ticks, second: Ticks) {
  @times[:a] = first
  @times[:b] = second
}

pub fn clear() { @times = Map() }

pub fn set_snapping(is_on: Bool) { @snaps = is_on }
