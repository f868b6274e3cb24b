// Reads back the SVG paths that a Plot writes, which are made of straight lines.

pub fn corners_of(path: Str) -> List<(F64, F64)> {
  path.replace("M", " ").replace("Z", " ").words().list().map(point => {
    (x, y) = point.cut(',')
    (x.to_float() else panic("no x"), y?.to_float() else panic("no y"))
  })
}

pub data Stroke { x: F64, top: F64, bottom: F64 }

// The columns of each outline, which goes out along their tops and back along their bottoms.
pub fn strokes_of(path: Str) -> List<Stroke> {
  path.split('M').list().flat_map(outline => {
    corners = corners_of(outline)
    List.filled_by(corners.size / 2, i => Stroke {
      x: corners[i].0,
      top: corners[i].1,
      bottom: corners[corners.size - 1 - i].1,
    })
  })
}

// Joins the ranges that overlap, and puts them in order.
pub fn union_of(ranges: [(F64, F64)]) -> List<(F64, F64)> {
  var joined = List<(F64, F64)>()
  for (from, to) in ranges.sorted_by(range => (range.0 * 1000.0).to_int_clamped()) {
    if edit joined.last() is some(last) and from <= last.1 {
      last.1 = max(last.1, to)
    } else {
      joined.push((from, to))
    }
  }

  joined
}

// A column's middle is at most half a unit from its samples, and both are rounded to a tenth.
pub fn Stroke.is_at(self, x: F64) -> Bool { @x.is_near(x, 0.61) }

pub fn Stroke.reaches(self, x: F64, y: F64) -> Bool { @is_at(x) and @top <= y <= @bottom }

pub fn Stroke.is_within(self, ranges: [(F64, F64)]) -> Bool {
  union_of(ranges).any(((top, bottom)) => top <= @top and @bottom <= bottom)
}
