// Tells exactly what a segment touches, seen from above, without walking it.
import ./geometry { Index, Layout, Segment, Side }
import ./spots { Spot }

part plane_proofs

// A rectangle in the grid's frame, including its edges.
pub data Area { left: Int, right: Int, top: Int, bottom: Int }

pub fn grid_area(layout: Layout) -> Area {
  Area { left: 0, right: layout.columns * layout.side, top: 0, bottom: layout.rows * layout.side }
}

pub fn cell_area(side: Side, row: Index, column: Index) -> Area {
  (left, top) = (column * side, row * side)
  Area { left, right: left + side, top, bottom: top + side }
}

pub fn bounds(segment: Segment) -> Area {
  (a, b) = (segment.start, segment.end)
  Area { left: min(a.x, b.x), right: max(a.x, b.x), top: min(a.y, b.y), bottom: max(a.y, b.y) }
}

pub fn Area.joined(self, other: Area) -> Area {
  Area {
    left: min(@left, other.left),
    right: max(@right, other.right),
    top: min(@top, other.top),
    bottom: max(@bottom, other.bottom),
  }
}

fn Area.overlaps(self, other: Area) -> Bool {
  @left <= other.right and other.left <= @right and @top <= other.bottom and other.top <= @bottom
}

// A segment only misses an area that its bounds overlap if all four corners are to one side of it.
pub fn touches(segment: Segment, area: Area) -> Bool {
  claim if has_point_in(segment, area) { result }
  claim if result and area.left <= area.right and area.top <= area.bottom {
    has_point_in(segment, area)
  }

  prove every spot: Spot {
    if is_in_area(spot, segment, area) {
      bounds(segment).overlaps(area) and is_flanked(segment, area)
    }
  } by {
    corners_flank(spot, segment, area)
  }

  proof flanked_is_entered(segment, area)
  if not bounds(segment).overlaps(area) { return false }
  sides = side_of(segment, area.left, area.top)
    + side_of(segment, area.right, area.top)
    + side_of(segment, area.left, area.bottom)
    + side_of(segment, area.right, area.bottom)
  sides.abs() < 4
}

// Whether two segments have a point in common, which may be an end.
pub fn segments_meet(a: Segment, b: Segment) -> Bool {
  claim result == share_a_point(a, b)

  proof signs_decide(a, b)
  bounds(a).overlaps(bounds(b)) and reaches_line(a, b) and reaches_line(b, a)
}

// Whether a segment reaches the endless line that another lies on.
fn reaches_line(segment: Segment, other: Segment) -> Bool {
  claim result == spans_line(segment, other)

  (a, b) = (segment.start, segment.end)
  (side_of(other, a.x, a.y) + side_of(other, b.x, b.y)).abs() < 2
}

// Returns 1 or -1 for the two sides of a segment's line, and 0 on it or if it has no length.
fn side_of(segment: Segment, x: Int, y: Int) -> Int {
  claim result == offset(segment, x, y).sign()

  (a, b) = (segment.start, segment.end)
  Int((i128(b.x - a.x) * (y - a.y) - i128(b.y - a.y) * (x - a.x)).sign())
}
