// Proves that the signs of a few cross products tell what a segment touches.
part of plane

pub spec fn has_point_in(segment: Segment, area: Area) -> Bool {
  opaque
  any spot: Spot { is_in_area(spot, segment, area) }
}

pub spec fn is_in_area(spot: Spot, segment: Segment, area: Area) -> Bool {
  spot.is_on_segment()
    and spot.is_between(segment.start.x, segment.end.x, area.left, area.right)
    and spot.is_between(segment.start.y, segment.end.y, area.top, area.bottom)
}

pub proof fn spot_is_a_point(spot: Spot, segment: Segment, area: Area) {
  claim if is_in_area(spot, segment, area) { has_point_in(segment, area) }
}

pub proof fn start_is_a_point(segment: Segment, area: Area) {
  claim if area.left <= segment.start.x <= area.right
      and area.top <= segment.start.y <= area.bottom {
    has_point_in(segment, area)
  }

  spot_is_a_point(Spot { done: 0, total: 1 }, segment, area)
}

// How far a place is to one side of a segment's line, multiplied by the segment's length.
spec fn offset(segment: Segment, x: Int, y: Int) -> Int {
  (a, b) = (segment.start, segment.end)
  (b.x - a.x) * (y - a.y) - (b.y - a.y) * (x - a.x)
}

// Whether an area has a corner on either side of a segment's line, or on it.
spec fn is_flanked(segment: Segment, area: Area) -> Bool {
  (a, b) = (offset(segment, area.left, area.top), offset(segment, area.right, area.top))
  (c, d) = (offset(segment, area.left, area.bottom), offset(segment, area.right, area.bottom))
  min(min(a, b), min(c, d)) <= 0 <= max(max(a, b), max(c, d))
}

proof fn spot_is_in_bounds(spot: Spot, segment: Segment) {
  require spot.is_on_segment()
  claim is_in_area(spot, segment, bounds(segment))
}

// Of an area's corners, the two that are furthest to either side have its points between them.
proof fn corners_flank(spot: Spot, segment: Segment, area: Area) {
  require is_in_area(spot, segment, area)
  claim bounds(segment).overlaps(area) and is_flanked(segment, area)

  (a, b) = (segment.start, segment.end)
  (low_x, high_x) = if a.y <= b.y { (area.right, area.left) } else { (area.left, area.right) }
  (low_y, high_y) = if a.x <= b.x { (area.top, area.bottom) } else { (area.bottom, area.top) }
  spot_is_in_bounds(spot, segment)
  (x, y) = (spot.scaled(a.x, b.x), spot.scaled(a.y, b.y))
  prove offset(segment, low_x, low_y) * spot.total
    == (b.x - a.x) * (low_y * spot.total - y) - (b.y - a.y) * (low_x * spot.total - x)
  prove offset(segment, high_x, high_y) * spot.total
    == (b.x - a.x) * (high_y * spot.total - y) - (b.y - a.y) * (high_x * spot.total - x)
  prove offset(segment, low_x, low_y) <= 0 <= offset(segment, high_x, high_y)
}

// Such a segment is in the area as soon as it has entered both its columns and its rows.
proof fn flanked_is_entered(segment: Segment, area: Area) {
  spec seems_to_touch = area.left <= area.right
    and area.top <= area.bottom
    and bounds(segment).overlaps(area)
    and is_flanked(segment, area)
  claim if seems_to_touch { has_point_in(segment, area) }

  (a, b) = (segment.start, segment.end)
  if seems_to_touch {
    spec by_x = entry(a.x, b.x, area.left, area.right)
    spec by_y = entry(a.y, b.y, area.top, area.bottom)
    if by_y.is_before(by_x) {
      later_entry_is_inside(a.x, b.x, area.left, area.right, a.y, b.y, area.top, area.bottom)
    } else {
      later_entry_is_inside(a.y, b.y, area.top, area.bottom, a.x, b.x, area.left, area.right)
    }
  }
}

// The first spot where a value is within some limits.
spec fn entry(start: Int, end: Int, low: Int, high: Int) -> Spot {
  if start < low { return Spot { done: low - start, total: end - start } }
  if start > high {
    Spot { done: start - high, total: start - end }
  } else {
    Spot { done: 0, total: 1 }
  }
}

proof fn later_entry_is_inside(
  x1: Int,
  x2: Int,
  left: Int,
  right: Int,
  y1: Int,
  y2: Int,
  top: Int,
  bottom: Int,
) {
  (dx, dy) = (x2 - x1, y2 - y1)
  spec spot = entry(x1, x2, left, right)

  require left <= right, min(x1, x2) <= right, left <= max(x1, x2)
  require top <= bottom, min(y1, y2) <= bottom, top <= max(y1, y2)
  require min(dx * (top - y1), dx * (bottom - y1)) <= max(dy * (left - x1), dy * (right - x1))
  require max(dx * (top - y1), dx * (bottom - y1)) >= min(dy * (left - x1), dy * (right - x1))
  require entry(y1, y2, top, bottom).is_before(spot)

  claim spot.is_on_segment() and spot.is_between(x1, x2, left, right)
  claim spot.is_between(y1, y2, top, bottom)

  if dy < 0 { scaling_keeps_order(left - x1, right - x1, -dy) }

  if dx >= 0 {
    scaling_keeps_order(top - y1, bottom - y1, dx)
  } else {
    scaling_keeps_order(top - y1, bottom - y1, -dx)
  }
}

// Whether two segments cross or touch, seen from above.
pub spec fn share_a_point(a: Segment, b: Segment) -> Bool {
  opaque
  any on_a: Spot, on_b: Spot { are_one_point(on_a, a, on_b, b) }
}

spec fn are_one_point(on_a: Spot, a: Segment, on_b: Spot, b: Segment) -> Bool {
  on_a.is_on_segment()
    and on_b.is_on_segment()
    and on_a.scaled(a.start.x, a.end.x) * on_b.total == on_b.scaled(b.start.x, b.end.x) * on_a.total
    and on_a.scaled(a.start.y, a.end.y) * on_b.total == on_b.scaled(b.start.y, b.end.y) * on_a.total
}

proof fn point_is_pooled(on_a: Spot, a: Segment, on_b: Spot, b: Segment) {
  require are_one_point(on_a, a, on_b, b)
  claim share_a_point(a, b)
}

// A segment that shares a point with another has a point in any area that holds that one.
pub proof fn shared_point_is_in(a: Segment, b: Segment, area: Area) {
  require share_a_point(a, b), area.holds(bounds(a))
  claim has_point_in(b, area)

  prove every on_a: Spot, on_b: Spot {
    if are_one_point(on_a, a, on_b, b) { has_point_in(b, area) }
  } by {
    same_point_same_area(on_a, a, on_b, b, area)
  }
}

pub spec fn Area.holds(self, other: Area) -> Bool {
  @left <= other.left and other.right <= @right and @top <= other.top and other.bottom <= @bottom
}

proof fn same_point_same_area(on_a: Spot, a: Segment, on_b: Spot, b: Segment, area: Area) {
  require are_one_point(on_a, a, on_b, b), area.holds(bounds(a))
  claim is_in_area(on_b, b, area)

  same_value_same_limits(
    on_a.scaled(a.start.x, a.end.x),
    on_a.total,
    on_b.scaled(b.start.x, b.end.x),
    on_b.total,
    area.left,
    area.right,
  )
  same_value_same_limits(
    on_a.scaled(a.start.y, a.end.y),
    on_a.total,
    on_b.scaled(b.start.y, b.end.y),
    on_b.total,
    area.top,
    area.bottom,
  )
}

proof fn same_value_same_limits(a: Int, b: Int, c: Int, d: Int, low: Int, high: Int) {
  require b > 0, d > 0, a * d == c * b, low * b <= a <= high * b
  claim low * d <= c <= high * d
}

spec fn spans_line(segment: Segment, other: Segment) -> Bool {
  (from, to) =
    (offset(other, segment.start.x, segment.start.y), offset(other, segment.end.x, segment.end.y))
  min(from, to) <= 0 <= max(from, to)
}

proof fn signs_decide(a: Segment, b: Segment) {
  spec seem_to_meet = bounds(a).overlaps(bounds(b)) and spans_line(a, b) and spans_line(b, a)
  claim share_a_point(a, b) == seem_to_meet

  prove every on_a: Spot, on_b: Spot {
    if are_one_point(on_a, a, on_b, b) { seem_to_meet }
  } by {
    same_point_same_area(on_a, a, on_b, b, bounds(a))
    corners_flank(on_b, b, bounds(a))

    // The shared point is on both lines, so each segment reaches the other's.
    line_is_spanned(on_a, a, on_b, b)
    line_is_spanned(on_b, b, on_a, a)
  }

  if seem_to_meet {
    if turn(a, b) != 0 { slanted_segments_cross(a, b) } else { parallel_segments_overlap(a, b) }
  }
}

// This is 0 if two segments are parallel, or one has no length.
spec fn turn(a: Segment, b: Segment) -> Int {
  claim result == offset(a, b.end.x, b.end.y) - offset(a, b.start.x, b.start.y)
  claim result == offset(b, a.start.x, a.start.y) - offset(b, a.end.x, a.end.y)

  (a.end.x - a.start.x) * (b.end.y - b.start.y) - (a.end.y - a.start.y) * (b.end.x - b.start.x)
}

proof fn line_is_spanned(on_a: Spot, a: Segment, on_b: Spot, b: Segment) {
  require are_one_point(on_a, a, on_b, b)
  claim spans_line(a, b)

  prove on_a.scaled(offset(b, a.start.x, a.start.y), offset(b, a.end.x, a.end.y)) == 0
}

proof fn slanted_segments_cross(a: Segment, b: Segment) {
  require spans_line(a, b), spans_line(b, a), turn(a, b) != 0
  claim share_a_point(a, b)

  spec total = turn(a, b)
  spec along_a = offset(b, a.start.x, a.start.y)
  spec along_b = -offset(a, b.start.x, b.start.y)
  if total > 0 {
    point_is_pooled(Spot { done: along_a, total }, a, Spot { done: along_b, total }, b)
  } else {
    point_is_pooled(
      Spot { done: -along_a, total: -total },
      a,
      Spot { done: -along_b, total: -total },
      b,
    )
  }
}

// They lie on one line, so they meet where they're both at the same x, or else at the same y.
proof fn parallel_segments_overlap(a: Segment, b: Segment) {
  require bounds(a).overlaps(bounds(b)), spans_line(a, b), spans_line(b, a), turn(a, b) == 0
  claim share_a_point(a, b)

  if a.start.x == a.end.x and b.start.x == b.end.x {
    spec y = max(bounds(a).top, bounds(b).top)
    point_is_pooled(spot_at(a.start.y, a.end.y, y), a, spot_at(b.start.y, b.end.y, y), b)
  } else {
    spec x = max(bounds(a).left, bounds(b).left)
    (on_a, on_b) = (spot_at(a.start.x, a.end.x, x), spot_at(b.start.x, b.end.x, x))
    if b.start.x != b.end.x {
      same_x_same_point(on_a, a, on_b, b)
    } else {
      same_x_same_point(on_b, b, on_a, a)
    }

    point_is_pooled(on_a, a, on_b, b)
  }
}

// A line has just one point at each x, unless it runs straight down.
proof fn same_x_same_point(on_a: Spot, a: Segment, on_b: Spot, b: Segment) {
  require on_a.is_on_segment(), on_b.is_on_segment(), b.start.x != b.end.x
  require offset(b, a.start.x, a.start.y) == 0, offset(b, a.end.x, a.end.y) == 0
  require on_a.scaled(a.start.x, a.end.x) * on_b.total
    == on_b.scaled(b.start.x, b.end.x) * on_a.total
  claim are_one_point(on_a, a, on_b, b)

  spec gap =
    on_a.scaled(a.start.y, a.end.y) * on_b.total - on_b.scaled(b.start.y, b.end.y) * on_a.total
  prove (b.end.x - b.start.x) * gap == 0
}

spec fn spot_at(start: Int, end: Int, level: Int) -> Spot {
  opaque

  claim if min(start, end) <= level <= max(start, end) {
    result.is_on_segment() and result.scaled(start, end) == level * result.total
  }

  spots.crossing(start, end, level, Spot { done: 0, total: 1 })
}
