// Proves that the signs of a few cross products tell what a segment touches.
part of plane

pub spec fn has_point_in(segment: Segment, area: Area) -> Bool {
  opaque
  any spot: Spot { is_in_area(spot, segment, area) }
}

pub spec fn is_in_area(spot: Spot, segment: Segment, area: Area) -> Bool {
  spot.is_on_segment()
    and spot.is_between(segment.start.x, segment.end.x, area.left, area.right)
    and spot.is_between(segment.start.y, segment.end.y, area.top, area.bottom)
}

pub proof fn spot_is_a_point(spot: Spot, segment: Segment, area: Area) {
  claim if is_in_area(spot, segment, area) { has_point_in(segment, area) }
}

pub proof fn start_is_a_point(segment: Segment, area: Area) {
  claim if area.left <= segment.start.x <= area.right
      and area.top <= segment.start.y <= area.bottom {
    has_point_in(segment, area)
  }

  spot_is_a_point(Spot { done: 0, total: 1 }, segment, area)
}

// How far a place is to one side of a segment's line, multiplied by the segment's length.
spec fn offset(segment: Segment, x: Int, y: Int) -> Int {
  (a, b) = (segment.start, segment.end)
  (b.x - a.x) * (y - a.y) - (b.y - a.y) * (x - a.x)
}

// Whether an area has a corner on either side of a segment's line, or on it.
spec fn is_flanked(segment: Segment, area: Area) -> Bool {
  (a, b) = (offset(segment, area.left, area.top), offset(segment, area.right, area.top))
  (c, d) = (offset(segment, area.left, area.bottom), offset(segment, area.right, area.bottom))
  min(min(a, b), min(c, d)) <= 0 <= max(max(a, b), max(c, d))
}

proof fn spot_is_in_bounds(spot: Spot, segment: Segment) {
  require spot.is_on_segment()
  claim is_in_area(spot, segment, bounds(segment))
}

// Of an area's corners, the two that are furthest to either side have its points between them.
proof fn corners_flank(spot: Spot, segment: Segment, area: Area) {
  require is_in_area(spot, segment, area)
  claim bounds(segment).overlaps(area) and is_flanked(segment, area)

  (a, b) = (segment.start, segment.end)
  (low_x, high_x) = if a.y <= b.y { (area.right, area.left) } else { (area.left, area.right) }
  (low_y, high_y) = if a.x <= b.x { (area.top, area.bottom) } else { (area.bottom, area.top) }
  spot_is_in_bounds(spot, segment)
  (x, y) = (spot.scaled(a.x, b.x), spot.scaled(a.y, b.y))
  prove offset(segment, low_x, low_y) * spot.total
    == (b.x - a.x) * (low_y * spot.total - y) - (b.y - a.y) * (low_x * spot.total - x)
  prove offset(segment, high_x, high_y) * spot.total
    == (b.x - a.x) * (high_y * spot.total - y) - (b.y - a.y) * (high_x * spot.total - x)
  prove offset(segment, low_x, low_y) <= 0 <= offset(segment, high_x, high_y)
}
