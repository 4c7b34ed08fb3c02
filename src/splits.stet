// Finds where the grid's edge cuts a line into parts.
import ./geometry { Layout, Point, Segment }
import ./plane { grid_area, has_point_in, touches }

// Returns the first point outside, for each time that a line leaves the grid and touches it again.
pub fn find(points: [Point], layout: Layout) -> List<Point> {
  claim if result.is_empty() { is_in_one_part(points, layout) }

  var splits = List<Point>(), left_at: Point? = none
  for at in 1..points.size {
    // Until the first split, the line so far is in one part, and has stayed inside unless it left.
    invariant if splits.is_empty() {
      every last in 1..at { joins_the_rest(points, layout, last) }
    }

    invariant if splits.is_empty() and left_at is none {
      every first in 1..at { stays_inside(points, layout, first, at) }
    }

    segment = Segment { start: points[at - 1], end: points[at] }
    proof plane.start_is_a_point(segment, grid_area(layout))
    if not touches(segment, grid_area(layout)) { continue }
    if left_at is some(point) { splits.push(point) }
    left_at = if layout.contains(segment.end) { none } else { segment.end }
  }

  splits
}

// Whether a line has no bend outside the grid between any two of its segments that reach the grid.
pub spec fn is_in_one_part(points: [Point], layout: Layout) -> Bool {
  every last in 1..points.size { joins_the_rest(points, layout, last) }
}

spec fn joins_the_rest(points: [Point], layout: Layout, last: Int) -> Bool {
  not reaches_grid(points, layout, last)
    or every first in 1..last { stays_inside(points, layout, first, last) }
}

// If the segment `first` reaches the grid, the points from its end up to `end` are inside.
spec fn stays_inside(points: [Point], layout: Layout, first: Int, end: Int) -> Bool {
  not reaches_grid(points, layout, first)
    or every at in first..min(end, points.size) { at < 0 or layout.contains(points[at]) }
}

// A segment is numbered by the point that it ends at.
pub spec fn reaches_grid(points: [Point], layout: Layout, at: Int) -> Bool {
  1 <= at < points.size
    and has_point_in(Segment { start: points[at - 1], end: points[at] }, grid_area(layout))
}
