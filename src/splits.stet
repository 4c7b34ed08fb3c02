// Finds where the grid's edge cuts a line into parts.
import ./geometry { Layout, Point, Segment }
import ./plane

// Returns the first point outside, for each time that a line leaves the grid and touches it again.
pub fn find(segments: [Segment], layout: Layout) -> List<Point> {
  var splits = List<Point>(), left_at: Point? = none
  for segment in segments {
    if not plane.touches(segment, plane.grid_area(layout)) { continue }
    if left_at is some(point) { splits.push(point) }
    left_at = if layout.contains(segment.end) { none } else { segment.end }
  }

  splits
}
