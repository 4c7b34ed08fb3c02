// Finds a stretch's fringe: the cells that it doesn't touch, but whose centers are at most half its
// width from it. A center may be on half a tick, so distances from one are counted in half ticks.
// Half the width is then just the width.
import ./geometry { Bands, Height, Index, Layout, Side, Stretch, Width }
import ./plane { cell_area, touches }

// Returns some columns that include all of the fringe in a row, and not many more.
pub fn columns(stretch: Stretch, layout: Layout, row: Index) -> Bands {
  (a, b) = (stretch.segment.start, stretch.segment.end)
  around = stretch.bands_near(a.x, b.x, layout.side).within(layout.all_columns())
  if a.y == b.y { return around }

  // Around where its endless line crosses the row, a flatter stretch spreads further.
  (dx, dy) = (i128(b.x - a.x) * (b.y - a.y).sign(), i128(b.y - a.y).abs())
  crossing = dx * to_center(a.y, layout.side, row) - dy * to_center(a.x, layout.side, 0)
  spread = (dx.abs() + dy) * stretch.width
  step = 2 * dy * layout.side
  first = max((crossing - spread).floor_div(step), around.first)
  last = min((crossing + spread).floor_div(step), around.last)
  if last < first { return Bands { first: 0, last: -1 } }
  Bands { first: Int(first), last: Int(last) }
}

// Returns a stretch's height at the point nearest a cell's center, or none if the cell isn't in its
// fringe. A crest is rounded up, and a bed down.
pub fn height(stretch: Stretch, side: Side, row: Index, column: Index, is_crest: Bool) -> Height? {
  nearest = try height_if_near(stretch, side, row, column, is_crest)
  if touches(stretch.segment, cell_area(side, row, column)) { none } else { nearest }
}

fn height_if_near(
  stretch: Stretch,
  side: Side,
  row: Index,
  column: Index,
  is_crest: Bool,
) -> Height? {
  (a, b) = (stretch.segment.start, stretch.segment.end)
  (x, y) = (to_center(a.x, side, column), to_center(a.y, side, row))
  (dx, dy) = (i128(b.x - a.x), i128(b.y - a.y))
  length_squared = dx * dx + dy * dy

  // The center is abreast of the point that's `done` / `total` of the way along.
  (done, total) = (x * dx + y * dy, 2 * length_squared)
  if done <= 0 {
    if not is_within(x, y, stretch.width) { return none }
    return if total == 0 { utmost_height(stretch, is_crest) } else { a.height }
  }

  if done >= total {
    return if is_within(x - 2 * dx, y - 2 * dy, stretch.width) { b.height } else { none }
  }

  // A square that overflows is far more than any width's.
  offset = dx * y - dy * x
  distance_squared = try offset.mul_div(offset, length_squared, :ceiling)
  if distance_squared > i128(stretch.width) * stretch.width { return none }

  climb = i128(b.height - a.height).mul_div(done, total, if is_crest { :ceiling } else { :floor })
  a.height + Int(climb else panic("it's less than the whole rise"))
}

// Returns a stretch's highest crest, or its lowest bed.
pub fn utmost_height(stretch: Stretch, is_crest: Bool) -> Height {
  (a, b) = (stretch.segment.start.height, stretch.segment.end.height)
  if is_crest { max(a, b) } else { min(a, b) }
}

// Returns how many half ticks it is from a position to the middle of a row or a column.
fn to_center(from: Int, side: Side, band: Index) -> i128 {
  i128((2 * band + 1) * side) - 2 * i128(from)
}

fn is_within(x: i128, y: i128, width: Width) -> Bool {
  x.abs() <= width and y.abs() <= width and x * x + y * y <= i128(width) * width
}
