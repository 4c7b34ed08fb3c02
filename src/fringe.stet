// Finds a stretch's fringe: the cells that it doesn't touch, but whose centers are at most half its
// width from it. A center may be on half a tick, so distances from one are counted in half ticks.
// Half the width is then just the width.
import ./geometry { Bands, Coordinate, Height, Index, Layout, Segment, Side, Stretch, Width }
import ./plane { cell_area, touches }
import ./spots { Spot, is_touched }

part fringe_proofs

// `length` is the stretch's, rounded down. A crest's heights are rounded up, and a bed's down.
pub type Fringe {
  pub readonly stretch: Stretch,
  pub readonly is_crest: Bool,
  length_squared: i128,
  length: i128,
}
  claim @length_squared == view_from_start(@stretch.segment, 0, 0, 0).length_squared()
  claim 0 <= @length and @length * @length <= @length_squared < (@length + 1) * (@length + 1)

pub fn Fringe.new(stretch: Stretch, is_crest: Bool) -> Fringe {
  claim result.stretch == stretch and result.is_crest == is_crest

  (dx, dy) = step_of(stretch.segment)
  length_squared = dx * dx + dy * dy
  var length = max(dx.abs(), dy.abs()), too_long = dx.abs() + dy.abs() + 1
  while length + 1 < too_long {
    invariant 0 <= length < too_long and length * length <= length_squared < too_long * too_long

    middle = (length + too_long) / 2
    if middle * middle <= length_squared { length = middle } else { too_long = middle }
  }

  Fringe { stretch, is_crest, length_squared, length }
}

// Returns some columns that include all of the fringe in a row, and not many more.
pub inline fn Fringe.columns(self, layout: Layout, row: Index) -> Bands {
  claim 0 <= result.first and result.last < layout.columns
  claim every column in 0..layout.columns {
    if is_near(@stretch, layout.side, row, column) { result.first <= column <= result.last }
  }

  (a, b) = (@stretch.segment.start, @stretch.segment.end)
  around = @stretch.bands_near(a.x, b.x, layout.side).within(layout.all_columns())
  prove every column in 0..layout.columns {
    if is_near(@stretch, layout.side, row, column) { around.first <= column <= around.last }
  } by {
    near_is_searched(@stretch, layout.side, row, column)
  }

  if a.y == b.y { return around }

  // Around where its endless line crosses the row, a flatter stretch spreads further.
  (dx, dy) = (i128(b.x - a.x) * (b.y - a.y).sign(), i128(b.y - a.y).abs())
  crossing = dx * to_center(a.y, layout.side, row) - dy * to_center(a.x, layout.side, 0)
  spread = (dx.abs() + dy) * @stretch.width
  step = 2 * dy * layout.side
  first = max((crossing - spread).floor_div(step), around.first)
  last = min((crossing + spread).floor_div(step), around.last)
  prove every column in 0..layout.columns {
    if is_near(@stretch, layout.side, row, column) { first <= column <= last }
  } by {
    column_is_searched(@stretch, layout.side, row, column, crossing, spread, step)
  }

  if last < first { return Bands { first: 0, last: -1 } }
  Bands { first: Int(first), last: Int(last) }
}

// Returns the stretch's height at the point nearest a cell's center, or none if the cell isn't in
// the fringe. It's inline so that a loop over a row works out only once what the cells share.
pub inline fn Fringe.height(self, side: Side, row: Index, column: Index) -> Height? {
  claim (result is not none)
    == (is_near(@stretch, side, row, column)
      and not is_touched(@stretch.segment, side, row, column))
  claim if result is some(height) {
    height == nearest_height(@stretch.segment, side, row, column, @is_crest)
  }

  nearest = try @height_if_near(side, row, column)
  if touches(@stretch.segment, cell_area(side, row, column)) { none } else { nearest }
}

inline fn Fringe.height_if_near(self, side: Side, row: Index, column: Index) -> Height? {
  claim (result is not none) == is_near(@stretch, side, row, column)
  claim if result is some(height) {
    height == nearest_height(@stretch.segment, side, row, column, @is_crest)
  }

  proof three_tests_decide(@stretch, side, row, column)
  (a, b) = (@stretch.segment.start, @stretch.segment.end)
  (x, y) = (to_center(a.x, side, column), to_center(a.y, side, row))
  (dx, dy) = step_of(@stretch.segment)

  // The center is abreast of the point that's `done` / `total` of the way along.
  (done, total) = (x * dx + y * dy, 2 * @length_squared)
  if done <= 0 {
    if not is_within(x, y, @stretch.width) { return none }
    return if total == 0 { @utmost_height() } else { a.height }
  }

  if done >= total {
    return if is_within(x - 2 * dx, y - 2 * dy, @stretch.width) { b.height } else { none }
  }

  if not @is_within_sides((dx * y - dy * x).abs()) { return none }
  climb = i128(b.height - a.height).mul_div(done, total, if @is_crest { :ceiling } else { :floor })
  rounded = Int(climb else panic("it's less than the whole rise"))
  prove nearest_spot(@stretch.segment, side, row, column) == Spot { done, total }
  proof climb_is_rounded(a.height, b.height, done, total, rounded)
  a.height + rounded
}

// `offset` is a distance from the stretch's endless line, multiplied by the stretch's length. The
// exact test is slow, and the rounded length nearly always settles it.
fn Fringe.is_within_sides(self, offset: i128) -> Bool {
  proved require offset >= 0, @length_squared > 0
  claim result == (offset * offset <= @stretch.width * @stretch.width * @length_squared)

  width = i128(@stretch.width)
  if offset <= width * @length { return true }
  if offset > width * (@length + 1) { return false }

  squared =
    offset.mul_div(offset, @length_squared, :ceiling) else panic("it's near the width's square")
  squared <= width * width
}

// Returns the stretch's highest crest, or its lowest bed.
pub fn Fringe.utmost_height(self) -> Height {
  (a, b) = (@stretch.segment.start.height, @stretch.segment.end.height)
  if @is_crest { max(a, b) } else { min(a, b) }
}

fn step_of(segment: Segment) -> (i128, i128) {
  (segment.end.x - segment.start.x, segment.end.y - segment.start.y)
}

// Returns how many half ticks it is from a position to the middle of a row or a column.
fn to_center(from: Int, side: Side, band: Index) -> i128 {
  i128((2 * band + 1) * side) - 2 * i128(from)
}

fn is_within(x: i128, y: i128, width: Width) -> Bool {
  claim result == (x * x + y * y <= width * width)

  x.abs() <= width and y.abs() <= width and x * x + y * y <= i128(width) * width
}
