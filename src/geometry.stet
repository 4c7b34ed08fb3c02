// The grid's own frame, in which every position is a whole number of ticks from the top left
// corner. x grows to the right and y grows downward, as columns and rows do. A tick is so small
// that a cell is about a billion of them wide (see header.stet).

pub const max_coordinate = 4_000_000_000_000_000_000  // The difference of any two fits in an Int.
pub const max_count = 1_000_000_000
pub const max_side = 1_000_000_000
pub const max_width_in_cells = 1000

// Heights are counted in thousandths, which are millimeters in a grid of meters.
pub const height_places = 3

pub type Coordinate = Int where -max_coordinate <= it <= max_coordinate
pub type Height = Coordinate
pub type Count = Int where 1 <= it <= max_count
pub type Index = Int where 0 <= it < max_count
pub type Side = Int where 1 <= it <= max_side
pub type Width = Int where 0 <= it <= max_width_in_cells * max_side

pub data Layout { columns: Count, rows: Count, side: Side }
pub data Point { x: Coordinate, y: Coordinate, height: Height }
pub data Segment { start: Point, end: Point }

// A segment with its full width, which is 0 if it's thin.
pub data Stretch { segment: Segment, width: Width }

// Some neighboring rows or columns, including the last. There are none if it's before the first.
pub data Bands { first: Int, last: Int }

// Returns the rows or columns that reach from `low` to `high`. A band includes both of its edges,
// so a position that's on an edge is in two bands.
pub fn bands_touched(low: Coordinate, high: Coordinate, side: Side) -> Bands {
  Bands { first: low.ceil_div(side) - 1, last: high.floor_div(side) }
}

pub fn Bands.within(self, limits: Bands) -> Bands {
  Bands { first: max(@first, limits.first), last: min(@last, limits.last) }
}

pub fn Bands.is_empty(self) -> Bool { @last < @first }

pub fn Layout.all_rows(self) -> Bands { Bands { first: 0, last: @rows - 1 } }

pub fn Layout.all_columns(self) -> Bands { Bands { first: 0, last: @columns - 1 } }

pub fn Layout.contains(self, point: Point) -> Bool {
  0 <= point.x <= @columns * @side and 0 <= point.y <= @rows * @side
}

pub fn Layout.rows_touched(self, segment: Segment) -> Bands {
  (a, b) = (segment.start.y, segment.end.y)
  bands_touched(min(a, b), max(a, b), @side).within(@all_rows())
}

// Returns the rows or columns that a stretch may take, if it goes from `start` to `end` across
// them.
pub fn Stretch.bands_near(self, start: Coordinate, end: Coordinate, side: Side) -> Bands {
  touched = bands_touched(min(start, end), max(start, end), side)
  margin = (@width + side) / (2 * side)
  Bands { first: touched.first - margin, last: touched.last + margin }
}

pub fn Layout.rows_near(self, stretch: Stretch) -> Bands {
  stretch.bands_near(stretch.segment.start.y, stretch.segment.end.y, @side).within(@all_rows())
}

// Whether two cells, which are numbered in reading order, are the same or share a side or a corner.
pub spec fn are_near(a: Int, b: Int, columns: Count) -> Bool {
  (a / columns - b / columns).abs() <= 1 and (a % columns - b % columns).abs() <= 1
}

pub proof fn cell_has_its_place(layout: Layout, row: Int, column: Int) {
  require 0 <= row < layout.rows, 0 <= column < layout.columns

  spec cell = row * layout.columns + column
  claim cell / layout.columns == row and cell % layout.columns == column
  claim 0 <= cell < layout.rows * layout.columns
}

pub proof fn cell_is_in_rows(layout: Layout, cell: Int, first: Int, last: Int) {
  require cell >= 0
  claim (first * layout.columns <= cell) == (first <= cell / layout.columns)
  claim (cell < (last + 1) * layout.columns) == (cell / layout.columns <= last)
}

test bands_touched {
  1, 9, 10    => Bands { first: 0, last: 0 }
  10, 10, 10  => Bands { first: 0, last: 1 }
  -11, 21, 10 => Bands { first: -2, last: 2 }
}
