// Proves that the walk misses no point of a segment, and takes no cell or height that it needn't.
part of walk

// Take any point of a segment, and any cell that has it inside, on an edge or at a corner. The walk
// returns that cell, with a range of heights that includes the point's.
pub proof fn no_point_is_missed(
  segment: Segment,
  layout: Layout,
  rows: Bands,
  spot: Spot,
  row: Index,
  column: Index,
) {
  require row < layout.rows, column < layout.columns, rows.first <= row <= rows.last
  require spot.is_on_segment()
  require spot.is_between(
    segment.start.y,
    segment.end.y,
    row * layout.side,
    (row + 1) * layout.side,
  )
  require spot.is_between(
    segment.start.x,
    segment.end.x,
    column * layout.side,
    (column + 1) * layout.side,
  )
  claim if walk(segment, layout, rows) returns touches {
    any touch in touches {
      touch.row == row
        and touch.column == column
        and spot.is_between(segment.start.height, segment.end.height, touch.lowest, touch.highest)
    }
  }

  spot_is_walked(segment, layout, spot, row, column)
  spot_is_within_heights(segment, layout.side, spot, row, column)
}

// No point of a segment in a cell is below the cell's lowest height, or above its highest.
pub proof fn spot_is_within_heights(
  segment: Segment,
  side: Side,
  spot: Spot,
  row: Int,
  column: Int,
) {
  require spot.is_in_cell(segment, side, row, column)
  claim spot.is_between(
    segment.start.height,
    segment.end.height,
    lowest_height(segment, side, row, column),
    highest_height(segment, side, row, column),
  )

  (a, b) = (segment.start, segment.end)
  band_has_spot(a.y, b.y, a.height, b.height, side, row, spot)
  band_has_spot(a.x, b.x, a.height, b.height, side, column, spot)
}

// And those heights are only rounded: some point in the cell is less than a thousandth from each.
pub proof fn heights_are_reached(segment: Segment, side: Side, row: Int, column: Int) {
  require is_touched(segment, side, row, column)

  (a, b) = (segment.start, segment.end)
  spec lowest = lowest_height(segment, side, row, column)
  spec highest = highest_height(segment, side, row, column)
  claim passes_level(segment, side, row, column, a.height, b.height, highest - 1)
  claim passes_level(segment, side, row, column, -a.height, -b.height, -lowest - 1)

  prove every spot: Spot {
    if spot.is_in_cell(segment, side, row, column) {
      passes_level(segment, side, row, column, a.height, b.height, highest - 1)
        and passes_level(segment, side, row, column, -a.height, -b.height, -lowest - 1)
    }
  } by {
    band_has_spot(a.y, b.y, a.height, b.height, side, row, spot)
    band_has_spot(a.x, b.x, a.height, b.height, side, column, spot)
    extent_is_reached(a.y, b.y, a.height, b.height, side, row)
    extent_is_reached(a.x, b.x, a.height, b.height, side, column)
    spec in_row = extremes(a.y, b.y, a.height, b.height, side, row)
    spec in_column = extremes(a.x, b.x, a.height, b.height, side, column)
    rounds_by_less_than_one(
      in_row.greatest.scaled(a.height, b.height),
      in_row.greatest.total,
      highest,
    )
    rounds_by_less_than_one(
      in_column.greatest.scaled(a.height, b.height),
      in_column.greatest.total,
      highest,
    )
    rounds_by_less_than_one(in_row.least.scaled(a.height, b.height), in_row.least.total, lowest)
    rounds_by_less_than_one(
      in_column.least.scaled(a.height, b.height),
      in_column.least.total,
      lowest,
    )
    bands_share_a_spot(
      segment,
      side,
      row,
      column,
      spot,
      in_row.greatest,
      in_column.greatest,
      a.height,
      b.height,
      highest - 1,
    )
    bands_share_a_spot(
      segment,
      side,
      row,
      column,
      spot,
      in_row.least,
      in_column.least,
      -a.height,
      -b.height,
      -lowest - 1,
    )
  }
}

// So they're never beyond the heights of the segment's ends.
pub proof fn heights_are_within_ends(segment: Segment, side: Side, row: Int, column: Int) {
  require is_touched(segment, side, row, column)

  (a, b) = (segment.start.height, segment.end.height)
  spec lowest = lowest_height(segment, side, row, column)
  spec highest = highest_height(segment, side, row, column)
  claim min(a, b) <= lowest <= highest <= max(a, b)

  heights_are_reached(segment, side, row, column)
  prove every spot: Spot {
    if spot.is_in_cell(segment, side, row, column) {
      lowest <= highest
        and (spot.scaled(a, b) <= (highest - 1) * spot.total or highest <= max(a, b))
        and (spot.scaled(-a, -b) <= (-lowest - 1) * spot.total or lowest >= min(a, b))
    }
  } by {
    spot_is_within_heights(segment, side, spot, row, column)
  }
}

// Whether something that goes from `start` to `end` along a segment is ever above a level in a
// cell.
pub spec fn passes_level(
  segment: Segment,
  side: Int,
  row: Int,
  column: Int,
  start: Int,
  end: Int,
  level: Int,
) -> Bool {
  any spot: Spot {
    spot.is_in_cell(segment, side, row, column) and spot.scaled(start, end) > level * spot.total
  }
}

proof fn rounds_by_less_than_one(a: Int, b: Int, level: Int) {
  require b > 0
  claim if level <= a.ceil_div(b) { (level - 1) * b < a }
  claim if level >= a.floor_div(b) { a < (level + 1) * b }
}

// A value that passes a level in a touched cell's row, and in its column, does so in the cell.
proof fn bands_share_a_spot(
  segment: Segment,
  side: Int,
  row: Int,
  column: Int,
  in_cell: Spot,
  in_row: Spot,
  in_column: Spot,
  start: Int,
  end: Int,
  level: Int,
) {
  (a, b) = (segment.start, segment.end)

  require in_cell.is_in_cell(segment, side, row, column)
  require in_row.is_on_segment(), in_row.is_in_band(a.y, b.y, side, row)
  require in_column.is_on_segment(), in_column.is_in_band(a.x, b.x, side, column)
  require in_row.scaled(start, end) > level * in_row.total
  require in_column.scaled(start, end) > level * in_column.total

  claim passes_level(segment, side, row, column, start, end, level)

  if in_cell.scaled(start, end) <= level * in_cell.total {
    spots.one_is_nearer(in_cell, in_row, in_column, start, end, level)
    if in_row.is_on_stretch(in_cell, in_column) {
      spots.stretch_stays_between(
        in_cell,
        in_column,
        in_row,
        a.x,
        b.x,
        column * side,
        (column + 1) * side,
      )
    } else {
      spots.stretch_stays_between(
        in_cell,
        in_row,
        in_column,
        a.y,
        b.y,
        row * side,
        (row + 1) * side,
      )
    }
  }
}

// Every cell of the grid that a segment touches is in one of the rows that it's expected in.
pub proof fn row_is_reached(segment: Segment, layout: Layout, row: Index, column: Index) {
  require row < layout.rows, column < layout.columns, is_touched(segment, layout.side, row, column)
  claim layout.rows_touched(segment).first <= row <= layout.rows_touched(segment).last

  walked_is_touched(segment, layout, row, column)
}

// The walk's arithmetic picks exactly the cells that have a point of the segment.
proof fn walked_is_touched(segment: Segment, layout: Layout, row: Index, column: Index) {
  claim is_walked(segment, layout, row, column)
    == (row < layout.rows
      and column < layout.columns
      and is_touched(segment, layout.side, row, column))

  if is_walked(segment, layout, row, column) {
    walked_has_spot(segment, layout, row, column)
  } else if row < layout.rows and column < layout.columns {
    prove every spot: Spot {
      if spot.is_in_cell(segment, layout.side, row, column) {
        is_walked(segment, layout, row, column)
      }
    } by {
      spot_is_walked(segment, layout, spot, row, column)
    }
  }
}

proof fn walked_has_spot(segment: Segment, layout: Layout, row: Index, column: Index) {
  require is_walked(segment, layout, row, column)
  claim is_touched(segment, layout.side, row, column)

  (a, b) = (segment.start, segment.end)
  spec side = layout.side
  spec ends = extremes(a.y, b.y, a.x, b.x, side, row)
  extent_is_reached(a.y, b.y, a.x, b.x, side, row)
  prove ends.greatest.scaled(a.x, b.x) >= column * side * ends.greatest.total

  // Either the leftmost spot in the row is in the cell, or the segment crosses the cell's left
  // edge.
  if ends.least.scaled(a.x, b.x) < column * side * ends.least.total {
    spec spot = spots.crossing(a.x, b.x, column * side, ends.least)
    spots.level_is_crossed(ends.least, ends.greatest, a.x, b.x, column * side)
    spots.stretch_stays_between(
      ends.least,
      ends.greatest,
      spot,
      a.y,
      b.y,
      row * side,
      (row + 1) * side,
    )
  }
}

// Where a value is least and greatest within a band.
spec data Extremes { least: Spot, greatest: Spot }

spec fn extremes(
  from: Coordinate,
  to: Coordinate,
  first: Coordinate,
  last: Coordinate,
  side: Int,
  band: Int,
) -> Extremes {
  opaque
  slope = slope_of(from, to, first, last)
  total = slope.divisor()
  enters = max(band * side - slope.from, 0)
  leaves = if band * side + side >= slope.to { total } else { band * side + side - slope.from }
  entry = Spot { done: if from <= to { enters } else { total - enters }, total }
  exit = Spot { done: if from <= to { leaves } else { total - leaves }, total }
  if slope.first <= slope.last { return Extremes { least: entry, greatest: exit } }
  Extremes { least: exit, greatest: entry }
}

proof fn extent_is_reached(
  from: Coordinate,
  to: Coordinate,
  first: Coordinate,
  last: Coordinate,
  side: Side,
  band: Int,
) {
  spec slope = slope_of(from, to, first, last)

  require reaches(slope.from, slope.to, side, band)

  spec ends = extremes(from, to, first, last, side, band)
  claim ends.least.total == slope.divisor() and ends.greatest.total == slope.divisor()
  claim ends.least.is_on_segment() and ends.greatest.is_on_segment()
  claim ends.least.is_in_band(from, to, side, band)
  claim ends.greatest.is_in_band(from, to, side, band)
  claim ends.least.scaled(first, last) == least(slope, side, band)
  claim ends.greatest.scaled(first, last) == greatest(slope, side, band)
}

proof fn spot_is_walked(segment: Segment, layout: Layout, spot: Spot, row: Index, column: Index) {
  require row < layout.rows, column < layout.columns
  require spot.is_in_cell(segment, layout.side, row, column)
  claim is_walked(segment, layout, row, column)

  (a, b) = (segment.start, segment.end)
  band_has_spot(a.y, b.y, a.x, b.x, layout.side, row, spot)
  spec xs = slope_of(a.y, b.y, a.x, b.x)
  scaling_keeps_order(
    least(xs, layout.side, row).ceil_div(xs.divisor()) - 1,
    (column + 1) * layout.side,
    spot.total,
  )
}

spec fn slope_of(from: Coordinate, to: Coordinate, first: Coordinate, last: Coordinate) -> Slope {
  if from <= to {
    Slope { from, to, first, last }
  } else {
    Slope { from: to, to: from, first: last, last: first }
  }
}

spec fn least(slope: Slope, side: Int, band: Int) -> Int {
  slope.least(band * side, band * side + side)
}

spec fn greatest(slope: Slope, side: Int, band: Int) -> Int {
  slope.greatest(band * side, band * side + side)
}

spec fn reaches(low: Int, high: Int, side: Int, band: Int) -> Bool {
  low <= band * side + side and band * side <= high
}

spec fn is_walked(segment: Segment, layout: Layout, row: Int, column: Int) -> Bool {
  (a, b) = (segment.start, segment.end)
  xs = slope_of(a.y, b.y, a.x, b.x)
  left = least(xs, layout.side, row).ceil_div(xs.divisor())
  right = greatest(xs, layout.side, row).floor_div(xs.divisor())
  row < layout.rows
    and column < layout.columns
    and reaches(xs.from, xs.to, layout.side, row)
    and reaches(left, right, layout.side, column)
}

spec fn lowest_in(slope: Slope, side: Int, band: Int) -> Int {
  least(slope, side, band).floor_div(slope.divisor())
}

spec fn highest_in(slope: Slope, side: Int, band: Int) -> Int {
  greatest(slope, side, band).ceil_div(slope.divisor())
}

// A segment's lowest height within a cell, rounded down, and its highest, rounded up. That they
// are is shown by spot_is_within_heights and heights_are_reached.
pub spec fn lowest_height(segment: Segment, side: Int, row: Int, column: Int) -> Int {
  opaque
  (a, b) = (segment.start, segment.end)
  max(
    lowest_in(slope_of(a.y, b.y, a.height, b.height), side, row),
    lowest_in(slope_of(a.x, b.x, a.height, b.height), side, column),
  )
}

pub spec fn highest_height(segment: Segment, side: Int, row: Int, column: Int) -> Int {
  opaque
  (a, b) = (segment.start, segment.end)
  min(
    highest_in(slope_of(a.y, b.y, a.height, b.height), side, row),
    highest_in(slope_of(a.x, b.x, a.height, b.height), side, column),
  )
}

spec fn has_cell(touches: [Touch], row: Int, column: Int) -> Bool {
  any touch in touches { touch.row == row and touch.column == column }
}

// The value at a spot in a band is within the slope's extent there. If the extent is rounded
// inward, the value is less than 1 outside it.
proof fn band_has_spot(
  from: Coordinate,
  to: Coordinate,
  first: Coordinate,
  last: Coordinate,
  side: Int,
  band: Int,
  spot: Spot,
) {
  require spot.is_on_segment(), spot.is_between(from, to, band * side, (band + 1) * side)

  spec slope = slope_of(from, to, first, last)
  spec value = spot.scaled(first, last)
  claim reaches(slope.from, slope.to, side, band)
  claim spot.is_between(first, last, lowest_in(slope, side, band), highest_in(slope, side, band))
  claim (least(slope, side, band).ceil_div(slope.divisor()) - 1) * spot.total < value
  claim value < (greatest(slope, side, band).floor_div(slope.divisor()) + 1) * spot.total

  spec forward = if from <= to {
    spot
  } else {
    Spot { done: spot.total - spot.done, total: spot.total }
  }

  after_entry(slope, band * side, forward)
  before_exit(slope, band * side + side, forward)
  rounds_below(least(slope, side, band), slope.divisor(), value, spot.total)
  rounds_above(greatest(slope, side, band), slope.divisor(), value, spot.total)
}

proof fn after_entry(slope: Slope, edge: Int, spot: Spot) {
  require spot.is_on_segment(), edge * spot.total <= spot.scaled(slope.from, slope.to)

  spec gain =
    spot.scaled(slope.first, slope.last) * slope.divisor() - slope.entry(edge) * spot.total
  claim edge <= slope.to
  claim if slope.first <= slope.last { gain >= 0 } else { gain <= 0 }

  spec distance = slope.divisor() * spot.done - max(edge - slope.from, 0) * spot.total
  prove gain == (slope.last - slope.first) * distance
}

proof fn before_exit(slope: Slope, edge: Int, spot: Spot) {
  require spot.is_on_segment(), spot.scaled(slope.from, slope.to) <= edge * spot.total

  spec gain = slope.exit(edge) * spot.total - spot.scaled(slope.first, slope.last) * slope.divisor()
  claim slope.from <= edge
  claim if slope.first <= slope.last { gain >= 0 } else { gain <= 0 }

  spec reach = if edge >= slope.to { slope.divisor() } else { edge - slope.from }
  spec distance = reach * spot.total - slope.divisor() * spot.done
  prove gain == (slope.last - slope.first) * distance
}

// If a / b <= c / d, then so is the floor of a / b, and its ceiling is less than 1 above c / d.
proof fn rounds_below(a: Int, b: Int, c: Int, d: Int) {
  require b > 0, d > 0, a * d <= c * b
  claim a.floor_div(b) * d <= c and (a.ceil_div(b) - 1) * d < c

  scaling_keeps_order(a.floor_div(b) * b, a, d)
}

proof fn rounds_above(a: Int, b: Int, c: Int, d: Int) {
  require b > 0, d > 0, c * b <= a * d
  claim c <= a.ceil_div(b) * d and c < (a.floor_div(b) + 1) * d

  scaling_keeps_order(a, a.ceil_div(b) * b, d)
}
