// Proves that the walk misses no point of a segment.
part of walk

// The point that's `done` / `total` of the way along a segment.
pub spec data Spot { done: Int, total: Int }

spec fn Spot.is_on_segment(self) -> Bool { 0 <= @done <= @total and @total > 0 }

// The value there of something that goes from `start` to `end`, multiplied by `total`.
spec fn Spot.scaled(self, start: Int, end: Int) -> Int { start * @total + (end - start) * @done }

spec fn Spot.is_between(self, start: Int, end: Int, low: Int, high: Int) -> Bool {
  low * @total <= @scaled(start, end) <= high * @total
}

// Take any point of a segment, and any cell that has it inside, on an edge or at a corner. The walk
// returns that cell, with a range of heights that includes the point's.
pub proof fn no_point_is_missed(
  segment: Segment,
  layout: Layout,
  rows: Bands,
  spot: Spot,
  row: Index,
  column: Index,
) {
  require row < layout.rows, column < layout.columns, rows.first <= row <= rows.last
  require spot.is_on_segment()
  require spot.is_between(
    segment.start.y,
    segment.end.y,
    row * layout.side,
    (row + 1) * layout.side,
  )
  require spot.is_between(
    segment.start.x,
    segment.end.x,
    column * layout.side,
    (column + 1) * layout.side,
  )
  claim if walk(segment, layout, rows) returns touches {
    any touch in touches {
      touch.row == row
        and touch.column == column
        and spot.is_between(segment.start.height, segment.end.height, touch.lowest, touch.highest)
    }
  }

  (a, b) = (segment.start, segment.end)
  band_has_spot(a.y, b.y, a.x, b.x, layout.side, row, spot)
  band_has_spot(a.y, b.y, a.height, b.height, layout.side, row, spot)
  band_has_spot(a.x, b.x, a.height, b.height, layout.side, column, spot)
  spec xs = slope_of(a.y, b.y, a.x, b.x)
  scaling_keeps_order(
    least(xs, layout.side, row).ceil_div(xs.divisor()) - 1,
    (column + 1) * layout.side,
    spot.total,
  )
  scaling_keeps_order(
    column * layout.side,
    greatest(xs, layout.side, row).floor_div(xs.divisor()) + 1,
    spot.total,
  )
  prove is_walked(segment, layout, row, column)
}

spec fn slope_of(from: Coordinate, to: Coordinate, first: Coordinate, last: Coordinate) -> Slope {
  if from <= to {
    Slope { from, to, first, last }
  } else {
    Slope { from: to, to: from, first: last, last: first }
  }
}

spec fn least(slope: Slope, side: Int, band: Int) -> Int {
  slope.least(band * side, band * side + side)
}

spec fn greatest(slope: Slope, side: Int, band: Int) -> Int {
  slope.greatest(band * side, band * side + side)
}

spec fn reaches(low: Int, high: Int, side: Int, band: Int) -> Bool {
  low <= band * side + side and band * side <= high
}

spec fn is_walked(segment: Segment, layout: Layout, row: Int, column: Int) -> Bool {
  (a, b) = (segment.start, segment.end)
  xs = slope_of(a.y, b.y, a.x, b.x)
  left = least(xs, layout.side, row).ceil_div(xs.divisor())
  right = greatest(xs, layout.side, row).floor_div(xs.divisor())
  row < layout.rows
    and column < layout.columns
    and reaches(xs.from, xs.to, layout.side, row)
    and reaches(left, right, layout.side, column)
}

spec fn lowest_in(slope: Slope, side: Int, band: Int) -> Int {
  least(slope, side, band).floor_div(slope.divisor())
}

spec fn highest_in(slope: Slope, side: Int, band: Int) -> Int {
  greatest(slope, side, band).ceil_div(slope.divisor())
}

spec fn has_exact_heights(touch: Touch, segment: Segment, side: Int) -> Bool {
  (a, b) = (segment.start, segment.end)
  by_row = slope_of(a.y, b.y, a.height, b.height)
  by_column = slope_of(a.x, b.x, a.height, b.height)
  touch.lowest == max(lowest_in(by_row, side, touch.row), lowest_in(by_column, side, touch.column))
    and touch.highest
      == min(highest_in(by_row, side, touch.row), highest_in(by_column, side, touch.column))
}

spec fn has_cell(touches: [Touch], row: Int, column: Int) -> Bool {
  any touch in touches { touch.row == row and touch.column == column }
}

// The value at a spot in a band is within the slope's extent there. If the extent is rounded
// inward, the value is less than 1 outside it.
proof fn band_has_spot(
  from: Coordinate,
  to: Coordinate,
  first: Coordinate,
  last: Coordinate,
  side: Int,
  band: Int,
  spot: Spot,
) {
  require spot.is_on_segment(), spot.is_between(from, to, band * side, (band + 1) * side)

  spec slope = slope_of(from, to, first, last)
  spec value = spot.scaled(first, last)
  claim reaches(slope.from, slope.to, side, band)
  claim spot.is_between(first, last, lowest_in(slope, side, band), highest_in(slope, side, band))
  claim (least(slope, side, band).ceil_div(slope.divisor()) - 1) * spot.total < value
  claim value < (greatest(slope, side, band).floor_div(slope.divisor()) + 1) * spot.total

  spec forward = if from <= to {
    spot
  } else {
    Spot { done: spot.total - spot.done, total: spot.total }
  }

  after_entry(slope, band * side, forward)
  before_exit(slope, band * side + side, forward)
  rounds_below(least(slope, side, band), slope.divisor(), value, spot.total)
  rounds_above(greatest(slope, side, band), slope.divisor(), value, spot.total)
}

proof fn after_entry(slope: Slope, edge: Int, spot: Spot) {
  require spot.is_on_segment(), edge * spot.total <= spot.scaled(slope.from, slope.to)

  spec gain =
    spot.scaled(slope.first, slope.last) * slope.divisor() - slope.entry(edge) * spot.total
  claim edge <= slope.to
  claim if slope.first <= slope.last { gain >= 0 } else { gain <= 0 }

  spec distance = slope.divisor() * spot.done - max(edge - slope.from, 0) * spot.total
  prove gain == (slope.last - slope.first) * distance
}

proof fn before_exit(slope: Slope, edge: Int, spot: Spot) {
  require spot.is_on_segment(), spot.scaled(slope.from, slope.to) <= edge * spot.total

  spec gain = slope.exit(edge) * spot.total - spot.scaled(slope.first, slope.last) * slope.divisor()
  claim slope.from <= edge
  claim if slope.first <= slope.last { gain >= 0 } else { gain <= 0 }

  spec reach = if edge >= slope.to { slope.divisor() } else { edge - slope.from }
  spec distance = reach * spot.total - slope.divisor() * spot.done
  prove gain == (slope.last - slope.first) * distance
}

// If a / b <= c / d, then so is the floor of a / b, and its ceiling is less than 1 above c / d.
proof fn rounds_below(a: Int, b: Int, c: Int, d: Int) {
  require b > 0, d > 0, a * d <= c * b
  claim a.floor_div(b) * d <= c and (a.ceil_div(b) - 1) * d < c

  scaling_keeps_order(a.floor_div(b) * b, a, d)
}

proof fn rounds_above(a: Int, b: Int, c: Int, d: Int) {
  require b > 0, d > 0, c * b <= a * d
  claim c <= a.ceil_div(b) * d and c < (a.floor_div(b) + 1) * d

  scaling_keeps_order(a, a.ceil_div(b) * b, d)
}
