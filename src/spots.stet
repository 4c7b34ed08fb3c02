// What the claims mean by a point of a segment, and by touching a cell. This is plain geometry with
// exact fractions, which owes nothing to the way that the program walks.
import ./geometry { Segment }

// The point that's `done` / `total` of the way along a segment.
pub spec data Spot { done: Int, total: Int }

pub spec fn Spot.is_on_segment(self) -> Bool { 0 <= @done <= @total and @total > 0 }

// The value there of something that goes from `start` to `end`, multiplied by `total`.
pub spec fn Spot.scaled(self, start: Int, end: Int) -> Int {
  start * @total + (end - start) * @done
}

pub spec fn Spot.is_between(self, start: Int, end: Int, low: Int, high: Int) -> Bool {
  low * @total <= @scaled(start, end) <= high * @total
}

// A row or a column includes both of its edges.
pub spec fn Spot.is_in_band(self, start: Int, end: Int, side: Int, band: Int) -> Bool {
  @is_between(start, end, band * side, (band + 1) * side)
}

pub spec fn Spot.is_in_cell(self, segment: Segment, side: Int, row: Int, column: Int) -> Bool {
  @is_on_segment()
    and @is_in_band(segment.start.y, segment.end.y, side, row)
    and @is_in_band(segment.start.x, segment.end.x, side, column)
}

// Whether a segment has a point inside a cell, on an edge of it or at a corner.
pub spec fn is_touched(segment: Segment, side: Int, row: Int, column: Int) -> Bool {
  opaque
  any spot: Spot { spot.is_in_cell(segment, side, row, column) }
}

pub proof fn spot_touches(spot: Spot, segment: Segment, side: Int, row: Int, column: Int) {
  claim if spot.is_in_cell(segment, side, row, column) { is_touched(segment, side, row, column) }
}

pub spec fn Spot.is_before(self, other: Spot) -> Bool { @done * other.total <= other.done * @total }

pub spec fn Spot.is_on_stretch(self, a: Spot, b: Spot) -> Bool {
  (a.is_before(self) and @is_before(b)) or (b.is_before(self) and @is_before(a))
}

// A value that only rises, or only falls, stays past any level that it has passed.
proof fn stays_past(a: Spot, b: Spot, start: Int, end: Int, level: Int) {
  require a.total > 0, b.total > 0, a.is_before(b)

  spec over_a = a.scaled(start, end) - level * a.total
  spec over_b = b.scaled(start, end) - level * b.total
  claim if start <= end { (over_a < 0 or over_b >= 0) and (over_a <= 0 or over_b > 0) }
  claim if start >= end { (over_a > 0 or over_b <= 0) and (over_a >= 0 or over_b < 0) }

  spec distance = b.done * a.total - a.done * b.total
  prove over_b * a.total - over_a * b.total == (end - start) * distance
}

// If both ends of a stretch are within some limits, all of it is.
pub proof fn stretch_stays_between(
  a: Spot,
  b: Spot,
  spot: Spot,
  start: Int,
  end: Int,
  low: Int,
  high: Int,
) {
  require a.total > 0, b.total > 0, spot.total > 0, spot.is_on_stretch(a, b)
  require a.is_between(start, end, low, high), b.is_between(start, end, low, high)
  claim spot.is_between(start, end, low, high)

  spec forward = a.is_before(spot) and spot.is_before(b)
  spec first = if forward { a } else { b }
  spec last = if forward { b } else { a }
  stays_past(first, spot, start, end, low)
  stays_past(first, spot, start, end, high)
  stays_past(spot, last, start, end, low)
  stays_past(spot, last, start, end, high)
}

// Where a value reaches a level. If it never changes, `otherwise` does as well as any spot.
pub spec fn crossing(start: Int, end: Int, level: Int, otherwise: Spot) -> Spot {
  if start < end { return Spot { done: level - start, total: end - start } }
  if start > end { Spot { done: start - level, total: start - end } } else { otherwise }
}

// A value can't get from below a level to above it without crossing it on the way.
pub proof fn level_is_crossed(below: Spot, above: Spot, start: Int, end: Int, level: Int) {
  require below.is_on_segment(), below.scaled(start, end) <= level * below.total
  require above.is_on_segment(), above.scaled(start, end) >= level * above.total

  spec spot = crossing(start, end, level, below)
  claim spot.is_on_segment() and spot.is_on_stretch(below, above)
  claim spot.scaled(start, end) == level * spot.total
}

// Of two spots that are above a level, one is on the way to the other from any spot that isn't.
pub proof fn one_is_nearer(from: Spot, a: Spot, b: Spot, start: Int, end: Int, level: Int) {
  require from.total > 0, from.scaled(start, end) <= level * from.total
  require a.total > 0, a.scaled(start, end) > level * a.total
  require b.total > 0, b.scaled(start, end) > level * b.total
  claim a.is_on_stretch(from, b) or b.is_on_stretch(from, a)

  if a.is_before(from) {
    stays_past(a, from, start, end, level)
  } else {
    stays_past(from, a, start, end, level)
  }

  if b.is_before(from) {
    stays_past(b, from, start, end, level)
  } else {
    stays_past(from, b, start, end, level)
  }
}

// From one cell that a segment touches toward another, it also touches the next cell by a side.
pub proof fn a_side_leads_closer(
  segment: Segment,
  side: Int,
  row: Int,
  column: Int,
  to_row: Int,
  to_column: Int,
) {
  require side > 0, row != to_row or column != to_column
  require is_touched(segment, side, row, column), is_touched(segment, side, to_row, to_column)

  spec leads = (row != to_row and is_touched(segment, side, row + (to_row - row).sign(), column))
    or (column != to_column
      and is_touched(segment, side, row, column + (to_column - column).sign()))
  claim leads

  (a, b) = (segment.start, segment.end)
  prove every from: Spot, to: Spot {
    if from.is_in_cell(segment, side, row, column)
        and to.is_in_cell(segment, side, to_row, to_column) {
      leads
    }
  } by {
    // It leaves by whichever edge it comes to first.
    spec leaves_row = leaving(from, to, a.y, b.y, side, row, to_row)
    spec leaves_column = leaving(from, to, a.x, b.x, side, column, to_column)
    band_is_left(from, to, a.y, b.y, side, row, to_row)
    band_is_left(from, to, a.x, b.x, side, column, to_column)
    if row != to_row and leaves_row.is_on_stretch(from, leaves_column) {
      stretch_stays_between(
        from,
        leaves_column,
        leaves_row,
        a.x,
        b.x,
        column * side,
        (column + 1) * side,
      )
    } else {
      stretch_stays_between(from, leaves_row, leaves_column, a.y, b.y, row * side, (row + 1) * side)
    }
  }
}

// Where the stretch between two spots leaves the first one's band, or its end if it never does.
spec fn leaving(
  from: Spot,
  to: Spot,
  start: Int,
  end: Int,
  side: Int,
  band: Int,
  to_band: Int,
) -> Spot {
  opaque
  if band < to_band { return crossing(start, end, (band + 1) * side, from) }
  if band > to_band { crossing(start, end, band * side, to) } else { to }
}

proof fn band_is_left(
  from: Spot,
  to: Spot,
  start: Int,
  end: Int,
  side: Int,
  band: Int,
  to_band: Int,
) {
  require side > 0, from.is_on_segment(), from.is_in_band(start, end, side, band)
  require to.is_on_segment(), to.is_in_band(start, end, side, to_band)

  spec spot = leaving(from, to, start, end, side, band, to_band)
  claim spot.is_on_segment() and spot.is_on_stretch(from, to)
  claim spot.is_in_band(start, end, side, band)
  claim spot.is_in_band(start, end, side, band + (to_band - band).sign())
  claim band != to_band or spot == to

  if band < to_band {
    level_is_crossed(from, to, start, end, (band + 1) * side)
  } else if band > to_band {
    level_is_crossed(to, from, start, end, band * side)
  }
}
