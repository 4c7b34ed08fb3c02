// Finds every cell that a segment touches, even if only at an edge or a corner. Such cells always
// connect by their sides, which both keeps a waterway open and leaves no diagonal gap in a barrier.
import ./geometry { Bands, Coordinate, Height, Index, Layout, Segment, Side, bands_touched }
import ./ramp { Ramp, Slope }
import ./spots { Spot, is_touched }

part walk_proofs

// A cell, and the range of heights that a segment has inside it, rounded outward.
pub data Touch { row: Index, column: Index, lowest: Height, highest: Height }

// Returns the touched cells that are in the grid and in these rows, in reading order. The parts of
// the segment that lie elsewhere cost nothing.
pub fn walk(segment: Segment, layout: Layout, wanted_rows: Bands) -> List<Touch> {
  claim every touch in result {
    is_wanted(layout, wanted_rows, touch.row, touch.column)
      and is_touched(segment, layout.side, touch.row, touch.column)
      and touch.lowest == lowest_height(segment, layout.side, touch.row, touch.column)
      and touch.highest == highest_height(segment, layout.side, touch.row, touch.column)
  }

  claim every row: Index, column: Index {
    if is_wanted(layout, wanted_rows, row, column)
        and is_touched(segment, layout.side, row, column) {
      has_cell(result, row, column)
    }
  }

  prove every row: Index, column: Index {
    is_walked(segment, layout, row, column)
      == (row < layout.rows
        and column < layout.columns
        and is_touched(segment, layout.side, row, column))
  } by {
    walked_is_touched(segment, layout, row, column)
  }

  var touches = List<Touch>()
  rows = layout.rows_touched(segment).within(wanted_rows)
  if rows.is_empty() { return touches }

  (a, b) = (segment.start, segment.end)
  var x_by_row = Ramp(Slope.between((a.y, a.x), (b.y, b.x)), layout.side, rows.first)
  var height_by_row = Ramp(Slope.between((a.y, a.height), (b.y, b.height)), layout.side, rows.first)
  height_along_x = Slope.between((a.x, a.height), (b.x, b.height))
  for row in rows.first..rows.last + 1 {
    invariant x_by_row.slope == slope_of(a.y, b.y, a.x, b.x) and x_by_row.side == layout.side
    invariant x_by_row.edge == row * layout.side and height_by_row.edge == row * layout.side
    invariant every r: Index, c: Index {
      if rows.first <= r < row and is_walked(segment, layout, r, c) { has_cell(touches, r, c) }
    }

    xs = x_by_row.next()
    in_row = height_by_row.next()

    // Edges are whole numbers, so rounding inward neither gains nor loses a column.
    columns =
      bands_touched(xs.least.ceiling, xs.greatest.floor, layout.side).within(layout.all_columns())
    if columns.is_empty() { continue }

    // The height only rises or only falls, so the cell has those that its row and column share.
    var height_by_column = Ramp(height_along_x, layout.side, columns.first)
    for column in columns.first..columns.last + 1 {
      invariant height_by_column.edge == column * layout.side
      invariant every r: Index, c: Index {
        if rows.first <= r < row and is_walked(segment, layout, r, c) { has_cell(touches, r, c) }
      }

      invariant every c in columns.first..column { has_cell(touches, row, c) }

      in_column = height_by_column.next()
      lowest = max(in_row.least.floor, in_column.least.floor)
      highest = min(in_row.greatest.ceiling, in_column.greatest.ceiling)
      prove is_walked(segment, layout, row, column)
      touches.push(Touch { row, column, lowest, highest })
    }
  }

  touches
}

pub spec fn is_wanted(layout: Layout, rows: Bands, row: Int, column: Int) -> Bool {
  rows.first <= row <= rows.last and row < layout.rows and column < layout.columns
}
