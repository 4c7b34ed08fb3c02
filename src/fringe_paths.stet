// Proves that a stretch's fringe has no islands, even where the grid's edge cuts it off.
import ./fringe { is_in_reach, is_near, sides_are_within }
import ./geometry { Stretch }
import ./spots { Spot, crossing, is_touched, level_is_crossed, stretch_stays_between }

pub spec fn is_taken(stretch: Stretch, side: Int, row: Int, column: Int) -> Bool {
  is_touched(stretch.segment, side, row, column) or is_near(stretch, side, row, column)
}

// From a cell that's near a stretch toward any that it touches, it also takes the next cell by a
// side. That cell is between the two, so it's in any grid that they are.
pub proof fn a_side_leads_to_the_line(
  stretch: Stretch,
  side: Int,
  row: Int,
  column: Int,
  to_row: Int,
  to_column: Int,
) {
  require side > 0, row != to_row or column != to_column
  require is_near(stretch, side, row, column), is_touched(stretch.segment, side, to_row, to_column)

  spec down = if to_row < row { -1 } else { 1 }
  spec right = if to_column < column { -1 } else { 1 }
  spec leads = (row != to_row and is_taken(stretch, side, row + down, column))
    or (column != to_column and is_taken(stretch, side, row, column + right))
  claim leads

  spec view = view_of(stretch, side, row, column, down, right)
  (rows, columns) = ((to_row - row).abs(), (to_column - column).abs())
  prove every near: Spot, to: Spot {
    if is_in_reach(near, stretch, side, row, column)
        and to.is_in_cell(stretch.segment, side, to_row, to_column) {
      leads
    }
  } by {
    view_is_true(stretch, side, row, column, down, right, near, 0, 0)
    view_is_true(stretch, side, row, column, down, right, to, rows, columns)
    one_step_is_taken(view, near, to, rows, columns)
    step_is_true(stretch, side, row, column, down, right, 0, 1)
    step_is_true(stretch, side, row, column, down, right, 1, 0)
  }
}

// A stretch as it's seen from a cell's center, in half ticks, and mirrored so that the way leads
// right and down. Rows and columns count from that cell.
spec data View { x1: Int, x2: Int, y1: Int, y2: Int, side: Int, width: Int }

spec fn view_of(stretch: Stretch, side: Int, row: Int, column: Int, down: Int, right: Int) -> View {
  (a, b) = (stretch.segment.start, stretch.segment.end)
  (x, y) = ((2 * column + 1) * side, (2 * row + 1) * side)
  View {
    x1: right * (2 * a.x - x),
    x2: right * (2 * b.x - x),
    y1: down * (2 * a.y - y),
    y2: down * (2 * b.y - y),
    side,
    width: stretch.width,
  }
}

spec fn View.flipped(self) -> View { View { ..self, x1: @y1, x2: @y2, y1: @x1, y2: @x2 } }

spec fn View.has_inside(self, spot: Spot, row: Int, column: Int) -> Bool {
  spot.is_on_segment()
    and spot.is_between(@x1, @x2, (2 * column - 1) * @side, (2 * column + 1) * @side)
    and spot.is_between(@y1, @y2, (2 * row - 1) * @side, (2 * row + 1) * @side)
}

spec fn View.has_near(self, spot: Spot, row: Int, column: Int) -> Bool {
  x = spot.scaled(@x1, @x2) - 2 * column * @side * spot.total
  y = spot.scaled(@y1, @y2) - 2 * row * @side * spot.total
  spot.is_on_segment() and fits(x, y, @width * spot.total)
}

spec fn fits(x: Int, y: Int, reach: Int) -> Bool {
  opaque
  x * x + y * y <= reach * reach
}

spec fn View.takes(self, row: Int, column: Int) -> Bool {
  opaque
  any spot: Spot {
    @has_inside(spot, row, column) or @has_near(spot, row, column)
  }
}

proof fn view_is_true(
  stretch: Stretch,
  side: Int,
  row: Int,
  column: Int,
  down: Int,
  right: Int,
  spot: Spot,
  rows: Int,
  columns: Int,
) {
  require down.abs() == 1, right.abs() == 1

  spec view = view_of(stretch, side, row, column, down, right)
  spec to_row = if down > 0 { row + rows } else { row - rows }
  spec to_column = if right > 0 { column + columns } else { column - columns }
  claim view.has_inside(spot, rows, columns)
    == spot.is_in_cell(stretch.segment, side, to_row, to_column)

  claim view.has_near(spot, rows, columns)
      == is_in_reach(spot, stretch, side, to_row, to_column) by {
    (a, b) = (stretch.segment.start, stretch.segment.end)
    spec x = spot.scaled(view.x1, view.x2) - 2 * columns * side * spot.total
    spec y = spot.scaled(view.y1, view.y2) - 2 * rows * side * spot.total
    spec true_x = fringe.past_center(spot, a.x, b.x, side, to_column)
    spec true_y = fringe.past_center(spot, a.y, b.y, side, to_row)
    mirror_fits(x, y, true_x, true_y, stretch.width * spot.total)
  }
}

proof fn mirror_fits(x: Int, y: Int, true_x: Int, true_y: Int, reach: Int) {
  require x.abs() == true_x.abs(), y.abs() == true_y.abs()
  claim fits(x, y, reach) == (true_x * true_x + true_y * true_y <= reach * reach)
}

proof fn step_is_true(
  stretch: Stretch,
  side: Int,
  row: Int,
  column: Int,
  down: Int,
  right: Int,
  rows: Int,
  columns: Int,
) {
  require down.abs() == 1, right.abs() == 1

  spec view = view_of(stretch, side, row, column, down, right)
  spec to_row = if down > 0 { row + rows } else { row - rows }
  spec to_column = if right > 0 { column + columns } else { column - columns }
  claim if view.takes(rows, columns) { is_taken(stretch, side, to_row, to_column) }

  prove every spot: Spot {
    if view.has_inside(spot, rows, columns) or view.has_near(spot, rows, columns) {
      is_taken(stretch, side, to_row, to_column)
    }
  } by {
    view_is_true(stretch, side, row, column, down, right, spot, rows, columns)
  }
}

proof fn one_step_is_taken(view: View, near: Spot, to: Spot, rows: Int, columns: Int) {
  spec side = view.side

  require side > 0, view.width >= 0, rows >= 0, columns >= 0, rows + columns > 0
  require view.has_near(near, 0, 0), view.has_inside(to, rows, columns)

  claim (columns > 0 and view.takes(0, 1)) or (rows > 0 and view.takes(1, 0))

  if rows == 0 {
    right_is_taken(view, near, to)
  } else if columns == 0 {
    right_is_taken(view.flipped(), near, to)
  } else if near.scaled(view.y1, view.y2) >= side * near.total {
    right_is_nearer(view.flipped(), near)
  } else {
    // It leaves the row on its way. If that's too soon for the cell to the right, it then leaves
    // the column below the row.
    spec leaves_row = crossing(view.y1, view.y2, side, near)
    level_is_crossed(near, to, view.y1, view.y2, side)
    if leaves_row.scaled(view.x1, view.x2) >= side * leaves_row.total {
      right_is_taken(view, near, leaves_row)
    } else {
      spec leaves_column = crossing(view.x1, view.x2, side, leaves_row)
      level_is_crossed(leaves_row, to, view.x1, view.x2, side)
      stretch_stays_between(
        leaves_row,
        to,
        leaves_column,
        view.y1,
        view.y2,
        side,
        (2 * rows + 1) * side,
      )
      right_is_taken(view.flipped(), near, leaves_column)
    }
  }
}

// If a stretch is near a cell, and is in its row somewhere to the right, it takes the next cell.
proof fn right_is_taken(view: View, near: Spot, in_row: Spot) {
  spec side = view.side

  require side > 0, view.width >= 0, view.has_near(near, 0, 0)
  require in_row.is_on_segment(), in_row.is_between(view.y1, view.y2, -side, side)
  require in_row.scaled(view.x1, view.x2) >= side * in_row.total

  claim view.takes(0, 1) and view.flipped().takes(1, 0)

  if near.scaled(view.x1, view.x2) >= side * near.total {
    right_is_nearer(view, near)
  } else if in_row.scaled(view.x1, view.x2) > 3 * side * in_row.total {
    // `in_row` is beyond that cell, so on the way it passes straight over or under its center.
    spec abreast = crossing(view.x1, view.x2, 2 * side, near)
    spec most = max(view.width, side)
    level_is_crossed(near, in_row, view.x1, view.x2, 2 * side)
    sides_are_within(
      near.scaled(view.x1, view.x2),
      near.scaled(view.y1, view.y2),
      view.width * near.total,
    )
    stretch_stays_between(near, in_row, abreast, view.y1, view.y2, -most, most)
    if view.width > side {
      upright_fits(abreast.scaled(view.y1, view.y2), view.width * abreast.total)
    }
  }
}

proof fn right_is_nearer(view: View, near: Spot) {
  require view.side > 0, view.has_near(near, 0, 0)
  require near.scaled(view.x1, view.x2) >= view.side * near.total
  claim view.takes(0, 1) and view.flipped().takes(1, 0)
}

proof fn upright_fits(y: Int, reach: Int) {
  require y.abs() <= reach
  claim fits(0, y, reach)
}
