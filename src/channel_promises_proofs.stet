// Proves that water gets from any of a line's cells to any other, one side at a time.
part of channel_promises

// `from` and `to` are positions among the line's segments.
proof fn line_carries_water(
  site: Site,
  line: Int,
  wet: [Int],
  from: Int,
  source: Int,
  to: Int,
  cell: Int,
) {
  spec layout = site.layout
  spec segments = site.segments(line)

  require 0 <= line < site.lines.size, is_in_one_part(site.lines[line].points, layout)
  require has_spread(site, line, wet), wet.has(source)
  require 0 <= from < segments.size, touches_cell(segments[from], layout, source)
  require 0 <= to < segments.size, touches_cell(segments[to], layout, cell)
  decreases (to - from).abs()

  claim wet.has(cell)

  if from == to {
    segment_carries_water(site, line, segments[from], wet, source, cell)
  } else {
    spec next = from + (to - from).sign()
    spec point = site.lines[line].points[max(from, next)]
    spec bend = cell_of(point, layout)

    // Both of the segments reach the grid, so the bends between them are inside it.
    cells_are_in_the_grid(segments[from], layout, source)
    cells_are_in_the_grid(segments[to], layout, cell)
    prove splits.reaches_grid(site.lines[line].points, layout, from + 1)
    prove splits.reaches_grid(site.lines[line].points, layout, to + 1)
    prove layout.contains(point)

    // The water passes from one segment to the next in the bend's cell.
    ends_touch_their_cells(segments[from], layout, point)
    ends_touch_their_cells(segments[next], layout, point)
    segment_carries_water(site, line, segments[from], wet, source, bend)
    line_carries_water(site, line, wet, next, bend, to, cell)
  }
}

proof fn cells_are_in_the_grid(segment: Segment, layout: Layout, cell: Int) {
  require touches_cell(segment, layout, cell)
  claim has_point_in(segment, grid_area(layout))
}

spec fn cell_of(point: Point, layout: Layout) -> Int {
  min(point.y / layout.side, layout.rows - 1) * layout.columns
    + min(point.x / layout.side, layout.columns - 1)
}

proof fn ends_touch_their_cells(segment: Segment, layout: Layout, point: Point) {
  require point == segment.start or point == segment.end
  require 0 <= point.x <= layout.columns * layout.side, 0 <= point.y <= layout.rows * layout.side
  claim touches_cell(segment, layout, cell_of(point, layout))

  spec row = min(point.y / layout.side, layout.rows - 1)
  spec column = min(point.x / layout.side, layout.columns - 1)
  spec spot = Spot { done: Int(point != segment.start), total: 1 }
  geometry.cell_has_its_place(layout, row, column)
  prove spot.is_in_cell(segment, layout.side, row, column)
  spots.spot_touches(spot, segment, layout.side, row, column)
}

proof fn segment_carries_water(
  site: Site,
  line: Int,
  segment: Segment,
  wet: [Int],
  source: Int,
  cell: Int,
) {
  spec layout = site.layout
  spec columns = layout.columns

  require has_spread(site, line, wet), site.segments(line).has(segment), wet.has(source)
  require touches_cell(segment, layout, source), touches_cell(segment, layout, cell)
  decreases (source / columns - cell / columns).abs() + (source % columns - cell % columns).abs()

  claim wet.has(cell)

  (row, column) = (source / columns, source % columns)
  spec down = (cell / columns - row).sign()
  spec right = (cell % columns - column).sign()
  if source != cell {
    spots.a_side_leads_closer(segment, layout.side, row, column, cell / columns, cell % columns)
    spec goes_down = down != 0 and is_touched(segment, layout.side, row + down, column)
    spec next_row = if goes_down { row + down } else { row }
    spec next_column = if goes_down { column } else { column + right }
    spec next = next_row * columns + next_column
    prove touches_cell(segment, layout, next) and share_side(source, next, layout)
    prove site.touches(line, source) and site.touches(line, next)
    segment_carries_water(site, line, segment, wet, next, cell)
  }
}

// Each of a line's cells is wet just if some cell that it touches is.
proof fn water_reaches_the_line(site: Site, line: Int, wet: [Int], cell: Int) {
  spec layout = site.layout
  spec is_joined = any on_line: Int {
    site.touches(line, on_line) and wet.has(on_line) == wet.has(cell)
  }

  require has_spread_widely(site, line, wet), site.takes(line, cell)

  claim is_joined

  if not site.touches(line, cell) {
    prove every stretch in site.stretches(line) {
      every spot: Spot {
        if is_in_fringe(stretch, layout, cell)
            and plane.is_in_area(spot, stretch.segment, grid_area(layout)) {
          is_joined
        }
      }
    } by {
      (a, b) = (stretch.segment.start, stretch.segment.end)
      spec row = band_of(spot, a.y, b.y, layout.side, layout.rows)
      spec column = band_of(spot, a.x, b.x, layout.side, layout.columns)
      spec on_line = row * layout.columns + column
      geometry.cell_has_its_place(layout, row, column)
      prove touches_cell(stretch.segment, layout, on_line) and site.touches(line, on_line)
      fringe_carries_water(site, line, stretch, wet, cell, on_line)
    }
  }
}

spec fn band_of(spot: Spot, start: Int, end: Int, side: Int, count: Int) -> Int {
  opaque

  require spot.total > 0, side > 0, count > 0, spot.is_between(start, end, 0, count * side)
  claim 0 <= result < count and spot.is_in_band(start, end, side, result)

  min(spot.scaled(start, end).floor_div(side * spot.total), count - 1)
}

proof fn fringe_carries_water(
  site: Site,
  line: Int,
  stretch: Stretch,
  wet: [Int],
  cell: Int,
  on_line: Int,
) {
  spec layout = site.layout
  spec columns = layout.columns

  require has_spread_widely(site, line, wet), site.stretches(line).has(stretch)
  require is_in_fringe(stretch, layout, cell), touches_cell(stretch.segment, layout, on_line)
  decreases (cell / columns - on_line / columns).abs() + (cell % columns - on_line % columns).abs()

  claim wet.has(cell) == wet.has(on_line)

  (row, column) = (cell / columns, cell % columns)
  spec down = (on_line / columns - row).sign()
  spec right = (on_line % columns - column).sign()
  a_side_leads_to_the_line(stretch, layout.side, row, column, on_line / columns, on_line % columns)
  spec goes_down = down != 0 and is_taken(stretch, layout.side, row + down, column)
  spec next_row = if goes_down { row + down } else { row }
  spec next_column = if goes_down { column } else { column + right }
  spec next = next_row * columns + next_column
  prove site.segments(line).has(stretch.segment)
  prove touches_cell(stretch.segment, layout, next) or is_in_fringe(stretch, layout, next)
  prove share_side(cell, next, layout) and share_side(next, cell, layout)
  prove site.takes(line, cell) and site.takes(line, next)
  if is_in_fringe(stretch, layout, next) {
    fringe_carries_water(site, line, stretch, wet, next, on_line)
  } else {
    if wet.has(next) {
      segment_carries_water(site, line, stretch.segment, wet, next, on_line)
    }

    if wet.has(on_line) {
      segment_carries_water(site, line, stretch.segment, wet, on_line, next)
    }
  }
}
