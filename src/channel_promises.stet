// What's promised of a channel or a culvert, worded for the water and not for the code. The burner
// is proved to give each cell the height that Site.new_height says, so these hold of its grid.
import ./fringe_paths { a_side_leads_to_the_line, is_taken }
import ./geometry { Layout, Point, Segment, Stretch }
import ./plane { grid_area, has_point_in }
import ./plots { Plot }
import ./precision { Precision }
import ./site { Site, is_in_fringe, touches_cell }
import ./splits { is_in_one_part }
import ./spots { Spot, is_touched }

// A cell that has a point of a waterway ends at or below the bed there, unless a levee blocks it.
pub proof fn waterway_reaches_its_bed(
  site: Site,
  line: Int,
  segment: Segment,
  spot: Spot,
  plot: Plot,
  precision: Precision,
) {
  require site.is_kind(line, :channel) or site.is_kind(line, :culvert)
  require site.segments(line).has(segment), site.has_place(plot.row, plot.column)
  require spot.is_in_cell(segment, site.layout.side, plot.row, plot.column)

  spec cell = plot.cell(site)
  claim site.clash(cell) == :blocked
    or (plot.final_up(site, precision) is some(height)
      and height * spot.total <= spot.scaled(segment.start.height, segment.end.height))

  site.spot_is_asked_for(line, segment, spot, plot.row, plot.column)
  if site.water_wins(cell) {
    spec bed = site.height(line, segment, cell)
    prove site.all_heights(cell, false).has(bed)
  }
}

// Every cell that a waterway takes, thin or wide, ends at or below each bed that's asked of it,
// unless it's blocked or narrowed.
pub proof fn waterway_reaches_its_bed_in_every_taken_cell(
  site: Site,
  line: Int,
  bed: Int,
  plot: Plot,
  precision: Precision,
) {
  spec cell = plot.cell(site)

  require site.is_kind(line, :channel) or site.is_kind(line, :culvert)
  require site.asked(line, cell).has(bed)

  claim site.clash(cell) == :blocked
    or site.clash(cell) == :narrowed
    or (plot.final_up(site, precision) is some(height) and height <= bed)
}

// Water that's in one of a line's cells, and spreads to the line's others only by their sides,
// reaches them all. That takes a line that's in one part, and Burner.new lists any other waterway
// as split.
pub proof fn cells_connect_by_their_sides(
  site: Site,
  line: Int,
  wet: [Int],
  source: Int,
  cell: Int,
) {
  require 0 <= line < site.lines.size, is_in_one_part(site.lines[line].points, site.layout)
  require has_spread(site, line, wet), site.touches(line, source), wet.has(source)
  require site.touches(line, cell)
  claim wet.has(cell)

  spec segments = site.segments(line)
  prove site.heights(line, source).has(site.heights(line, source)[0])
  prove site.heights(line, cell).has(site.heights(line, cell)[0])
  if segments.find_where(segment => touches_cell(segment, site.layout, source)) is some(from) {
    if segments.find_where(segment => touches_cell(segment, site.layout, cell)) is some(to) {
      line_carries_water(site, line, wet, from, source, to, cell)
    }
  }
}

// Whether water has gone from each of the line's wet cells to the line's cells at its sides.
spec fn has_spread(site: Site, line: Int, wet: [Int]) -> Bool {
  opaque
  every from in wet {
    every to: Int {
      if site.touches(line, from) and site.touches(line, to) and share_side(from, to, site.layout) {
        wet.has(to)
      }
    }
  }
}

spec fn share_side(a: Int, b: Int, layout: Layout) -> Bool {
  (a / layout.columns - b / layout.columns).abs() + (a % layout.columns - b % layout.columns).abs()
    == 1
}

// `from` and `to` are positions among the line's segments.
proof fn line_carries_water(
  site: Site,
  line: Int,
  wet: [Int],
  from: Int,
  source: Int,
  to: Int,
  cell: Int,
) {
  spec layout = site.layout
  spec segments = site.segments(line)

  require 0 <= line < site.lines.size, is_in_one_part(site.lines[line].points, layout)
  require has_spread(site, line, wet), wet.has(source)
  require 0 <= from < segments.size, touches_cell(segments[from], layout, source)
  require 0 <= to < segments.size, touches_cell(segments[to], layout, cell)
  decreases (to - from).abs()

  claim wet.has(cell)

  if from == to {
    segment_carries_water(site, line, segments[from], wet, source, cell)
  } else {
    spec next = from + (to - from).sign()
    spec point = site.lines[line].points[max(from, next)]
    spec bend = cell_of(point, layout)

    // Both of the segments reach the grid, so the bends between them are inside it.
    cells_are_in_the_grid(segments[from], layout, source)
    cells_are_in_the_grid(segments[to], layout, cell)
    prove splits.reaches_grid(site.lines[line].points, layout, from + 1)
    prove splits.reaches_grid(site.lines[line].points, layout, to + 1)
    prove layout.contains(point)

    // The water passes from one segment to the next in the bend's cell.
    ends_touch_their_cells(segments[from], layout, point)
    ends_touch_their_cells(segments[next], layout, point)
    segment_carries_water(site, line, segments[from], wet, source, bend)
    line_carries_water(site, line, wet, next, bend, to, cell)
  }
}

proof fn cells_are_in_the_grid(segment: Segment, layout: Layout, cell: Int) {
  require touches_cell(segment, layout, cell)
  claim has_point_in(segment, grid_area(layout))
}

spec fn cell_of(point: Point, layout: Layout) -> Int {
  min(point.y / layout.side, layout.rows - 1) * layout.columns
    + min(point.x / layout.side, layout.columns - 1)
}

proof fn ends_touch_their_cells(segment: Segment, layout: Layout, point: Point) {
  require point == segment.start or point == segment.end
  require 0 <= point.x <= layout.columns * layout.side, 0 <= point.y <= layout.rows * layout.side
  claim touches_cell(segment, layout, cell_of(point, layout))

  spec row = min(point.y / layout.side, layout.rows - 1)
  spec column = min(point.x / layout.side, layout.columns - 1)
  spec spot = Spot { done: Int(point != segment.start), total: 1 }
  geometry.cell_has_its_place(layout, row, column)
  prove spot.is_in_cell(segment, layout.side, row, column)
  spots.spot_touches(spot, segment, layout.side, row, column)
}

proof fn segment_carries_water(
  site: Site,
  line: Int,
  segment: Segment,
  wet: [Int],
  source: Int,
  cell: Int,
) {
  spec layout = site.layout
  spec columns = layout.columns

  require has_spread(site, line, wet), site.segments(line).has(segment), wet.has(source)
  require touches_cell(segment, layout, source), touches_cell(segment, layout, cell)
  decreases (source / columns - cell / columns).abs() + (source % columns - cell % columns).abs()

  claim wet.has(cell)

  (row, column) = (source / columns, source % columns)
  spec down = (cell / columns - row).sign()
  spec right = (cell % columns - column).sign()
  if source != cell {
    spots.a_side_leads_closer(segment, layout.side, row, column, cell / columns, cell % columns)
    spec goes_down = down != 0 and is_touched(segment, layout.side, row + down, column)
    spec next_row = if goes_down { row + down } else { row }
    spec next_column = if goes_down { column } else { column + right }
    spec next = next_row * columns + next_column
    prove touches_cell(segment, layout, next) and share_side(source, next, layout)
    prove site.touches(line, source) and site.touches(line, next)
    segment_carries_water(site, line, segment, wet, next, cell)
  }
}

// The same goes for all the cells that a line takes, thin or wide.
pub proof fn taken_cells_connect_by_their_sides(
  site: Site,
  line: Int,
  wet: [Int],
  source: Int,
  cell: Int,
) {
  require 0 <= line < site.lines.size, is_in_one_part(site.lines[line].points, site.layout)
  require has_spread_widely(site, line, wet), site.takes(line, source), wet.has(source)
  require site.takes(line, cell)
  claim wet.has(cell)

  prove has_spread(site, line, wet)

  water_reaches_the_line(site, line, wet, source)
  water_reaches_the_line(site, line, wet, cell)
  prove every from: Int, to: Int {
    if site.touches(line, from) and wet.has(from) and site.touches(line, to) { wet.has(to) }
  } by {
    cells_connect_by_their_sides(site, line, wet, from, to)
  }
}

spec fn has_spread_widely(site: Site, line: Int, wet: [Int]) -> Bool {
  opaque
  every from in wet {
    every to: Int {
      if site.takes(line, from) and site.takes(line, to) and share_side(from, to, site.layout) {
        wet.has(to)
      }
    }
  }
}

// Each of a line's cells is wet just if some cell that it touches is.
proof fn water_reaches_the_line(site: Site, line: Int, wet: [Int], cell: Int) {
  spec layout = site.layout
  spec is_joined = any on_line: Int {
    site.touches(line, on_line) and wet.has(on_line) == wet.has(cell)
  }

  require has_spread_widely(site, line, wet), site.takes(line, cell)

  claim is_joined

  if not site.touches(line, cell) {
    prove every stretch in site.stretches(line) {
      every spot: Spot {
        if is_in_fringe(stretch, layout, cell)
            and plane.is_in_area(spot, stretch.segment, grid_area(layout)) {
          is_joined
        }
      }
    } by {
      (a, b) = (stretch.segment.start, stretch.segment.end)
      spec row = band_of(spot, a.y, b.y, layout.side, layout.rows)
      spec column = band_of(spot, a.x, b.x, layout.side, layout.columns)
      spec on_line = row * layout.columns + column
      geometry.cell_has_its_place(layout, row, column)
      prove touches_cell(stretch.segment, layout, on_line) and site.touches(line, on_line)
      fringe_carries_water(site, line, stretch, wet, cell, on_line)
    }
  }
}

spec fn band_of(spot: Spot, start: Int, end: Int, side: Int, count: Int) -> Int {
  opaque

  require spot.total > 0, side > 0, count > 0, spot.is_between(start, end, 0, count * side)
  claim 0 <= result < count and spot.is_in_band(start, end, side, result)

  min(spot.scaled(start, end).floor_div(side * spot.total), count - 1)
}

proof fn fringe_carries_water(
  site: Site,
  line: Int,
  stretch: Stretch,
  wet: [Int],
  cell: Int,
  on_line: Int,
) {
  spec layout = site.layout
  spec columns = layout.columns

  require has_spread_widely(site, line, wet), site.stretches(line).has(stretch)
  require is_in_fringe(stretch, layout, cell), touches_cell(stretch.segment, layout, on_line)
  decreases (cell / columns - on_line / columns).abs() + (cell % columns - on_line % columns).abs()

  claim wet.has(cell) == wet.has(on_line)

  (row, column) = (cell / columns, cell % columns)
  spec down = (on_line / columns - row).sign()
  spec right = (on_line % columns - column).sign()
  a_side_leads_to_the_line(stretch, layout.side, row, column, on_line / columns, on_line % columns)
  spec goes_down = down != 0 and is_taken(stretch, layout.side, row + down, column)
  spec next_row = if goes_down { row + down } else { row }
  spec next_column = if goes_down { column } else { column + right }
  spec next = next_row * columns + next_column
  prove site.segments(line).has(stretch.segment)
  prove touches_cell(stretch.segment, layout, next) or is_in_fringe(stretch, layout, next)
  prove share_side(cell, next, layout) and share_side(next, cell, layout)
  prove site.takes(line, cell) and site.takes(line, next)
  if is_in_fringe(stretch, layout, next) {
    fringe_carries_water(site, line, stretch, wet, next, on_line)
  } else {
    if wet.has(next) {
      segment_carries_water(site, line, stretch.segment, wet, next, on_line)
    }

    if wet.has(on_line) {
      segment_carries_water(site, line, stretch.segment, wet, on_line, next)
    }
  }
}
