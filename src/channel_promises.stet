// What's promised of a channel or a culvert, worded for the water and not for the code. The burner
// is proved to give each cell the height that Site.new_height says, so these hold of its grid.
import ./decimals { Rounded }
import ./geometry { Layout, Point, Segment }
import ./plane { grid_area, has_point_in }
import ./site { Site, touches_cell }
import ./splits { is_in_one_part }
import ./spots { Spot, is_touched }

// A cell that has a point of a waterway ends at or below the bed there, unless a levee blocks it.
pub proof fn waterway_reaches_its_bed(
  site: Site,
  line: Int,
  segment: Segment,
  spot: Spot,
  row: Int,
  column: Int,
  ground: Rounded?,
  reserved: Int?,
) {
  require site.is_kind(line, :channel) or site.is_kind(line, :culvert)
  require site.segments(line).has(segment), site.has_place(row, column)
  require spot.is_in_cell(segment, site.layout.side, row, column)

  spec cell = row * site.layout.columns + column
  claim site.clash(cell) == :blocked
    or (final_height(site, cell, ground, reserved) is some(height)
      and height * spot.total <= spot.scaled(segment.start.height, segment.end.height))

  site.spot_is_asked_for(line, segment, spot, row, column)
  if site.water_wins(cell) {
    spec bed = site.height(line, segment, cell)
    prove site.all_heights(cell, false).has(bed)
  }
}

// A cell's height after the run, rounded up. It's none if the cell still has no data.
spec fn final_height(site: Site, cell: Int, ground: Rounded?, reserved: Int?) -> Int? {
  if site.new_height(cell, ground, reserved) is some(new) { return new }
  if ground is some(known) { known.up } else { none }
}

// Water that's in one of a line's cells, and spreads to the line's others only by their sides,
// reaches them all. That takes a line that's in one part, and Burner.new lists any other waterway
// as split.
pub proof fn cells_connect_by_their_sides(
  site: Site,
  line: Int,
  wet: [Int],
  source: Int,
  cell: Int,
) {
  require 0 <= line < site.lines.size, is_in_one_part(site.lines[line].points, site.layout)
  require has_spread(site, line, wet), site.touches(line, source), wet.has(source)
  require site.touches(line, cell)
  claim wet.has(cell)

  spec segments = site.segments(line)
  prove site.heights(line, source).has(site.heights(line, source)[0])
  prove site.heights(line, cell).has(site.heights(line, cell)[0])
  if segments.find_where(segment => touches_cell(segment, site.layout, source)) is some(from) {
    if segments.find_where(segment => touches_cell(segment, site.layout, cell)) is some(to) {
      line_carries_water(site, line, wet, from, source, to, cell)
    }
  }
}

// Whether water has gone from each of the line's wet cells to the line's cells at its sides.
spec fn has_spread(site: Site, line: Int, wet: [Int]) -> Bool {
  opaque
  every from in wet {
    every to: Int {
      if site.touches(line, from) and site.touches(line, to) and share_side(from, to, site.layout) {
        wet.has(to)
      }
    }
  }
}

spec fn share_side(a: Int, b: Int, layout: Layout) -> Bool {
  (a / layout.columns - b / layout.columns).abs() + (a % layout.columns - b % layout.columns).abs()
    == 1
}

// `from` and `to` are positions among the line's segments.
proof fn line_carries_water(
  site: Site,
  line: Int,
  wet: [Int],
  from: Int,
  source: Int,
  to: Int,
  cell: Int,
) {
  spec layout = site.layout
  spec segments = site.segments(line)

  require 0 <= line < site.lines.size, is_in_one_part(site.lines[line].points, layout)
  require has_spread(site, line, wet), wet.has(source)
  require 0 <= from < segments.size, touches_cell(segments[from], layout, source)
  require 0 <= to < segments.size, touches_cell(segments[to], layout, cell)
  decreases (to - from).abs()

  claim wet.has(cell)

  if from == to {
    segment_carries_water(site, line, segments[from], wet, source, cell)
  } else {
    spec next = from + (to - from).sign()
    spec point = site.lines[line].points[max(from, next)]
    spec bend = cell_of(point, layout)

    // Both of the segments reach the grid, so the bends between them are inside it.
    cells_are_in_the_grid(segments[from], layout, source)
    cells_are_in_the_grid(segments[to], layout, cell)
    prove splits.reaches_grid(site.lines[line].points, layout, from + 1)
    prove splits.reaches_grid(site.lines[line].points, layout, to + 1)
    prove layout.contains(point)

    // The water passes from one segment to the next in the bend's cell.
    ends_touch_their_cells(segments[from], layout, point)
    ends_touch_their_cells(segments[next], layout, point)
    segment_carries_water(site, line, segments[from], wet, source, bend)
    line_carries_water(site, line, wet, next, bend, to, cell)
  }
}

proof fn cells_are_in_the_grid(segment: Segment, layout: Layout, cell: Int) {
  require touches_cell(segment, layout, cell)
  claim has_point_in(segment, grid_area(layout))
}

spec fn cell_of(point: Point, layout: Layout) -> Int {
  min(point.y / layout.side, layout.rows - 1) * layout.columns
    + min(point.x / layout.side, layout.columns - 1)
}

proof fn ends_touch_their_cells(segment: Segment, layout: Layout, point: Point) {
  require point == segment.start or point == segment.end
  require 0 <= point.x <= layout.columns * layout.side, 0 <= point.y <= layout.rows * layout.side
  claim touches_cell(segment, layout, cell_of(point, layout))

  spec row = min(point.y / layout.side, layout.rows - 1)
  spec column = min(point.x / layout.side, layout.columns - 1)
  spec spot = Spot { done: Int(point != segment.start), total: 1 }
  geometry.cell_has_its_place(layout, row, column)
  prove spot.is_in_cell(segment, layout.side, row, column)
  spots.spot_touches(spot, segment, layout.side, row, column)
}

proof fn segment_carries_water(
  site: Site,
  line: Int,
  segment: Segment,
  wet: [Int],
  source: Int,
  cell: Int,
) {
  spec layout = site.layout
  spec columns = layout.columns

  require has_spread(site, line, wet), site.segments(line).has(segment), wet.has(source)
  require touches_cell(segment, layout, source), touches_cell(segment, layout, cell)
  decreases (source / columns - cell / columns).abs() + (source % columns - cell % columns).abs()

  claim wet.has(cell)

  (row, column) = (source / columns, source % columns)
  spec down = (cell / columns - row).sign()
  spec right = (cell % columns - column).sign()
  if source != cell {
    spots.a_side_leads_closer(segment, layout.side, row, column, cell / columns, cell % columns)
    spec goes_down = down != 0 and is_touched(segment, layout.side, row + down, column)
    spec next_row = if goes_down { row + down } else { row }
    spec next_column = if goes_down { column } else { column + right }
    spec next = next_row * columns + next_column
    geometry.cell_has_its_place(layout, next_row, next_column)
    prove touches_cell(segment, layout, next) and share_side(source, next, layout)
    prove site.touches(line, source) and site.touches(line, next)
    segment_carries_water(site, line, segment, wet, next, cell)
  }
}
