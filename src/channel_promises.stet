// What's promised of a channel or a culvert, worded for the water and not for the code. The burner
// is proved to give each cell the height that Site.new_height says, so these hold of its grid.
import ./fringe_paths { a_side_leads_to_the_line, is_taken }
import ./geometry { Layout, Point, Segment, Stretch }
import ./plane { grid_area, has_point_in }
import ./plots { Plot }
import ./precision { Precision }
import ./site { Site, is_in_fringe, touches_cell }
import ./splits { is_in_one_part }
import ./spots { Spot, is_touched }

part channel_promises_proofs

// A cell that has a point of a waterway ends at or below the bed there, unless a levee blocks it.
pub proof fn waterway_reaches_its_bed(
  site: Site,
  line: Int,
  segment: Segment,
  spot: Spot,
  plot: Plot,
  precision: Precision,
) {
  require site.is_kind(line, :channel) or site.is_kind(line, :culvert)
  require site.segments(line).has(segment), site.has_place(plot.row, plot.column)
  require spot.is_in_cell(segment, site.layout.side, plot.row, plot.column)

  spec cell = plot.cell(site)
  claim site.clash(cell) == :blocked
    or (plot.final_up(site, precision) is some(height)
      and height * spot.total <= spot.scaled(segment.start.height, segment.end.height))

  site.spot_is_asked_for(line, segment, spot, plot.row, plot.column)
  if site.water_wins(cell) {
    spec bed = site.height(line, segment, cell)
    prove site.all_heights(cell, false).has(bed)
  }
}

// Every cell that a waterway takes, thin or wide, ends at or below each bed that's asked of it,
// unless it's blocked or narrowed.
pub proof fn waterway_reaches_its_bed_in_every_taken_cell(
  site: Site,
  line: Int,
  bed: Int,
  plot: Plot,
  precision: Precision,
) {
  spec cell = plot.cell(site)

  require site.is_kind(line, :channel) or site.is_kind(line, :culvert)
  require site.asked(line, cell).has(bed)

  claim site.clash(cell) == :blocked
    or site.clash(cell) == :narrowed
    or (plot.final_up(site, precision) is some(height) and height <= bed)
}

// Water that's in one of a line's cells, and spreads to the line's others only by their sides,
// reaches them all. That takes a line that's in one part, and Burner.new lists any other waterway
// as split.
pub proof fn cells_connect_by_their_sides(
  site: Site,
  line: Int,
  wet: [Int],
  source: Int,
  cell: Int,
) {
  require 0 <= line < site.lines.size, is_in_one_part(site.lines[line].points, site.layout)
  require has_spread(site, line, wet), site.touches(line, source), wet.has(source)
  require site.touches(line, cell)
  claim wet.has(cell)

  spec segments = site.segments(line)
  prove site.heights(line, source).has(site.heights(line, source)[0])
  prove site.heights(line, cell).has(site.heights(line, cell)[0])
  if segments.find_where(segment => touches_cell(segment, site.layout, source)) is some(from) {
    if segments.find_where(segment => touches_cell(segment, site.layout, cell)) is some(to) {
      line_carries_water(site, line, wet, from, source, to, cell)
    }
  }
}

// Whether water has gone from each of the line's wet cells to the line's cells at its sides.
spec fn has_spread(site: Site, line: Int, wet: [Int]) -> Bool {
  opaque
  every from in wet {
    every to: Int {
      if site.touches(line, from) and site.touches(line, to) and share_side(from, to, site.layout) {
        wet.has(to)
      }
    }
  }
}

spec fn share_side(a: Int, b: Int, layout: Layout) -> Bool {
  (a / layout.columns - b / layout.columns).abs() + (a % layout.columns - b % layout.columns).abs()
    == 1
}

// The same goes for all the cells that a line takes, thin or wide.
pub proof fn taken_cells_connect_by_their_sides(
  site: Site,
  line: Int,
  wet: [Int],
  source: Int,
  cell: Int,
) {
  require 0 <= line < site.lines.size, is_in_one_part(site.lines[line].points, site.layout)
  require has_spread_widely(site, line, wet), site.takes(line, source), wet.has(source)
  require site.takes(line, cell)
  claim wet.has(cell)

  prove has_spread(site, line, wet)

  water_reaches_the_line(site, line, wet, source)
  water_reaches_the_line(site, line, wet, cell)
  prove every from: Int, to: Int {
    if site.touches(line, from) and wet.has(from) and site.touches(line, to) { wet.has(to) }
  } by {
    cells_connect_by_their_sides(site, line, wet, from, to)
  }
}

spec fn has_spread_widely(site: Site, line: Int, wet: [Int]) -> Bool {
  opaque
  every from in wet {
    every to: Int {
      if site.takes(line, from) and site.takes(line, to) and share_side(from, to, site.layout) {
        wet.has(to)
      }
    }
  }
}
