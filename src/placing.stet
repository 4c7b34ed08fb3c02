// A stretch of the survey, placed among the rows of the grid.
import ./geometry { Bands, Layout, Stretch }
import ./plane { grid_area, touches }
import ./site { Site }
import ./survey { Kind }

// The rows that it may take are kept small, since there's one of these for each surveyed point.
pub data PlacedStretch { line: Size, kind: Kind, stretch: Stretch, first_row: u32, last_row: u32 }

pub fn PlacedStretch.is_widened(self, layout: Layout) -> Bool {
  claim result == (@stretch.width > 0 and plane.has_point_in(@stretch.segment, grid_area(layout)))

  @stretch.width > 0 and touches(@stretch.segment, grid_area(layout))
}

// Whether it's one of the survey's stretches, and reaches a row of the grid.
pub spec fn PlacedStretch.is_of(self, site: Site) -> Bool {
  site.is_kind(@line, @kind)
    and site.stretches(@line).has(@stretch)
    and Bands { first: @first_row, last: @last_row } == site.layout.rows_near(@stretch)
    and @first_row <= @last_row
}

pub spec fn place(site: Site, line: Size, stretch: Stretch) -> PlacedStretch {
  require line < site.lines.size, not site.layout.rows_near(stretch).is_empty()

  rows = site.layout.rows_near(stretch)
  PlacedStretch {
    line,
    kind: site.lines[line].kind,
    stretch,
    first_row: u32(rows.first),
    last_row: u32(rows.last),
  }
}

// Whether these are the survey's stretches, and include all that reach the rows.
pub spec fn has_stretches(stretches: [PlacedStretch], site: Site, rows: Bands) -> Bool {
  (every placed in stretches { placed.is_of(site) }) and every placed: PlacedStretch {
    if placed.is_of(site) and placed.last_row >= rows.first and placed.first_row <= rows.last {
      stretches.has(placed)
    }
  }
}
