// What a survey asks of each cell, in the terms that claims use. It's written from the rules, one
// cell at a time, and knows nothing of strips. Lines are numbered in the survey's order, and cells
// in reading order.
import ./cell_rules { Conflict }
import ./decimals { Rounded }
import ./fringe { is_near, nearest_height }
import ./geometry { Layout, Segment, Stretch, are_near, max_coordinate }
import ./meetings { Meeting }
import ./plane { grid_area, has_point_in }
import ./precision { Precision }
import ./spots { Spot, is_touched }
import ./survey { Kind, Line }
import ./walk { heights_are_within_ends, highest_height, lowest_height, spot_is_within_heights }

part site_proofs

// `meetings` says which waterways meet which levees.
pub spec data Site { lines: List<Line>, layout: Layout, meetings: Set<Meeting> }

pub spec fn Site.has_place(self, row: Int, column: Int) -> Bool {
  0 <= row < @layout.rows and 0 <= column < @layout.columns
}

pub spec fn Site.is_kind(self, line: Int, kind: Kind) -> Bool {
  0 <= line < @lines.size and @lines[line].kind == kind
}

pub spec fn Site.segments(self, line: Int) -> [Segment] {
  opaque
  if 0 <= line < @lines.size { @lines[line].joined_points() } else { [] }
}

pub spec fn Site.stretches(self, line: Int) -> [Stretch] {
  opaque

  claim result.size == @segments(line).size
  claim every at, stretch in result { stretch.segment == @segments(line)[at] }

  if 0 <= line < @lines.size { @lines[line].stretches() } else { [] }
}

pub spec fn touches_cell(segment: Segment, layout: Layout, cell: Int) -> Bool {
  0 <= cell < layout.rows * layout.columns
    and is_touched(segment, layout.side, cell / layout.columns, cell % layout.columns)
}

// A levee asks for its highest crest within a cell, and a waterway for its lowest bed.
pub spec fn Site.height(self, line: Int, segment: Segment, cell: Int) -> Int {
  opaque

  claim if touches_cell(segment, @layout, cell) { result.abs() <= max_coordinate } by {
    heights_are_within_ends(segment, @layout.side, cell / @layout.columns, cell % @layout.columns)
  }

  (row, column) = (cell / @layout.columns, cell % @layout.columns)
  if @is_kind(line, :levee) { return highest_height(segment, @layout.side, row, column) }
  lowest_height(segment, @layout.side, row, column)
}

// The heights that a line's segments ask of a cell.
pub spec fn Site.heights(self, line: Int, cell: Int) -> [Int] {
  opaque

  claim every segment in @segments(line) {
    if touches_cell(segment, @layout, cell) { result.has(@height(line, segment, cell)) }
  }

  claim every height in result {
    any segment in @segments(line) {
      touches_cell(segment, @layout, cell) and height == @height(line, segment, cell)
    }
  }

  @segments(line)
    .filter(segment => touches_cell(segment, @layout, cell))
    .map(segment => @height(line, segment, cell))
}

pub spec fn Site.touches(self, line: Int, cell: Int) -> Bool { @heights(line, cell).size > 0 }

// Whether a stretch takes a cell only by its width.
pub spec fn is_in_fringe(stretch: Stretch, layout: Layout, cell: Int) -> Bool {
  (row, column) = (cell / layout.columns, cell % layout.columns)
  0 <= cell < layout.rows * layout.columns
    and stretch.width > 0
    and has_point_in(stretch.segment, grid_area(layout))
    and is_near(stretch, layout.side, row, column)
    and not is_touched(stretch.segment, layout.side, row, column)
}

// There it asks for its height at the point nearest the center.
pub spec fn Site.fringe_height(self, line: Int, stretch: Stretch, cell: Int) -> Int {
  (row, column) = (cell / @layout.columns, cell % @layout.columns)
  nearest_height(stretch.segment, @layout.side, row, column, @is_kind(line, :levee))
}

pub spec fn Site.fringe_heights(self, line: Int, cell: Int) -> [Int] {
  opaque

  claim every stretch in @stretches(line) {
    if is_in_fringe(stretch, @layout, cell) { result.has(@fringe_height(line, stretch, cell)) }
  }

  claim every height in result {
    any stretch in @stretches(line) {
      is_in_fringe(stretch, @layout, cell) and height == @fringe_height(line, stretch, cell)
    }
  }

  @stretches(line)
    .filter(stretch => is_in_fringe(stretch, @layout, cell))
    .map(stretch => @fringe_height(line, stretch, cell))
}

// All the heights that a line asks of a cell, whether by touching it or by its width.
pub spec fn Site.asked(self, line: Int, cell: Int) -> [Int] {
  opaque

  claim result.size == @heights(line, cell).size + @fringe_heights(line, cell).size
  claim every height in @heights(line, cell) { result.has(height) }
  claim every height in @fringe_heights(line, cell) { result.has(height) }
  claim every height in result {
    @heights(line, cell).has(height) or @fringe_heights(line, cell).has(height)
  }

  @heights(line, cell) + @fringe_heights(line, cell)
}

pub spec fn Site.takes(self, line: Int, cell: Int) -> Bool {
  claim if @touches(line, cell) { result }

  @asked(line, cell).size > 0
}

pub spec fn Site.has_kind(self, cell: Int, kind: Kind) -> Bool {
  any line in 0..@lines.size { @is_kind(line, kind) and @takes(line, cell) }
}

// A culvert opens a levee in the cells that they both take. It also opens those that it reaches
// from there, unless a channel with no culvert crosses in them.
pub spec fn Site.is_open(self, levee: Int, cell: Int) -> Bool {
  @is_reached(levee, cell) and (@has_culvert_under(levee, cell) or not @is_crossed(levee, cell))
}

// Whether a channel touches this cell and meets this levee, and isn't let through by its own line.
pub spec fn Site.is_crossed(self, levee: Int, cell: Int) -> Bool {
  opaque
  any meeting in @meetings {
    meeting.levee == levee
      and @is_kind(meeting.waterway, :channel)
      and @touches(meeting.waterway, cell)
      and not @lets_through(levee, meeting.waterway, cell)
  }
}

pub spec fn Site.lets_through(self, levee: Int, channel: Int, cell: Int) -> Bool {
  any near: Int {
    are_near(near, cell, @layout.columns)
      and @takes(levee, near)
      and @has_culvert_under(levee, near)
      and @touches(channel, near)
  }
}

// Whether a culvert that meets this levee shares a cell with it, either here, or right beside here
// if one waterway's line itself touches both cells.
pub spec fn Site.is_reached(self, levee: Int, cell: Int) -> Bool {
  opaque
  @is_kind(levee, :levee) and any near: Int {
    are_near(near, cell, @layout.columns)
      and @takes(levee, near)
      and @has_culvert_under(levee, near)
      and (near == cell or @share_waterway(near, cell))
  }
}

pub spec fn Site.has_culvert_under(self, levee: Int, cell: Int) -> Bool {
  any meeting in @meetings {
    meeting.levee == levee
      and @is_kind(meeting.waterway, :culvert)
      and @takes(meeting.waterway, cell)
  }
}

pub spec fn Site.share_waterway(self, near: Int, cell: Int) -> Bool {
  any line in 0..@lines.size {
    not @is_kind(line, :levee) and @touches(line, near) and @touches(line, cell)
  }
}

pub spec fn Site.has_line(self, cell: Int) -> Bool {
  any line in 0..@lines.size { @takes(line, cell) }
}

pub spec fn Site.has_water(self, cell: Int) -> Bool {
  @has_kind(cell, :channel) or @has_kind(cell, :culvert)
}

pub spec fn Site.has_water_line(self, cell: Int) -> Bool {
  any line in 0..@lines.size { not @is_kind(line, :levee) and @touches(line, cell) }
}

pub spec fn Site.has_closed_levee(self, cell: Int) -> Bool {
  any line in 0..@lines.size {
    @is_kind(line, :levee) and @takes(line, cell) and not @is_open(line, cell)
  }
}

pub spec fn Site.water_wins(self, cell: Int) -> Bool {
  @has_water(cell) and not @has_closed_levee(cell)
}

pub spec fn Site.clash(self, cell: Int) -> Conflict? {
  opaque
  if not (@has_kind(cell, :levee) and @has_water(cell)) { return none }
  if not @has_closed_levee(cell) { return :opened }
  if @has_water_line(cell) { :blocked } else { :narrowed }
}

// The heights that all the levees ask of a cell, or else all the waterways.
pub spec fn Site.all_heights(self, cell: Int, of_levees: Bool) -> [Int] {
  opaque

  claim every line in 0..@lines.size {
    if @is_kind(line, :levee) == of_levees {
      every height in @asked(line, cell) { result.has(height) }
    }
  }

  claim every height in result {
    any line in 0..@lines.size {
      @is_kind(line, :levee) == of_levees and @asked(line, cell).has(height)
    }
  }

  range_list(0, @lines.size)
    .filter(line => @is_kind(line, :levee) == of_levees)
    .flat_map(line => @asked(line, cell))
}

// A cell's new height, or none if it keeps its own. `ground` is none if it has no data.
pub spec fn Site.new_height(self, cell: Int, ground: Rounded?, precision: Precision) -> Int? {
  opaque

  claim if result is some(new) { new.abs() <= max_coordinate + 1000 }

  if @water_wins(cell) {
    bed = lowest(@all_heights(cell, false)) else return none
    if ground is some(known) and known.up <= bed { return none }
    return precision.at_or_below(bed)
  }

  crest = highest(@all_heights(cell, true)) else return none
  if ground is some(known) and known.down >= crest { return none }
  precision.at_or_above(crest)
}

spec fn lowest(heights: [Int]) -> Int? {
  claim (result is none) == (heights.size == 0)
  claim if result is some(low) {
    heights.has(low) and every height in heights { low <= height }
  }

  last = heights.last() else return none
  min(lowest(heights[..heights.size - 1]) else last, last)
}

spec fn highest(heights: [Int]) -> Int? {
  claim (result is none) == (heights.size == 0)
  claim if result is some(high) {
    heights.has(high) and every height in heights { high >= height }
  }

  last = heights.last() else return none
  max(highest(heights[..heights.size - 1]) else last, last)
}
