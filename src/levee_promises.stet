// What's promised of a levee, worded for the water and not for the code. The burner is proved to
// give each cell the height that Site.new_height says, so these hold of the grid that it writes.
import ./decimals { Rounded }
import ./geometry { Segment, are_near }
import ./meetings { Meeting, are_found, is_whole, lines_meet }
import ./plots { Plot }
import ./precision { Precision }
import ./site { Site }
import ./spots { Spot }

// Water that goes from a cell's center to a neighbor's, by a side or by a corner, can't cross a
// levee's line without being in a cell that's as high as the crest where it crosses, or that a
// culvert opens. `on_levee` and `on_step` are the point where the two lines meet.
pub proof fn no_water_slips_through(
  site: Site,
  levee: Int,
  segment: Segment,
  from: Plot,
  to: Plot,
  on_levee: Spot,
  on_step: Spot,
  precision: Precision,
) {
  (a, b) = (segment.start, segment.end)
  spec side = site.layout.side

  require site.is_kind(levee, :levee), site.segments(levee).has(segment)
  require site.has_place(from.row, from.column), site.has_place(to.row, to.column)
  require (from.row - to.row).abs() <= 1, (from.column - to.column).abs() <= 1
  require on_levee.is_on_segment(), on_step.is_on_segment()
  require meet(on_levee, a.y, b.y, on_step, from.row, to.row, side)
  require meet(on_levee, a.x, b.x, on_step, from.column, to.column, side)

  claim any plot in [from, to] {
    stands_at_crest(site, plot, precision, segment, on_levee)
      or is_listed_as_opened(site, levee, plot)
  }

  // The first half of the step is in one cell, and the second half is in the other.
  spec plot = if 2 * on_step.done <= on_step.total { from } else { to }
  step_stays_in_bands(on_levee, a.y, b.y, on_step, from.row, to.row, side)
  step_stays_in_bands(on_levee, a.x, b.x, on_step, from.column, to.column, side)
  levee_wins(site, levee, segment, on_levee, plot, precision)
}

// Whatever else crosses it, a cell that has a point of a levee ends at or above the crest there,
// unless a culvert opens it.
pub proof fn levee_wins(
  site: Site,
  levee: Int,
  segment: Segment,
  spot: Spot,
  plot: Plot,
  precision: Precision,
) {
  require site.is_kind(levee, :levee), site.segments(levee).has(segment)
  require site.has_place(plot.row, plot.column)
  require spot.is_in_cell(segment, site.layout.side, plot.row, plot.column)
  claim stands_at_crest(site, plot, precision, segment, spot)
    or is_listed_as_opened(site, levee, plot)

  spec cell = plot.cell(site)
  site.spot_is_asked_for(levee, segment, spot, plot.row, plot.column)
  if not site.water_wins(cell) {
    spec crest = site.height(levee, segment, cell)
    prove site.all_heights(cell, true).has(crest)
  }
}

// Every cell that a levee takes, thin or wide, ends at or above each crest that's asked of it,
// unless a culvert opens it.
pub proof fn levee_wins_in_every_taken_cell(
  site: Site,
  levee: Int,
  crest: Int,
  plot: Plot,
  precision: Precision,
) {
  spec cell = plot.cell(site)

  require site.is_kind(levee, :levee), site.asked(levee, cell).has(crest)

  claim is_listed_as_opened(site, levee, plot)
    or (plot.final_down(site, precision) is some(height) and height >= crest)
}

// However wide the channels are, a cell stays closed if no waterway's line touches it, and no
// culvert that meets its levee takes it.
pub proof fn width_alone_opens_nothing(
  site: Site,
  levee: Int,
  crest: Int,
  plot: Plot,
  precision: Precision,
) {
  spec cell = plot.cell(site)

  require site.is_kind(levee, :levee), site.asked(levee, cell).has(crest)
  require not site.has_water_line(cell), not site.has_culvert_under(levee, cell)

  claim plot.final_down(site, precision) is some(height) and height >= crest
  claim if site.has_water(cell) { site.clash(cell) == :narrowed }
}

// Where no culvert is near, no cell of a levee is ever lowered.
pub proof fn only_a_culvert_lowers_a_levee(
  site: Site,
  cell: Int,
  ground: Rounded,
  precision: Precision,
) {
  require site.has_kind(cell, :levee)
  require every near: Int {
    if are_near(near, cell, site.layout.columns) { not site.has_kind(near, :culvert) }
  }

  claim if site.new_height(cell, ground, precision) is some(new) { new >= ground.down + 1 }
}

// A culvert is only for the waterways that come to it. Where just others cross a levee, they're
// blocked, and the cell ends at or above the crest, however close the culvert is.
pub proof fn a_crossing_needs_its_own_culvert(
  site: Site,
  levee: Int,
  segment: Segment,
  spot: Spot,
  plot: Plot,
  precision: Precision,
) {
  spec cell = plot.cell(site)

  require site.is_kind(levee, :levee), site.segments(levee).has(segment)
  require site.has_place(plot.row, plot.column)
  require spot.is_in_cell(segment, site.layout.side, plot.row, plot.column)
  require every line in 0..site.lines.size {
    if site.takes(line, cell) and not site.is_kind(line, :levee) {
      not comes_to_a_culvert(site, line)
    }
  }

  claim stands_at_crest(site, plot, precision, segment, spot)
  claim keeps_water_out(site, cell)

  site.spot_is_asked_for(levee, segment, spot, plot.row, plot.column)
  prove not site.is_reached(levee, cell)
  prove site.takes(levee, cell) and site.has_kind(cell, :levee) and site.has_closed_levee(cell)
  levee_wins(site, levee, segment, spot, plot, precision)
}

// A channel that meets a levee, and whose line touches no culvert's cell in it, is blocked in every
// cell of that levee that it touches, whatever else is there. Burner.new claims `are_found`.
pub proof fn no_channel_borrows_a_culvert(
  site: Site,
  levee: Size,
  channel: Size,
  crest: Int,
  plot: Plot,
  precision: Precision,
) {
  spec cell = plot.cell(site)

  require are_found(site.meetings, site.lines)
  require is_whole(site.lines, levee, :levee), is_whole(site.lines, channel, :channel)
  require lines_meet(site.lines[channel], site.lines[levee])
  require every other: Int {
    if site.touches(channel, other) and site.takes(levee, other) {
      not site.has_culvert_under(levee, other)
    }
  }

  require site.touches(channel, cell), site.asked(levee, cell).has(crest)

  claim site.clash(cell) == :blocked
  claim plot.final_down(site, precision) is some(height) and height >= crest

  // Either no culvert reaches the cell, or the channel's meeting has been found and shuts it.
  if site.is_reached(levee, cell) {
    prove any meeting in site.meetings { meeting.levee == levee }
    prove site.meetings.has(Meeting { waterway: channel, levee })
    prove site.is_crossed(levee, cell)
  }

  prove site.has_kind(cell, :levee) and site.has_closed_levee(cell) and site.has_water_line(cell)
}

// A cell of a levee ends at or above the crest, and blocks any waterway, if none of the culverts in
// or around it has a point in common with the levee's line. Burner.new claims `are_found`.
pub proof fn no_culvert_opens_a_levee_that_it_misses(
  site: Site,
  levee: Int,
  segment: Segment,
  spot: Spot,
  plot: Plot,
  precision: Precision,
) {
  spec cell = plot.cell(site)

  require are_found(site.meetings, site.lines)
  require is_whole(site.lines, levee, :levee), site.segments(levee).has(segment)
  require site.has_place(plot.row, plot.column)
  require spot.is_in_cell(segment, site.layout.side, plot.row, plot.column)
  require every line: Int, near: Int {
    if site.is_kind(line, :culvert)
        and are_near(near, cell, site.layout.columns)
        and site.takes(line, near) {
      is_whole(site.lines, line, :culvert) and not lines_meet(site.lines[line], site.lines[levee])
    }
  }

  claim stands_at_crest(site, plot, precision, segment, spot)
  claim keeps_water_out(site, cell)

  prove not site.is_reached(levee, cell)
  site.spot_is_asked_for(levee, segment, spot, plot.row, plot.column)
  levee_wins(site, levee, segment, spot, plot, precision)
}

spec fn comes_to_a_culvert(site: Site, line: Int) -> Bool {
  any cell: Int { site.takes(line, cell) and site.has_kind(cell, :culvert) }
}

// Any waterway here is blocked, or else narrowed if none has its line itself here.
spec fn keeps_water_out(site: Site, cell: Int) -> Bool {
  not site.has_water(cell)
    or if site.has_water_line(cell) {
      site.clash(cell) == :blocked
    } else {
      site.clash(cell) == :narrowed
    }
}

spec fn stands_at_crest(
  site: Site,
  plot: Plot,
  precision: Precision,
  segment: Segment,
  spot: Spot,
) -> Bool {
  plot.final_down(site, precision) is some(height)
    and height * spot.total >= spot.scaled(segment.start.height, segment.end.height)
}

// The cell is listed as opened, and a culvert pierces this very levee in it or right beside it.
spec fn is_listed_as_opened(site: Site, levee: Int, plot: Plot) -> Bool {
  site.clash(plot.cell(site)) == :opened and site.is_open(levee, plot.cell(site))
}

// Whether a spot of a segment is level, in one direction, with a spot of the step between the
// centers of two rows or columns. Positions are doubled, since a center may be half a tick.
spec fn meet(
  spot: Spot,
  start: Int,
  end: Int,
  on_step: Spot,
  from: Int,
  to: Int,
  side: Int,
) -> Bool {
  2 * spot.scaled(start, end) * on_step.total
    == on_step.scaled((2 * from + 1) * side, (2 * to + 1) * side) * spot.total
}

proof fn step_stays_in_bands(
  spot: Spot,
  start: Int,
  end: Int,
  on_step: Spot,
  from: Int,
  to: Int,
  side: Int,
) {
  require spot.is_on_segment(), on_step.is_on_segment(), side > 0, (from - to).abs() <= 1
  require meet(spot, start, end, on_step, from, to, side)

  spec band = if 2 * on_step.done <= on_step.total { from } else { to }
  claim spot.is_in_band(start, end, side, band)

  spec offset = (2 * from + 1 - 2 * band) * on_step.total + 2 * (to - from) * on_step.done
  prove 0 <= offset <= 2 * on_step.total
  scaling_keeps_order(0, offset, side * spot.total)
}
