// Proves which cells a line takes, and that it asks enough of each.
part of site

// A line asks something of each cell that has a point of it, and that's at least the point's crest
// or at most its bed.
pub proof fn Site.spot_is_asked_for(
  self,
  line: Int,
  segment: Segment,
  spot: Spot,
  row: Int,
  column: Int,
) {
  require @segments(line).has(segment), @has_place(row, column)
  require spot.is_in_cell(segment, @layout.side, row, column)

  spec cell = row * @layout.columns + column
  spec asked = @height(line, segment, cell) * spot.total
  spec surveyed = spot.scaled(segment.start.height, segment.end.height)
  claim @heights(line, cell).has(@height(line, segment, cell))
  claim if @is_kind(line, :levee) { asked >= surveyed } else { asked <= surveyed }

  spots.spot_touches(spot, segment, @layout.side, row, column)
  spot_is_within_heights(segment, @layout.side, spot, row, column)
}

// A line takes every cell that it has a point in, and no other unless one of its stretches is at
// most half its width from the center.
pub proof fn Site.width_only_adds_cells(self, line: Int, cell: Int) {
  (row, column) = (cell / @layout.columns, cell % @layout.columns)
  spec if_thin = any segment in @segments(line) { touches_cell(segment, @layout, cell) }
  claim if if_thin { @takes(line, cell) }
  claim if @takes(line, cell) and not if_thin {
    any stretch in @stretches(line) { is_near(stretch, @layout.side, row, column) }
  }
}
