// Proves that a cell's marks tell all that the survey says of it.
part of site

// Given a cell's planned marks, the rules for one cell do what the survey asks.
pub proof fn Site.marks_decide(
  self,
  marks: [Mark],
  cell: Int,
  ground: Rounded?,
  precision: Precision,
  change: Int?,
) {
  require @is_plan(marks, cell, cell + 1), marks.size > 0
  require cell_rules.is_new_height(change, marks, ground, precision)
  claim change == @new_height(cell, ground, precision)

  @marks_show_lines(marks, cell)
  @marks_show_heights(marks, cell, true)
  @marks_show_heights(marks, cell, false)
}

pub proof fn Site.marks_show_lines(self, marks: [Mark], cell: Int) {
  require @is_plan(marks, cell, cell + 1)
  claim @has_line(cell) == (marks.size > 0)
  claim @has_kind(cell, :levee) == cell_rules.has_levee(marks)
  claim @has_water(cell) == cell_rules.has_water(marks)
  claim @has_water_line(cell) == cell_rules.has_water_line(marks)
  claim @has_closed_levee(cell) == cell_rules.has_closed_levee(marks)

  @marks_show_cell(marks, cell, cell + 1, cell)
}

proof fn Site.marks_show_heights(self, marks: [Mark], cell: Int, of_levees: Bool) {
  require @matches(marks, cell, cell + 1)
  claim every mark in marks {
    if (mark.kind is :levee) == of_levees { @all_heights(cell, of_levees).has(mark.height) }
  }

  claim every height in @all_heights(cell, of_levees) {
    any mark in marks {
      (mark.kind is :levee) == of_levees
        and if of_levees { mark.height >= height } else { mark.height <= height }
    }
  }
}

// A cell's marks tell which lines take it, and which of those touch it.
pub proof fn Site.marks_show_cell(self, marks: [Mark], start: Int, end: Int, cell: Int) {
  require @matches(marks, start, end), start <= cell < end
  claim every mark in marks {
    @is_kind(mark.line, mark.kind)
      and @takes(mark.line, mark.cell)
      and (mark.is_fringe or @touches(mark.line, mark.cell))
  }

  claim every line in 0..@lines.size {
    if @takes(line, cell) {
      any mark in marks { @stands_for(mark, line) and mark.cell == cell }
    }
  }

  claim every line in 0..@lines.size {
    if @touches(line, cell) {
      any mark in marks {
        mark.line == line and mark.cell == cell and not mark.is_fringe
      }
    }
  }
}

pub proof fn Site.taking_is_marked(
  self,
  marks: [Mark],
  start: Int,
  end: Int,
  line: Int,
  cell: Int,
) {
  require @matches(marks, start, end), @takes(line, cell)
  claim 0 <= line < @lines.size and 0 <= cell < @layout.rows * @layout.columns
  claim if start <= cell < end {
    any mark in marks { @stands_for(mark, line) and mark.cell == cell }
  }
}

// A line asks something of each cell that has a point of it, and that's at least the point's crest
// or at most its bed.
pub proof fn Site.spot_is_asked_for(
  self,
  line: Int,
  segment: Segment,
  spot: Spot,
  row: Int,
  column: Int,
) {
  require @segments(line).has(segment), @has_place(row, column)
  require spot.is_in_cell(segment, @layout.side, row, column)

  spec cell = row * @layout.columns + column
  spec asked = @height(line, segment, cell) * spot.total
  spec surveyed = spot.scaled(segment.start.height, segment.end.height)
  claim @heights(line, cell).has(@height(line, segment, cell))
  claim if @is_kind(line, :levee) { asked >= surveyed } else { asked <= surveyed }

  spots.spot_touches(spot, segment, @layout.side, row, column)
  spot_is_within_heights(segment, @layout.side, spot, row, column)
}

// A line takes every cell that it has a point in, and no other unless one of its stretches is at
// most half its width from the center.
pub proof fn Site.width_only_adds_cells(self, line: Int, cell: Int) {
  (row, column) = (cell / @layout.columns, cell % @layout.columns)
  spec if_thin = any segment in @segments(line) { touches_cell(segment, @layout, cell) }
  claim if if_thin { @takes(line, cell) }
  claim if @takes(line, cell) and not if_thin {
    any stretch in @stretches(line) { is_near(stretch, @layout.side, row, column) }
  }
}
