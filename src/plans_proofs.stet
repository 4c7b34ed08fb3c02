// Proves that a cell's marks tell all that the survey says of it.
part of plans

// Given a cell's planned marks, the rules for one cell do what the survey asks.
pub proof fn marks_decide(
  site: Site,
  marks: [Mark],
  cell: Int,
  ground: Rounded?,
  precision: Precision,
  change: Int?,
) {
  require is_plan(site, marks, cell, cell + 1), marks.size > 0
  require cell_rules.is_new_height(change, marks, ground, precision)
  claim change == site.new_height(cell, ground, precision)

  marks_show_lines(site, marks, cell)
  marks_show_heights(site, marks, cell, true)
  marks_show_heights(site, marks, cell, false)
}

pub proof fn marks_show_lines(site: Site, marks: [Mark], cell: Int) {
  require is_plan(site, marks, cell, cell + 1)
  claim site.has_line(cell) == (marks.size > 0)
  claim site.has_kind(cell, :levee) == cell_rules.has_levee(marks)
  claim site.has_water(cell) == cell_rules.has_water(marks)
  claim site.has_water_line(cell) == cell_rules.has_water_line(marks)
  claim site.has_closed_levee(cell) == cell_rules.has_closed_levee(marks)

  marks_show_cell(site, marks, cell, cell + 1, cell)
}

proof fn marks_show_heights(site: Site, marks: [Mark], cell: Int, of_levees: Bool) {
  require matches(site, marks, cell, cell + 1)
  claim every mark in marks {
    if (mark.kind is :levee) == of_levees { site.all_heights(cell, of_levees).has(mark.height) }
  }

  claim every height in site.all_heights(cell, of_levees) {
    any mark in marks {
      (mark.kind is :levee) == of_levees
        and if of_levees { mark.height >= height } else { mark.height <= height }
    }
  }
}

// A cell's marks tell which lines take it, and which of those touch it.
pub proof fn marks_show_cell(site: Site, marks: [Mark], start: Int, end: Int, cell: Int) {
  require matches(site, marks, start, end), start <= cell < end
  claim every mark in marks {
    site.is_kind(mark.line, mark.kind)
      and site.takes(mark.line, mark.cell)
      and (mark.is_fringe or site.touches(mark.line, mark.cell))
  }

  claim every line in 0..site.lines.size {
    if site.takes(line, cell) {
      any mark in marks { is_in_pool_of(site, mark, line) and mark.cell == cell }
    }
  }

  claim every line in 0..site.lines.size {
    if site.touches(line, cell) {
      any mark in marks {
        mark.line == line and mark.cell == cell and not mark.is_fringe
      }
    }
  }
}

pub proof fn taking_is_marked(
  site: Site,
  marks: [Mark],
  start: Int,
  end: Int,
  line: Int,
  cell: Int,
) {
  require matches(site, marks, start, end), site.takes(line, cell)
  claim 0 <= line < site.lines.size and 0 <= cell < site.layout.rows * site.layout.columns
  claim if start <= cell < end {
    any mark in marks { is_in_pool_of(site, mark, line) and mark.cell == cell }
  }
}
