// Proves that a strip has exactly the marks that the survey asks of its rows.
part of strips

spec fn is_highest_last(stretches: [PlacedStretch]) -> Bool {
  every later in 0..stretches.size {
    every earlier in 0..later { stretches[earlier].first_row >= stretches[later].first_row }
  }
}

spec fn has_mark_of(marks: [Mark], site: Site, placed: PlacedStretch, cell: Int) -> Bool {
  has_mark(marks, placed.line, cell, site.height(placed.line, placed.stretch.segment, cell))
}

spec fn has_marks_of(marks: [Mark], site: Site, rows: Bands, placed: PlacedStretch) -> Bool {
  every cell in rows.first * site.layout.columns..(rows.last + 1) * site.layout.columns {
    if touches_cell(placed.stretch.segment, site.layout, cell) {
      has_mark_of(marks, site, placed, cell)
    }
  }
}

proof fn stretches_give_every_mark(
  site: Site,
  rows: Bands,
  stretches: [PlacedStretch],
  marks: [Mark],
) {
  require site.lines.size <= 1 << 56, has_stretches(stretches, site, rows)
  require every placed in stretches { has_marks_of(marks, site, rows, placed) }

  spec layout = site.layout
  claim every line in 0..site.lines.size {
    every cell in rows.first * layout.columns..(rows.last + 1) * layout.columns {
      every height in site.heights(line, cell) { has_mark(marks, line, cell, height) }
    }
  }

  prove every line in 0..site.lines.size {
    every cell in rows.first * layout.columns..(rows.last + 1) * layout.columns {
      every stretch in site.stretches(line) {
        if touches_cell(stretch.segment, layout, cell) {
          has_mark(marks, line, cell, site.height(line, stretch.segment, cell))
        }
      }
    }
  } by {
    geometry.cell_is_in_rows(layout, cell, rows.first, rows.last)
    geometry.cell_is_in_rows(layout, cell, 0, layout.rows - 1)
    row_is_reached(stretch.segment, layout, cell / layout.columns, cell % layout.columns)
    prove layout.rows_near(stretch).first <= cell / layout.columns <= layout.rows_near(stretch).last
    spec placed = place(site, line, stretch)
    prove placed.is_of(site) and stretches.has(placed)
    prove has_mark_of(marks, site, placed, cell)
  }

  prove every line in 0..site.lines.size {
    every segment in site.segments(line) {
      any stretch in site.stretches(line) { stretch.segment == segment }
    }
  }
}

// The rows above and below a strip have every cell that's near one of its own, so the culverts
// that are found among their marks are all that matter to it.
proof fn strip_is_planned(site: Site, closed: [Mark], opened: [Mark], first: Int, last: Int) {
  spec columns = site.layout.columns

  require plans.matches(site, closed, (first - 1) * columns, (last + 2) * columns),
    is_in_order(closed)
  require opened.size == closed.size
  require every at, mark in closed {
    opened[at] == Mark { ..mark, is_open: culverts.is_open(closed, site.meetings, mark, columns) }
  }

  spec start = first * columns
  spec end = (last + 1) * columns
  spec kept = opened.filter(mark => start <= mark.cell < end)
  claim is_in_order(kept)
  claim plans.is_plan(site, kept, start, end)

  prove every mark in closed {
    if start <= mark.cell < end {
      culverts.is_open(closed, site.meetings, mark, columns) == site.is_open(mark.line, mark.cell)
    }
  } by {
    piercings_are_seen(site, closed, mark, first, last)
  }
}

proof fn piercings_are_seen(site: Site, marks: [Mark], mark: Mark, first: Int, last: Int) {
  spec columns = site.layout.columns
  spec start = (first - 1) * columns
  spec end = (last + 2) * columns

  require plans.matches(site, marks, start, end), plans.asks_for(site, mark)
  require first * columns <= mark.cell < (last + 1) * columns

  claim culverts.is_reached(marks, site.meetings, mark, columns)
    == site.is_reached(mark.line, mark.cell)
  claim if mark.kind is :levee {
    culverts.is_pierced(marks, site.meetings, mark) == site.has_culvert_under(mark.line, mark.cell)
      and culverts.is_crossed(marks, site.meetings, mark, columns)
        == site.is_crossed(mark.line, mark.cell)
  }

  prove every other in marks {
    if other.kind is :levee {
      culverts.is_pierced(marks, site.meetings, other)
        == site.has_culvert_under(other.line, other.cell)
    }
  } by {
    culverts_are_seen(site, marks, start, end, other)
  }

  // A levee that a culvert meets has marks of its own, and no other is ever opened.
  prove every near: Int {
    if not plans.is_pooled(site, mark.line)
        and geometry.are_near(near, mark.cell, columns)
        and site.takes(mark.line, near) {
      start <= near < end and any other in marks { other.line == mark.line and other.cell == near }
    }
  } by {
    plans.taking_is_marked(site, marks, start, end, mark.line, near)
  }

  prove every near in start..end {
    culverts.share_waterway(marks, near, mark.cell) == site.share_waterway(near, mark.cell)
  } by {
    waterways_are_seen(site, marks, start, end, near, mark.cell)
  }

  prove every other in marks {
    site.takes(other.line, other.cell) and site.is_kind(other.line, other.kind)
  }

  if mark.kind is :levee and plans.has_meeting(site, mark.line) {
    crossings_are_seen(site, marks, start, end, mark)
  }
}

proof fn crossings_are_seen(site: Site, marks: [Mark], start: Int, end: Int, levee: Mark) {
  spec columns = site.layout.columns

  require plans.matches(site, marks, start, end), start <= levee.cell < end
  require levee.kind is :levee, site.is_kind(levee.line, :levee)
  require every near: Int {
    if geometry.are_near(near, levee.cell, columns) and site.takes(levee.line, near) {
      start <= near < end and any other in marks { other.line == levee.line and other.cell == near }
    }
  }

  claim culverts.is_crossed(marks, site.meetings, levee, columns)
    == site.is_crossed(levee.line, levee.cell)

  plans.marks_show_cell(site, marks, start, end, levee.cell)
  prove every other in marks {
    if other.kind is :levee {
      culverts.is_pierced(marks, site.meetings, other)
        == site.has_culvert_under(other.line, other.cell)
    }
  } by {
    culverts_are_seen(site, marks, start, end, other)
  }

  prove every near in start..end {
    every line in 0..site.lines.size {
      site.touches(line, near) == any there in marks {
        there.line == line and there.cell == near and not there.is_fringe
      }
    }
  } by {
    plans.marks_show_cell(site, marks, start, end, near)
  }

  prove every line in 0..site.lines.size {
    culverts.lets_through(marks, site.meetings, levee, line, columns)
      == site.lets_through(levee.line, line, levee.cell)
  }
}

proof fn culverts_are_seen(site: Site, marks: [Mark], start: Int, end: Int, levee: Mark) {
  require plans.matches(site, marks, start, end), start <= levee.cell < end, levee.kind is :levee
  claim culverts.is_pierced(marks, site.meetings, levee)
    == site.has_culvert_under(levee.line, levee.cell)

  plans.marks_show_cell(site, marks, start, end, levee.cell)
}

proof fn waterways_are_seen(site: Site, marks: [Mark], start: Int, end: Int, near: Int, cell: Int) {
  require plans.matches(site, marks, start, end), start <= near < end, start <= cell < end
  claim culverts.share_waterway(marks, near, cell) == site.share_waterway(near, cell)

  plans.marks_show_cell(site, marks, start, end, near)
  plans.marks_show_cell(site, marks, start, end, cell)
}
