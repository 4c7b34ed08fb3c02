// Proves that each cell of a stretch's fringe has a mark that covers it.
part of sparing

pub spec fn Pools.are_of(self, site: Site) -> Bool {
  every line: Size { @meeting_lines.has(line) == plans.has_meeting(site, line) }
}

// Whether the marks ask at least as much of a cell as a stretch does by its width.
spec fn has_fringe_at(
  marks: [Mark],
  site: Site,
  placed: PlacedStretch,
  row: Int,
  column: Int,
) -> Bool {
  cell = row * site.layout.columns + column
  not is_in_fringe(placed.stretch, site.layout, cell)
    or has_cover(
      site,
      marks,
      placed.line,
      cell,
      site.fringe_height(placed.line, placed.stretch, cell),
    )
}

spec fn has_fringe_of(marks: [Mark], site: Site, placed: PlacedStretch, row: Int) -> Bool {
  every column in 0..site.layout.columns { has_fringe_at(marks, site, placed, row, column) }
}

proof fn fringe_is_in_rows(site: Site, placed: PlacedStretch, row: Index) {
  require placed.is_of(site), row < site.layout.rows
  claim every column in 0..site.layout.columns {
    if is_in_fringe(placed.stretch, site.layout, row * site.layout.columns + column) {
      placed.first_row <= row <= placed.last_row
    }
  } by {
    fringe.near_is_searched(placed.stretch, site.layout.side, row, column)
  }
}

proof fn stretches_cover_fringes(
  site: Site,
  rows: Bands,
  stretches: [PlacedStretch],
  marks: [Mark],
) {
  spec layout = site.layout

  require site.lines.size <= 1 << 56, has_stretches(stretches, site, rows)
  require every placed in stretches {
    every row in max(rows.first, 0)..min(rows.last + 1, layout.rows) {
      has_fringe_of(marks, site, placed, row)
    }
  }

  claim covers_fringes(site, marks, rows.first * layout.columns, (rows.last + 1) * layout.columns)

  prove every line in 0..site.lines.size {
    every cell in rows.first * layout.columns..(rows.last + 1) * layout.columns {
      every stretch in site.stretches(line) {
        if is_in_fringe(stretch, layout, cell) {
          has_cover(site, marks, line, cell, site.fringe_height(line, stretch, cell))
        }
      }
    }
  } by {
    (row, column) = (cell / layout.columns, cell % layout.columns)
    geometry.cell_is_in_rows(layout, cell, rows.first, rows.last)
    geometry.cell_is_in_rows(layout, cell, 0, layout.rows - 1)
    fringe.near_is_searched(stretch, layout.side, row, column)
    spec placed = place(site, line, stretch)
    prove has_fringe_of(marks, site, placed, row)
  }
}
