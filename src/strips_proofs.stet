// Proves that a strip has exactly the marks that the survey asks of its rows.
part of strips

// Whether a piece is one of the survey's segments, and reaches a row of the grid.
spec fn is_piece(site: Site, piece: Piece) -> Bool {
  site.is_kind(piece.line, piece.kind)
    and site.segments(piece.line).has(piece.stretch.segment)
    and Bands { first: piece.first_row, last: piece.last_row }
      == site.layout.rows_near(piece.stretch)
    and piece.first_row <= piece.last_row
}

spec fn is_highest_last(pieces: [Piece]) -> Bool {
  every later in 0..pieces.size {
    every earlier in 0..later { pieces[earlier].first_row >= pieces[later].first_row }
  }
}

// Whether these are the survey's pieces, and include all that reach the rows.
spec fn has_pieces(pieces: [Piece], site: Site, rows: Bands) -> Bool {
  (every piece in pieces { is_piece(site, piece) }) and every piece: Piece {
    if is_piece(site, piece) and piece.last_row >= rows.first and piece.first_row <= rows.last {
      pieces.has(piece)
    }
  }
}

spec fn is_mark_in(site: Site, rows: Bands, mark: Mark) -> Bool {
  rows.first * site.layout.columns <= mark.cell < (rows.last + 1) * site.layout.columns
    and site.asks_for(mark)
    and not mark.has_culvert
}

spec fn has_mark_of(marks: [Mark], site: Site, piece: Piece, cell: Int) -> Bool {
  has_mark(marks, piece.line, cell, site.height(piece.line, piece.stretch.segment, cell))
}

spec fn has_marks_of(marks: [Mark], site: Site, rows: Bands, piece: Piece) -> Bool {
  every cell in rows.first * site.layout.columns..(rows.last + 1) * site.layout.columns {
    if touches_cell(piece.stretch.segment, site.layout, cell) {
      has_mark_of(marks, site, piece, cell)
    }
  }
}

proof fn pieces_give_every_mark(site: Site, rows: Bands, pieces: [Piece], marks: [Mark]) {
  require site.lines.size <= 1 << 56, has_pieces(pieces, site, rows)
  require every piece in pieces { has_marks_of(marks, site, rows, piece) }

  spec layout = site.layout
  claim every line in 0..site.lines.size {
    every cell in rows.first * layout.columns..(rows.last + 1) * layout.columns {
      every segment in site.segments(line) {
        if touches_cell(segment, layout, cell) {
          has_mark(marks, line, cell, site.height(line, segment, cell))
        }
      }
    }
  } by {
    geometry.cell_is_in_rows(layout, cell, rows.first, rows.last)
    geometry.cell_is_in_rows(layout, cell, 0, layout.rows - 1)
    row_is_reached(segment, layout, cell / layout.columns, cell % layout.columns)
    spec piece = Piece {
      line,
      kind: site.lines[line].kind,
      stretch: Stretch { segment, width: 0 },
      first_row: u32(layout.rows_touched(segment).first),
      last_row: u32(layout.rows_touched(segment).last),
    }

    prove is_piece(site, piece) and pieces.has(piece)
    prove has_mark_of(marks, site, piece, cell)
  }
}

// The rows above and below a strip have every cell that's near one of its own, so the culverts
// that are found among their marks are all that matter to it.
proof fn strip_is_planned(site: Site, closed: [Mark], opened: [Mark], first: Int, last: Int) {
  spec columns = site.layout.columns

  require site.matches(closed, (first - 1) * columns, (last + 2) * columns), is_in_order(closed)
  require opened.size == closed.size
  require every at, mark in closed {
    opened[at] == Mark {
      ..mark,
      has_culvert: culverts.is_pierced_near(closed, site.meetings, mark, columns),
    }
  }

  spec start = first * columns
  spec end = (last + 1) * columns
  spec kept = opened.filter(mark => start <= mark.cell < end)
  claim is_in_order(kept)
  claim site.is_plan(kept, start, end)

  prove every mark in closed {
    if start <= mark.cell < end {
      culverts.is_pierced_near(closed, site.meetings, mark, columns)
        == site.is_pierced_near(mark.line, mark.cell)
    }
  } by {
    piercings_are_seen(site, closed, mark, first, last)
  }
}

proof fn piercings_are_seen(site: Site, marks: [Mark], mark: Mark, first: Int, last: Int) {
  spec columns = site.layout.columns
  spec start = (first - 1) * columns
  spec end = (last + 2) * columns

  require site.matches(marks, start, end), site.asks_for(mark)
  require first * columns <= mark.cell < (last + 1) * columns

  claim culverts.is_pierced_near(marks, site.meetings, mark, columns)
    == site.is_pierced_near(mark.line, mark.cell)

  prove every other in marks {
    if other.kind is :levee {
      culverts.is_pierced(marks, site.meetings, other)
        == site.has_culvert_under(other.line, other.cell)
    }
  } by {
    culverts_are_seen(site, marks, start, end, other)
  }

  prove every near: Int {
    if geometry.are_near(near, mark.cell, columns) and site.touches(mark.line, near) {
      start <= near < end and any other in marks { other.line == mark.line and other.cell == near }
    }
  } by {
    site.touch_is_marked(marks, start, end, mark.line, near)
  }

  prove every near in start..end {
    culverts.share_waterway(marks, near, mark.cell) == site.share_waterway(near, mark.cell)
  } by {
    waterways_are_seen(site, marks, start, end, near, mark.cell)
  }

  prove every other in marks {
    site.touches(other.line, other.cell) and site.is_kind(other.line, other.kind)
  }
}

proof fn culverts_are_seen(site: Site, marks: [Mark], start: Int, end: Int, levee: Mark) {
  require site.matches(marks, start, end), start <= levee.cell < end, levee.kind is :levee
  claim culverts.is_pierced(marks, site.meetings, levee)
    == site.has_culvert_under(levee.line, levee.cell)

  prove every mark in marks {
    site.touches(mark.line, mark.cell) and site.is_kind(mark.line, mark.kind)
  }
}

proof fn waterways_are_seen(site: Site, marks: [Mark], start: Int, end: Int, near: Int, cell: Int) {
  require site.matches(marks, start, end), start <= near < end, start <= cell < end
  claim culverts.share_waterway(marks, near, cell) == site.share_waterway(near, cell)

  prove every mark in marks {
    site.touches(mark.line, mark.cell) and site.is_kind(mark.line, mark.kind)
  }
}
