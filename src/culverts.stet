// Finds where culverts open levees.
//
// A crossing often takes more cells than a short culvert does, and the rest would still block the
// channel. So a culvert also reaches the same levee's cells right beside its own, and no further.
import ./cell_rules { Mark, has_kind, is_in_order }
import ./geometry { Count, are_near }

// A cell that a culvert shares with this levee.
data Piercing { levee: Size, row: Int, column: Int }

// Sets `has_culvert` on the levees' marks, which are in order of their cells. That's only complete
// for a row if the marks include those above and below it. Adds the culverts that met a levee to
// `used`.
pub fn open_levees(edit marks: [Mark], columns: Count, edit used: Set<Size>) {
  proved require is_in_order(marks), every mark in marks { not mark.has_culvert }

  // A mark is opened exactly when a culvert pierces its own line, in its cell or right beside it.
  claim marks.size == old marks.size
  claim every at, mark in old marks {
    marks[at] == Mark { ..mark, has_culvert: is_pierced_near(old marks, mark, columns) }
  }

  claim every line: Size {
    used.has(line) == ((old used).has(line) or meets_levee(old marks, line))
  }

  if not marks.any(mark => mark.kind is :culvert) { return }

  piercings = find_piercings(marks, columns, edit used)
  levees = Set.of(piercings.map(piercing => piercing.levee))
  prove every piercing in piercings { levees.has(piercing.levee) }
  for edit mark in marks {
    mark.has_culvert = levees.has(mark.line) and is_near(piercings, piercing_at(mark, columns))
  }
}

fn find_piercings(marks: [Mark], columns: Count, edit used: Set<Size>) -> Set<Piercing> {
  proved require is_in_order(marks)
  claim every mark in marks {
    if pierces(marks, mark) { result.has(piercing_at(mark, columns)) }
  }

  claim every piercing in result {
    any mark in marks {
      pierces(marks, mark) and piercing == piercing_at(mark, columns)
    }
  }

  claim every line: Size {
    used.has(line) == ((old used).has(line) or meets_levee(marks, line))
  }

  var piercings = Set<Piercing>()
  cells = marks.chunks_by(mark => mark.cell)
  proof cells_are_whole(marks)
  for done, cell in cells {
    invariant every piercing in piercings {
      any mark in marks {
        pierces(marks, mark) and piercing == piercing_at(mark, columns)
      }
    }

    invariant every line in used { (old used).has(line) or meets_levee(marks, line) }
    invariant every line in old used { used.has(line) }
    invariant every earlier in 0..done {
      are_noted(cells[earlier], marks, columns, piercings, used)
    }

    if not (cell.any(mark => mark.kind is :culvert) and cell.any(mark => mark.kind is :levee)) {
      prove are_noted(cell, marks, columns, piercings, used)
      continue
    }

    prove every mark in cell {
      marks.has(mark)
        and has_kind(marks, mark.cell, :levee)
        and has_kind(marks, mark.cell, :culvert)
    }

    note_crossing(cell, columns, edit piercings, edit used)
  }

  piercings
}

// Notes the levees and the culverts in a cell that has both.
fn note_crossing(
  cell: [Mark],
  columns: Count,
  edit piercings: Set<Piercing>,
  edit used: Set<Size>,
) {
  claim every piercing: Piercing {
    piercings.has(piercing)
      == ((old piercings).has(piercing) or any mark in cell {
        mark.kind is :levee and piercing == piercing_at(mark, columns)
      })
  }

  claim every line: Size {
    used.has(line)
      == ((old used).has(line) or any mark in cell { mark.kind is :culvert and mark.line == line })
  }

  for mark in cell {
    match mark.kind {
      :levee => piercings.add(piercing_at(mark, columns))
      :culvert => used.add(mark.line)
      :channel => {}
    }
  }
}

fn piercing_at(mark: Mark, columns: Count) -> Piercing {
  Piercing { levee: mark.line, row: mark.cell / columns, column: mark.cell % columns }
}

fn is_near(piercings: Set<Piercing>, place: Piercing) -> Bool {
  claim result == any piercing in piercings {
    piercing.levee == place.levee
      and (piercing.row - place.row).abs() <= 1
      and (piercing.column - place.column).abs() <= 1
  }

  for row in place.row - 1..place.row + 2 {
    for column in place.column - 1..place.column + 2 {
      if piercings.has(Piercing { levee: place.levee, row, column }) { return true }
    }
  }

  false
}

spec fn pierces(marks: [Mark], mark: Mark) -> Bool {
  mark.kind is :levee and has_kind(marks, mark.cell, :culvert)
}

spec fn passes_under(marks: [Mark], mark: Mark) -> Bool {
  mark.kind is :culvert and has_kind(marks, mark.cell, :levee)
}

pub spec fn is_pierced_near(marks: [Mark], mark: Mark, columns: Count) -> Bool {
  any other in marks {
    other.line == mark.line and pierces(marks, other) and are_near(other.cell, mark.cell, columns)
  }
}

pub spec fn meets_levee(marks: [Mark], line: Int) -> Bool {
  any mark in marks { mark.line == line and passes_under(marks, mark) }
}

spec fn are_noted(
  cell: [Mark],
  marks: [Mark],
  columns: Count,
  piercings: Set<Piercing>,
  used: Set<Size>,
) -> Bool {
  every mark in cell {
    (not pierces(marks, mark) or piercings.has(piercing_at(mark, columns)))
      and (not passes_under(marks, mark) or used.has(mark.line))
  }
}

// Since the marks are in order, each run has all of one cell's.
proof fn cells_are_whole(marks: [Mark]) {
  require is_in_order(marks)

  spec cells = marks.chunks_by(mark => mark.cell)
  claim every mark in marks {
    any cell in cells { cell.has(mark) }
  }

  claim every cell in cells {
    every mark in cell {
      every other: Mark {
        cell.has(other) == (marks.has(other) and other.cell == mark.cell)
      }
    }
  }
}
