// Finds where culverts open levees.
//
// A crossing often takes more cells than a short culvert does, and the rest would still block the
// channel. So a culvert also reaches the same levee's cells right beside its own, and no further.
import ./cell_rules { Mark }
import ./geometry { Count }

// A cell that a culvert shares with this levee.
data Piercing { levee: Size, row: Int, column: Int }

// Sets `has_culvert` on the levees' marks, which are in order of their cells. That's only complete
// for a row if the marks include those above and below it. Adds the culverts that met a levee to
// `used`.
pub fn open_levees(edit marks: [Mark], columns: Count, edit used: Set<Size>) {
  if not marks.any(mark => mark.kind is :culvert) { return }

  var piercings = Set<Piercing>()
  for cell in marks.chunks_by(mark => mark.cell) {
    if not (cell.any(mark => mark.kind is :culvert) and cell.any(mark => mark.kind is :levee)) {
      continue
    }

    for mark in cell {
      match mark.kind {
        :levee => piercings.add(piercing_at(mark, columns))
        :culvert => used.add(mark.line)
        :channel => {}
      }
    }
  }

  levees = Set.of(piercings.map(piercing => piercing.levee))
  for edit mark in marks {
    mark.has_culvert = levees.has(mark.line) and is_near(piercings, piercing_at(mark, columns))
  }
}

fn piercing_at(mark: Mark, columns: Count) -> Piercing {
  Piercing { levee: mark.line, row: mark.cell / columns, column: mark.cell % columns }
}

fn is_near(piercings: Set<Piercing>, place: Piercing) -> Bool {
  for row in place.row - 1..place.row + 2 {
    for column in place.column - 1..place.column + 2 {
      if piercings.has(Piercing { levee: place.levee, row, column }) { return true }
    }
  }

  false
}
