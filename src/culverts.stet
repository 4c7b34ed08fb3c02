// Finds where culverts open the levees that they meet.
//
// A crossing often takes more cells than a short culvert does, and the rest would still block the
// channel. So a culvert also reaches the cells right beside its own that the same levee and the
// same channel go on to, and no further. The channel's width doesn't count for that, so a small
// pipe in a broad river stays small. Such a cell stays shut if another channel crosses there, since
// that one has no culvert.
import ./cell_rules { Mark, has_kind, is_in_order }
import ./geometry { Count, are_near }
import ./meetings { Meeting }
import ./survey { Kind }

part culverts_proofs

// This line goes through a cell that's pierced, which means that it has a levee and a culvert. If
// the line is a levee, one of those culverts meets it. If it's a waterway, it touches the cell.
data Piercing { line: Size, row: Int, column: Int }

// A way from a cell to a pierced one, which is the same cell or right beside it.
data Way { from: Int, row: Int, column: Int }

// Sets `is_open` on the levees' marks, which are in order of their cells. That's only complete
// for a row if the marks include those above and below it. Adds to `used` the culverts that share a
// cell with a levee that they meet.
pub fn open_levees(
  edit marks: [Mark],
  meetings: Set<Meeting>,
  columns: Count,
  edit used: Set<Size>,
) {
  proved require is_in_order(marks), every mark in marks { not mark.is_open }
  proved require kinds_agree(marks)

  // A levee's mark is opened exactly when it's pierced itself, or that levee and a waterway's line
  // both go from its cell to the same pierced one, as does each channel that crosses there.
  claim marks.size == old marks.size
  claim every at, mark in old marks {
    marks[at] == Mark { ..mark, is_open: is_open(old marks, meetings, mark, columns) }
  }

  claim every line: Size {
    used.has(line) == ((old used).has(line) or is_used(old marks, meetings, line))
  }

  if not marks.any(mark => mark.kind is :culvert) { return }

  piercings = find_piercings(marks, meetings, columns, edit used)
  lines = Set.of(piercings.map(piercing => piercing.line))
  wet = wet_ways(marks, piercings, lines, columns)
  channels = channels_in(marks, Set.of(wet.map(way => way.from)))
  prove every mark in marks {
    opens(mark, meetings, piercings, wet, channels, columns)
      == is_open(marks, meetings, mark, columns)
  } by {
    ways_decide(marks, meetings, mark, piercings, wet, columns)
    channels_decide(marks, meetings, mark, piercings, wet, channels, columns)
  }

  for edit mark in marks {
    mark.is_open =
      lines.has(mark.line) and is_opened(mark, meetings, piercings, wet, channels, columns)
  }
}

fn find_piercings(
  marks: [Mark],
  meetings: Set<Meeting>,
  columns: Count,
  edit used: Set<Size>,
) -> Set<Piercing> {
  proved require is_in_order(marks)
  claim every mark in marks {
    if is_pierced(marks, meetings, mark) { result.has(piercing_at(mark, columns)) }
  }

  claim every piercing in result {
    any mark in marks {
      is_pierced(marks, meetings, mark) and piercing == piercing_at(mark, columns)
    }
  }

  claim every line: Size {
    used.has(line) == ((old used).has(line) or is_used(marks, meetings, line))
  }

  var piercings = Set<Piercing>()
  cells = marks.chunks_by(mark => mark.cell)
  proof cells_are_whole(marks)
  for done, cell in cells {
    invariant every piercing in piercings {
      any mark in marks {
        is_pierced(marks, meetings, mark) and piercing == piercing_at(mark, columns)
      }
    }

    invariant every line in used { (old used).has(line) or is_used(marks, meetings, line) }
    invariant every line in old used { used.has(line) }
    invariant every earlier in 0..done {
      are_noted(cells[earlier], marks, meetings, columns, piercings, used)
    }

    prove every mark in cell {
      passes_under(marks, meetings, mark) == any other in cell { goes_under(mark, other, meetings) }
    }

    if not (cell.any(mark => mark.kind is :culvert) and cell.any(mark => mark.kind is :levee)) {
      prove are_noted(cell, marks, meetings, columns, piercings, used)
      continue
    }

    prove every mark in cell {
      marks.has(mark)
        and has_kind(marks, mark.cell, :levee)
        and has_kind(marks, mark.cell, :culvert)
    }

    note_crossing(cell, meetings, columns, edit piercings, edit used)
  }

  piercings
}

// Notes the lines in a pierced cell.
fn note_crossing(
  cell: [Mark],
  meetings: Set<Meeting>,
  columns: Count,
  edit piercings: Set<Piercing>,
  edit used: Set<Size>,
) {
  claim every piercing: Piercing {
    piercings.has(piercing)
      == ((old piercings).has(piercing) or any mark in cell {
        (mark.is_water_line() or any other in cell { goes_under(other, mark, meetings) })
          and piercing == piercing_at(mark, columns)
      })
  }

  claim every line: Size {
    used.has(line)
      == ((old used).has(line) or any mark in cell {
        mark.line == line and any other in cell { goes_under(mark, other, meetings) }
      })
  }

  here = meetings_in(cell, meetings)
  met = Set.of(here.map(meeting => meeting.levee))
  pierced =
    cell.filter(mark => if mark.kind is :levee { met.has(mark.line) } else { not mark.is_fringe })
  piercings.extend(pierced.map(mark => piercing_at(mark, columns)))
  used.extend(here.map(meeting => meeting.waterway))
}

// Returns the meetings whose culvert and levee are both in a cell.
fn meetings_in(cell: [Mark], meetings: Set<Meeting>) -> List<Meeting> {
  claim every meeting: Meeting {
    result.has(meeting)
      == (meetings.has(meeting)
        and has_line(cell, meeting.waterway, :culvert)
        and has_line(cell, meeting.levee, :levee))
  }

  (levees, culverts) = (lines_of(cell, :levee), lines_of(cell, :culvert))
  var here = List<Meeting>()
  for done, levee in levees {
    invariant every meeting: Meeting {
      here.has(meeting)
        == (meetings.has(meeting)
          and culverts.has(meeting.waterway)
          and levees[..done].has(meeting.levee))
    }

    here.extend(
      culverts
        .map(culvert => Meeting { waterway: culvert, levee })
        .filter(pair => meetings.has(pair))
    )
  }

  here
}

fn lines_of(marks: [Mark], kind: Kind) -> List<Size> {
  claim every line: Size { result.has(line) == has_line(marks, line, kind) }

  Set.of(marks.filter(mark => mark.kind == kind).map(mark => mark.line)).keys()
}

fn piercing_at(mark: Mark, columns: Count) -> Piercing {
  Piercing { line: mark.line, row: mark.cell / columns, column: mark.cell % columns }
}

// Returns the ways that a waterway's line takes. `lines` has all that go through a pierced cell.
fn wet_ways(marks: [Mark], piercings: Set<Piercing>, lines: Set<Size>, columns: Count) -> Set<Way> {
  proved require every piercing in piercings { lines.has(piercing.line) }
  claim every way: Way { result.has(way) == is_wet(marks, way, piercings, columns) }

  var wet = Set<Way>()
  for mark in marks {
    if mark.is_water_line() and lines.has(mark.line) {
      wet.extend(ways_along(mark, piercings, columns))
    }
  }

  wet
}

// Returns the channels whose lines touch each of these cells.
fn channels_in(marks: [Mark], cells: Set<Int>) -> Map<Int, Set<Size>> {
  claim every cell: Int, line: Size {
    is_listed(result, cell, line) == (cells.has(cell) and has_channel(marks, cell, line))
  }

  var channels = Map<Int, Set<Size>>()
  for done, mark in marks {
    invariant every cell: Int, line: Size {
      is_listed(channels, cell, line)
        == (cells.has(cell) and has_channel(marks[..done], cell, line))
    }

    if mark.kind is :channel and not mark.is_fringe and cells.has(mark.cell) {
      channels.get_or_insert(mark.cell, Set()).add(mark.line)
    }
  }

  channels
}

fn is_opened(
  mark: Mark,
  meetings: Set<Meeting>,
  piercings: Set<Piercing>,
  wet: Set<Way>,
  channels: Map<Int, Set<Size>>,
  columns: Count,
) -> Bool {
  claim result == opens(mark, meetings, piercings, wet, channels, columns)

  if mark.kind is not :levee { return false }
  if piercings.has(piercing_at(mark, columns)) { return true }
  ways = ways_along(mark, piercings, columns)
  if not ways.any(way => wet.has(way)) { return false }

  // A channel that meets the levee has to come by one of those ways itself.
  here = channels.get(mark.cell) else return true
  here.all(line => {
    not meetings.has(Meeting { waterway: line, levee: mark.line })
      or ways.any(way => piercings.has(Piercing { line, row: way.row, column: way.column }))
  })
}

// Returns the ways from a mark's cell that its own line takes.
fn ways_along(mark: Mark, piercings: Set<Piercing>, columns: Count) -> List<Way> {
  claim every way: Way { result.has(way) == takes(mark, way, piercings, columns) }

  place = piercing_at(mark, columns)
  var ways = List<Way>()
  for row in place.row - 1..place.row + 2 {
    for column in place.column - 1..place.column + 2 {
      if piercings.has(Piercing { line: mark.line, row, column }) {
        ways.push(Way { from: mark.cell, row, column })
      }
    }
  }

  ways
}
