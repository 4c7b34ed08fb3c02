// Finds where culverts open the levees that they meet.
//
// A levee is *pierced* in each cell that it shares with a culvert that meets it, and is open there.
//
// A crossing often takes more cells than a short culvert does, and the rest would still block the
// channel. So a culvert also *reaches* the cells right beside a pierced one that the same levee and
// the same channel go on to, and no further. The channel's width doesn't count for that, so a small
// pipe in a broad river stays small. A cell that's reached is open too, unless it's *crossed* by
// another channel, since that one has no culvert.
import ./cell_rules { Mark, has_kind, is_in_order }
import ./geometry { Count, are_near }
import ./meetings { Meeting }
import ./survey { Kind }

part culverts_proofs

// A line in one of its cells.
data Place { line: Size, row: Int, column: Int }

// A junction is a cell that has both a levee and a culvert. `pierced` has the levees that are
// pierced in each, and `passing` the waterways whose lines touch it.
data Junctions { pierced: Set<Place>, passing: Set<Place> }

// A way from a cell to a junction, which is the same cell or right beside it. It's wet if one
// waterway's line touches both.
data Way { from: Int, row: Int, column: Int }

// Sets `is_open` on the levees' marks, which are in order of their cells. That's only complete for
// a row if the marks include those above and below it. Adds to `used` the culverts that pierce a
// levee.
pub fn open_levees(
  edit marks: [Mark],
  meetings: Set<Meeting>,
  columns: Count,
  edit used: Set<Size>,
) {
  proved require is_in_order(marks), every mark in marks { not mark.is_open }
  proved require kinds_agree(marks)
  claim marks.size == old marks.size
  claim every at, mark in old marks {
    marks[at] == Mark { ..mark, is_open: is_open(old marks, meetings, mark, columns) }
  }

  claim every line: Size {
    used.has(line) == ((old used).has(line) or is_used(old marks, meetings, line))
  }

  if not marks.any(mark => mark.kind is :culvert) { return }

  junctions = find_junctions(marks, meetings, columns, edit used)
  wet = wet_ways(marks, junctions.passing, columns)
  channels = channels_in(marks, Set.of(wet.map(way => way.from)))
  levees = lines_in(junctions.pierced)
  prove every mark in marks {
    is_open_by_lookup(mark, meetings, junctions, wet, channels, columns)
      == is_open(marks, meetings, mark, columns)
  } by {
    lookup_shows_open(marks, meetings, mark, junctions, wet, channels, columns)
  }

  prove every mark in marks {
    if is_reached_by_lookup(mark, junctions, wet, columns) { levees.has(mark.line) }
  }

  for edit mark in marks {
    mark.is_open =
      levees.has(mark.line) and should_open(mark, meetings, junctions, wet, channels, columns)
  }
}

fn should_open(
  mark: Mark,
  meetings: Set<Meeting>,
  junctions: Junctions,
  wet: Set<Way>,
  channels: Map<Int, Set<Size>>,
  columns: Count,
) -> Bool {
  claim result == is_open_by_lookup(mark, meetings, junctions, wet, channels, columns)

  if mark.kind is not :levee { return false }
  if junctions.pierced.has(place_of(mark, columns)) { return true }
  ways = ways_along(mark, junctions.pierced, columns)
  if not ways.any(way => wet.has(way)) { return false }

  // The cell is reached. A channel that meets the levee has to come by one of those ways itself.
  here = channels.get(mark.cell) else return true
  here.all(line => {
    not meetings.has(Meeting { waterway: line, levee: mark.line })
      or ways.any(way => junctions.passing.has(Place { line, row: way.row, column: way.column }))
  })
}

fn find_junctions(
  marks: [Mark],
  meetings: Set<Meeting>,
  columns: Count,
  edit used: Set<Size>,
) -> Junctions {
  proved require is_in_order(marks)
  claim result.are_found(marks, meetings, columns)
  claim every line: Size {
    used.has(line) == ((old used).has(line) or is_used(marks, meetings, line))
  }

  var pierced = Set<Place>(), passing = Set<Place>()
  cells = marks.chunks_by(mark => mark.cell)
  proof cells_are_whole(marks)
  for done, cell in cells {
    invariant every place in pierced {
      any mark in marks {
        is_pierced(marks, meetings, mark) and place == place_of(mark, columns)
      }
    }

    invariant every place in passing {
      any mark in marks { is_passing(marks, mark) and place == place_of(mark, columns) }
    }

    invariant every line in used { (old used).has(line) or is_used(marks, meetings, line) }
    invariant every line in old used { used.has(line) }
    invariant every earlier in 0..done {
      are_noted(cells[earlier], marks, meetings, columns, pierced, passing, used)
    }

    proof cell_shows_junction(marks, meetings, cell)
    if cell.any(mark => mark.kind is :culvert) and cell.any(mark => mark.kind is :levee) {
      levees = pierced_in(cell, meetings, edit used)
      prove every mark in levees { marks.has(mark) and is_pierced(marks, meetings, mark) }
      add_places(edit pierced, levees, columns)
      add_places(edit passing, cell.filter(mark => mark.is_water_line()), columns)
    }

    prove are_noted(cell, marks, meetings, columns, pierced, passing, used)
  }

  Junctions { pierced, passing }
}

// Returns the marks of the levees that are pierced in a cell, and adds their culverts to `used`.
fn pierced_in(cell: [Mark], meetings: Set<Meeting>, edit used: Set<Size>) -> List<Mark> {
  claim every mark: Mark {
    result.has(mark) == (cell.has(mark) and any other in cell { goes_under(other, mark, meetings) })
  }

  claim every line: Size {
    used.has(line)
      == ((old used).has(line) or any mark in cell {
        mark.line == line and any other in cell { goes_under(mark, other, meetings) }
      })
  }

  here = meetings_in(cell, meetings)
  used.extend(here.map(meeting => meeting.waterway))
  met = Set.of(here.map(meeting => meeting.levee))
  cell.filter(mark => mark.kind is :levee and met.has(mark.line))
}

// Returns the meetings whose culvert and levee are both in a cell.
fn meetings_in(cell: [Mark], meetings: Set<Meeting>) -> List<Meeting> {
  claim every meeting in result {
    any culvert in cell {
      any levee in cell {
        goes_under(culvert, levee, meetings)
          and meeting == Meeting { waterway: culvert.line, levee: levee.line }
      }
    }
  }

  claim every culvert in cell {
    every levee in cell {
      if goes_under(culvert, levee, meetings) {
        result.has(Meeting { waterway: culvert.line, levee: levee.line })
      }
    }
  }

  (levees, culverts) = (lines_of(cell, :levee), lines_of(cell, :culvert))
  var here = List<Meeting>()
  for done, levee in levees {
    invariant every meeting: Meeting {
      here.has(meeting)
        == (meetings.has(meeting)
          and culverts.has(meeting.waterway)
          and levees[..done].has(meeting.levee))
    }

    here.extend(
      culverts
        .map(culvert => Meeting { waterway: culvert, levee })
        .filter(pair => meetings.has(pair))
    )
  }

  here
}

fn lines_of(marks: [Mark], kind: Kind) -> List<Size> {
  claim every line: Size { result.has(line) == has_line(marks, line, kind) }

  Set.of(marks.filter(mark => mark.kind == kind).map(mark => mark.line)).keys()
}

fn add_places(edit places: Set<Place>, marks: [Mark], columns: Count) {
  claim every place in old places { places.has(place) }
  claim every mark in marks { places.has(place_of(mark, columns)) }
  claim every place in places {
    (old places).has(place) or any mark in marks { place == place_of(mark, columns) }
  }

  for mark in marks { places.add(place_of(mark, columns)) }
}

fn place_of(mark: Mark, columns: Count) -> Place {
  Place { line: mark.line, row: mark.cell / columns, column: mark.cell % columns }
}

fn lines_in(places: Set<Place>) -> Set<Size> {
  claim every place in places { result.has(place.line) }

  Set.of(places.map(place => place.line))
}

fn wet_ways(marks: [Mark], passing: Set<Place>, columns: Count) -> Set<Way> {
  claim every way: Way { result.has(way) == is_wet(marks, way, passing, columns) }

  waterways = lines_in(passing)
  var wet = Set<Way>()
  for mark in marks {
    if mark.is_water_line() and waterways.has(mark.line) {
      wet.extend(ways_along(mark, passing, columns))
    }
  }

  wet
}

// Returns the ways from a mark's cell to those of its own line's `places` that are near it.
fn ways_along(mark: Mark, places: Set<Place>, columns: Count) -> List<Way> {
  claim every way: Way { result.has(way) == way.is_along(mark, places, columns) }

  here = place_of(mark, columns)
  var ways = List<Way>()
  for row in here.row - 1..here.row + 2 {
    for column in here.column - 1..here.column + 2 {
      if places.has(Place { line: mark.line, row, column }) {
        ways.push(Way { from: mark.cell, row, column })
      }
    }
  }

  ways
}

// Returns the channels whose lines touch each of these cells.
fn channels_in(marks: [Mark], cells: Set<Int>) -> Map<Int, Set<Size>> {
  claim every cell: Int, line: Size {
    is_listed(result, cell, line) == (cells.has(cell) and has_channel(marks, cell, line))
  }

  var channels = Map<Int, Set<Size>>()
  for done, mark in marks {
    invariant every cell: Int, line: Size {
      is_listed(channels, cell, line)
        == (cells.has(cell) and has_channel(marks[..done], cell, line))
    }

    if mark.kind is :channel and not mark.is_fringe and cells.has(mark.cell) {
      channels.get_or_insert(mark.cell, Set()).add(mark.line)
    }
  }

  channels
}
