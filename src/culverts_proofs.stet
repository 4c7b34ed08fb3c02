// What the claims mean by a levee that's open, and the proof that open_levees finds just those. The
// rule comes first, in terms of marks. Site has it in terms of the survey.
part of culverts

pub spec fn is_open(marks: [Mark], meetings: Set<Meeting>, mark: Mark, columns: Count) -> Bool {
  is_reached(marks, meetings, mark, columns)
    and (is_pierced(marks, meetings, mark) or not is_crossed(marks, meetings, mark, columns))
}

// Whether this is a levee's mark, in a cell with a culvert that meets it.
pub spec fn is_pierced(marks: [Mark], meetings: Set<Meeting>, mark: Mark) -> Bool {
  any other in marks {
    other.cell == mark.cell and goes_under(other, mark, meetings)
  }
}

spec fn goes_under(culvert: Mark, levee: Mark, meetings: Set<Meeting>) -> Bool {
  culvert.kind is :culvert
    and levee.kind is :levee
    and meetings.has(Meeting { waterway: culvert.line, levee: levee.line })
}

// Whether this is a levee that's pierced here, or right beside here if one waterway's line touches
// both cells.
pub spec fn is_reached(marks: [Mark], meetings: Set<Meeting>, mark: Mark, columns: Count) -> Bool {
  mark.kind is :levee and any other in marks {
    other.line == mark.line
      and is_pierced(marks, meetings, other)
      and are_near(other.cell, mark.cell, columns)
      and (other.cell == mark.cell or share_waterway(marks, other.cell, mark.cell))
  }
}

pub spec fn share_waterway(marks: [Mark], near: Int, cell: Int) -> Bool {
  any here in marks {
    here.is_water_line() and here.cell == cell and any there in marks {
      there.line == here.line and there.cell == near and not there.is_fringe
    }
  }
}

// Whether a channel touches this cell and meets this levee, and isn't let through by its own line.
pub spec fn is_crossed(marks: [Mark], meetings: Set<Meeting>, levee: Mark, columns: Count) -> Bool {
  any channel in marks {
    channel.kind is :channel
      and not channel.is_fringe
      and channel.cell == levee.cell
      and meetings.has(Meeting { waterway: channel.line, levee: levee.line })
      and not lets_through(marks, meetings, levee, channel.line, columns)
  }
}

pub spec fn lets_through(
  marks: [Mark],
  meetings: Set<Meeting>,
  levee: Mark,
  line: Int,
  columns: Count,
) -> Bool {
  any other in marks {
    other.line == levee.line
      and is_pierced(marks, meetings, other)
      and are_near(other.cell, levee.cell, columns)
      and any there in marks {
        there.line == line and there.cell == other.cell and not there.is_fringe
      }
  }
}

// Whether a line is a culvert that pierces a levee.
pub spec fn is_used(marks: [Mark], meetings: Set<Meeting>, line: Int) -> Bool {
  any mark in marks { mark.line == line and passes_under(marks, meetings, mark) }
}

spec fn passes_under(marks: [Mark], meetings: Set<Meeting>, mark: Mark) -> Bool {
  any other in marks {
    other.cell == mark.cell and goes_under(mark, other, meetings)
  }
}

// A line has the same kind in all of its marks.
pub spec fn kinds_agree(marks: [Mark]) -> Bool {
  every mark in marks {
    every other in marks { other.line != mark.line or other.kind == mark.kind }
  }
}

// Whether these are the junctions among the marks, with all of their lines and no others.
spec fn Junctions.are_found(self, marks: [Mark], meetings: Set<Meeting>, columns: Count) -> Bool {
  (every mark in marks {
    (not is_pierced(marks, meetings, mark) or @pierced.has(place_of(mark, columns)))
      and (not is_passing(marks, mark) or @passing.has(place_of(mark, columns)))
  })
    and (every place in @pierced {
      any mark in marks {
        is_pierced(marks, meetings, mark) and place == place_of(mark, columns)
      }
    })
    and every place in @passing {
      any mark in marks { is_passing(marks, mark) and place == place_of(mark, columns) }
    }
}

// Whether this is a waterway whose line touches a junction.
spec fn is_passing(marks: [Mark], mark: Mark) -> Bool {
  mark.is_water_line()
    and has_kind(marks, mark.cell, :levee)
    and has_kind(marks, mark.cell, :culvert)
}

spec fn are_noted(
  cell: [Mark],
  marks: [Mark],
  meetings: Set<Meeting>,
  columns: Count,
  pierced: Set<Place>,
  passing: Set<Place>,
  used: Set<Size>,
) -> Bool {
  every mark in cell {
    (not is_pierced(marks, meetings, mark) or pierced.has(place_of(mark, columns)))
      and (not is_passing(marks, mark) or passing.has(place_of(mark, columns)))
      and (not passes_under(marks, meetings, mark) or used.has(mark.line))
  }
}

spec fn Way.is_along(self, mark: Mark, places: Set<Place>, columns: Count) -> Bool {
  @from == mark.cell
    and (@row - mark.cell / columns).abs() <= 1
    and (@column - mark.cell % columns).abs() <= 1
    and places.has(Place { line: mark.line, row: @row, column: @column })
}

spec fn is_wet(marks: [Mark], way: Way, passing: Set<Place>, columns: Count) -> Bool {
  any mark in marks {
    mark.is_water_line() and way.is_along(mark, passing, columns)
  }
}

spec fn has_line(marks: [Mark], line: Int, kind: Kind) -> Bool {
  any mark in marks { mark.line == line and mark.kind == kind }
}

spec fn is_listed(channels: Map<Int, Set<Size>>, cell: Int, line: Size) -> Bool {
  channels.get(cell) is some(here) and here.has(line)
}

spec fn has_channel(marks: [Mark], cell: Int, line: Int) -> Bool {
  any mark in marks {
    mark.cell == cell and mark.line == line and mark.kind is :channel and not mark.is_fringe
  }
}

// Each of the next three is a part of the rule again, as the code looks it up in what it has found.
// The three lemmas after them show that each is the same as its namesake above.
spec fn is_open_by_lookup(
  mark: Mark,
  meetings: Set<Meeting>,
  junctions: Junctions,
  wet: Set<Way>,
  channels: Map<Int, Set<Size>>,
  columns: Count,
) -> Bool {
  is_reached_by_lookup(mark, junctions, wet, columns)
    and (junctions.pierced.has(place_of(mark, columns)) or every line: Size {
      if is_listed(channels, mark.cell, line)
          and meetings.has(Meeting { waterway: line, levee: mark.line }) {
        lets_through_by_lookup(mark, line, junctions, columns)
      }
    })
}

spec fn is_reached_by_lookup(
  mark: Mark,
  junctions: Junctions,
  wet: Set<Way>,
  columns: Count,
) -> Bool {
  mark.kind is :levee
    and (junctions.pierced.has(place_of(mark, columns))
      or any way in wet { way.is_along(mark, junctions.pierced, columns) })
}

spec fn lets_through_by_lookup(
  levee: Mark,
  line: Size,
  junctions: Junctions,
  columns: Count,
) -> Bool {
  any way: Way {
    way.is_along(levee, junctions.pierced, columns)
      and junctions.passing.has(Place { line, row: way.row, column: way.column })
  }
}

proof fn lookup_shows_open(
  marks: [Mark],
  meetings: Set<Meeting>,
  mark: Mark,
  junctions: Junctions,
  wet: Set<Way>,
  channels: Map<Int, Set<Size>>,
  columns: Count,
) {
  require kinds_agree(marks), marks.has(mark), junctions.are_found(marks, meetings, columns)
  require every way: Way {
    wet.has(way) == is_wet(marks, way, junctions.passing, columns)
  }

  require every line: Size {
    is_listed(channels, mark.cell, line)
      == ((any way in wet { way.from == mark.cell }) and has_channel(marks, mark.cell, line))
  }

  claim is_open_by_lookup(mark, meetings, junctions, wet, channels, columns)
    == is_open(marks, meetings, mark, columns)

  lookup_shows_reached(marks, meetings, mark, junctions, wet, columns)
  if mark.kind is :levee {
    prove junctions.pierced.has(place_of(mark, columns)) == is_pierced(marks, meetings, mark)
    prove every channel in marks {
      if channel.kind is :channel {
        lets_through_by_lookup(mark, channel.line, junctions, columns)
          == lets_through(marks, meetings, mark, channel.line, columns)
      }
    } by {
      lookup_shows_let_through(marks, meetings, mark, channel, junctions, columns)
    }
  }
}

proof fn lookup_shows_reached(
  marks: [Mark],
  meetings: Set<Meeting>,
  mark: Mark,
  junctions: Junctions,
  wet: Set<Way>,
  columns: Count,
) {
  require kinds_agree(marks), junctions.are_found(marks, meetings, columns)
  require every way: Way {
    wet.has(way) == is_wet(marks, way, junctions.passing, columns)
  }

  claim is_reached_by_lookup(mark, junctions, wet, columns)
    == is_reached(marks, meetings, mark, columns)

  prove every other in marks {
    if other.line == mark.line
        and is_pierced(marks, meetings, other)
        and are_near(other.cell, mark.cell, columns)
        and share_waterway(marks, other.cell, mark.cell) {
      any way in wet { way.is_along(mark, junctions.pierced, columns) }
    }
  } by {
    spec way = Way { from: mark.cell, row: other.cell / columns, column: other.cell % columns }
    prove way.is_along(mark, junctions.pierced, columns)
    prove is_wet(marks, way, junctions.passing, columns)
    prove wet.has(way)
  }
}

proof fn lookup_shows_let_through(
  marks: [Mark],
  meetings: Set<Meeting>,
  levee: Mark,
  channel: Mark,
  junctions: Junctions,
  columns: Count,
) {
  require kinds_agree(marks), marks.has(levee), marks.has(channel)
  require levee.kind is :levee, channel.kind is :channel
  require junctions.are_found(marks, meetings, columns)
  claim lets_through_by_lookup(levee, channel.line, junctions, columns)
    == lets_through(marks, meetings, levee, channel.line, columns)

  prove every other in marks {
    every there in marks {
      if other.line == levee.line
          and is_pierced(marks, meetings, other)
          and are_near(other.cell, levee.cell, columns)
          and there.line == channel.line
          and there.cell == other.cell
          and not there.is_fringe {
        lets_through_by_lookup(levee, channel.line, junctions, columns)
      }
    }
  } by {
    spec way = Way { from: levee.cell, row: other.cell / columns, column: other.cell % columns }
    prove way.is_along(levee, junctions.pierced, columns) and is_passing(marks, there)
  }
}

// Since the marks are in order, each run has all of one cell's.
proof fn cells_are_whole(marks: [Mark]) {
  require is_in_order(marks)

  spec cells = marks.chunks_by(mark => mark.cell)
  claim every mark in marks {
    any cell in cells { cell.has(mark) }
  }

  claim every cell in cells {
    every mark in cell {
      every other: Mark {
        cell.has(other) == (marks.has(other) and other.cell == mark.cell)
      }
    }
  }
}

// What's asked of all the marks can be asked of just those in one cell.
proof fn cell_shows_junction(marks: [Mark], meetings: Set<Meeting>, cell: [Mark]) {
  require every mark in cell {
    every other: Mark {
      cell.has(other) == (marks.has(other) and other.cell == mark.cell)
    }
  }

  claim every mark in cell {
    marks.has(mark)
      and is_pierced(marks, meetings, mark)
        == any other in cell { goes_under(other, mark, meetings) }
  }

  claim every mark in cell {
    passes_under(marks, meetings, mark) == any other in cell { goes_under(mark, other, meetings) }
  }

  claim every mark in cell {
    every kind: Kind {
      has_kind(marks, mark.cell, kind) == any other in cell { other.kind == kind }
    }
  }
}
