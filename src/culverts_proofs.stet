// What the claims mean by a levee that's open, and the proof that open_levees finds just those.
part of culverts

spec fn has_line(marks: [Mark], line: Int, kind: Kind) -> Bool {
  any mark in marks { mark.line == line and mark.kind == kind }
}

spec fn takes(mark: Mark, way: Way, piercings: Set<Piercing>, columns: Count) -> Bool {
  way.from == mark.cell
    and (way.row - mark.cell / columns).abs() <= 1
    and (way.column - mark.cell % columns).abs() <= 1
    and piercings.has(Piercing { line: mark.line, row: way.row, column: way.column })
}

spec fn is_wet(marks: [Mark], way: Way, piercings: Set<Piercing>, columns: Count) -> Bool {
  any mark in marks {
    mark.is_water_line() and takes(mark, way, piercings, columns)
  }
}

spec fn reaches(mark: Mark, piercings: Set<Piercing>, wet: Set<Way>, columns: Count) -> Bool {
  mark.kind is :levee
    and (piercings.has(piercing_at(mark, columns))
      or any way in wet { takes(mark, way, piercings, columns) })
}

spec fn opens(
  mark: Mark,
  meetings: Set<Meeting>,
  piercings: Set<Piercing>,
  wet: Set<Way>,
  channels: Map<Int, Set<Size>>,
  columns: Count,
) -> Bool {
  reaches(mark, piercings, wet, columns)
    and (piercings.has(piercing_at(mark, columns)) or every line: Size {
      if is_listed(channels, mark.cell, line)
          and meetings.has(Meeting { waterway: line, levee: mark.line }) {
        has_way(line, mark, piercings, columns)
      }
    })
}

spec fn has_way(line: Size, levee: Mark, piercings: Set<Piercing>, columns: Count) -> Bool {
  any way: Way {
    takes(levee, way, piercings, columns)
      and piercings.has(Piercing { line, row: way.row, column: way.column })
  }
}

spec fn is_listed(channels: Map<Int, Set<Size>>, cell: Int, line: Size) -> Bool {
  channels.get(cell) is some(here) and here.has(line)
}

spec fn has_channel(marks: [Mark], cell: Int, line: Int) -> Bool {
  any mark in marks {
    mark.cell == cell and mark.line == line and mark.kind is :channel and not mark.is_fringe
  }
}

// A line has the same kind in all of its marks.
pub spec fn kinds_agree(marks: [Mark]) -> Bool {
  every mark in marks {
    every other in marks { other.line != mark.line or other.kind == mark.kind }
  }
}

spec fn goes_under(culvert: Mark, levee: Mark, meetings: Set<Meeting>) -> Bool {
  culvert.kind is :culvert
    and levee.kind is :levee
    and meetings.has(Meeting { waterway: culvert.line, levee: levee.line })
}

pub spec fn is_pierced(marks: [Mark], meetings: Set<Meeting>, mark: Mark) -> Bool {
  if mark.kind is :levee {
    any other in marks {
      other.cell == mark.cell and goes_under(other, mark, meetings)
    }
  } else {
    not mark.is_fringe
      and has_kind(marks, mark.cell, :levee)
      and has_kind(marks, mark.cell, :culvert)
  }
}

spec fn passes_under(marks: [Mark], meetings: Set<Meeting>, mark: Mark) -> Bool {
  any other in marks {
    other.cell == mark.cell and goes_under(mark, other, meetings)
  }
}

pub spec fn is_open(marks: [Mark], meetings: Set<Meeting>, mark: Mark, columns: Count) -> Bool {
  is_pierced_near(marks, meetings, mark, columns)
    and (is_pierced(marks, meetings, mark) or not is_crossed(marks, meetings, mark, columns))
}

pub spec fn is_crossed(marks: [Mark], meetings: Set<Meeting>, levee: Mark, columns: Count) -> Bool {
  any channel in marks {
    channel.kind is :channel
      and not channel.is_fringe
      and channel.cell == levee.cell
      and meetings.has(Meeting { waterway: channel.line, levee: levee.line })
      and not lets_through(marks, meetings, levee, channel.line, columns)
  }
}

pub spec fn lets_through(
  marks: [Mark],
  meetings: Set<Meeting>,
  levee: Mark,
  line: Int,
  columns: Count,
) -> Bool {
  any other in marks {
    other.line == levee.line
      and is_pierced(marks, meetings, other)
      and are_near(other.cell, levee.cell, columns)
      and any there in marks {
        there.line == line and there.cell == other.cell and not there.is_fringe
      }
  }
}

pub spec fn is_pierced_near(
  marks: [Mark],
  meetings: Set<Meeting>,
  mark: Mark,
  columns: Count,
) -> Bool {
  mark.kind is :levee and any other in marks {
    other.line == mark.line
      and is_pierced(marks, meetings, other)
      and are_near(other.cell, mark.cell, columns)
      and (other.cell == mark.cell or share_waterway(marks, other.cell, mark.cell))
  }
}

pub spec fn share_waterway(marks: [Mark], near: Int, cell: Int) -> Bool {
  any here in marks {
    here.is_water_line() and here.cell == cell and any there in marks {
      there.line == here.line and there.cell == near and not there.is_fringe
    }
  }
}

pub spec fn is_used(marks: [Mark], meetings: Set<Meeting>, line: Int) -> Bool {
  any mark in marks { mark.line == line and passes_under(marks, meetings, mark) }
}

spec fn are_noted(
  cell: [Mark],
  marks: [Mark],
  meetings: Set<Meeting>,
  columns: Count,
  piercings: Set<Piercing>,
  used: Set<Size>,
) -> Bool {
  every mark in cell {
    (not is_pierced(marks, meetings, mark) or piercings.has(piercing_at(mark, columns)))
      and (not passes_under(marks, meetings, mark) or used.has(mark.line))
  }
}

proof fn ways_decide(
  marks: [Mark],
  meetings: Set<Meeting>,
  mark: Mark,
  piercings: Set<Piercing>,
  wet: Set<Way>,
  columns: Count,
) {
  require kinds_agree(marks)
  require every other in marks {
    if is_pierced(marks, meetings, other) { piercings.has(piercing_at(other, columns)) }
  }

  require every piercing in piercings {
    any other in marks {
      is_pierced(marks, meetings, other) and piercing == piercing_at(other, columns)
    }
  }

  require every way: Way { wet.has(way) == is_wet(marks, way, piercings, columns) }
  claim reaches(mark, piercings, wet, columns) == is_pierced_near(marks, meetings, mark, columns)

  prove every other in marks {
    if other.line == mark.line
        and is_pierced(marks, meetings, other)
        and are_near(other.cell, mark.cell, columns)
        and share_waterway(marks, other.cell, mark.cell) {
      any way in wet { takes(mark, way, piercings, columns) }
    }
  } by {
    spec way = Way { from: mark.cell, row: other.cell / columns, column: other.cell % columns }
    prove takes(mark, way, piercings, columns)
    prove is_wet(marks, way, piercings, columns)
    prove wet.has(way)
  }
}

proof fn channels_decide(
  marks: [Mark],
  meetings: Set<Meeting>,
  mark: Mark,
  piercings: Set<Piercing>,
  wet: Set<Way>,
  channels: Map<Int, Set<Size>>,
  columns: Count,
) {
  require kinds_agree(marks), marks.has(mark)
  require every other in marks {
    if is_pierced(marks, meetings, other) { piercings.has(piercing_at(other, columns)) }
  }

  require every piercing in piercings {
    any other in marks {
      is_pierced(marks, meetings, other) and piercing == piercing_at(other, columns)
    }
  }

  require reaches(mark, piercings, wet, columns) == is_pierced_near(marks, meetings, mark, columns)
  require every line: Size {
    is_listed(channels, mark.cell, line)
      == ((any way in wet { way.from == mark.cell }) and has_channel(marks, mark.cell, line))
  }

  claim opens(mark, meetings, piercings, wet, channels, columns)
    == is_open(marks, meetings, mark, columns)

  if mark.kind is :levee {
    prove piercings.has(piercing_at(mark, columns)) == is_pierced(marks, meetings, mark)
    prove every channel in marks {
      if channel.kind is :channel {
        has_way(channel.line, mark, piercings, columns)
          == lets_through(marks, meetings, mark, channel.line, columns)
      }
    } by {
      way_is_seen(marks, meetings, mark, channel, piercings, columns)
    }
  }
}

proof fn way_is_seen(
  marks: [Mark],
  meetings: Set<Meeting>,
  levee: Mark,
  channel: Mark,
  piercings: Set<Piercing>,
  columns: Count,
) {
  require kinds_agree(marks), marks.has(levee), marks.has(channel)
  require levee.kind is :levee, channel.kind is :channel
  require every other in marks {
    if is_pierced(marks, meetings, other) { piercings.has(piercing_at(other, columns)) }
  }

  require every piercing in piercings {
    any other in marks {
      is_pierced(marks, meetings, other) and piercing == piercing_at(other, columns)
    }
  }

  claim has_way(channel.line, levee, piercings, columns)
    == lets_through(marks, meetings, levee, channel.line, columns)

  prove every other in marks {
    every there in marks {
      if other.line == levee.line
          and is_pierced(marks, meetings, other)
          and are_near(other.cell, levee.cell, columns)
          and there.line == channel.line
          and there.cell == other.cell
          and not there.is_fringe {
        has_way(channel.line, levee, piercings, columns)
      }
    }
  } by {
    spec way = Way { from: levee.cell, row: other.cell / columns, column: other.cell % columns }
    prove takes(levee, way, piercings, columns) and is_pierced(marks, meetings, there)
  }
}

// Since the marks are in order, each run has all of one cell's.
proof fn cells_are_whole(marks: [Mark]) {
  require is_in_order(marks)

  spec cells = marks.chunks_by(mark => mark.cell)
  claim every mark in marks {
    any cell in cells { cell.has(mark) }
  }

  claim every cell in cells {
    every mark in cell {
      every other: Mark {
        cell.has(other) == (marks.has(other) and other.cell == mark.cell)
      }
    }
  }
}
