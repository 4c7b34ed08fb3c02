// What the claims mean by two lines that meet, and by a search that has found them.
part of meetings

// Whether `found` is right about every culvert and levee, unless a point of one of them is rounded.
pub spec fn are_found(found: Set<Meeting>, lines: [Line]) -> Bool {
  opaque
  every meeting: Meeting {
    if is_whole(lines, meeting.culvert, :culvert) and is_whole(lines, meeting.levee, :levee) {
      found.has(meeting) == lines_meet(lines[meeting.culvert], lines[meeting.levee])
    }
  }
}

// Whether a line is of this kind, and was surveyed in whole ticks.
pub spec fn is_whole(lines: [Line], line: Int, kind: Kind) -> Bool {
  0 <= line < lines.size and lines[line].kind == kind and lines[line].rounded.size == 0
}

pub spec fn lines_meet(first: Line, second: Line) -> Bool {
  any a in first.joined_points() {
    any b in second.joined_points() { share_a_point(a, b) }
  }
}

spec fn Piece.is_of(self, lines: [Line], kind: Kind) -> Bool {
  @line < lines.size and lines[@line].kind == kind and @at + 1 < lines[@line].points.size
}

spec fn are_of(group: [Piece], lines: [Line], kind: Kind) -> Bool {
  every piece in group { piece.is_of(lines, kind) }
}

spec fn are_whole(culvert: Piece, levee: Piece, lines: [Line]) -> Bool {
  culvert.is_of(lines, :culvert)
    and is_whole(lines, culvert.line, :culvert)
    and levee.is_of(lines, :levee)
    and is_whole(lines, levee.line, :levee)
}

spec fn surely_meet(culvert: Piece, levee: Piece, lines: [Line]) -> Bool {
  are_whole(culvert, levee, lines) and share_a_point(culvert.segment(lines), levee.segment(lines))
}

spec fn has_none_false(found: Set<Meeting>, lines: [Line]) -> Bool {
  every meeting in found {
    if is_whole(lines, meeting.culvert, :culvert) and is_whole(lines, meeting.levee, :levee) {
      lines_meet(lines[meeting.culvert], lines[meeting.levee])
    }
  }
}

spec fn has_all(found: Set<Meeting>, culverts: [Piece], levees: [Piece], lines: [Line]) -> Bool {
  every culvert in culverts {
    every levee in levees {
      if surely_meet(culvert, levee, lines) {
        found.has(Meeting { culvert: culvert.line, levee: levee.line })
      }
    }
  }
}

proof fn pieces_meet_as_lines(culvert: Piece, levee: Piece, lines: [Line]) {
  claim if surely_meet(culvert, levee, lines) { lines_meet(lines[culvert.line], lines[levee.line]) }

  if surely_meet(culvert, levee, lines) {
    prove lines[culvert.line].joined_points()[culvert.at] == culvert.segment(lines)
    prove lines[levee.line].joined_points()[levee.at] == levee.segment(lines)
  }
}

proof fn pieces_cover_lines(
  found: Set<Meeting>,
  culverts: [Piece],
  levees: [Piece],
  lines: [Line],
) {
  require every line in lines { line.points.size <= 1 << 56 }
  require every piece: Piece { culverts.has(piece) == piece.is_of(lines, :culvert) }
  require every piece: Piece { levees.has(piece) == piece.is_of(lines, :levee) }
  require has_none_false(found, lines), has_all(found, culverts, levees, lines)
  claim are_found(found, lines)

  prove every meeting: Meeting, i: Size, j: Size {
    if is_whole(lines, meeting.culvert, :culvert)
        and is_whole(lines, meeting.levee, :levee)
        and i + 1 < lines[meeting.culvert].points.size
        and j + 1 < lines[meeting.levee].points.size
        and share_a_point(
          lines[meeting.culvert].joined_points()[i],
          lines[meeting.levee].joined_points()[j],
        ) {
      found.has(meeting)
    }
  } by {
    (culvert, levee) =
      (Piece { line: meeting.culvert, at: i }, Piece { line: meeting.levee, at: j })
    prove culverts.has(culvert) and levees.has(levee) and surely_meet(culvert, levee, lines)
  }
}
