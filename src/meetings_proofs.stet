// What the claims mean by two lines that meet, and by a search that has found them.
part of meetings

// Whether `found` is right about every culvert and levee, and about every channel and each levee
// that it has a meeting for, unless a point of one of the two is rounded.
pub spec fn are_found(found: Set<Meeting>, lines: [Line]) -> Bool {
  opaque
  every meeting: Meeting {
    if is_whole_pair(lines, meeting)
        and (lines[meeting.waterway].kind is :culvert
          or any other in found { other.levee == meeting.levee }) {
      found.has(meeting) == lines_meet(lines[meeting.waterway], lines[meeting.levee])
    }
  }
}

spec fn is_whole_pair(lines: [Line], pair: Meeting) -> Bool {
  (is_whole(lines, pair.waterway, :culvert) or is_whole(lines, pair.waterway, :channel))
    and is_whole(lines, pair.levee, :levee)
}

// Whether a line is of this kind, and was surveyed in whole ticks.
pub spec fn is_whole(lines: [Line], line: Int, kind: Kind) -> Bool {
  0 <= line < lines.size and lines[line].kind == kind and lines[line].rounded.size == 0
}

pub spec fn lines_meet(first: Line, second: Line) -> Bool {
  any a in first.joined_points() {
    any b in second.joined_points() { share_a_point(a, b) }
  }
}

spec fn SegmentId.is_of(self, lines: [Line], kind: Kind) -> Bool {
  @line < lines.size and lines[@line].kind == kind and @at + 1 < lines[@line].points.size
}

spec fn are_of(group: [SegmentId], lines: [Line], kind: Kind) -> Bool {
  every id in group { id.is_of(lines, kind) }
}

spec fn SegmentId.is_waterway(self, lines: [Line]) -> Bool {
  @is_of(lines, :culvert) or @is_of(lines, :channel)
}

spec fn are_waterways(group: [SegmentId], lines: [Line]) -> Bool {
  every id in group { id.is_waterway(lines) }
}

spec fn has_line(group: [SegmentId], line: Int) -> Bool {
  any id in group { id.line == line }
}

spec fn has_segments_of(levees: [SegmentId], lines: [Line], line: Int) -> Bool {
  every id: SegmentId {
    if id.line == line and id.is_of(lines, :levee) { levees.has(id) }
  }
}

// Whether `found` has each meeting of this kind of waterway with a levee that's all among `levees`.
spec fn has_all_lines(found: Set<Meeting>, kind: Kind, levees: [SegmentId], lines: [Line]) -> Bool {
  every meeting: Meeting {
    if is_whole(lines, meeting.waterway, kind)
        and is_whole(lines, meeting.levee, :levee)
        and has_segments_of(levees, lines, meeting.levee)
        and lines_meet(lines[meeting.waterway], lines[meeting.levee]) {
      found.has(meeting)
    }
  }
}

spec fn are_whole(waterway: SegmentId, levee: SegmentId, lines: [Line]) -> Bool {
  waterway.is_waterway(lines)
    and levee.is_of(lines, :levee)
    and is_whole_pair(lines, Meeting { waterway: waterway.line, levee: levee.line })
}

spec fn surely_meet(waterway: SegmentId, levee: SegmentId, lines: [Line]) -> Bool {
  are_whole(waterway, levee, lines) and share_a_point(waterway.segment(lines), levee.segment(lines))
}

spec fn has_none_false(found: Set<Meeting>, lines: [Line]) -> Bool {
  every meeting in found {
    if is_whole_pair(lines, meeting) { lines_meet(lines[meeting.waterway], lines[meeting.levee]) }
  }
}

spec fn has_all(
  found: Set<Meeting>,
  waterways: [SegmentId],
  levees: [SegmentId],
  lines: [Line],
) -> Bool {
  every waterway in waterways {
    every levee in levees {
      if surely_meet(waterway, levee, lines) {
        found.has(Meeting { waterway: waterway.line, levee: levee.line })
      }
    }
  }
}

proof fn segments_meet_as_lines(waterway: SegmentId, levee: SegmentId, lines: [Line]) {
  claim if surely_meet(waterway, levee, lines) {
    lines_meet(lines[waterway.line], lines[levee.line])
  }

  if surely_meet(waterway, levee, lines) {
    prove lines[waterway.line].joined_points()[waterway.at] == waterway.segment(lines)
    prove lines[levee.line].joined_points()[levee.at] == levee.segment(lines)
  }
}

proof fn segments_cover_lines(
  found: Set<Meeting>,
  kind: Kind,
  waterways: [SegmentId],
  levees: [SegmentId],
  lines: [Line],
) {
  require every line in lines { line.points.size <= 1 << 56 }
  require every id: SegmentId { waterways.has(id) == id.is_of(lines, kind) }
  require kind is not :levee, has_all(found, waterways, levees, lines)
  claim has_all_lines(found, kind, levees, lines)

  prove every meeting: Meeting, i: Size, j: Size {
    if is_whole(lines, meeting.waterway, kind)
        and is_whole(lines, meeting.levee, :levee)
        and has_segments_of(levees, lines, meeting.levee)
        and i + 1 < lines[meeting.waterway].points.size
        and j + 1 < lines[meeting.levee].points.size
        and share_a_point(
          lines[meeting.waterway].joined_points()[i],
          lines[meeting.levee].joined_points()[j],
        ) {
      found.has(meeting)
    }
  } by {
    (waterway, levee) =
      (SegmentId { line: meeting.waterway, at: i }, SegmentId { line: meeting.levee, at: j })
    prove waterways.has(waterway) and levees.has(levee) and surely_meet(waterway, levee, lines)
  }
}
