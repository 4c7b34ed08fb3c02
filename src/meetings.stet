// Finds which waterways meet which levees: where their lines cross or touch, seen from above,
// inside the grid or outside.
import ./exact { Position }
import ./geometry { Segment }
import ./header { Header }
import ./plane { Area, bounds, share_a_point, touches }
import ./survey { Kind, Line }

part meetings_proofs

// Lines are numbered in the survey's order.
pub data Meeting { waterway: Size, levee: Size }

// The segment that follows the point `at` of a line.
data SegmentId { line: Size, at: Size }

// A levee that no culvert meets is closed to every channel, so its meetings aren't looked for.
pub fn find(lines: [Line], header: Header) -> Set<Meeting> {
  claim are_found(result, lines)

  var found = Set<Meeting>()
  levees = segment_ids(lines, :levee)
  add_meetings(:culvert, levees, lines, header, edit found)
  if found.is_empty() { return found }

  piped = Set.of(found.map(meeting => meeting.levee))
  add_meetings(:channel, levees.filter(levee => piped.has(levee.line)), lines, header, edit found)
  found
}

// Adds the meetings of these segments of levees with all the waterways of one kind.
fn add_meetings(
  kind: Kind,
  levees: [SegmentId],
  lines: [Line],
  header: Header,
  edit found: Set<Meeting>,
) {
  proved require kind is not :levee, are_of(levees, lines, :levee), has_none_false(found, lines)
  claim has_none_false(found, lines) and has_all_lines(found, kind, levees, lines)
  claim every meeting in old found { found.has(meeting) }
  claim every meeting in found { (old found).has(meeting) or has_line(levees, meeting.levee) }

  waterways = segment_ids(lines, kind)
  spec all_waterways = waterways
  if not waterways.is_empty() { search(waterways, levees, lines, header, edit found) }
  proof segments_cover_lines(found, kind, all_waterways, levees, lines)
}

fn segment_ids(lines: [Line], kind: Kind) -> List<SegmentId> {
  claim every id: SegmentId { result.has(id) == id.is_of(lines, kind) }

  var all = List<SegmentId>()
  for index, line in lines {
    if line.kind != kind { continue }
    for at in 0..line.points.size - 1 {
      invariant every id: SegmentId {
        all.has(id) == (id.is_of(lines, kind) and (id.line, id.at) < (index, at))
      }

      all.push(SegmentId { line: index, at })
    }
  }

  all
}

fn SegmentId.segment(self, lines: [Line]) -> Segment {
  Segment { start: lines[@line].points[@at], end: lines[@line].points[@at + 1] }
}

// Halves the waterways again and again, and keeps for each half just the levees that come near it.
fn search(
  take waterways: List<SegmentId>,
  levees: [SegmentId],
  lines: [Line],
  header: Header,
  edit found: Set<Meeting>,
) {
  proved require are_waterways(waterways, lines), are_of(levees, lines, :levee)
  proved require has_none_false(found, lines)
  claim has_none_false(found, lines) and has_all(found, old waterways, levees, lines)
  claim every meeting in old found { found.has(meeting) }
  claim every meeting in found { (old found).has(meeting) or has_line(levees, meeting.levee) }

  area = around(waterways, lines)
  near = levees.filter(levee => touches(levee.segment(lines), area))
  prove every waterway in waterways {
    every levee in levees {
      if surely_meet(waterway, levee, lines) { near.has(levee) }
    }
  } by {
    plane.shared_point_is_in(waterway.segment(lines), levee.segment(lines), area)
  }

  if near.is_empty() { return }
  if waterways.size == 1 {
    for done, levee in near {
      invariant has_none_false(found, lines) and has_all(found, waterways, near[..done], lines)

      proof segments_meet_as_lines(waterways[0], levee, lines)
      meeting = Meeting { waterway: waterways[0].line, levee: levee.line }
      if not found.has(meeting) and meet(waterways[0], levee, lines, header) { found.add(meeting) }
    }

    return
  }

  is_wide = area.right - area.left > area.bottom - area.top
  waterways.sort_by_int(id => {
    start = id.segment(lines).start
    if is_wide { start.x } else { start.y }
  })

  rest = waterways.split_off(waterways.size / 2)
  search(waterways, near, lines, header, edit found)
  search(rest, near, lines, header, edit found)
}

// It has a tick to spare, since rounding may have moved each of two lines by half of one.
fn around(group: [SegmentId], lines: [Line]) -> Area {
  claim every id in group { result.holds(bounds(id.segment(lines))) }

  var area = bounds(group[0].segment(lines))
  for id in group { area = area.joined(bounds(id.segment(lines))) }
  Area { left: area.left - 1, right: area.right + 1, top: area.top - 1, bottom: area.bottom + 1 }
}

fn meet(waterway: SegmentId, levee: SegmentId, lines: [Line], header: Header) -> Bool {
  claim if are_whole(waterway, levee, lines) { result == surely_meet(waterway, levee, lines) }

  if lines[waterway.line].rounded.is_empty() and lines[levee.line].rounded.is_empty() {
    return plane.segments_meet(waterway.segment(lines), levee.segment(lines))
  }

  // The exact test is slow, and a long waterway's bounds may hold many levees that are far from it.
  if not touches(waterway.segment(lines), around([levee], lines)) { return false }
  (a, b) = waterway.written_ends(lines, header)
  (c, d) = levee.written_ends(lines, header)
  exact.segments_meet(a, b, c, d)
}

fn SegmentId.written_ends(self, lines: [Line], header: Header) -> (Position, Position) {
  (start, end) = (lines[@line].written(@at, header), lines[@line].written(@at + 1, header))
  (Position(start.0, start.1), Position(end.0, end.1))
}
