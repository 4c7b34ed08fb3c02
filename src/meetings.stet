// Finds which culverts meet which levees: where their lines cross or touch, seen from above, inside
// the grid or outside.
import ./exact { Position }
import ./geometry { Segment }
import ./header { Header }
import ./plane { Area, bounds, share_a_point, touches }
import ./survey { Kind, Line }

part meetings_proofs

// Lines are numbered in the survey's order.
pub data Meeting { culvert: Size, levee: Size }

// The segment that follows the point `at` of a line.
data Piece { line: Size, at: Size }

pub fn find(lines: [Line], header: Header) -> Set<Meeting> {
  claim are_found(result, lines)

  var found = Set<Meeting>()
  culverts = pieces(lines, :culvert)
  levees = pieces(lines, :levee)
  spec all_culverts = culverts
  if not culverts.is_empty() { search(culverts, levees, lines, header, edit found) }
  proof pieces_cover_lines(found, all_culverts, levees, lines)
  found
}

fn pieces(lines: [Line], kind: Kind) -> List<Piece> {
  claim every piece: Piece { result.has(piece) == piece.is_of(lines, kind) }

  var all = List<Piece>()
  for index, line in lines {
    if line.kind != kind { continue }
    for at in 0..line.points.size - 1 {
      invariant every piece: Piece {
        all.has(piece) == (piece.is_of(lines, kind) and (piece.line, piece.at) < (index, at))
      }

      all.push(Piece { line: index, at })
    }
  }

  all
}

fn Piece.segment(self, lines: [Line]) -> Segment {
  Segment { start: lines[@line].points[@at], end: lines[@line].points[@at + 1] }
}

// Halves the culverts again and again, and keeps for each half just the levees that come near it.
fn search(
  take culverts: List<Piece>,
  levees: [Piece],
  lines: [Line],
  header: Header,
  edit found: Set<Meeting>,
) {
  proved require are_of(culverts, lines, :culvert), are_of(levees, lines, :levee)
  proved require has_none_false(found, lines)
  claim has_none_false(found, lines) and has_all(found, old culverts, levees, lines)
  claim every meeting in old found { found.has(meeting) }

  area = around(culverts, lines)
  near = levees.filter(levee => touches(levee.segment(lines), area))
  prove every culvert in culverts {
    every levee in levees {
      if surely_meet(culvert, levee, lines) { near.has(levee) }
    }
  } by {
    plane.shared_point_is_in(culvert.segment(lines), levee.segment(lines), area)
  }

  if near.is_empty() { return }
  if culverts.size == 1 {
    for done, levee in near {
      invariant has_none_false(found, lines) and has_all(found, culverts, near[..done], lines)
      invariant every meeting in old found { found.has(meeting) }

      proof pieces_meet_as_lines(culverts[0], levee, lines)
      meeting = Meeting { culvert: culverts[0].line, levee: levee.line }
      if not found.has(meeting) and meet(culverts[0], levee, lines, header) { found.add(meeting) }
    }

    return
  }

  is_wide = area.right - area.left > area.bottom - area.top
  culverts.sort_by_int(piece => {
    start = piece.segment(lines).start
    if is_wide { start.x } else { start.y }
  })

  rest = culverts.split_off(culverts.size / 2)
  search(culverts, near, lines, header, edit found)
  search(rest, near, lines, header, edit found)
}

// It has a tick to spare, since rounding may have moved each of two lines by half of one.
fn around(group: [Piece], lines: [Line]) -> Area {
  claim every piece in group { result.holds(bounds(piece.segment(lines))) }

  var area = bounds(group[0].segment(lines))
  for piece in group { area = area.joined(bounds(piece.segment(lines))) }
  Area { left: area.left - 1, right: area.right + 1, top: area.top - 1, bottom: area.bottom + 1 }
}

fn meet(culvert: Piece, levee: Piece, lines: [Line], header: Header) -> Bool {
  claim if are_whole(culvert, levee, lines) { result == surely_meet(culvert, levee, lines) }

  if lines[culvert.line].rounded.is_empty() and lines[levee.line].rounded.is_empty() {
    return plane.segments_meet(culvert.segment(lines), levee.segment(lines))
  }

  // The exact test is slow, and a long culvert's bounds may hold many levees that are far from it.
  if not touches(culvert.segment(lines), around([levee], lines)) { return false }
  (a, b) = culvert.written_ends(lines, header)
  (c, d) = levee.written_ends(lines, header)
  exact.segments_meet(a, b, c, d)
}

fn Piece.written_ends(self, lines: [Line], header: Header) -> (Position, Position) {
  (start, end) = (lines[@line].written(@at, header), lines[@line].written(@at + 1, header))
  (Position(start.0, start.1), Position(end.0, end.1))
}
