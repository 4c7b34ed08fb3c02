// A slow and obvious version of the program, for tests to compare with. It clips a segment to one
// cell at a time with exact fractions, and calls none of the program's code.
import big { Integer }
import ./geometry { Point, Segment }
import ./samples { Cell, Drawn, Sample, decimal }
import ./survey { Kind }

// How far along a segment a point is, from 0 to 1. The denominator is positive.
data Fraction { above: i128, below: i128 }

fn Fraction.is_before(self, other: Fraction) -> Bool { @above * other.below < other.above * @below }

// Returns the lowest and highest height of the part of the segment that's in the cell, if any is.
pub fn heights_in_cell(segment: Segment, side: Int, row: Int, column: Int) -> (Int, Int)? {
  (a, b) = (segment.start, segment.end)
  var enters = Fraction { above: 0, below: 1 }, leaves = Fraction { above: 1, below: 1 }
  for (from, to, band) in [(a.x, b.x, column), (a.y, b.y, row)] {
    (low, high) = (band * side, (band + 1) * side)
    if max(from, to) < low or min(from, to) > high { return none }
    if from == to { continue }

    (near, far) = if from < to { (low - from, high - from) } else { (from - high, from - low) }
    below = (to - from).abs()
    if enters.is_before(Fraction { above: near, below }) {
      enters = Fraction { above: near, below }
    }

    if Fraction { above: far, below }.is_before(leaves) { leaves = Fraction { above: far, below } }
  }

  if leaves.is_before(enters) { return none }
  rise = b.height - a.height
  (low_end, high_end) = if rise >= 0 { (enters, leaves) } else { (leaves, enters) }
  lowest = a.height + Int((low_end.above * rise).floor_div(low_end.below))
  highest = a.height - Int((high_end.above * -rise).floor_div(high_end.below))
  (lowest, highest)
}

// Returns the lowest and highest height of the segment's point that's nearest a cell's center, if
// that's at most half the width away. The point is `done` / `total` of the way along.
pub fn heights_near_center(
  segment: Segment,
  width: Int,
  side: Int,
  row: Int,
  column: Int,
) -> (Int, Int)? {
  (a, b) = (segment.start, segment.end)

  // Everything is doubled, so that the center is whole.
  (x, y) = (i128(2 * column + 1) * side - 2 * a.x, i128(2 * row + 1) * side - 2 * a.y)
  (dx, dy) = (2 * i128(b.x - a.x), 2 * i128(b.y - a.y))
  total = max(dx * dx + dy * dy, 1)
  done = (x * dx + y * dy).clamp(0, total)
  gap_x = product(x, total).sub(product(dx, done))
  gap_y = product(y, total).sub(product(dy, done))
  reach = product(width, total)
  if gap_x.pow(2).add(gap_y.pow(2)).compare(reach.pow(2)) > 0 { return none }
  if dx == 0 and dy == 0 { return (min(a.height, b.height), max(a.height, b.height)) }

  height = product(a.height, total - done).add(product(b.height, done))
  (rounded(height, total, :floor), rounded(height, total, :ceiling))
}

fn product(a: i128, b: i128) -> Integer { Integer.from_i128(a).mul(Integer.from_i128(b)) }

fn rounded(above: Integer, below: i128, rounding: Round) -> Int {
  above.div_rounded(Integer.from_i128(below), rounding)?.to_int() else panic("it's a height")
}

// The grid's text after its header, the whole list of conflicts, and the line that sums them up.
pub data Outcome { cells: Text, conflicts: Text, summary: Text }

pub fn burn(sample: Sample, decimals: Int = 3) -> Outcome {
  var cells = "", changed = 0, conflicts = List<Text>()
  for line in sample.lines {
    outside = line.points.first_where(point => not is_inside(sample, point)) else continue
    conflicts.push("outside,,,{sample.position(outside.x, outside.y)},,{names([line])}")
    for at, point in line.points {
      if line.kind is not :levee and is_split_at(sample, line, at) {
        conflicts.push("split,,,{sample.position(point.x, point.y)},,{names([line])}")
      }
    }
  }

  var used_culverts = Set<Text>()
  for at, cell in sample.cells {
    (row, column) = (at / sample.columns, at % sample.columns)
    here = sample.lines.filter(line => heights(sample, line, row, column) is not none)
    levees = here.filter(line => line.kind is :levee)
    has_water = levees.size < here.size
    is_open = has_water and levees.all(levee => is_opened(sample, levee, row, column))
    winners = here.filter(line => (line.kind is :levee) != is_open)
    ranges = winners.filter_map(line => heights(sample, line, row, column))
    change = new_height(sample, cell, ranges, is_open, decimals)
    text = if change is some(height) { decimal(height) } else { cell.text }
    cells.add(text + cell.gap)
    changed += Int(change is not none)
    if here.is_empty() { continue }

    center =
      sample.position(column * sample.side + sample.side / 2, row * sample.side + sample.side / 2)
    details = "{row + 1},{column + 1},{center},{text},{names(here)}"
    if has_water and not levees.is_empty() {
      is_dammed = here.any(line => line.kind is not :levee and touches(sample, line, row, column))
      conflict = if is_open { "opened" } else if is_dammed { "blocked" } else { "narrowed" }
      conflicts.push("{conflict},{details}")
      for line in here {
        if levees.any(levee => passes_under(line, levee)) { used_culverts.add(line.name) }
      }
    }

    if cell.height is none { conflicts.push("no_data,{details}") }
  }

  for line in sample.lines {
    if line.kind is :culvert and not used_culverts.has(line.name) {
      first = line.points[0]
      conflicts.push("no_levee,,,{sample.position(first.x, first.y)},,{names([line])}")
    }
  }

  rows = conflicts.map(row => "{row}\n").join("")
  Outcome {
    cells,
    conflicts: "conflict,row,column,x,y,height,levees,channels,culverts\n{rows}",
    summary: summary(changed, conflicts),
  }
}

fn is_inside(sample: Sample, point: Point) -> Bool {
  0 <= point.x <= sample.columns * sample.side and 0 <= point.y <= sample.rows * sample.side
}

// Whether a line leaves the grid on its way to this point, and touches it again later.
fn is_split_at(sample: Sample, line: Drawn, at: Int) -> Bool {
  if at == 0 or is_inside(sample, line.points[at]) { return false }
  touches_grid(sample, line.points[at - 1..at + 1]) and touches_grid(sample, line.points[at..])
}

fn touches_grid(sample: Sample, points: [Point]) -> Bool {
  line = Drawn { kind: :channel, name: "", points }
  for cell in 0..sample.cells.size {
    if heights(sample, line, cell / sample.columns, cell % sample.columns) is not none {
      return true
    }
  }

  false
}

// Whether a line itself touches a cell, whatever its width.
fn touches(sample: Sample, line: Drawn, row: Int, column: Int) -> Bool {
  heights(sample, Drawn { ..line, widths: [] }, row, column) is not none
}

// Returns the lowest and highest height that a line has in a cell, rounded to whole thousandths.
fn heights(sample: Sample, line: Drawn, row: Int, column: Int) -> (Int, Int)? {
  if not (0 <= row < sample.rows and 0 <= column < sample.columns) { return none }
  var range: (Int, Int)? = none
  for at in 1..line.points.size {
    segment = Segment {
      start: in_thousandths(line.points[at - 1], line.kind),
      end: in_thousandths(line.points[at], line.kind),
    }

    width = if line.widths.is_empty() { 0 } else { min(line.widths[at - 1], line.widths[at]) }
    var asked = heights_in_cell(segment, sample.side, row, column)
    if asked is none and width > 0 {
      asked = heights_near_center(segment, width, sample.side, row, column)
      if asked is not none and not touches_grid(sample, line.points[at - 1..at + 1]) { continue }
    }

    (lowest, highest) = asked else continue
    known = range else (lowest * 10, highest * 10)
    range = (min(known.0, lowest * 10), max(known.1, highest * 10))
  }

  range
}

fn in_thousandths(point: Point, kind: Kind) -> Point {
  height = if kind is :levee { point.height.ceil_div(10) } else { point.height.floor_div(10) }
  Point { ..point, height }
}

fn is_opened(sample: Sample, levee: Drawn, row: Int, column: Int) -> Bool {
  if is_pierced(sample, levee, row, column) { return true }
  here = sample.lines.filter(line => line.kind is not :levee and touches(sample, line, row, column))
  crossing = here.filter(line => line.kind is :channel and lines_meet(line.points, levee.points))
  here.any(line => is_let_through(sample, line, levee, row, column))
    and crossing.all(line => is_let_through(sample, line, levee, row, column))
}

// Whether a culvert that meets the levee takes this cell of it.
fn is_pierced(sample: Sample, levee: Drawn, row: Int, column: Int) -> Bool {
  heights(sample, levee, row, column) is not none
    and sample.lines.any(
      line => passes_under(line, levee) and heights(sample, line, row, column) is not none
    )
}

// Whether a waterway's line touches a pierced cell beside this one.
fn is_let_through(sample: Sample, line: Drawn, levee: Drawn, row: Int, column: Int) -> Bool {
  for near in 0..9 {
    (r, c) = (row + near / 3 - 1, column + near % 3 - 1)
    if touches(sample, line, r, c) and is_pierced(sample, levee, r, c) { return true }
  }

  false
}

pub fn passes_under(line: Drawn, levee: Drawn) -> Bool {
  line.kind is :culvert and lines_meet(line.points, levee.points)
}

// Whether two lines have a point in common, seen from above.
pub fn lines_meet(first: [Point], second: [Point]) -> Bool {
  for i in 1..first.size {
    for j in 1..second.size {
      if segments_meet(first[i - 1], first[i], second[j - 1], second[j]) { return true }
    }
  }

  false
}

// Solves for how far along each segment they cross. Parallel ones can only meet at an end.
fn segments_meet(a: Point, b: Point, c: Point, d: Point) -> Bool {
  below = cross(a, b, c, d)
  if below == 0 {
    return is_on(a, c, d) or is_on(b, c, d) or is_on(c, a, b) or is_on(d, a, b)
  }

  [cross(a, c, c, d), cross(a, c, a, b)].all(above => 0 <= above * below.sign() <= below.abs())
}

fn is_on(point: Point, a: Point, b: Point) -> Bool {
  cross(point, a, point, b) == 0
    and i128(a.x - point.x) * (b.x - point.x) + i128(a.y - point.y) * (b.y - point.y) <= 0
}

// The cross product of the step from a to b and the step from c to d.
fn cross(a: Point, b: Point, c: Point, d: Point) -> i128 {
  i128(b.x - a.x) * (d.y - c.y) - i128(b.y - a.y) * (d.x - c.x)
}

// `ranges` are the heights of the lines that win the cell. Returns none if it keeps its own.
fn new_height(sample: Sample, cell: Cell, ranges: [(Int, Int)], digs: Bool, decimals: Int) -> Int? {
  wanted = try if digs {
    ranges.map(pair => pair.0).min()
  } else {
    ranges.map(pair => pair.1).max()
  }

  if cell.height is some(ground) and (if digs { ground <= wanted } else { ground >= wanted }) {
    return none
  }

  // A bed goes down and a crest up, a thousandth at a time, until it's fit to be written.
  var height = wanted
  while count_decimals(height) > decimals or sample.no_data == height {
    height += if digs { -10 } else { 10 }
  }

  height
}

fn count_decimals(height: Int) -> Int { decimal(height).cut('.').1?.size else 0 }

fn names(lines: [Drawn]) -> Text {
  [Kind.levee, :channel, :culvert]
    .map(kind => lines.filter(line => line.kind == kind).map(line => line.name).join("; "))
    .join(",")
}

fn summary(changed: Int, conflicts: [Text]) -> Text {
  var counts = List<Text>()
  for name in ["blocked", "narrowed", "opened", "no_data", "outside", "split", "no_levee"] {
    count = conflicts.count(row => row.starts_with(name))
    if count > 0 { counts.push("{count.with_commas()} {name}") }
  }

  listed = if counts.is_empty() { "no conflicts" } else { "conflicts: {counts.join(", ")}" }
  "changed {changed.with_noun("cell", "cells")}; {listed}"
}
