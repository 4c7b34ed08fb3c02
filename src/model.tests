// A slow and obvious version of the geometry, for tests to compare with. It clips a segment to one
// cell at a time with exact fractions, and calls none of the program's code.
import ./geometry { Segment }

// How far along a segment a point is, from 0 to 1. The denominator is positive.
data Fraction { above: i128, below: i128 }

fn Fraction.is_before(self, other: Fraction) -> Bool { @above * other.below < other.above * @below }

// Returns the lowest and highest height of the part of the segment that's in the cell, if any is.
pub fn heights_in_cell(segment: Segment, side: Int, row: Int, column: Int) -> (Int, Int)? {
  (a, b) = (segment.start, segment.end)
  var enters = Fraction { above: 0, below: 1 }, leaves = Fraction { above: 1, below: 1 }
  for (from, to, band) in [(a.x, b.x, column), (a.y, b.y, row)] {
    (low, high) = (band * side, (band + 1) * side)
    if max(from, to) < low or min(from, to) > high { return none }
    if from == to { continue }

    (near, far) = if from < to { (low - from, high - from) } else { (from - high, from - low) }
    below = (to - from).abs()
    if enters.is_before(Fraction { above: near, below }) {
      enters = Fraction { above: near, below }
    }

    if Fraction { above: far, below }.is_before(leaves) { leaves = Fraction { above: far, below } }
  }

  if leaves.is_before(enters) { return none }
  rise = b.height - a.height
  (low_end, high_end) = if rise >= 0 { (enters, leaves) } else { (leaves, enters) }
  lowest = a.height + Int((low_end.above * rise).floor_div(low_end.below))
  highest = a.height - Int((high_end.above * -rise).floor_div(high_end.below))
  (lowest, highest)
}
