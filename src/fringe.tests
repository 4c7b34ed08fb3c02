import sim
import ./decimals { Units }
import ./geometry { Point, Segment }
import ./model

// Returns the row, the column, the bed and the crest of each cell in a stretch's fringe.
fn find(stretch: Stretch, layout: Layout) -> List<(Int, Int, Int?, Int?)> {
  var found = List<(Int, Int, Int?, Int?)>()
  rows = layout.rows_near(stretch)
  (beds, crests) = (Fringe(stretch, false), Fringe(stretch, true))
  for row in rows.first..=rows.last {
    near = beds.columns(layout, row)
    for column in near.first..=near.last {
      (bed, crest) =
        (beds.height(layout.side, row, column), crests.height(layout.side, row, column))
      if bed is not none or crest is not none { found.push((row, column, bed, crest)) }
    }
  }

  found
}

fn find_plainly(stretch: Stretch, layout: Layout) -> List<(Int, Int, Int?, Int?)> {
  var found = List<(Int, Int, Int?, Int?)>()
  for row in 0..layout.rows {
    for column in 0..layout.columns {
      if model.heights_in_cell(stretch.segment, layout.side, row, column) is not none { continue }
      near = model.heights_near_center(stretch.segment, stretch.width, layout.side, row, column)
      if near is some((bed, crest)) { found.push((row, column, bed, crest)) }
    }
  }

  found
}

fn stretch_of(from: (Int, Int), to: (Int, Int), width: Width) -> Stretch {
  start = Point { x: from.0, y: from.1, height: 1000 }
  Stretch { segment: Segment { start, end: Point { x: to.0, y: to.1, height: -37 } }, width }
}

test "a center at just half the width is in the fringe, and both heights of one place count" {
  layout = Layout { columns: 2, rows: 2, side: 10 }
  expect find(stretch_of((5, 5), (5, 5), 20), layout) == [(0, 1, -37, 1000), (1, 0, -37, 1000)]
  expect find(stretch_of((5, 5), (5, 5), 19), layout).is_empty()
  expect find(stretch_of((0, 5), (20, 5), 20), layout) == [(1, 0, 740, 741), (1, 1, 222, 223)]
}

// The side is odd, so each center is on half a tick.
test "every stretch in a small world matches the model" {
  (layout, width) = (Layout { columns: 3, rows: 2, side: 3 }, each(0, 3, 4, 5, 9))
  for start in 0..6 * 9 {
    for end in 0..12 * 9 {
      stretch = stretch_of((start % 6 - 1, start / 6 - 1), (end % 12 - 1, end / 12 - 1), width)
      expect find(stretch, layout) == find_plainly(stretch, layout)
    }
  }
}

test "a stretch of any size that a survey can have matches the model" (
  far: (Units, Units),
  heights: (Height, Height),
  side: Side,
) {
  layout = Layout { columns: 6, rows: 8, side }
  width = Sim.below(sim.one_of([4, 20, 1000]) * side + 1)
  outside = Point { x: far.0, y: far.1, height: heights.0 }
  inside = Point { x: Sim.below(6 * side), y: Sim.below(8 * side), height: heights.1 }
  opposite = Point { x: -far.0, y: -far.1, height: heights.1 }
  close = Point { x: Sim.below(6 * side), y: Sim.below(8 * side), height: heights.0 }
  for (start, end) in [(outside, inside), (inside, outside), (outside, opposite), (close, inside)] {
    stretch = Stretch { segment: Segment { start, end }, width }
    expect find(stretch, layout) == find_plainly(stretch, layout)
  }
}

test "only a few of a long stretch's columns are tried in each row" {
  layout = Layout { columns: 1_000_000, rows: 1_000_000, side: 10 }
  near = Fringe(stretch_of((0, 0), (10_000_000, 10_000_000), 100), true).columns(layout, 500_000)
  expect near == Bands { first: 499_990, last: 500_010 }
}
