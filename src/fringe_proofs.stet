// What the claims mean by a cell that's near a stretch, and proof that the arithmetic finds those.
// As in spots.stet, it's plain geometry with exact fractions.
part of fringe

// How far a spot is past the middle of a row or a column, in half ticks, multiplied by its `total`.
pub spec fn past_center(spot: Spot, start: Int, end: Int, side: Int, band: Int) -> Int {
  2 * spot.scaled(start, end) - (2 * band + 1) * side * spot.total
}

// The square of a spot's distance from a cell's center, in the same measure.
pub spec fn gap_squared(spot: Spot, segment: Segment, side: Int, row: Int, column: Int) -> Int {
  x = past_center(spot, segment.start.x, segment.end.x, side, column)
  y = past_center(spot, segment.start.y, segment.end.y, side, row)
  x * x + y * y
}

pub spec fn is_in_reach(spot: Spot, stretch: Stretch, side: Int, row: Int, column: Int) -> Bool {
  reach = stretch.width * spot.total
  spot.is_on_segment() and gap_squared(spot, stretch.segment, side, row, column) <= reach * reach
}

// Whether a stretch has a point that's at most half its width from a cell's center.
pub spec fn is_near(stretch: Stretch, side: Int, row: Int, column: Int) -> Bool {
  opaque
  any spot: Spot { is_in_reach(spot, stretch, side, row, column) }
}

// The spot that's nearest a cell's center. That it is, is shown by no_spot_is_nearer.
pub spec fn nearest_spot(segment: Segment, side: Int, row: Int, column: Int) -> Spot {
  claim result.is_on_segment()

  view = view_from_start(segment, side, row, column)
  if view.along() <= 0 { return Spot { done: 0, total: 1 } }
  if view.along() >= 2 * view.length_squared() { return Spot { done: 1, total: 1 } }
  Spot { done: view.along(), total: 2 * view.length_squared() }
}

// The height there, rounded outward. If both ends are in one place, both heights count.
pub spec fn nearest_height(
  segment: Segment,
  side: Int,
  row: Int,
  column: Int,
  is_crest: Bool,
) -> Int {
  opaque

  claim result >= min(segment.start.height, segment.end.height)
  claim result <= max(segment.start.height, segment.end.height)

  (a, b) = (segment.start, segment.end)
  if a.x == b.x and a.y == b.y {
    return if is_crest { max(a.height, b.height) } else { min(a.height, b.height) }
  }

  spot = nearest_spot(segment, side, row, column)
  height = spot.scaled(a.height, b.height)
  if is_crest { height.ceil_div(spot.total) } else { height.floor_div(spot.total) }
}

// From a segment's start, (x, y) leads to a center in half ticks, and (dx, dy) to its end in ticks.
spec data View { x: Int, y: Int, dx: Int, dy: Int }

spec fn view_from_start(segment: Segment, side: Int, row: Int, column: Int) -> View {
  (a, b) = (segment.start, segment.end)
  (x, y) = ((2 * column + 1) * side - 2 * a.x, (2 * row + 1) * side - 2 * a.y)
  View { x, y, dx: b.x - a.x, dy: b.y - a.y }
}

spec fn View.along(self) -> Int { @x * @dx + @y * @dy }

spec fn View.aside(self) -> Int { @dx * @y - @dy * @x }

spec fn View.length_squared(self) -> Int { @dx * @dx + @dy * @dy }

spec fn View.gap_squared(self, spot: Spot) -> Int {
  (x, y) = (2 * @dx * spot.done - @x * spot.total, 2 * @dy * spot.done - @y * spot.total)
  x * x + y * y
}

pub proof fn no_spot_is_nearer(spot: Spot, segment: Segment, side: Int, row: Int, column: Int) {
  require spot.is_on_segment()

  spec nearest = nearest_spot(segment, side, row, column)
  claim gap_squared(nearest, segment, side, row, column) * (spot.total * spot.total)
    <= gap_squared(spot, segment, side, row, column) * (nearest.total * nearest.total)

  spec view = view_from_start(segment, side, row, column)
  prove gap_squared(spot, segment, side, row, column) == view.gap_squared(spot)
  prove gap_squared(nearest, segment, side, row, column) == view.gap_squared(nearest)
  if view.along() <= 0 {
    start_is_nearest(view, spot)
  } else if view.along() >= 2 * view.length_squared() {
    end_is_nearest(view, spot)
  } else {
    foot_is_nearest(view, spot)
  }
}

proof fn start_is_nearest(view: View, spot: Spot) {
  require spot.is_on_segment(), view.along() <= 0

  spec excess = view.gap_squared(spot)
    - view.gap_squared(Spot { done: 0, total: 1 }) * (spot.total * spot.total)
  claim excess >= 0
}

proof fn end_is_nearest(view: View, spot: Spot) {
  require spot.is_on_segment(), view.along() >= 2 * view.length_squared()

  spec excess = view.gap_squared(spot)
    - view.gap_squared(Spot { done: 1, total: 1 }) * (spot.total * spot.total)
  claim excess >= 0

  start_is_nearest(
    View { x: view.x - 2 * view.dx, y: view.y - 2 * view.dy, dx: -view.dx, dy: -view.dy },
    Spot { done: spot.total - spot.done, total: spot.total },
  )
}

// The foot is where a line from the center meets the segment's at a right angle.
proof fn foot_is_nearest(view: View, spot: Spot) {
  spec foot = Spot { done: view.along(), total: 2 * view.length_squared() }

  require view.length_squared() > 0

  claim view.gap_squared(foot) == 4 * view.length_squared() * (view.aside() * view.aside())
  claim view.gap_squared(foot) * (spot.total * spot.total)
    <= view.gap_squared(spot) * (foot.total * foot.total)

  least_gap_has_one_part(
    view.length_squared(),
    view.along(),
    view.aside(),
    view.gap_squared(foot),
    view.gap_squared(spot),
    spot,
  )
}

// By Pythagoras, a gap has a part along the segment and a part aside from it. The foot's has only
// the second.
proof fn least_gap_has_one_part(
  length_squared: Int,
  along: Int,
  aside: Int,
  least: Int,
  gap: Int,
  spot: Spot,
) {
  spec total = 2 * length_squared
  spec slip = total * spot.done - along * spot.total

  require length_squared > 0, length_squared * least == (aside * total) * (aside * total)
  require length_squared * gap == slip * slip + (aside * spot.total) * (aside * spot.total)

  claim least == 4 * length_squared * (aside * aside)
  claim least * (spot.total * spot.total) <= gap * (total * total)

  scaling_keeps_order(least, 4 * length_squared * (aside * aside), length_squared)
}

proof fn nearest_spot_decides(stretch: Stretch, side: Int, row: Int, column: Int) {
  spec nearest = nearest_spot(stretch.segment, side, row, column)
  claim is_near(stretch, side, row, column) == is_in_reach(nearest, stretch, side, row, column)

  prove every spot: Spot {
    if is_in_reach(spot, stretch, side, row, column) {
      is_in_reach(nearest, stretch, side, row, column)
    }
  } by {
    no_spot_is_nearer(spot, stretch.segment, side, row, column)
    less_stays_in_reach(
      gap_squared(nearest, stretch.segment, side, row, column),
      nearest.total,
      gap_squared(spot, stretch.segment, side, row, column),
      spot.total,
      stretch.width,
    )
  }
}

proof fn less_stays_in_reach(less: Int, its_total: Int, more: Int, total: Int, width: Int) {
  require total > 0, less * (total * total) <= more * (its_total * its_total)
  require more <= (width * total) * (width * total)
  claim less <= (width * its_total) * (width * its_total)

  scaling_keeps_order(more, (width * total) * (width * total), its_total * its_total)
}

// The three ways in which the code tells whether a cell is near.
proof fn three_tests_decide(stretch: Stretch, side: Int, row: Int, column: Int) {
  spec view = view_from_start(stretch.segment, side, row, column)
  spec near = is_near(stretch, side, row, column)
  spec limit = stretch.width * stretch.width
  spec length_squared = view.length_squared()
  (x, y) = (view.x - 2 * view.dx, view.y - 2 * view.dy)
  claim if view.along() <= 0 { near == (view.x * view.x + view.y * view.y <= limit) }
  claim if view.along() > 0 and view.along() >= 2 * length_squared {
    near == (x * x + y * y <= limit)
  }

  claim if 0 < view.along() < 2 * length_squared {
    near == (view.aside() * view.aside() <= limit * length_squared)
  }

  spec nearest = nearest_spot(stretch.segment, side, row, column)
  nearest_spot_decides(stretch, side, row, column)
  prove gap_squared(nearest, stretch.segment, side, row, column) == view.gap_squared(nearest)
  if 0 < view.along() < 2 * length_squared { foot_is_nearest(view, nearest) }
}

pub proof fn sides_are_within(x: Int, y: Int, reach: Int) {
  require reach >= 0
  claim if x * x + y * y <= reach * reach { x.abs() <= reach and y.abs() <= reach }
}

// A cell that's near a stretch is in the rows and the columns that are searched.
pub proof fn near_is_searched(stretch: Stretch, side: Side, row: Int, column: Int) {
  require is_near(stretch, side, row, column)

  (a, b) = (stretch.segment.start, stretch.segment.end)
  spec view = view_from_start(stretch.segment, side, row, column)
  claim stretch.bands_near(a.y, b.y, side).first <= row <= stretch.bands_near(a.y, b.y, side).last
  claim stretch.bands_near(a.x, b.x, side).first
    <= column
    <= stretch.bands_near(a.x, b.x, side).last
  claim view.aside().abs() <= (view.dx.abs() + view.dy.abs()) * stretch.width

  spec spot = nearest_spot(stretch.segment, side, row, column)
  (x, y) = (past_center(spot, a.x, b.x, side, column), past_center(spot, a.y, b.y, side, row))
  nearest_spot_decides(stretch, side, row, column)
  sides_are_within(x, y, stretch.width * spot.total)
  band_is_searched(stretch, spot, a.y, b.y, side, row)
  band_is_searched(stretch, spot, a.x, b.x, side, column)
  aside_is_bounded(view.aside(), view.dx, view.dy, x, y, stretch.width, spot.total)
}

proof fn aside_is_bounded(aside: Int, dx: Int, dy: Int, x: Int, y: Int, width: Int, total: Int) {
  require total > 0, x.abs() <= width * total, y.abs() <= width * total
  require aside * total == dy * x - dx * y
  claim aside.abs() <= (dx.abs() + dy.abs()) * width

  prove (dy * x).abs() <= dy.abs() * (width * total)
  prove (dx * y).abs() <= dx.abs() * (width * total)
}

proof fn band_is_searched(
  stretch: Stretch,
  spot: Spot,
  start: Coordinate,
  end: Coordinate,
  side: Side,
  band: Int,
) {
  require spot.is_on_segment(),
    past_center(spot, start, end, side, band).abs() <= stretch.width * spot.total
  claim stretch.bands_near(start, end, side).first
    <= band
    <= stretch.bands_near(start, end, side).last

  prove spot.is_between(start, end, min(start, end), max(start, end))

  scaling_keeps_order(2 * min(start, end) - stretch.width, (2 * band + 1) * side, spot.total)
  scaling_keeps_order((2 * band + 1) * side, 2 * max(start, end) + stretch.width, spot.total)
}

proof fn column_is_searched(
  stretch: Stretch,
  side: Side,
  row: Int,
  column: Int,
  crossing: Int,
  spread: Int,
  step: Int,
) {
  spec view = view_from_start(stretch.segment, side, row, 0)

  require is_near(stretch, side, row, column), view.dy != 0
  require crossing == if view.dy > 0 { view.aside() } else { -view.aside() }
  require spread == (view.dx.abs() + view.dy.abs()) * stretch.width,
    step == 2 * view.dy.abs() * side

  claim (crossing - spread).floor_div(step) <= column <= (crossing + spread).floor_div(step)

  near_is_searched(stretch, side, row, column)
  prove crossing - spread <= column * step <= crossing + spread
  scaling_keeps_order((crossing - spread).floor_div(step), column, step)
}

// Rounding what has been climbed is the same as rounding the height.
proof fn climb_is_rounded(start: Int, end: Int, done: Int, total: Int, climb: Int) {
  require total > 0

  spec height = Spot { done, total }.scaled(start, end)
  claim if climb * total <= (end - start) * done < (climb + 1) * total {
    start + climb == height.floor_div(total)
  }

  claim if (climb - 1) * total < (end - start) * done <= climb * total {
    start + climb == height.ceil_div(total)
  }
}
