fn extents(slope: Slope, side: Side, bands: Size) -> List<(Int, Int)> {
  var ramp = Ramp(slope, side, 0)
  List.filled_by(bands, _ => {
    extent = ramp.next()
    (extent.least.floor, extent.greatest.ceiling)
  })
}

test "a rising and a falling slope, worked by hand" {
  expect extents(Slope.between((5, 0), (35, 100)), 10, 4)
    == [(0, 17), (16, 50), (50, 84), (83, 100)]
  expect extents(Slope.between((35, -100), (5, 0)), 10, 4)
    == [(-17, 0), (-50, -16), (-84, -50), (-100, -83)]
}

test "a slope with no length has all its values in each band that it touches" {
  expect extents(Slope.between((10, 7), (10, 3)), 10, 2) == [(3, 7), (3, 7)]
}

test "stepping to a band gives what starting there does" (
  first: Coordinate,
  last: Coordinate,
  side: Side,
  spare: u32,
) {
  slope = Slope.between((-Int(spare), first), (50 * side, last))
  var ramp = Ramp(slope, side, 0)
  for band in 0..=50 {
    var fresh = Ramp(slope, side, band)
    expect ramp.next() == fresh.next()
  }
}
