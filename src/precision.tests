import ./decimals
import ./geometry { max_coordinate }

// Returns the height rounded down, and up.
fn both_ways(height: Height, places: HeightPlaces, reserved: Int?) -> (Int, Int) {
  one = reserved.map(only => Reserved { lowest: only, highest: only })
  precision = Precision { places, reserved: one else Reserved {} }
  (precision.round_down(height), precision.round_up(height))
}

test both_ways {
  8127, 3, none  => (8127, 8127)
  8127, 2, none  => (8120, 8130)
  8127, 1, none  => (8100, 8200)
  8127, 0, none  => (8000, 9000)
  8000, 0, none  => (8000, 8000)
  -300, 0, none  => (-1000, 0)
  -1001, 1, none => (-1100, -1000)
}

test "rounding steps over the height that means no data" {
  expect both_ways(0, 3, 0) == (-1, 1)
  expect both_ways(0, 0, 0) == (-1000, 1000)
  expect both_ways(40, 1, 0) == (-100, 100)
  expect both_ways(-9_998_500, 0, -9_999_000) == (-10_000_000, -9_998_000)
  expect both_ways(3500, 0, 3500) == (3000, 4000)
}

test "rounding steps over a whole run of heights that mean no data" {
  reserved = Reserved { lowest: 2000, highest: 4050 }
  for (places, down, up) in [(3, 1999, 4051), (1, 1900, 4100), (0, 1000, 5000)] {
    precision = Precision { places, reserved }
    expect precision.round_down(3001) == down and precision.round_up(3001) == up
  }
}

test "the largest heights can be rounded" {
  expect both_ways(max_coordinate, 0, max_coordinate).1 == max_coordinate + 1000
  expect both_ways(-max_coordinate, 0, -max_coordinate).0 == -max_coordinate - 1000
}

test "a rounded height is written with no more decimals than were asked for" (
  height: Height,
  places: HeightPlaces,
) {
  (down, up) = both_ways(height, places, each(none, some(height)))
  for rounded in [down, up] {
    text = decimals.format(rounded, height_places)
    expect text != "-0"
    if text.cut('.').1 is some(fraction) {
      expect 1 <= fraction.size <= places and not fraction.ends_with("0")
    }
  }
}
