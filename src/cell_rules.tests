import ./decimals
import ./precision { HeightPlaces, Reserved }

fn mark(kind: Kind, height: Height) -> Mark { Mark { cell: 0, line: 0, kind, height } }

fn only(height: Height) -> Reserved { Reserved { lowest: height, highest: height } }

fn burn(marks: [Mark], ground: Str, places: HeightPlaces = 3) -> Int? {
  new_height(marks, decimals.parse(ground, 3), Precision { places, reserved: only(-9_999_000) })
}

test "a levee only raises the ground, to the highest crest" {
  levees = [mark(:levee, 5000), mark(:levee, 6000)]
  expect burn(levees, each("1", "5.9999")) == 6000
  expect burn(levees, each("6", "6.0001", "70")) is none
}

test "a channel only lowers the ground, to the lowest bed" {
  channels = [mark(:channel, -1000), mark(:channel, 2000)]
  expect burn(channels, each("1", "-0.9999")) == -1000
  expect burn(channels, each("-1", "-1.0001")) is none
}

test "the levee wins at a crossing, in either order, and even under high ground" {
  (levee, channel) = (mark(:levee, 6000), mark(:channel, 1000))
  expect burn([levee, channel], "3") == 6000 and burn([channel, levee], "3") == 6000
  expect burn([levee, channel], "9") is none
}

test "a closed levee blocks a waterway's line, and only narrows its fringe" {
  (levee, line) =
    (Mark { ..mark(:levee, 6000), is_fringe: each(false, true) }, mark(:channel, 1000))
  fringe = Mark { ..mark(each(Kind.channel, :culvert), 500), is_fringe: true }
  expect clash([levee, fringe]) == :narrowed and burn([levee, fringe], "3") == 6000
  expect clash([levee, fringe, line]) == :blocked
  expect clash([Mark { ..levee, is_open: true }, fringe]) == :opened
}

test "a cell with no data is filled" {
  expect new_height([mark(each(Kind.all), 4000)], none, Precision {
    places: 3,
    reserved: Reserved {},
  }) == 4000
}

test "a new height never reads as no data" {
  fine = Precision { places: 3, reserved: only(0) }
  expect new_height([mark(:levee, 0)], none, fine) == 1
  expect new_height([mark(:channel, 0)], none, fine) == -1

  whole = Precision { places: 0, reserved: only(0) }
  expect new_height([mark(:levee, -300)], none, whole) == 1000
  expect new_height([mark(:channel, 300)], none, whole) == -1000
}

test "with fewer decimals, a crest is still rounded up, and a bed or a floor down" {
  expect burn([mark(:levee, 8001)], "5", 0) == 9000
  expect burn([mark(each(Kind.channel, :culvert), 2999)], "5", 0) == 2000
}

test "ground between a line's height and the rounded one is left alone" {
  expect burn([mark(:levee, 8001)], each("8.001", "8.5", "9"), 0) is none
  expect burn([mark(:channel, 2999)], each("2.999", "2.5", "2"), 0) is none
}
