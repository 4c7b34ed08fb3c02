// Rounds a new height to one that can be written in the grid. Heights are in thousandths, however
// few decimals are written.
import ./geometry { Height, height_places, max_coordinate }

pub type HeightPlaces = Int where 0 <= it <= height_places

// The heights that would be read back as no data. There are none if `highest` is below `lowest`.
pub data Reserved { lowest: Height = 1, highest: Height = 0 }

fn Reserved.has(self, height: Int) -> Bool { @lowest <= height <= @highest }

// A new height has at most `places` decimals, and is never `reserved`.
pub data Precision { places: HeightPlaces, reserved: Reserved }

// What the last decimal is worth.
table step_of(places: HeightPlaces) -> Int {
  0 => 1000
  1 => 100
  2 => 10
  3 => 1
}

pub fn Precision.round_up(self, height: Height) -> Int {
  claim result == @at_or_above(height)

  step = step_of(@places)
  rounded = height.ceil_div(step) * step
  if @reserved.has(rounded) { (@reserved.highest + 1).ceil_div(step) * step } else { rounded }
}

pub fn Precision.round_down(self, height: Height) -> Int {
  claim result == @at_or_below(height)

  step = step_of(@places)
  rounded = height.floor_div(step) * step
  if @reserved.has(rounded) { (@reserved.lowest - 1).floor_div(step) * step } else { rounded }
}

// The lowest height that can be written, and isn't below this one.
pub spec fn Precision.at_or_above(self, height: Height) -> Int {
  opaque

  claim height <= result <= max_coordinate + 1000 and @can_write(result)
  claim every lower in height..result { not @can_write(lower) }

  step = 10.pow(height_places - @places)
  first = height + (-height).floor_mod(step)
  if @can_write(first) {
    first
  } else {
    @reserved.highest + step - @reserved.highest.floor_mod(step)
  }
}

// The highest height that can be written, and isn't above this one.
pub spec fn Precision.at_or_below(self, height: Height) -> Int {
  opaque

  claim -max_coordinate - 1000 <= result <= height and @can_write(result)
  claim every higher in result + 1..=height { not @can_write(higher) }

  step = 10.pow(height_places - @places)
  first = height - height.floor_mod(step)
  if @can_write(first) {
    first
  } else {
    @reserved.lowest - step + (-@reserved.lowest).floor_mod(step)
  }
}

pub spec fn Precision.can_write(self, height: Int) -> Bool {
  has_places(height, @places) and (height < @reserved.lowest or height > @reserved.highest)
}

// Whether a height is whole once its point is moved right by this many places.
pub spec fn has_places(height: Int, places: HeightPlaces) -> Bool {
  height * 10.pow(places) % 10.pow(height_places) == 0
}
