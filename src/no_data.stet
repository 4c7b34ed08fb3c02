// Tells which cells have no data, and which new heights would be mistaken for that. Many programs
// keep a grid in single precision, and write the same number with other digits in a cell than in
// the header, so that's how the two are compared.
import ./decimals
import ./geometry { Height, height_places, max_coordinate }
import ./precision { Reserved }

// A grid's NODATA_value. `single` is that in single precision, if it fits.
pub type NoData { value: F64, single: F32?, pub readonly reserved: Reserved }

// Returns none if the text isn't a number.
pub fn NoData.parse(text: [u8]) -> NoData? {
  value = try (text.to_float() else text.to_inf_or_nan())
  single = text.to_f32() else return NoData { value, single: none, reserved: Reserved {} }
  NoData { value, single, reserved: reserved_heights(value, single) }
}

// Whether a cell's text means that its height isn't known.
pub fn NoData.matches(self, cell: [u8]) -> Bool {
  if @single is some(hole) and cell.to_f32() is some(single) { return single == hole }
  number = cell.to_float() else cell.to_inf_or_nan() else return false
  number == @value or number.is_nan()
}

// Returns the heights that could be mistaken for no data: those that equal it in single precision,
// and the one that's nearest to it.
fn reserved_heights(value: F64, single: F32) -> Reserved {
  lowest = lowest_height_where(height => height >= single)
  highest = lowest_height_where(height => height > single) - 1
  rounded = decimals.parse("{value}", height_places) else return Reserved { lowest, highest }
  Reserved { lowest: min(lowest, rounded.nearest), highest: max(highest, rounded.nearest) }
}

// Searches by halves for the lowest height that's high enough, once it's written and read back in
// single precision.
fn lowest_height_where(is_high_enough: fn(F32) -> Bool) -> Height {
  var too_low: Height = -max_coordinate, enough: Height = max_coordinate
  while too_low + 1 < enough {
    middle = (too_low + enough) / 2
    single = decimals.format(middle, height_places).to_f32() else panic("every height fits")
    if is_high_enough(single) { enough = middle } else { too_low = middle }
  }

  enough
}
