// Turns decimal text into whole numbers of a small unit, and back. No float is involved, so a point
// that's surveyed exactly on a cell's edge stays exactly on it.

pub const max_units = 1_000_000_000_000_000_000

// A number is counted in units of 10 to the power of minus this.
pub type Places = Int where 0 <= it <= 18
pub type Units = Int where -max_units <= it <= max_units

// A number rounded to whole units in each way. They're all the same if nothing was lost.
pub data Rounded { down: Units, nearest: Units, up: Units }

// The size of a number, without its sign: the whole units, and what was cut off after them.
type Magnitude { units: Units, is_exact: Bool, is_half_or_more: Bool }

const exponent_marks = ascii_set("eE")

// Reads a number such as -12.5, .5 or 1.25e+01. Returns none if it's malformed or too large.
pub fn parse(text: [u8], places: Places) -> Rounded? {
  is_negative = text.starts_with("-")
  unsigned = if is_negative or text.starts_with("+") { text[1..] } else { text }
  (digits, exponent_text) = unsigned.cut_in(exponent_marks)
  exponent = if exponent_text is some(written) { try i32.of(try written.to_int()) } else { 0 }
  size = try magnitude(digits, places + Int(exponent))

  toward_zero = size.units
  away = try Units.of(toward_zero + Int(not size.is_exact))
  nearest = if size.is_half_or_more { away } else { toward_zero }
  if is_negative {
    return Rounded { down: -away, nearest: -nearest, up: -toward_zero }
  }

  Rounded { down: toward_zero, nearest, up: away }
}

// Reads digits with an optional point among them, which is first moved right by `shift` places.
fn magnitude(digits: [u8], shift: Int) -> Magnitude? {
  point = digits.find_or_end('.')
  if digits.size == Int(point < digits.size) { return none }

  var size = Magnitude { units: 0, is_exact: true, is_half_or_more: false }
  var whole_digits_left = point + shift
  for at, byte in digits {
    if at == point { continue }
    digit = Int(try byte.to_digit(10))
    if whole_digits_left > 0 {
      if size.units > max_units / 10 { return none }
      size.units = try Units.of(size.units * 10 + digit)
    } else if digit > 0 {
      size.is_exact = false
      if whole_digits_left == 0 { size.is_half_or_more = digit >= 5 }
    }

    whole_digits_left -= 1
  }

  if whole_digits_left > 0 and size.units != 0 {
    size.units = try Units.of(try size.units.checked_mul(try 10.checked_pow(whole_digits_left)))
  }

  size
}

// Writes a number exactly, with no zeros at the end of its fraction.
pub fn format(units: Int, places: Places) -> Text {
  var digits = units.abs(), shown = places
  while shown > 0 and digits % 10 == 0 {
    digits /= 10
    shown -= 1
  }

  sign = if units < 0 { "-" } else { "" }
  if shown == 0 { return "{sign}{digits}" }
  scale = 10.pow(shown)
  "{sign}{digits / scale}.{(digits % scale).zero_pad(shown)}"
}
