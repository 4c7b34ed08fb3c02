// Tells whether two segments meet, from their ends as they were written, with every digit. It's
// for surveys that are finer than the grid's ticks, where rounding could close a gap or open one.
import big { Integer }

// The number digits * 10 ^ exponent.
data Number { digits: Integer, exponent: Int }

// A place on the map.
pub type Position { x: Number, y: Number }

// Takes two numbers that decimals.parse accepts.
pub fn Position.new(x: Str, y: Str) -> Position { Position { x: number(x), y: number(y) } }

fn number(text: Str) -> Number {
  (mantissa, written_exponent) = text.cut_in(ascii_set("eE"))
  (whole, after_point) = mantissa.trim_prefix("+").cut('.')
  fraction = after_point else ""
  digits = Integer.parse_decimal("{whole}{fraction}", text.size) else panic("it's a number")
  exponent = (written_exponent else "0").to_int() else panic("it's a number")
  Number { digits, exponent: exponent - fraction.size }
}

// Whether the segment from a to b has a point in common with the one from c to d.
pub fn segments_meet(a: Position, b: Position, c: Position, d: Position) -> Bool {
  side_of(a, b, c) * side_of(a, b, d) <= 0
    and side_of(c, d, a) * side_of(c, d, b) <= 0
    and ranges_overlap(a.x, b.x, c.x, d.x)
    and ranges_overlap(a.y, b.y, c.y, d.y)
}

// Returns 1 or -1 for the two sides of the line through a and b, and 0 on it.
fn side_of(a: Position, b: Position, c: Position) -> Int {
  sign_of_sum([
    a.x.times(b.y),
    b.x.times(c.y),
    c.x.times(a.y),
    a.y.times(b.x).negated(),
    b.y.times(c.x).negated(),
    c.y.times(a.x).negated(),
  ])
}

// They're only apart if both ends of one are below both ends of the other.
fn ranges_overlap(a: Number, b: Number, c: Number, d: Number) -> Bool {
  (a.compare(c) + a.compare(d) + b.compare(c) + b.compare(d)).abs() < 4
}

fn Number.compare(self, other: Number) -> Int { sign_of_sum([self, other.negated()]) }

fn Number.negated(self) -> Number { Number { digits: @digits.neg(), exponent: @exponent } }

fn Number.times(self, other: Number) -> Number {
  Number { digits: @digits.mul(other.digits), exponent: @exponent + other.exponent }
}

// Adds the terms from the highest exponent down, and stops once the rest are too small to change
// the sign. So a number such as 1e-999999999 is never written out.
fn sign_of_sum(take terms: List<Number>) -> Int {
  terms.sort_by_int(term => -term.exponent)

  // All the terms' digits add up to less than 10 to this power.
  reach = terms.sum(term => term.digits.magnitude.bit_length())
  var total = Integer.from_int(0), exponent = 0
  for term in terms {
    gap = exponent - term.exponent
    if gap > 0 and not total.is_zero() {
      if gap >= reach { break }
      total = total.mul(Integer.from_int(10).pow(gap))
    }

    total = total.add(term.digits)
    exponent = term.exponent
  }

  total.sign()
}
