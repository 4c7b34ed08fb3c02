import sim
import ./decimals
import ./geometry { Point }
import ./model

test "each way of writing a number" {
  for text in ["12.5", "+12.5", "012.500000000000000000000000", "1.25E+001", "1250e-2", ".125e2"] {
    expect number(text).compare(number("125e-1")) == 0
  }

  expect number("-.5").compare(number("-5.e-1")) == 0
  expect number("-0e999999999").compare(number("0")) == 0
  expect number("2e-999999999").compare(number("1e-999999999")) == 1
  expect number("17.{"9".repeat(6000)}").compare(number("18")) == -1
}

type Few = Int where 0 <= it <= 8

test "whatever the survey takes for a number is read, and lies between its roundings" (size: Few) {
  for _ in 0..100 {
    text = List.filled_by(size, _ => sim.one_of(["0", "1", "9", ".", "-", "+", "e", "E"])).join("")
    rounded = decimals.parse(text, 0) else continue
    is_rounded = Int(rounded.down != rounded.up)
    expect number(text).compare(number("{rounded.down}")) == is_rounded
    expect number(text).compare(number("{rounded.up}")) == -is_rounded
  }
}

test "a sum has the sign that it has when it's written out" (count: Few) {
  terms = List.filled_by(
    count,
    _ => (sim.one_of([0, 1, 1, 9, 10, 999]) * sim.one_of([1, -1]), Sim.below(14)),
  )
  numbers = terms.map(((digits, exponent)) => number("{digits}e{exponent - 7}"))
  expect sign_of_sum(numbers) == terms.sum(((digits, exponent)) => digits * 10.pow(exponent)).sign()
}

fn position(point: Point) -> Position { Position("{point.x}0e-1", "{point.y}") }

test "every two segments in a small world match the model" {
  points = List.filled_by(12, at => Point { x: at % 4 - 1, y: at / 4 - 1, height: 0 })
  for ends in 0..12.pow(4) {
    (a, b) = (points[ends % 12], points[ends / 12 % 12])
    (c, d) = (points[ends / 144 % 12], points[ends / 1728])
    expect segments_meet(position(a), position(b), position(c), position(d))
      == model.lines_meet([a, b], [c, d])
  }
}
