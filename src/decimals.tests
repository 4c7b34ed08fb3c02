fn exactly(units: Units) -> Rounded { Rounded { down: units, nearest: units, up: units } }

test "each way of writing a number" {
  for text in ["12.5", "+12.5", "012.500000000000000000000000", "1.25e1", "1.25E+001", "1250e-2"] {
    expect parse(text, 3) == exactly(12_500)
  }

  expect parse("-.5", 3) == exactly(-500)
  expect parse("7.", 3) == exactly(7000)
  expect parse("-0e999", 3) == exactly(0)
}

test "digits past the last place are rounded" {
  expect parse("1.0004", 3) == Rounded { down: 1000, nearest: 1000, up: 1001 }
  expect parse("-1.0005", 3) == Rounded { down: -1001, nearest: -1001, up: -1000 }
  expect parse("9e-400", 3) == Rounded { down: 0, nearest: 0, up: 1 }
  expect parse("399999.999999999942", 8)?.nearest == 40_000_000_000_000
}

test "what isn't a number is refused" {
  for text in ["", "-", ".", "1.2.3", "1,5", " 1", "--1", "1e", "e1", "1e1.5", "nan", "0x10"] {
    expect parse(text, 3) is none
  }
}

test "a number that's too large is refused" {
  expect parse("1e15", 3) == exactly(max_units)
  for text in ["1000000000000000.0001", "-2e15", "9999999999999999.999", "1e400", "1e99999999999"] {
    expect parse(text, 3) is none
  }
}

test format {
  12_500, 3 => "12.5"
  -5, 3     => "-0.005"
  3000, 3   => "3"
  0, 3      => "0"
  100, 0    => "100"
}

test "what's written reads back the same" (units: Units, places: Places) {
  expect parse(format(units, places), places) == exactly(units)
}

test "rounding agrees with division" (units: Units, places: Places) {
  scale = 10.pow(places)
  nearest = units.sign() * ((units.abs() + scale / 2) / scale)
  expect parse(format(units, places), 0)
    == Rounded { down: units.floor_div(scale), nearest, up: units.ceil_div(scale) }
}
