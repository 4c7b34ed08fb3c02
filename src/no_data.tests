import ./header

// Returns what counts as no data in a grid whose header ends with this text.
fn read(rest: Str) -> NoData {
  header.parse("ncols 4\nnrows 3\nxllcorner 100\nyllcorner -20\ncellsize 2.5\n{rest}").no_data
}

test "a cell with no data is known by its value, and not by its spelling" {
  expect read("").matches("-9999.000") and not read("").matches("-9999.001")
  hole = read("NODATA_value -3.402823e+038\n")
  expect hole.matches("-3.402823E38") and not hole.matches("-9999")
  expect read("NODATA_value nan\nnan 1").matches("-NaN")
}

test "a number that's too large for single precision is compared in double" {
  hole = read("NODATA_value -1e39")
  expect hole.matches("-10e38") and not hole.matches(each("-1.00000001e39", "-3.4e38"))
  expect not read("NODATA_value -3.4028235e38").matches(each("-1e39", "-inf"))
  expect read("NODATA_value -inf").matches("-Infinity")
}

// Returns the lowest and the highest height that would read as no data, if any would.
fn reserved_for(no_data: Str) -> (Int, Int)? {
  reserved = read("NODATA_value {no_data}").reserved
  if reserved.lowest <= reserved.highest { (reserved.lowest, reserved.highest) } else { none }
}

test reserved_for {
  "-9999"               => (-9_999_000, -9_999_000)
  "-99.900001525878906" => (-99_900, -99_900)
  "0.0004"              => (0, 0)
  "65535"               => (65_534_999, 65_535_001)
  "2147483647"          => (2_147_483_584_000, 2_147_483_776_000)
  "nan"                 => none
  "-3.4e38"             => none
  "3.4e38"              => none
  "1e39"                => none
}
