import server/scenarios { read_file }
import ./header
import ./main { burn, list_heading, with_tool }

// Returns what counts as no data in a grid whose header ends with this text.
fn read(rest: Str) -> NoData {
  header.parse("ncols 4\nnrows 3\nxllcorner 100\nyllcorner -20\ncellsize 2.5\n{rest}").no_data
}

test "a cell with no data is known by its value, and not by its spelling" {
  expect read("").matches("-9999.000") and not read("").matches("-9999.001")
  hole = read("NODATA_value -3.402823e+038\n")
  expect hole.matches("-3.402823E38") and not hole.matches("-9999")
  expect read("NODATA_value nan\nnan 1").matches("-NaN")
}

test "a number that's too large for single precision is compared in double" {
  hole = read("NODATA_value -1e39")
  expect hole.matches("-10e38") and not hole.matches(each("-1.00000001e39", "-3.4e38"))
  expect not read("NODATA_value -3.4028235e38").matches(each("-1e39", "-inf"))
  expect read("NODATA_value -inf").matches("-Infinity")
}

// Returns the lowest and the highest height that would read as no data, if any would.
fn reserved_for(no_data: Str) -> (Int, Int)? {
  reserved = read("NODATA_value {no_data}").reserved
  if reserved.lowest <= reserved.highest { (reserved.lowest, reserved.highest) } else { none }
}

test reserved_for {
  "-9999"               => (-9_999_000, -9_999_000)
  "-99.900001525878906" => (-99_900, -99_900)
  "0.0004"              => (0, 0)
  "65535"               => (65_534_999, 65_535_001)
  "2147483647"          => (2_147_483_584_000, 2_147_483_776_000)
  "nan"                 => none
  "-3.4e38"             => none
  "3.4e38"              => none
  "1e39"                => none
}

const brook_bed = ["channel,Brook,5,5,3", "channel,Brook,35,5,3"]

test "a hole that's spelled in single precision gets the bed, and is listed" with scenarios {
  with_tool(() => {
    expect burn("5 -9999.900390625 -9999.9 -9999.91", brook_bed, no_data: "-9999.9").stdout
      == "3 3 3 -9999.91"
    expect read_file("list")
      == "{list_heading}no_data,1,2,15,5,3,,Brook,\nno_data,1,3,25,5,3,,Brook,\n"
  })
}

test "a hole that's the lowest number in single precision gets the bed, and is listed"
    with scenarios {
  with_tool(() => {
    expect burn("5 -3.4028234663852885981e+38 5 5", brook_bed, no_data: "-3.4028235e+38").stdout
      == "3 3 3 3"
    expect read_file("list") == "{list_heading}no_data,1,2,15,5,3,,Brook,\n"
  })
}

test "a crest moves on until it's no hole in single precision" with scenarios {
  with_tool(() => {
    expect burn("5 5", ["levee,Dike,5,5,65535", "levee,Dike,15,5,65535"], no_data: "65535").stdout
      == "65535.002 65535.002"
  })
}
