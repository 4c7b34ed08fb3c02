const sample = "ncols 4\nnrows 3\nxllcorner 100\nyllcorner -20\ncellsize 2.5\n"

test "a header gives the grid's size and place" {
  header = parse("{sample}1 2 3")
  expect header.layout == Layout { columns: 4, rows: 3, side: 250_000_000 }
  expect header.size == sample.size
  expect header.center(0, 0) == ("101.25", "-13.75") and header.center(2, 3) == ("108.75", "-18.75")
  expect header.point(102_50000000, -20_00000000, 7)
    == Point { x: 250_000_000, y: 750_000_000, height: 7 }
}

test "keys come in any order and case, and may give the first cell's center" {
  other = "\u{feff}CELLSIZE\t2.5\r\nYLLCENTER -18.75\r\nxllCenter 101.25\r\nNROWS 3\r\nNCOLS 4\r\n"
  expect Header { ..parse(other), size: sample.size } == parse(sample)
}

test "a cell size in degrees keeps nine digits" {
  header = parse(sample.replace("2.5", "0.000277777777777778"))
  expect header.layout.side == 277_777_778 and header.places == 12
}

test "a bad header is refused" {
  expect parse("") fails :missing("ncols")
  expect parse(sample.replace("xllcorner 100", "")) fails :missing("xllcorner")
  expect parse("{sample}dx 2") fails :unknown("dx")
  expect parse("{sample}NROWS 3") fails :repeated("nrows")
  expect parse("{sample}yllcenter 0") fails :both("yllcorner and yllcenter")
  expect parse("{sample}nodata_value") fails :bad_value("nodata_value")
  expect parse(sample.replace("100", "1e30")) fails :bad_value("xllcorner")
  expect parse(sample.replace("4", each("0", "-4", "4.5", "1000000001"))) fails :bad_value("ncols")
  expect parse(sample.replace("2.5", each("0", "-1", "1e10", "x"))) fails :bad_value("cellsize")
}
