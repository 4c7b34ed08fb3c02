import ./survey

// Burns the lines into a grid of 3 by 2 cells that are 10 wide, and feeds it these pieces.
fn burn(points: Str, pieces: [Str]) -> Text {
  grid = header.parse("ncols 3 nrows 2 xllcorner 0 yllcorner 0 cellsize 10")
  var burner = Burner(grid, survey.parse("kind,name,x,y,z\n{points}", grid), 1), output = List<u8>()
  for piece in pieces { burner.feed(piece, bytes => output.extend(bytes)) }
  burner.finish()
  output.utf8_lossy()
}

const wall = "levee,a,15,15,4\nlevee,a,15,5,6"

test "only the cells that change are rewritten" {
  expect burn(wall, [" 1.23456789012345678901\t2  +3e0\r\n-0.0 6.50 nan"])
    == " 1.23456789012345678901\t5  +3e0\r\n-0.0 6.50 nan"
}

test "rows may be wrapped, and pieces may end at any gap" {
  expect burn(wall, ["", "1 ", "2\n", " ", "3 4\n", "-9999", " 6\n", "\n"]) == "1 5\n 3 4\n6 6\n\n"
}

test "a grid with the wrong number of cells is refused" {
  expect burn(wall, [each("", "1 2 3", "1 2 3 4 5 ")]) fails BadGrid.too_few_cells
  expect burn(wall, ["1 2 3 4 5 6 ", "7"]) fails BadGrid.too_many_cells
}

test "a touched cell that isn't a height is refused" {
  expect burn(wall, ["1 2 3 4 {each("5,5", "inf", "1e30")} 6"]) fails BadGrid.not_a_height(2, 2)
}
