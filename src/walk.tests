import ./geometry { Point, Side }
import ./model

fn segment(x0: Int, y0: Int, x1: Int, y1: Int) -> Segment {
  Segment { start: Point { x: x0, y: y0, height: 1000 }, end: Point { x: x1, y: y1, height: -37 } }
}

// Draws the cells that a segment touches, in a grid of 4 by 3 cells that are 10 wide.
fn picture(line: Segment) -> Text {
  layout = Layout { columns: 4, rows: 3, side: 10 }
  var rows = List.filled(3, copy "....".bytes)
  for touch in walk(line, layout, layout.all_rows()) { rows[touch.row][touch.column] = '#' }
  rows.map(row => row.utf8_lossy()).join(" ")
}

test "the cells that a segment touches" {
  expect picture(segment(5, 5, 35, 18)) == "##.. .### ...."
  expect picture(segment(5, 5, 25, 25)) == "##.. ###. .##."   // It goes through two corners.
  expect picture(segment(5, 10, 25, 10)) == "###. ###. ...."  // It runs along an edge.
  expect picture(segment(15, 15, 15, 15)) == ".... .#.. ...."
  expect picture(segment(-500, 25, 500, 25)) == ".... .... ####"
  expect picture(segment(-5, -5, -1, 50)) == ".... .... ...."
}

fn plain_walk(line: Segment, layout: Layout, rows: Bands) -> List<Touch> {
  var touches = List<Touch>()
  for row in rows.first..=rows.last {
    for column in 0..layout.columns {
      if model.heights_in_cell(line, layout.side, row, column) is some((lowest, highest)) {
        touches.push(Touch { row, column, lowest, highest })
      }
    }
  }

  touches
}

test "every segment in a small world matches the model" {
  layout = Layout { columns: 3, rows: 2, side: 3 }
  for start in 0..12 * 9 {
    for end in 0..12 * 9 {
      line = segment(start % 12 - 1, start / 12 - 1, end % 12 - 1, end / 12 - 1)
      expect walk(line, layout, layout.all_rows()) == plain_walk(line, layout, layout.all_rows())
    }
  }
}

test "a segment of any size matches the model, in any strip" (
  start: Point,
  inside: (u32, u32, Height),
  side: Side,
  top: u8,
) {
  layout = Layout { columns: 6, rows: 8, side }
  end = Point { x: Int(inside.0) % (6 * side), y: Int(inside.1) % (8 * side), height: inside.2 }
  opposite = Point { x: -start.x, y: -start.y, height: inside.2 }
  rows = Bands { first: top % 6, last: top % 6 + 2 }
  for line in [Segment { start, end }, Segment { start, end: opposite }] {
    expect walk(line, layout, rows) == plain_walk(line, layout, rows)
  }
}
