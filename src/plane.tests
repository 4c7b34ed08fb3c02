import ./geometry { Point }
import ./model

test "every segment in a small world touches an area just if the model has a part of it there" {
  area = Area { left: 0, right: 3, top: 3, bottom: 6 }
  points = List.filled_by(100, at => Point { x: at % 10 - 3, y: at / 10, height: 0 })
  for start in points {
    for end in points {
      segment = Segment { start, end }
      expect touches(segment, area) == (model.heights_in_cell(segment, 3, 1, 0) is not none)
    }
  }
}

test "so does one of any size, in the largest grid" (start: Point, end: Point) {
  area = grid_area(Layout { columns: 1_000_000_000, rows: 1_000_000_000, side: 1_000_000_000 })
  segment = Segment { start, end }
  expect touches(segment, area) == (model.heights_in_cell(segment, area.right, 0, 0) is not none)
}
