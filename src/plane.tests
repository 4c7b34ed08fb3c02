import ./geometry { Point }
import ./model

test "every segment in a small world touches an area just if the model has a part of it there" {
  area = Area { left: 0, right: 3, top: 3, bottom: 6 }
  points = List.filled_by(100, at => Point { x: at % 10 - 3, y: at / 10, height: 0 })
  for start in points {
    for end in points {
      segment = Segment { start, end }
      expect touches(segment, area) == (model.heights_in_cell(segment, 3, 1, 0) is not none)
    }
  }
}

test "a segment of any size touches the largest grid just if the model has a part of it there" (
  start: Point,
  end: Point,
) {
  area = grid_area(Layout { columns: 1_000_000_000, rows: 1_000_000_000, side: 1_000_000_000 })
  segment = Segment { start, end }
  expect touches(segment, area) == (model.heights_in_cell(segment, area.right, 0, 0) is not none)
}

test "every two segments in a small world match the model, at the smallest scale and the largest" {
  scale = each(1, 2_000_000_000_000_000_000)
  points = List.filled_by(15, at => Point {
    x: (at % 5 - 2) * scale,
    y: (at / 5 - 1) * 2 * scale,
    height: 0,
  })

  segments = points.flat_map(start => points.map(end => Segment { start, end }))
  for a in segments {
    for b in segments {
      expect segments_meet(a, b) == model.lines_meet([a.start, a.end], [b.start, b.end])
    }
  }
}
