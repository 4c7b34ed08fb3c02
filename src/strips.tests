import sim
import ./geometry { Point }

fn line(kind: Kind, points: [(Int, Int, Int)]) -> Line {
  Line { kind, name: "a", points: points.map(((x, y, height)) => Point { x, y, height }) }
}

// Returns each strip's end, and the cell and height of each of its marks.
fn plan(lines: [Line], strip_rows: Count) -> List<(Int, List<(Int, Int)>)> {
  var planner = Planner(lines, Layout { columns: 2, rows: 5, side: 10 }, Set(), strip_rows)
  var strips = List<(Int, List<(Int, Int)>)>()
  while planner.next() is some(strip) {
    strips.push((strip.end, strip.marks.map(mark => (mark.cell, mark.height))))
  }

  strips
}

test "each strip has its own rows' marks: a levee's highest point, and a channel's lowest" {
  channel = line(:channel, [(5, 25, 100), (5, 45, 300)])
  levee = line(:levee, [(15, 5, 100), (15, 25, 300)])
  expect plan([channel, levee], 2)
    == [(4, [(1, 150), (3, 250)]), (8, [(4, 100), (5, 300), (6, 150)]), (10, [(8, 250)])]
}

test "a line that misses the grid leaves no marks" {
  expect plan([line(:levee, [(5, -90, 1), (-1, -1, 1), (-90, 90, 1)])], 9) == [(10, [])]
}

test "a wide line with close points has just one mark in each cell of its fringe" {
  (kind, fall) = (each(Kind.all), each(-1, 0, 1))
  points = List.filled_by(500, at => (1, at - 200, 1000 + fall * at))
  wide = Line { ..line(kind, points), widths: List.filled(500, 60) }
  cells = plan([wide], 2).flat_map(strip => strip.1.map(mark => mark.0))
  expect cells.filter(cell => cell % 2 == 1).size == 5
}

// Time and memory go by the number of marks.
test "a wide line has about as many marks, however it's cut into named parts" (
  kind: Kind,
  rise: Bool,
) {
  var points: List<Point> = [Point { x: 10, y: 0, height: 1000 }]
  (width, slope) = (20 + Sim.below(200), sim.one_of([0, if rise { 1 } else { -1 }]))
  for _ in 0..100 {
    last = points[points.size - 1]
    height = last.height + slope * Sim.below(9)
    points.push(Point { x: Sim.below(21), y: last.y + Sim.below(2), height })
  }

  marks_of_parts = [100, sim.one_of([1, 2, 5, 10])].map(stretches => {
    parts = List.filled_by(100 / stretches, part => Line {
      kind,
      name: "a{part}",
      points: copy points[part * stretches..(part + 1) * stretches + 1],
      widths: List.filled(stretches + 1, width),
    })

    var planner = Planner(parts, Layout { columns: 20, rows: 20, side: 10 }, Set(), 8), count = 0
    while planner.next() is some(strip) { count += strip.marks.size }
    count
  })

  expect marks_of_parts[1] <= 2 * marks_of_parts[0]
}
