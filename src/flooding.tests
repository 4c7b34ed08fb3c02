// Tests whole generated surveys by letting water flow over the result.
import sim
import ./burner { Burner }
import ./geometry { Count, Point }
import ./header
import ./model
import ./precision { HeightPlaces }
import ./survey { Kind }

// The grid is 8 by 8 cells of 4 meters. Points are on whole meters, so they often hit an edge or a
// corner, and may be a little outside.
const size = 8
const side = 4
const ground = "5.000"

type Meters = Int where -2 <= it <= size * side + 2
type Inside = Int where 0 <= it <= size * side
type Millimeters = Int where 0 <= it <= 9999
type Breadth = Int where 0 <= it <= 5 * side
type StripRows = Int where 1 <= it <= size

data Spot { x: Meters, y: Meters, z: Millimeters }
data Drawn { kind: Kind, first: Spot, second: Spot, more: Spot? }
type Drawing = List<Drawn> where it.size <= 6
data Surveyed { kind: Kind, spots: List<Spot>, width: Breadth = 0 }
data Burned { cells: List<Text>, conflicts: List<Text> }

fn Drawn.surveyed(self) -> Surveyed {
  var spots: List<Spot> = [@first, @second]
  if @more is some(spot) { spots.push(spot) }
  Surveyed { kind: @kind, spots }
}

fn level(kind: Kind, z: Millimeters, places: [(Int, Int)]) -> Surveyed {
  Surveyed { kind, spots: places.map(((x, y)) => Spot { x, y, z }) }
}

// y is measured down from the top, which is at 0 on the map.
fn burn(lines: [Surveyed], strip_rows: Count, places: HeightPlaces = 3) -> Burned {
  var points = "kind,name,x,y,z,width\n"
  for index, line in lines {
    for spot in line.spots {
      points.add("{line.kind.name},n{index},{spot.x},{-spot.y},{spot.z}e-3,{line.width}\n")
    }
  }

  grid =
    header.parse("ncols {size} nrows {size} xllcorner 0 yllcorner {-size * side} cellsize {side}")
  var burner = Burner(grid, survey.parse(points, grid, "width"), strip_rows, places)
  var output = List<u8>()
  burner.feed("{ground} ".repeat(size * size), edit output)
  burner.finish()
  cells = output.words().map(word => word.utf8_lossy())
  Burned { cells, conflicts: burner.take_conflicts().lines()[1..].map(line => "{line}") }
}

fn millimeters(cell: Str) -> Int {
  ((cell.to_float() else panic("a cell is a number")) * 1000.0).round().to_int()
    else panic("it fits")
}

test "neither the strips nor the order of the lines matter" (drawing: Drawing, rows: StripRows) {
  lines = drawing.map(drawn => drawn.surveyed())
  whole = burn(lines, size)
  expect burn(lines, rows) == whole
  backward =
    lines.reversed().map(line => Surveyed { kind: line.kind, spots: line.spots.reversed() })
  expect burn(backward, rows).cells == whole.cells
}

// Returns the cells that water at this level reaches from the sources.
fn flood(burned: Burned, sources: [Int], water: Int, flows_diagonally: Bool) -> Set<Int> {
  var wet = Set<Int>(), pending = copy sources
  while pending.pop() is some(cell) {
    if wet.has(cell) or millimeters(burned.cells[cell]) >= water { continue }
    wet.add(cell)
    for near in 0..9 {
      (row, column) = (cell / size + near / 3 - 1, cell % size + near % 3 - 1)
      if 0 <= row < size and 0 <= column < size and (flows_diagonally or near % 2 == 1) {
        pending.push(row * size + column)
      }
    }
  }

  wet
}

fn cell_at(x: Inside, y: Inside) -> Int { min(y / side, size - 1) * size + min(x / side, size - 1) }

test "no water gets past a levee from edge to edge, whatever channels cross it" (
  ends: (Inside, Inside),
  bend: (Inside, Inside),
  others: Drawing,
  strip_rows: StripRows,
) {
  var lines = others.map(drawn => drawn.surveyed()).filter(line => line.kind is not :culvert)
  lines.push(level(:levee, 7000, [(ends.0, 0), bend, (ends.1, size * side)]))
  wet = flood(burn(lines, strip_rows), List.filled_by(size, row => row * size), 7000, true)
  expect not wet.any(cell => cell % size == size - 1)
}

test "water runs the length of a channel by the cells' sides alone" (
  from: (Inside, Inside),
  bend: (Inside, Inside),
  to: (Inside, Inside),
  strip_rows: StripRows,
) {
  burned = burn([level(:channel, 1000, [from, bend, to])], strip_rows)
  wet = flood(burned, [cell_at(from.0, from.1)], 1001, false)
  expect wet.has(cell_at(to.0, to.1))
  expect wet.size == burned.cells.count(cell => cell != ground)
}

test "rounding neither lets water over a levee nor stops it in a channel" (
  ends: (Inside, Inside),
  bend: (Inside, Inside),
  height: Millimeters,
  places: HeightPlaces,
) {
  course: List<(Int, Int)> = [(ends.0, 0), bend, (ends.1, size * side)]
  dug = burn([level(:channel, height, course)], size, places)
  expect flood(dug, [cell_at(ends.0, 0)], height + 1, false).has(cell_at(ends.1, size * side))

  raised = burn([level(:levee, height, course)], size, places)
  wet = flood(raised, List.filled_by(size, row => row * size), height, true)
  expect not wet.any(cell => cell % size == size - 1)
}

test "water runs through all of a channel's cells, unless it's listed as blocked or split" (
  first: Drawn,
  second: Drawn,
  others: Drawing,
) {
  // The grid's edge is often crossed, since each point is moved outside half of the time.
  places: List<(Int, Int)> = (first.surveyed().spots + second.surveyed().spots).map(spot => {
    (sim.one_of([spot.x, spot.x, -2, size * side + 2]), spot.y)
  })

  channel = level(:channel, 1000, places)
  cells = burn([channel], size).cells
  own = List.filled_by(size * size, cell => cell).filter(cell => cells[cell] != ground)
  burned = burn([channel] + others.map(drawn => drawn.surveyed()), size)
  is_listed = burned.conflicts.any(row => {
    columns = row.split(',').list()
    columns[0] is "blocked" | "split" and columns[7].starts_with("n0")
  })

  wet = flood(burned, own.first_items(1), 1001, false)
  expect is_listed or own.all(cell => wet.has(cell))
}

// Each is at least 55 degrees from the levee, which runs along (2, 1).
table Heading | x: Int | y: Int {
  south       | 0      | 4
  square      | -2     | 4
  southwest   | -4     | 4
  shallowest  | -5     | 3
}

test "even a culvert with no length opens a steep crossing, wherever it is in a cell" {
  (x, y, heading) = (each(12..16), each(12..16), each(Heading.all))
  from = (x - 2 * heading.x, y - 2 * heading.y)
  to = (x + 2 * heading.x, y + 2 * heading.y)
  levee = level(:levee, 7000, [(x - 12, y - 6), (x + 12, y + 6)])
  channel = level(:channel, 1000, [from, to])
  (source, mouth) = (cell_at(from.0, from.1), cell_at(to.0, to.1))
  expect not flood(burn([levee, channel], 1), [source], 1001, true).has(mouth)

  burned = burn([levee, channel, level(:culvert, 1000, [(x, y), (x, y)])], 1)
  expect flood(burned, [source], 1001, false).has(mouth)
  expect burned.conflicts.all(row => row.starts_with("opened"))
}

fn any_widths(drawing: Drawing) -> List<Surveyed> {
  drawing.map(drawn => Surveyed { ..drawn.surveyed(), width: Sim.below(5 * side + 1) })
}

// Returns the cells that a line takes when it's alone.
fn taken(line: Surveyed) -> List<Int> {
  spots = line.spots.map(spot => Spot { ..spot, z: if line.kind is :levee { 7000 } else { 1000 } })
  cells = burn([Surveyed { ..line, spots }], size).cells
  List.filled_by(size * size, cell => cell).filter(cell => cells[cell] != ground)
}

test "neither the strips nor the order of wide lines matter" (drawing: Drawing, rows: StripRows) {
  lines = any_widths(drawing)
  whole = burn(lines, size)
  expect burn(lines, rows) == whole
  backward = lines.reversed().map(line => Surveyed { ..line, spots: line.spots.reversed() })
  expect burn(backward, rows).cells == whole.cells
}

test "a wider line takes all the cells that a narrower one does" (drawn: Drawn, width: Breadth) {
  wider = taken(Surveyed { ..drawn.surveyed(), width })
  for less in [0, Sim.below(width + 1)] {
    expect taken(Surveyed { ..drawn.surveyed(), width: less }).all(cell => wider.has(cell))
  }
}

test "a channel's width opens no cell of a levee" (drawing: Drawing, strip_rows: StripRows) {
  lines = any_widths(drawing)
  thin = lines.map(line => if line.kind is :channel { Surveyed { ..line, width: 0 } } else { line })
  (with_width, without) = (burn(lines, strip_rows), burn(thin, strip_rows))
  expect listed_cells(with_width, "opened") == listed_cells(without, "opened")
  expect listed_cells(with_width, "blocked") == listed_cells(without, "blocked")
  for levee in lines.filter(line => line.kind is :levee) {
    crest = levee.spots.map(spot => spot.z).min() else panic("a line has points")
    for cell in taken(levee) {
      expect millimeters(with_width.cells[cell]) >= crest
        or listed_cells(without, "opened").has(cell)
    }
  }
}

// Returns the cells that are listed with this conflict.
fn listed_cells(burned: Burned, conflict: Str) -> List<Int> {
  burned.conflicts.filter(row => row.starts_with(conflict)).map(row => {
    numbers = row.split(',').filter_map(column => column.to_int())
    (numbers[0] - 1) * size + numbers[1] - 1
  })
}

test "water fills a wide channel unless it's listed, and runs its length if it's only narrowed" (
  drawn: Drawn,
  width: Breadth,
  others: Drawing,
) {
  // A stretch often runs outside, and only just touches the grid.
  ends: List<(Int, Int)> = drawn.surveyed().spots.map(spot => {
    (sim.one_of([spot.x, spot.x, -2, size * side + 2]), sim.one_of([spot.y, spot.y, -1]))
  })

  thin = level(:channel, 1000, ends)
  wide = Surveyed { ..thin, width }
  burned = burn([wide] + any_widths(others), size)
  listed = burned.conflicts
    .map(row => row.split(',').list())
    .filter(columns => columns[7].starts_with("n0"))
    .map(columns => columns[0])
  if listed.has("blocked") or listed.has("split") { return }

  wet = flood(burned, taken(thin).first_items(1), 1001, false)
  expect taken(thin).all(cell => wet.has(cell))
  expect listed.has("narrowed") or taken(wide).all(cell => wet.has(cell))
}

fn Surveyed.points(self) -> List<Point> {
  @spots.map(spot => Point { x: spot.x, y: spot.y, height: spot.z })
}

// Returns a place on a course from the left edge to the right one, or close to it.
fn any_place_by(ends: (Int, Int), x: Int, spread: Int) -> (Int, Int) {
  y = ends.0 + (ends.1 - ends.0) * x / (size * side) + Sim.below(2 * spread + 1) - spread
  (x, y.clamp(0, size * side))
}

test "a channel that meets a levee and touches none of its culverts' cells is blocked" (
  ends: (Inside, Inside),
  others: Drawing,
  strip_rows: StripRows,
) {
  dike = Surveyed {
    ..level(:levee, 7000, [(0, ends.0), (size * side, ends.1)]),
    width: sim.one_of([0, Sim.below(3 * side)]),
  }

  // Culverts and channels are crowded along the dike, and may cross it or follow its foot.
  var lines = [dike] + any_widths(others)
  for kind in [Kind.culvert, :culvert, :channel, :channel, :channel, :channel] {
    x = Sim.below(size * side + 1)
    other_x = if kind is :culvert { x } else { sim.one_of([x, Sim.below(size * side + 1)]) }
    lines.push(level(kind, 1000, [any_place_by(ends, x, 3), any_place_by(ends, other_x, 3)]))
  }

  (burned, in_dike) = (burn(lines, strip_rows), taken(dike))
  crossing = lines.filter(line => model.lines_meet(line.points(), dike.points()))
  piped = crossing.filter(line => line.kind is :culvert).flat_map(line => taken(line))
  for channel in crossing.filter(line => line.kind is :channel) {
    touched = taken(Surveyed { ..channel, width: 0 }).filter(cell => in_dike.has(cell))
    if touched.any(cell => piped.has(cell)) { continue }
    for cell in touched {
      expect listed_cells(burned, "blocked").has(cell) and millimeters(burned.cells[cell]) >= 7000
    }
  }
}
