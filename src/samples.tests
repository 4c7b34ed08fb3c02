// Generates a grid and a survey, both as numbers for the model and as text for the program. It
// calls none of the program's code.
import sim
import ./geometry { Point }
import ./survey { Kind }

// Positions and heights are in ten-thousandths, so that a height may need rounding. A point is
// measured from the grid's top left corner, with y growing downward.
pub const places = 4

// `widths` has one for each point, or is empty if the line is thin.
pub data Drawn { kind: Kind, name: Text, points: List<Point>, widths: List<Int> = [] }

// `height` is none if there's no data, and `gap` is the text that follows the cell's.
pub data Cell { height: Int?, text: Text, gap: Text }

// `no_data` is none if it's nothing like a height.
pub data Sample {
  columns: Int,
  rows: Int,
  side: Int,
  left: Int,
  top: Int,
  no_data: Int?,
  header: Text,
  cells: List<Cell>,
  lines: List<Drawn>,
}

pub fn draw(columns: Int, rows: Int) -> Sample {
  side = sim.one_of([40_000, 25_000, 300_000, 1234, 6])

  // A grid that is more than a billion cells from the map's zero may be refused.
  left = sim.one_of([0, -3 * side, 512_000 * side + 1])
  bottom = sim.one_of([0, -rows * side, -999_000_000 * side - 7])
  origin = sim.one_of([
    "xllcorner {decimal(left)}\nyllcorner {decimal(bottom)}",
    "XLLCENTER {decimal(left + side / 2)}\r\nYLLCENTER {decimal(bottom + side / 2)}",
  ])
  (no_data, spelling) = any_no_data()
  no_data_line = if spelling == "-9999" { "" } else { "NODATA_value {spelling}\n" }
  header = "ncols {columns}\nnrows {rows}\n{origin}\ncellsize {decimal(side)}\n{no_data_line}"

  var cells = List.filled_by(columns * rows, _ => any_cell(no_data, spelling))
  if Sim.below(2) == 0 { cells[cells.size - 1].gap = "" }

  var lines = List<Drawn>()
  for index in 0..Sim.below(7) {
    lines.push(Drawn {
      kind: sim.one_of(Kind.all),
      name: "n{9 - index}",
      points: any_points(columns, rows, side),
    })
  }

  Sample { columns, rows, side, left, top: bottom + rows * side, no_data, header, cells, lines }
}

// Gives most of the lines widths, which often end exactly on a center, or just short of one.
pub fn Sample.widened(take self) -> Sample {
  side = @side
  for edit line in @lines {
    if Sim.below(4) == 0 { continue }
    usual = any_width(side)
    line.widths = line.points.map(_ => sim.one_of([usual, usual, any_width(side)]))
  }

  self
}

fn any_width(side: Int) -> Int {
  if Sim.below(20) == 0 { return 1000 * side }
  sim.one_of([0, (1 + Sim.below(5)) * side - Sim.below(2), Sim.below(6 * side)])
}

fn any_no_data() -> (Int?, Text) {
  match Sim.below(7) {
    0 => (-9999_0000, "-9999")
    1 => (0, "0")
    2 => (3_5000, "3.5")
    3 => (none, "nan")
    4 => (-9999_9000, "-9999.9")
    5 => (none, "-1e300")
    else => (none, "-3.402823e+38")
  }
}

// Half of them are close to a few round numbers, so that they often tie with each other.
fn any_height() -> Int {
  if Sim.below(2) == 0 { return Sim.below(12_0000) - 2_0000 }
  sim.one_of([0, 3_5000, 7_0000]) + sim.one_of([0, 0, 1, -1, 10, -10])
}

fn any_cell(no_data: Int?, spelling: Str) -> Cell {
  gap: Text = sim.one_of([" ", " ", " ", "\n", "\r\n", "\t", " ".repeat(70)])
  if Sim.below(8) == 0 {
    single = spelling.to_f32().map(number => "{F64(number)}") else spelling
    return Cell { height: none, text: sim.one_of([spelling, single, "NaN"]), gap }
  }

  height = any_height()
  text = sim.one_of([decimal(height), "{height}e-{places}", "{height}000E-0{places + 3}"])
  Cell { height: if no_data == height { none } else { height }, text, gap }
}

// A line may be level, and may stay in one place.
pub fn any_points(columns: Int, rows: Int, side: Int) -> List<Point> {
  var points = List<Point>()
  for _ in 0..2 + Sim.below(3) {
    var point = Point {
      x: any_position(columns, side),
      y: any_position(rows, side),
      height: any_height(),
    }

    if points.last() is some(last) {
      if Sim.below(4) == 0 { point.x = last.x }
      if Sim.below(4) == 0 { point.y = last.y }
      if Sim.below(2) == 0 { point.height = last.height }
    }

    points.push(point)
  }

  points
}

// It's often on an edge, or as close to one as can be, and sometimes outside the grid.
fn any_position(count: Int, side: Int) -> Int {
  if Sim.below(16) == 0 {
    return sim.one_of([-1, 1]) * (count + 1 + Sim.below(999)) * side
  }

  Sim.below(count + 1) * side + sim.one_of([0, 0, 1, -1, -side / 2, -Sim.below(side)])
}

// Writes a number of ten-thousandths, with no zeros at the end of its fraction.
pub fn decimal(units: Int) -> Text {
  var text = "{units.abs() / 10_000}.{(units.abs() % 10_000).zero_pad(places)}"
  while text.ends_with("0") { text.truncate(text.size - 1) }
  "{if units < 0 { "-" } else { "" }}{text.trim_suffix(".")}"
}

// Returns where a point is on the map, as two columns of CSV.
pub fn Sample.position(self, x: Int, y: Int) -> Text { "{decimal(@left + x)},{decimal(@top - y)}" }

pub fn Sample.cell_text(self) -> Text { @cells.map(cell => cell.text + cell.gap).join("") }

pub fn Sample.survey_text(self) -> Text {
  var text = "kind,name,x,y,z,width\n"
  for line in @lines {
    for at, point in line.points {
      text.add("{line.kind.name},{line.name},{@position(point.x, point.y)},")
      text.add(
        "{decimal(point.height)},{line.widths.get(at).map(width => decimal(width)) else ""}\n"
      )
    }
  }

  text
}

// Cuts each line into its stretches, each with a name of its own, as a GIS may export it.
pub fn Sample.cut_up(take self) -> Sample {
  @lines = @lines.flat_map(line => List.filled_by(line.points.size - 1, at => Drawn {
    kind: line.kind,
    name: "{line.name}-{at}",
    points: copy line.points[at..at + 2],
    widths: if line.widths.is_empty() { [] } else { copy line.widths[at..at + 2] },
  }))

  self
}
