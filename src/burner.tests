import sim
import ./geometry { Point }
import ./model { Outcome }
import ./samples { Sample }
import ./survey

// Burns the points into a grid with this header, which is fed in these pieces, a row to each strip.
// Returns the new cells, and the conflicts without their heading.
fn burn_grid(top: Str, points: Str, pieces: [Str], places: HeightPlaces = 3) -> (Text, List<Text>) {
  grid = header.parse(top)
  var burner = Burner(grid, survey.parse("kind,name,x,y,z\n{points}", grid), 1, places)
  var output = List<u8>()
  for piece in pieces { burner.feed(piece, edit output) }
  burner.finish()
  (output.utf8_lossy(), burner.take_conflicts().lines()[1..].map(line => "{line}"))
}

// The same, for a grid of 3 by 2 cells that are 10 wide.
fn run(points: Str, pieces: [Str]) -> (Text, List<Text>) {
  burn_grid("ncols 3 nrows 2 xllcorner 0 yllcorner 0 cellsize 10", points, pieces)
}

fn burn(points: Str, pieces: [Str]) -> Text { run(points, pieces).0 }

const wall = "levee,a,15,15,4\nlevee,a,15,5,6"

test "only the cells that change are rewritten" {
  expect burn(wall, [" 1.23456789012345678901\t2  +3e0\r\n-0.0 6.50 nan"])
    == " 1.23456789012345678901\t5  +3e0\r\n-0.0 6.50 nan"
}

test "rows may be wrapped, and pieces may end at any gap" {
  expect burn(wall, ["", "1 ", "2\n", " ", "3 4\n", "-9999", " 6\n", "\n"]) == "1 5\n 3 4\n6 6\n\n"
}

test "a grid with the wrong number of cells is refused" {
  expect burn(wall, [each("", "1 2 3", "1 2 3 4 5 ")]) fails BadGrid.too_few_cells
  expect burn(wall, ["1 2 3 4 5 6 ", "7"]) fails BadGrid.too_many_cells
}

test "a touched cell that isn't a height is refused" {
  expect burn(wall, ["1 2 3 4 {each("5,5", "inf", "1e30")} 6"]) fails BadGrid.not_a_height(2, 2)
}

test "a blocked cell is listed once, with all of its lines and its final height" {
  brooks = "channel,b,5,5,1\nchannel,b,15,5,1\nchannel,b,25,5,1\nchannel,c,12,2,0\nchannel,c,13,2,0"
  expect run("{wall}\n{brooks}", ["3 3 3 3 9.50 3"])
    == ("3 5 3 1 9.50 1", ["blocked,2,2,15,5,9.50,a,b; c,"])
}

test "a filled hole is listed" {
  expect run(wall, ["-9999 -9999 3 3 3 3"]) == ("-9999 5 3 3 6 3", ["no_data,1,2,15,15,5,a,,"])
}

test "a line that leaves the grid is listed, and one that ends on its edge isn't" {
  lines = "levee,a,0,20,4\nlevee,a,30,20,4\nchannel,b,5,5,1\nchannel,b,-0.5,5,1\nchannel,b,-9,5,1"
  expect run(lines, ["3 3 3 3 3 3"]) == ("4 4 4 1 3 3", ["outside,,,-0.5,5,,,b,"])
}

test "a waterway is split each time that it comes back, even just to a corner" {
  kind = each("channel", "culvert")
  places = ["5,15", "-5,15", "-5,25", "-5,15", "5,25", "15,25", "15,15", "15,-1", "25,-1"]
  rows = run(places.map(place => "{kind},b,{place},1").join("\n"), ["3 3 3 3 3 3"]).1
  names = if kind == "channel" { ",b," } else { ",,b" }
  expect rows[..3]
    == ["outside,,,-5,15,,{names}", "split,,,-5,15,,{names}", "split,,,5,25,,{names}"]
  expect rows[3..].all(row => row.starts_with("no_levee"))
}

// A channel along the top row, in the same cells as the levee a.
const ditch = "levee,a,1,18,9\nlevee,a,29,18,9\nchannel,b,1,12,1\nchannel,b,29,12,1"
const pipe = "culvert,c,5,19,2\nculvert,c,5,11,2"

test "a culvert opens a levee where there's no channel, in just its own cells" {
  expect run("levee,a,1,18,9\nlevee,a,29,18,9\n{pipe}", ["3 3 3 3 3 3"])
    == ("2 9 9 3 3 3", ["opened,1,1,5,15,2,a,,c"])
}

test "a culvert opens the channel's cell beside it, but not the whole shared stretch" {
  expect run("{ditch}\n{pipe}", ["3 3 3 3 3 3"])
    == (
      "1 1 9 3 3 3",
      ["opened,1,1,5,15,1,a,b,c", "opened,1,2,15,15,1,a,b,", "blocked,1,3,25,15,9,a,b,"],
    )
}

test "a culvert doesn't open another levee beside it" {
  expect burn("{ditch}\n{pipe}\nlevee,d,15,19,4\nlevee,d,15,11,4", ["3 3 3 3 3 3"]) == "1 9 9 3 3 3"
}

test "a culvert doesn't open another channel's crossing beside it" {
  dike = "levee,a,1,15,9\nlevee,a,29,15,9"
  (brook, drain) = ("channel,b,5,19,2\nchannel,b,5,1,2", "channel,d,19,19,1\nchannel,d,19,1,1")
  expect run("{dike}\n{brook}\n{pipe}\n{drain}", ["3 3 3 3 3 3"])
    == ("2 9 9 2 1 3", ["opened,1,1,5,15,2,a,b,c", "blocked,1,2,15,15,9,a,d,"])
}

test "a culvert reaches into the strip above or below" {
  y = each(5, 15)
  lines = "channel,b,12,15,1\nchannel,b,12,5,1\nculvert,c,11,{y},2\nculvert,c,19,{y},2"
  expect burn("{wall}\n{lines}", ["3 3 3 3 3 3"]) == "3 1 3 3 1 3"
}

// Feeds a sample's cells in pieces, which end at gaps that are chosen at random.
fn burn_sample(
  sample: Sample,
  strip_rows: Count,
  width_column: Str? = none,
  places: HeightPlaces = 3,
) -> Outcome {
  grid = header.parse(sample.header)
  var burner =
    Burner(grid, survey.parse(sample.survey_text(), grid, width_column), strip_rows, places)
  var output = List<u8>(), conflicts = "", piece = ""
  for cell in sample.cells {
    piece.add(cell.text)
    cut = Sim.below(cell.gap.size + 1)
    piece.add(cell.gap[..cut])
    if Sim.below(6) == 0 {
      burner.feed(piece, edit output)
      conflicts.add(burner.take_conflicts())
      piece.clear()
    }

    piece.add(cell.gap[cut..])
  }

  burner.feed(piece, edit output)
  burner.finish()
  conflicts.add(burner.take_conflicts())
  Outcome { cells: output.utf8_lossy(), conflicts, summary: burner.summary() }
}

type Few = Int where 1 <= it <= 9

test "every byte of the grid and the list matches the model, whatever the strips and pieces" (
  columns: Few,
  rows: Few,
  strip_rows: Few,
) {
  for _ in 0..5 {
    sample = samples.draw(columns, rows)
    expect burn_sample(sample, strip_rows) == model.burn(sample)
  }
}

test "every byte matches the model for wide lines" (columns: Few, rows: Few, strip_rows: Few) {
  for _ in 0..5 {
    sample = samples.draw(columns, rows).widened()
    expect burn_sample(sample, strip_rows, "width") == model.burn(sample)
  }
}

test "every byte matches the model when each stretch has its own name" (
  columns: Few,
  rows: Few,
  strip_rows: Few,
) {
  for _ in 0..3 {
    sample = samples.draw(columns, rows).widened().cut_up()
    expect burn_sample(sample, strip_rows, "width") == model.burn(sample)
  }
}

test "every byte matches the model where many channels come close to a levee's culverts" (
  strip_rows: Few,
) {
  var sample = samples.draw(6, 6)
  sample.lines = [Kind.levee, :culvert, :culvert, :channel, :channel, :channel].map(kind => {
    samples.Drawn { kind, name: "", points: samples.any_points(6, 6, sample.side) }
  })

  for at, edit line in sample.lines { line.name = "n{at}" }
  for crowded in [sample, sample.widened()] {
    expect burn_sample(crowded, strip_rows, "width") == model.burn(crowded)
  }
}

test "every byte matches the model with fewer decimals" (columns: Few, rows: Few, strip_rows: Few) {
  for places in 0..3 {
    thin = samples.draw(columns, rows)
    expect burn_sample(thin, strip_rows, places: places) == model.burn(thin, places)
    wide = thin.widened()
    expect burn_sample(wide, strip_rows, "width", places) == model.burn(wide, places)
  }
}

// Returns the rows of a list of conflicts, each without its height.
fn without_heights(conflicts: Str) -> List<Text> {
  conflicts.lines().map(row => {
    var columns = row.split(',').list()
    _ = columns.remove(5)
    columns.join(",")
  })
}

test "fewer decimals change the same cells, and list the same conflicts" (
  columns: Few,
  rows: Few,
  places: HeightPlaces,
) {
  sample = samples.draw(columns, rows).widened()
  (fine, coarse) = (burn_sample(sample, rows, "width"), burn_sample(sample, rows, "width", places))
  expect coarse.summary == fine.summary
  expect without_heights(coarse.conflicts) == without_heights(fine.conflicts)

  (fine_cells, coarse_cells) = (fine.cells.words().list(), coarse.cells.words().list())
  for at, cell in sample.cells {
    is_kept = coarse_cells[at] == cell.text
    expect is_kept == (fine_cells[at] == cell.text)
    expect is_kept or (coarse_cells[at].cut('.').1?.size else 0) <= places
  }
}

// A line on a lattice of 4 by 4 points, so that two of them often just touch or just miss.
fn any_sketch() -> List<Point> {
  List.filled_by(2 + Sim.below(2), _ => Point { x: Sim.below(4), y: Sim.below(4), height: 0 })
}

// Burns a levee and a culvert that are wholly inside a grid's only cell.
fn culvert_opens(levee: [Text], culvert: [Text], cell_size: Str) -> Bool {
  top = "ncols 1 nrows 1 xllcenter 0 yllcenter 0 cellsize {cell_size}"
  rows = levee.map(place => "levee,a,{place},9\n") + culvert.map(place => "culvert,c,{place},1\n")
  burn_grid(top, rows.join(""), ["5"]).0 == "1"
}

// Moving, shrinking and slanting two lines together doesn't change whether they meet.
test "a culvert opens a levee just if they meet, however close they are and large the cell is" (
  rounds: Few,
) {
  for _ in 0..rounds {
    (levee, culvert) = (any_sketch(), any_sketch())
    (wide, tall, slant) = (any_step(), any_step(), sim.one_of([0, any_step(), -any_step()]))
    (left, bottom) = (sim.one_of([0, any_step()]), sim.one_of([0, -any_step()]))
    exponent = sim.one_of([-18, -18, -30, -2_000_000_000])
    places = [levee, culvert].map(points => points.map(point => {
      "{left + point.x * wide}e{exponent},{bottom + point.y * tall + point.x * slant}e{exponent}"
    }))

    expect culvert_opens(places[0], places[1], sim.one_of(["30", "1000", "1e9"]))
      == model.lines_meet(levee, culvert)
  }
}

fn any_step() -> Int { 10.pow(Sim.below(19)) + sim.one_of([0, 0, 7]) }

// Burns a level line into a grid's only cell. Returns the new cell, and whether it had no data.
fn burn_one(no_data: Str, cell: Str, kind: Kind, z: Str, places: HeightPlaces = 3) -> (Text, Bool) {
  top = "ncols 1 nrows 1 xllcorner 0 yllcorner 0 cellsize 2 NODATA_value {no_data}"
  (new_cell, conflicts) = burn_grid(top, "{kind.name},a,1,1,{z}\n".repeat(2), [cell], places)
  (new_cell, conflicts.any(row => row.starts_with("no_data")))
}

// One of the ways in which programs write a number that they keep in single precision.
fn any_spelling(number: F32) -> Text {
  sim.one_of(["{number}", "{F64(number)}", number.to_fixed(60)])
}

test "a hole is filled however it's spelled, and the next number is no hole" (number: F32) {
  if not number.is_finite() { return }
  no_data = any_spelling(number)
  expect burn_one(no_data, any_spelling(number), :channel, "3.25").1

  next = number.nextafter(each(-F32.infinity(), F32.infinity()))
  if next.abs() < 1e15 {
    expect not burn_one(no_data, any_spelling(next), :channel, "3.25").1
  }
}

test "a new height moves on just until it reads as no hole" (kind: Kind, places: HeightPlaces) {
  // Both are in ten-thousandths, and they're often a hair apart.
  no_data = Sim.below(10.pow(Sim.below(13))) - sim.one_of([0, 9000_0000])
  z = no_data.floor_div(10) * 10 + 10 * (Sim.below(9) - 4)
  (hole, step) = (samples.decimal(no_data), 10.pow(samples.places - places))
  thousandth = no_data.sign() * (no_data.abs() + 5).floor_div(10) * 10

  var height = step * if kind is :levee { z.ceil_div(step) } else { z.floor_div(step) }
  while height == thousandth or samples.decimal(height).to_f32() == hole.to_f32() {
    height += if kind is :levee { step } else { -step }
  }

  written = burn_one(hole, "nan", kind, samples.decimal(z), places).0
  expect written == samples.decimal(height)
  expect not burn_one(hole, written, kind, "1").1
}
