import sim

const cell_side = 1_000_000_000

fn read(text: Str, width_column: Str? = none) -> List<Line> {
  parse(text, header.parse("ncols 4 nrows 3 xllcorner 100 yllcorner 200 cellsize 10"), width_column)
}

fn refusal(rows: Str) -> Text {
  _ = read("kind,name,x,y,z\n{rows}") catch BadSurvey(e) { return e.text() }
  "accepted"
}

test "neighboring rows make a line, in the grid's frame" {
  lines = read("""
    Z, Name ,note,KIND,x,y
    5.0001,"Mill, east",steep,Levee,100,230
    6,"Mill, east",,levee, 140 ,200

    -1.0001,"Mill, east",,channel,90,210
    2,"Mill, east",,channel,110,210
    2,"Mill, east",,channel,110,220
    """)
  expect lines.map(line => (line.kind, line.name, line.points.size))
    == [(:levee, "Mill, east", 2), (:channel, "Mill, east", 3)]
  expect lines[0].points == [
    Point { x: 0, y: 0, height: 5001 },
    Point { x: 4 * cell_side, y: 3 * cell_side, height: 6000 },
  ]
  expect lines[1].points[0] == Point { x: -cell_side, y: 2 * cell_side, height: -1001 }
}

test "a column that's ignored may come twice" {
  expect read("kind,name,x,y,z,note,Note\nlevee,a,1,2,3,old,\nlevee,a,4,5,6,,new")
    == read("kind,name,x,y,z\nlevee,a,1,2,3\nlevee,a,4,5,6")
}

type Few = Int where 0 <= it <= 4

test "other columns make no difference, but one that's needed can't be repeated" (extra: Few) {
  var rows: List<List<Text>> = [
    ["kind", "name", "x", "y", "z"],
    ["levee", "a", "101", "202", "3"],
    ["levee", "a", "104", "205", "6"],
  ]
  plain = read(rows.map(row => row.join(",")).join("\n"))

  var is_repeated = false
  for _ in 0..extra {
    heading = sim.one_of(["", " ", "note", " Note", "zz", "z", " Kind"])
    if heading is "z" | " Kind" { is_repeated = true }
    at = Sim.below(rows[0].size + 1)
    for index, edit row in rows {
      row.insert(at, if index == 0 { heading } else { "7" })
    }
  }

  text = rows.map(row => row.join(",")).join("\n")
  if is_repeated {
    expect read(text) fails BadSurvey { line: 1, .. }
  } else {
    expect read(text) == plain

    // A decimal comma makes a row too long, and would put its numbers in the wrong columns.
    expect read(text.replace("104", "104,5")) fails BadSurvey { line: 3, .. }
  }
}

test "a survey may have no lines" { expect read("kind,name,x,y,z\n").is_empty() }

test "a bad survey is refused, with the place" {
  expect read("kind,name,x,y\n") fails BadSurvey { line: 1, reason: "there's no column called z" }
  expect read("") fails BadSurvey { line: 1, .. }
  expect refusal("wall,a,1,2,3") == "line 2: the kind isn't levee, channel or culvert"
  expect refusal("levee, ,1,2,3") == "line 2: the name is blank"
  expect refusal("levee,a,1,2,3\nlevee,a,1,2,") == "line 3: z isn't a number, or is out of range"
  expect refusal("levee,a,1e40,2,3") == "line 2: x isn't a number, or is out of range"
  expect refusal("levee,a,1,2,3\nlevee,b,1,2,3\nlevee,b,1,2,3")
    == "line 2: levee a has only one point"
  expect refusal("levee,a,1,2,3\nlevee,b,1,2,3\nlevee,a,1,2,3")
    == "line 4: levee a began at line 2, and other rows came between"
  expect refusal("levee,a,1,2").starts_with("line 2: ")
}

// The heights are in billionths, and lie from one of those to 1,000 km on either side of the limit.
test "a survey is refused just when a z is -9999 or lower, at the first such row" (extra: Few) {
  no_data = sim.one_of(["", "nodata_value 0", "nodata_value -32768", "nodata_value nan"])
  grid = header.parse("ncols 4 nrows 3 xllcorner 0 yllcorner 0 cellsize 10 {no_data}")
  (kind, limit) = (sim.one_of(Kind.all), -9999_000_000_000)
  heights =
    List.filled_by(2 + extra, _ => limit + sim.one_of([-1, 0, 1, 1]) * 10.pow(Sim.below(16)))

  var text = "kind,name,x,y,z\n"
  for z in heights {
    written = sim.one_of([decimals.format(z, 9), "{z}e-9", "{z}000E-012"])
    text.add("{kind.name},a,{sim.one_of([5, -9999])},5,{written}\n")
  }

  if heights.find_where(z => z <= limit) is some(at) {
    expect parse(text, grid) fails BadSurvey { line, .. } and line == at + 2
  } else {
    expect parse(text, grid)[0].points.map(point => point.height)
      == heights.map(z => if kind is :levee {
        z.ceil_div(1_000_000)
      } else {
        z.floor_div(1_000_000)
      })
  }
}

// A levee whose second point has this width.
fn with_width(width: Str, heading: Str = "width") -> Text {
  "kind,name,{heading},x,y,z\nlevee,a,10,1,2,3\nlevee,a,{width},4,5,6"
}

fn width_of(text: Str) -> Int { read(with_width(text), "width")[0].widths[1] }

test "a width is rounded as a position is, and a blank is 0" {
  expect width_of(each("", " ", "0", "-0", "0.000000004")) == 0
  expect width_of("0.000000005") == 1
  expect width_of(each("20", " 2e1 ", "19.999999996")) == 2 * cell_side
  expect width_of("10000") == 1000 * cell_side
}

test "a width is refused if it's out of range by any amount, or isn't a number" {
  expect width_of(each("-1", "-1e-30")) fails BadSurvey { line: 3, reason: "the width is negative" }
  expect width_of(each("10000.001", "10000.000000000001")) fails BadSurvey {
    line: 3,
    reason: "the width is over 1,000 times the cell size",
  }

  expect width_of(each("broad", "nan", "inf", "4 m", "1e40")) fails BadSurvey {
    line: 3,
    reason: "the width isn't a number, or is out of range",
  }
}

test "the column of widths is matched in any case, and has to be there just once" {
  (heading, name) = each((" Breadth", "bREADTH "), ("Šířka", "šÍŘKA"))
  expect read(with_width("", heading), name)[0].widths == [cell_side, 0]
  expect read(with_width("1"), "span") fails BadSurvey {
    line: 1,
    reason: "there's no column called span",
  }

  expect read(with_width("1,1", "span,SPAN"), "span") fails BadSurvey {
    line: 1,
    reason: "there's more than one column called span",
  }
}

test "widths are ignored unless their column is named" {
  expect read(with_width("broad"))[0].widths.is_empty()
}
