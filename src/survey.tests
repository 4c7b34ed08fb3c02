const cell_side = 1_000_000_000

fn read(text: Str) -> List<Line> {
  parse(text, header.parse("ncols 4 nrows 3 xllcorner 100 yllcorner 200 cellsize 10"))
}

fn refusal(rows: Str) -> Text {
  _ = read("kind,name,x,y,z\n{rows}") catch BadSurvey(e) { return e.text() }
  "accepted"
}

test "neighboring rows make a line, in the grid's frame" {
  lines = read("""
    Z, Name ,note,KIND,x,y
    5.0001,"Mill, east",steep,Levee,100,230
    6,"Mill, east",,levee, 140 ,200

    -1.0001,"Mill, east",,channel,90,210
    2,"Mill, east",,channel,110,210
    2,"Mill, east",,channel,110,220
    """)
  expect lines.map(line => (line.kind, line.name, line.segments().size))
    == [(:levee, "Mill, east", 1), (:channel, "Mill, east", 2)]
  expect lines[0].points == [
    Point { x: 0, y: 0, height: 5001 },
    Point { x: 4 * cell_side, y: 3 * cell_side, height: 6000 },
  ]
  expect lines[1].points[0] == Point { x: -cell_side, y: 2 * cell_side, height: -1001 }
}

test "a column that's ignored may come twice" {
  expect read("kind,name,x,y,z,note,Note\nlevee,a,1,2,3,old,\nlevee,a,4,5,6,,new")
    == read("kind,name,x,y,z\nlevee,a,1,2,3\nlevee,a,4,5,6")
}

test "a survey may have no lines" { expect read("kind,name,x,y,z\n").is_empty() }

test "a bad survey is refused, with the place" {
  expect read("kind,name,x,y\n") fails BadSurvey { line: 1, reason: "there's no column called z" }
  expect read("") fails BadSurvey { line: 1, .. }
  expect refusal("wall,a,1,2,3") == "line 2: the kind isn't levee, channel or culvert"
  expect refusal("levee, ,1,2,3") == "line 2: the name is blank"
  expect refusal("levee,a,1,2,3\nlevee,a,1,2,") == "line 3: z isn't a number, or is out of range"
  expect refusal("levee,a,1e40,2,3") == "line 2: x isn't a number, or is out of range"
  expect refusal("levee,a,1,2,3\nlevee,b,1,2,3\nlevee,b,1,2,3")
    == "line 2: levee a has only one point"
  expect refusal("levee,a,1,2,3\nlevee,b,1,2,3\nlevee,a,1,2,3")
    == "line 4: levee a began at line 2, and other rows came between"
  expect refusal("levee,a,1,2").starts_with("line 2: ")
}
