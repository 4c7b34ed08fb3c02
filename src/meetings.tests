import sim
import ./model
import ./samples

fn meetings_of(rows: [Str]) -> List<Meeting> {
  grid = header.parse("ncols 5 nrows 3 xllcorner 0 yllcorner 0 cellsize 10")
  find(survey.parse("kind,name,x,y,z\n{rows.join("\n")}", grid), grid).keys()
}

test "lines may meet outside the grid, and a channel counts if a culvert meets its levee" {
  expect meetings_of([
    "levee,a,5,5,9", "levee,a,-95,5,9",
    "channel,b,5,0,1", "channel,b,5,9,1",
    "culvert,c,5,6,1", "culvert,c,-90,4,1",
    "levee,d,0,8,9", "levee,d,9,8,9",
  ]) == [Meeting { waterway: 2, levee: 0 }, Meeting { waterway: 1, levee: 0 }]
}

// A tick is 0.00000001 here, and rounding moves the two lines apart.
test "lines that touch still meet if their rounded points don't" {
  expect meetings_of([
    "levee,a,0,0.000000004,9", "levee,a,10,0.000000014,9",
    "culvert,c,5,0.000000009,1", "culvert,c,5,7,1",
  ]) == [Meeting { waterway: 1, levee: 0 }]
}

type Few = Int where 1 <= it <= 9

test "the meetings among many lines match the model" (columns: Few, rows: Few) {
  var sample = samples.draw(columns, rows)
  for _ in 0..Sim.below(30) {
    sample.lines.push(samples.Drawn {
      kind: sim.one_of(Kind.all),
      name: "m{sample.lines.size}",
      points: samples.any_points(columns, rows, sample.side),
    })
  }

  var expected = Set<Meeting>()
  for levee, second in sample.lines {
    if second.kind is not :levee { continue }
    if not sample.lines.any(line => model.passes_under(line, second)) { continue }
    for waterway, first in sample.lines {
      if first.kind is not :levee and model.lines_meet(first.points, second.points) {
        expected.add(Meeting { waterway, levee })
      }
    }
  }

  grid = header.parse(sample.header)
  expect find(survey.parse(sample.survey_text(), grid), grid) == expected
}
