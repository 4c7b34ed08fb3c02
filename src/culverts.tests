// Draws where a levee is opened, in a row of cells that are all its fringe. A culvert that meets it
// and a channel are drawn with # where they touch a cell, and + for their fringes.
fn opened(culvert: Str, channel: Str) -> Text {
  var marks = List<Mark>()
  for cell in 0..culvert.size {
    marks.push(Mark { cell, line: 0, kind: :levee, height: 9, is_fringe: true })
    for (line, kind, drawn) in [
      (1, Kind.culvert, culvert[cell]),
      (2, Kind.channel, channel[cell]),
    ] {
      if drawn != '.' {
        marks.push(Mark { cell, line, kind, height: 1, is_fringe: drawn == '+' })
      }
    }
  }

  var used = Set<Size>()
  open_levees(edit marks, Set.of([Meeting { waterway: 1, levee: 0 }]), culvert.size, edit used)
  marks.filter(mark => mark.line == 0).map(mark => if mark.is_open { "o" } else { "." }).join("")
}

test "a culvert opens every cell that it takes with the levee" {
  expect opened(".+#+.", ".....") == ".ooo."
}

test "a culvert reaches the next cell only along a waterway's line" {
  expect opened("..+..", "#####") == ".ooo."
  expect opened("..#..", "+++++") == "..o.."
  expect opened("..#..", "++##+") == "..oo."
  expect opened("..#..", "+#+#+") == "..o.."
}
