// Runs the command with --width.
import server/scenarios { read_file }
import ./main { burn, level, list_heading, refused, with_tool }

test "without --width, a column of widths is ignored" with scenarios {
  with_tool(() => {
    points = ["levee,Dike,15,15,8,40", "levee,Dike,35,15,8,broad"]
    expect burn(level(5, 3), points).stdout == "5 5 5 5 5\n5 8 8 8 5\n5 5 5 5 5\n"
  })
}

test "a bad width or column is refused, and nothing is written" with scenarios {
  with_tool(() => {
    river = ["channel,River,0,15,3,10000", "channel,River,50,15,3,10000.001"]
    expect burn(level(5, 3), river, "--width width")
      == refused(1, "lines: line 3: the width is over 1,000 times the cell size")
    expect burn(level(5, 3), river, "--width breadth")
      == refused(1, "lines: line 1: there's no column called breadth")
    for column in ["kind", "Name", "x", "Y", "z"] {
      ran = burn(level(5, 3), river, "--width {column}")
      expect ran.exit_code == 2 and ran.stderr.contains("can't be kind, name, x, y or z")
    }

    expect read_file("list") is none
  })
}

test "a wide levee has round ends" with scenarios {
  with_tool(() => {
    points = ["levee,Dike,35,35,8,40", "levee,Dike,55,35,8,40"]
    expect burn(level(9, 7), points, "--width width").stdout == """
      5 5 5 5 5 5 5 5 5
      5 5 5 8 8 8 5 5 5
      5 5 8 8 8 8 8 5 5
      5 8 8 8 8 8 8 8 5
      5 5 8 8 8 8 8 5 5
      5 5 5 8 8 8 5 5 5
      5 5 5 5 5 5 5 5 5

      """
  })
}

// The cells are 10 wide, so this is README.md's sill at ten times the size.
test "round ends lose a short sill, except at the very edges of the river" with scenarios {
  with_tool(() => {
    bed = [(0, 1), (180, 1), (180, 3), (220, 3), (220, 1), (400, 1)]
    points = bed.map(((x, z)) => "channel,River,{x},105,{z},200")
    edge = "{"1 ".repeat(18)}3 3 3 3{" 1".repeat(18)}\n"
    expect burn(level(40, 21), points.map(point => point[..]), "--width width").stdout
      == edge + "1{" 1".repeat(39)}\n".repeat(19) + edge
  })
}

test "a cell beside a line gets the height at the point nearest its center" with scenarios {
  with_tool(() => {
    points = ["channel,Brook,5,5,4,25", "channel,Brook,45,35,1,25"]
    expect burn(level(5, 4), points, "--width width").stdout == """
      5 5 1.96 1.375 1
      5 2.8 2.125 1.5 1.36
      3.64 2.875 2.5 2.2 5
      3.625 3.5 3.04 5 5

      """
  })
}

test "a stretch has the smaller of its widths, and takes nothing from outside" with scenarios {
  with_tool(() => {
    points = [
      "channel,Brook,5,15,3,20",
      "channel,Brook,25,15,3,40",
      "channel,Brook,45,15,3,",
      "channel,Brook,65,15,3,20",
      "levee,Far dike,0,52,8,40",
      "levee,Far dike,70,52,8,40",
    ]
    ran = burn(level(7, 5), points, "--width width")
    expect ran.stderr == "levees: changed 13 cells; conflicts: 1 outside\n"
    expect ran.stdout == """
      5 5 5 5 5 5 5
      5 5 5 5 5 5 5
      3 3 3 5 5 5 5
      3 3 3 3 3 3 3
      3 3 3 5 5 5 5

      """
  })
}

test "a small pipe in a broad river stays small, and the banks are narrowed" with scenarios {
  with_tool(() => {
    points = [
      "levee,Dike,0,35,8,20", "levee,Dike,50,35,8,20",
      "channel,River,25,0,2,20", "channel,River,25,70,2,20",
      "culvert,Pipe,25,33,2,1", "culvert,Pipe,25,37,2,1",
    ]
    ran = burn(level(5, 7), points, "--width width")
    expect ran.stderr == "levees: changed 27 cells; conflicts: 6 narrowed, 3 opened\n"
    expect ran.stdout == """
      5 2 2 2 5
      5 2 2 2 5
      8 8 2 8 8
      8 8 2 8 8
      8 8 2 8 8
      5 2 2 2 5
      5 2 2 2 5

      """
    expect read_file("list") == list_heading + """
      narrowed,3,2,15,45,8,Dike,River,
      opened,3,3,25,45,2,Dike,River,
      narrowed,3,4,35,45,8,Dike,River,
      narrowed,4,2,15,35,8,Dike,River,
      opened,4,3,25,35,2,Dike,River,Pipe
      narrowed,4,4,35,35,8,Dike,River,
      narrowed,5,2,15,25,8,Dike,River,
      opened,5,3,25,25,2,Dike,River,
      narrowed,5,4,35,25,8,Dike,River,

      """
  })
}

test "a wide culvert opens all that it takes of a levee, but only if they meet" with scenarios {
  with_tool(() => {
    points = [
      "levee,Dike,0,25,8,", "levee,Dike,70,25,8,",
      "culvert,Sluice,15,22,3,20", "culvert,Sluice,15,28,3,20",
      "culvert,Gate,52,15,3,20", "culvert,Gate,58,15,3,20",
    ]
    _ = burn(level(7, 4), points, "--width width")
    expect read_file("list") == list_heading + """
      opened,2,1,5,25,3,Dike,,Sluice
      opened,2,2,15,25,3,Dike,,Sluice
      opened,2,3,25,25,3,Dike,,Sluice
      narrowed,2,6,55,25,8,Dike,,Gate
      no_levee,,,52,15,,,,Gate

      """
  })
}

test "a brook may change its name inside a wide dike, past its culvert" with scenarios {
  with_tool(() => {
    points = [
      "levee,Dike,0,25,8,20",
      "levee,Dike,70,25,8,20",
      "culvert,Pipe,35,23,3,",
      "culvert,Pipe,35,27,3,",
      "channel,Lower brook,35,0,3,",
      "channel,Lower brook,35,33,3,",
      "channel,Upper brook,35,33,3,",
      "channel,Upper brook,35,50,3,",
    ]
    ran = burn(level(7, 5), points, "--width width")
    expect ran.stdout == "5 5 5 3 5 5 5\n{"8 8 8 3 8 8 8\n".repeat(3)}5 5 5 3 5 5 5\n"
  })
}

// The first strip ends with row 64.
test "a culvert opens a wide dike's cells in two strips" with scenarios {
  with_tool(() => {
    points = [
      "levee,Dike,0,25,8,20", "levee,Dike,10,25,8,20",
      "channel,Brook,5,1,2,", "channel,Brook,5,59,2,",
      "culvert,Pipe,5,23,3,", "culvert,Pipe,5,27,3,",
    ]
    ran = burn(level(1, 66), points, "--width width")
    expect ran.exit_code == 0 and read_file("list") == list_heading + """
      opened,63,1,5,35,2,Dike,Brook,
      opened,64,1,5,25,2,Dike,Brook,Pipe
      opened,65,1,5,15,2,Dike,Brook,

      """
  })
}

test "a conflict names each of the wide lines that overlap in its cell" with scenarios {
  with_tool(() => {
    points = [
      "levee,Dike,0,25,8,", "levee,Dike,50,25,8,",
      "channel,Upper,25,48,4,30", "channel,Upper,25,32,4,30",
      "channel,Middle,25,32,3,30", "channel,Middle,25,18,3,30",
      "channel,Lower,25,18,2,30", "channel,Lower,25,2,2,30",
    ]
    ran = burn(level(5, 5), points, "--width width")
    expect ran.exit_code == 0 and read_file("list") == list_heading + """
      narrowed,3,2,15,25,8,Dike,Upper; Middle; Lower,
      blocked,3,3,25,25,8,Dike,Upper; Middle; Lower,
      narrowed,3,4,35,25,8,Dike,Upper; Middle; Lower,

      """
  })
}
