// These tests run the real main on a simulated machine, and are about what it reads and refuses.
// The helpers also serve the main_*.tests files, and the tests of no_data, outputs, overlaps and
// stopping.
import sim
import server/scenarios { CommandResult, read_file, run_command, write_file }
import ./model
import ./pieces { piece_size }
import ./samples

pub const heading = "ncols 4\nnrows 3\nxllcorner 100\nyllcorner 200\ncellsize 10\n"
pub const ground = "{heading}3.00 3.00 3.00 3.00\n3.00 3.00 3.00 3.00\n3.00 3.00 3.00 3.00\n"
pub const burned = "{heading}3.00 5.25 3.00 3.00\n1.687 5.75 1.062 0.75\n3.00 6 3.00 3.00\n"

pub const listed = """
  conflict,row,column,x,y,height,levees,channels,culverts
  blocked,2,2,115,215,5.75,Dike,Brook,

  """

pub const crossing = """
  kind,name,x,y,z
  levee,Dike,115,225,5
  levee,Dike,115,205,6
  channel,Brook,100,215,2
  channel,Brook,140,215,0.75
  """

pub fn with_tool(scene: fn()) {
  scenarios.run(main, autostart: false, files: [("grid", ground), ("lines", crossing)], scene)
}

pub fn refused(exit_code: u8, message: Str) -> CommandResult {
  CommandResult { exit_code, stderr: "levees: {message}\n" }
}

pub const list_heading = "conflict,row,column,x,y,height,levees,channels,culverts\n"

// Returns the cells of level ground.
pub fn level(columns: Int, rows: Int, height: Str = "5") -> Text {
  "{"{height} ".repeat(columns - 1)}{height}\n".repeat(rows)
}

// Burns the points into these cells, which are 10 wide and begin at 0, 0. A point's sixth column,
// if it has one, is called Width. The result's output is just the cells, and the conflicts are in
// the file "list".
pub fn burn(cells: Str, points: [Str], options: Str = "", no_data: Str? = none) -> CommandResult {
  rows = cells.lines()
  var top = "ncols {rows[0].words().count()}\nnrows {rows.size}\n"
  top.add("xllcorner 0\nyllcorner 0\ncellsize 10\n")
  if no_data is some(value) { top.add("NODATA_value {value}\n") }
  write_file("grid", top + cells)

  width = if points[0].count(",") == 5 { ",Width" } else { "" }
  write_file("lines", "kind,name,x,y,z{width}\n{points.join("\n")}\n")
  ran = run_command("grid lines -o - -c list {options}")
  if ran.exit_code != 0 { return ran }
  expect ran.stdout.starts_with(top)
  CommandResult { ..ran, stdout: ran.stdout.trim_prefix(top) }
}

test "a grid is burned from a file to a file, or through a pipe" with scenarios {
  with_tool(() => {
    summary = "levees: changed 6 cells; conflicts: 1 blocked\n"
    expect run_command("grid lines -o out -c list") == CommandResult { stderr: summary }
    expect read_file("out") == burned and read_file("list") == listed
    expect run_command("- lines -o - -c list", input: ground)
      == CommandResult { stdout: burned, stderr: summary }
  })
}

test "a grid from a pipe keeps its header, its gaps and a cell that isn't a number" with scenarios {
  with_tool(() => {
    top = "CELLSIZE 10\r\nyllcenter 205\r\nXLLCENTER 105\r\nnrows 2\r\nncols 3\r\n"
    write_file("lines", "kind,name,x,y,z\nlevee,Dike,115,218,8\nlevee,Dike,115,202,8\n")
    cells = "5.10\t5.20\r\n5.30 n/a\r\nnan  5.60\r\n"
    expect run_command("- lines -o - -c list", input: top + cells) == CommandResult {
      stdout: "{top}5.10\t8\r\n5.30 n/a\r\n8  5.60\r\n",
      stderr: "levees: changed 2 cells; conflicts: 1 no_data\n",
    }
  })
}

const square = "ncols 3\nnrows 3\nxllcorner 0\nyllcorner 0\ncellsize 10\n5 5 5\n5 5 5\n5 5 5\n"

test "a survey's columns may come in any order, and a name may have a comma" with scenarios {
  with_tool(() => {
    write_file("grid", square)
    write_file(
      "lines",
      """
        Z,note,Y,X,Name,KIND
        8,clay,15,0,"Dike, north",levee
        8,,15,30,"Dike, north",levee
        3,,0,15,Brook,channel
        3,,30,15,Brook,channel

        """,
    )
    expect run_command("grid lines -o out -c /dev/stdout") == CommandResult {
      stdout: "{list_heading}blocked,2,2,15,15,8,\"Dike, north\",Brook,\n",
      stderr: "levees: changed 5 cells; conflicts: 1 blocked\n",
    }
  })
}

test "a grid of several strips and pieces matches the model" (from_pipe: Bool) with scenarios {
  sample = samples.draw(40, 2 * strip_rows + 9)
  grid = sample.header + sample.cell_text()
  expect grid.size > piece_size
  expected = model.burn(sample)
  with_tool(() => {
    write_file("grid", grid)
    write_file("lines", sample.survey_text())
    ran = if from_pipe {
      run_command("- lines -o out -c list", input: grid)
    } else {
      run_command("grid lines -o out -c list")
    }

    expect ran == CommandResult { stderr: "levees: {expected.summary}\n" }
    expect read_file("out") == sample.header + expected.cells
    expect read_file("list") == expected.conflicts
  })
}

test "a word that's longer than a piece is kept whole" with scenarios {
  with_tool(() => {
    long = "3.{"0".repeat(3 * piece_size)}1"
    expect run_command(
      "- lines -o - -c list",
      input: ground.replace_first("3.00 3.00", "{long} {long}"),
    ).stdout == burned.replace_first("3.00", long)
  })
}

test "a cell is read whole, wherever in it a piece ends" with scenarios {
  with_tool(() => {
    // The first touched cell is the second one.
    for inside in 0..=5 {
      padding = " ".repeat(piece_size - heading.size - "3.00 ".size - inside)
      expect run_command(
        "- lines -o - -c list",
        input: ground.replace(heading, heading + padding),
      ).stdout == burned.replace(heading, heading + padding)
    }
  })
}

test "damaged input is refused, and the old output stays" with scenarios {
  with_tool(() => {
    write_file("out", "old")
    write_file("short", ground.trim_suffix("3.00\n"))
    write_file("wide", ground.replace("ncols 4", "ncols 1000000000"))
    write_file("point", "kind,name,x,y,z\nlevee,Dike,1,2,3\n")
    for name in ["short", "wide"] {
      expect run_command("{name} lines -o out -c list")
        == refused(1, "{name}: there are fewer cells than the header says")
    }

    expect run_command("- lines -o out -c list") == refused(1, "-: the header has no ncols")
    expect run_command("grid point -o out -c list")
      == refused(1, "point: line 2: levee Dike has only one point")
    expect run_command("grid absent -o out -c list") == refused(2, "absent: no such file or folder")
    expect read_file("out") == "old" and read_file("list") is none
  })
}

test "a survey that isn't UTF-8 is malformed, and not unreadable" with scenarios {
  with_tool(() => {
    write_file("lines", concat(["{crossing}\nlevee,M", [0xfc], "hle,1,2,3"]))
    expect run_command("grid lines -o out -c list")
      == refused(1, "lines: line 6: the text isn't UTF-8")
  })
}

test "a line whose rows are split by another's is refused, and nothing is written" with scenarios {
  with_tool(() => {
    write_file("grid", square)
    write_file(
      "lines",
      """
        kind,name,x,y,z
        levee,Dike,0,15,8
        levee,Dike,10,15,8
        channel,Brook,15,0,3
        channel,Brook,15,30,3
        levee,Dike,20,15,8
        levee,Dike,30,15,8

        """,
    )
    before = io.list_names(".")
    expect run_command("grid lines -o - -c list")
      == refused(1, "lines: line 6: levee Dike began at line 2, and other rows came between")
    expect io.list_names(".") == before
  })
}

test "a grid that's one cell short is refused, and nothing is written" with scenarios {
  with_tool(() => {
    write_file("grid", "{square.trim_suffix(" 5\n")}\n")
    write_file("lines", "kind,name,x,y,z\nlevee,Dike,0,15,8\nlevee,Dike,30,15,8\n")
    before = io.list_names(".")
    expect run_command("grid lines -o out -c list")
      == refused(1, "grid: there are fewer cells than the header says")
    expect io.list_names(".") == before
  })
}

test "a missing height is refused, and nothing is written" with scenarios {
  with_tool(() => {
    reason = "z is -9999 or lower, which stands for a missing height"
    expect burn(level(5, 3), ["levee,Dike,0,15,8", "levee,Dike,25,15,-9999", "levee,Dike,50,15,8"])
      == refused(1, "lines: line 3: {reason}")
    expect burn(level(5, 3), [
      "channel,Brook,0,15,3", "channel,Brook,25,15,3", "channel,Brook,50,15,-32768.0",
    ]) == refused(1, "lines: line 4: {reason}")
    expect read_file("list") is none
  })
}

test "whatever byte a survey has, it's burned or refused with a line" (byte: u8) with scenarios {
  var damaged = copy crossing.bytes
  damaged.insert(Sim.below(damaged.size + 1), byte)
  with_tool(() => {
    write_file("lines", damaged)
    ran = run_command("grid lines -o out -c list")
    if read_file("out") is none {
      expect ran.exit_code == 1 and ran.stderr.starts_with("levees: lines: line ")
    } else {
      expect ran.exit_code == 0 and damaged.utf8() is not none
    }
  })
}
