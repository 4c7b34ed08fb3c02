// These tests run the real main on a simulated machine.
import file_details
import server/scenarios {
  CommandResult, check_all_or_nothing, main_host, read_file, run_command, set_disk_fault,
  start_command, write_file,
}
import sim
import tasks
import unix
import ./model
import ./pieces { piece_size }
import ./samples

const heading = "ncols 4\nnrows 3\nxllcorner 100\nyllcorner 200\ncellsize 10\n"
const ground = "{heading}3.00 3.00 3.00 3.00\n3.00 3.00 3.00 3.00\n3.00 3.00 3.00 3.00\n"
const burned = "{heading}3.00 5.25 3.00 3.00\n1.687 5.75 1.062 0.75\n3.00 6 3.00 3.00\n"

const listed = """
  conflict,row,column,x,y,height,levees,channels,culverts
  blocked,2,2,115,215,5.75,Dike,Brook,

  """

const crossing = """
  kind,name,x,y,z
  levee,Dike,115,225,5
  levee,Dike,115,205,6
  channel,Brook,100,215,2
  channel,Brook,140,215,0.75
  """

fn with_tool(scene: fn()) {
  scenarios.run(main, autostart: false, files: [("grid", ground), ("lines", crossing)], scene)
}

fn refused(exit_code: u8, message: Str) -> CommandResult {
  CommandResult { exit_code, stderr: "levees: {message}\n" }
}

const list_heading = "conflict,row,column,x,y,height,levees,channels,culverts\n"

// Returns the cells of level ground.
fn level(columns: Int, rows: Int, height: Str = "5") -> Text {
  "{"{height} ".repeat(columns - 1)}{height}\n".repeat(rows)
}

// Burns the points into these cells, which are 10 wide and begin at 0, 0. A point's sixth column,
// if it has one, is called Width. The result's output is just the cells, and the conflicts are in
// the file "list".
fn burn(cells: Str, points: [Str], options: Str = "", no_data: Str? = none) -> CommandResult {
  rows = cells.lines()
  var top = "ncols {rows[0].words().count()}\nnrows {rows.size}\n"
  top.add("xllcorner 0\nyllcorner 0\ncellsize 10\n")
  if no_data is some(value) { top.add("NODATA_value {value}\n") }
  write_file("grid", top + cells)

  width = if points[0].count(",") == 5 { ",Width" } else { "" }
  write_file("lines", "kind,name,x,y,z{width}\n{points.join("\n")}\n")
  ran = run_command("grid lines -o - -c list {options}")
  if ran.exit_code != 0 { return ran }
  expect ran.stdout.starts_with(top)
  CommandResult { ..ran, stdout: ran.stdout.trim_prefix(top) }
}

test "a grid is burned from a file to a file, or through a pipe" with scenarios {
  with_tool(() => {
    summary = "levees: changed 6 cells; conflicts: 1 blocked\n"
    expect run_command("grid lines -o out -c list") == CommandResult { stderr: summary }
    expect read_file("out") == burned and read_file("list") == listed
    expect run_command("- lines -o - -c list", input: ground)
      == CommandResult { stdout: burned, stderr: summary }
  })
}

test "a grid from a pipe keeps its header, its gaps and a cell that isn't a number" with scenarios {
  with_tool(() => {
    top = "CELLSIZE 10\r\nyllcenter 205\r\nXLLCENTER 105\r\nnrows 2\r\nncols 3\r\n"
    write_file("lines", "kind,name,x,y,z\nlevee,Dike,115,218,8\nlevee,Dike,115,202,8\n")
    cells = "5.10\t5.20\r\n5.30 n/a\r\nnan  5.60\r\n"
    expect run_command("- lines -o - -c list", input: top + cells) == CommandResult {
      stdout: "{top}5.10\t8\r\n5.30 n/a\r\n8  5.60\r\n",
      stderr: "levees: changed 2 cells; conflicts: 1 no_data\n",
    }
  })
}

test "damaged input is refused, and the old output stays" with scenarios {
  with_tool(() => {
    write_file("out", "old")
    write_file("short", ground.trim_suffix("3.00\n"))
    write_file("wide", ground.replace("ncols 4", "ncols 1000000000"))
    write_file("point", "kind,name,x,y,z\nlevee,Dike,1,2,3\n")
    for name in ["short", "wide"] {
      expect run_command("{name} lines -o out -c list")
        == refused(1, "{name}: there are fewer cells than the header says")
    }

    expect run_command("- lines -o out -c list") == refused(1, "-: the header has no ncols")
    expect run_command("grid point -o out -c list")
      == refused(1, "point: line 2: levee Dike has only one point")
    expect run_command("grid absent -o out -c list") == refused(2, "absent: no such file or folder")
    expect read_file("out") == "old" and read_file("list") is none
  })
}

test "a survey that isn't UTF-8 is malformed, and not unreadable" with scenarios {
  with_tool(() => {
    write_file("lines", concat(["{crossing}\nlevee,M", [0xfc], "hle,1,2,3"]))
    expect run_command("grid lines -o out -c list")
      == refused(1, "lines: line 6: the text isn't UTF-8")
  })
}

test "a line takes the cells that it touches at a corner, or along an edge" with scenarios {
  with_tool(() => {
    points = [
      "levee,Dike,5,35,8", "levee,Dike,35,5,8",
      "channel,Ditch,60,35,3", "channel,Ditch,60,15,3",
    ]
    expect burn(level(7, 4), points).stdout == """
      8 8 5 5 5 3 3
      8 8 8 5 5 3 3
      5 8 8 8 5 3 3
      5 5 8 8 5 5 5

      """
  })
}

const square = "ncols 3\nnrows 3\nxllcorner 0\nyllcorner 0\ncellsize 10\n5 5 5\n5 5 5\n5 5 5\n"

test "a survey's columns may come in any order, and a name may have a comma" with scenarios {
  with_tool(() => {
    write_file("grid", square)
    write_file(
      "lines",
      """
        Z,note,Y,X,Name,KIND
        8,clay,15,0,"Dike, north",levee
        8,,15,30,"Dike, north",levee
        3,,0,15,Brook,channel
        3,,30,15,Brook,channel

        """,
    )
    expect run_command("grid lines -o out -c /dev/stdout") == CommandResult {
      stdout: "{list_heading}blocked,2,2,15,15,8,\"Dike, north\",Brook,\n",
      stderr: "levees: changed 5 cells; conflicts: 1 blocked\n",
    }
  })
}

test "a line whose rows are split by another's is refused, and nothing is written" with scenarios {
  with_tool(() => {
    write_file("grid", square)
    write_file(
      "lines",
      """
        kind,name,x,y,z
        levee,Dike,0,15,8
        levee,Dike,10,15,8
        channel,Brook,15,0,3
        channel,Brook,15,30,3
        levee,Dike,20,15,8
        levee,Dike,30,15,8

        """,
    )
    before = io.list_names(".")
    expect run_command("grid lines -o - -c list")
      == refused(1, "lines: line 6: levee Dike began at line 2, and other rows came between")
    expect io.list_names(".") == before
  })
}

test "a grid that's one cell short is refused, and nothing is written" with scenarios {
  with_tool(() => {
    write_file("grid", "{square.trim_suffix(" 5\n")}\n")
    write_file("lines", "kind,name,x,y,z\nlevee,Dike,0,15,8\nlevee,Dike,30,15,8\n")
    before = io.list_names(".")
    expect run_command("grid lines -o out -c list")
      == refused(1, "grid: there are fewer cells than the header says")
    expect io.list_names(".") == before
  })
}

test "a missing height is refused, and nothing is written" with scenarios {
  with_tool(() => {
    reason = "z is -9999 or lower, which stands for a missing height"
    expect burn(level(5, 3), ["levee,Dike,0,15,8", "levee,Dike,25,15,-9999", "levee,Dike,50,15,8"])
      == refused(1, "lines: line 3: {reason}")
    expect burn(level(5, 3), [
      "channel,Brook,0,15,3", "channel,Brook,25,15,3", "channel,Brook,50,15,-32768.0",
    ]) == refused(1, "lines: line 4: {reason}")
    expect read_file("list") is none
  })
}

test "a channel that leaves the grid and comes back is listed as split" with scenarios {
  with_tool(() => {
    brook: List<Text> = ["-5,25", "5,25", "5,35", "15,35", "15,-5", "25,-5", "25,5", "25,-8"]
    points = brook.map(place => "channel,Brook,{place},3")
      + ["35,25", "35,30", "38,25"].map(place => "channel,Drain,{place},3")
      + ["42,5", "55,10", "42,15"].map(place => "levee,Dike,{place},8")
    expect burn(level(5, 3), points.map(point => point[..])) == CommandResult {
      stdout: "3 3 5 3 5\n5 3 5 5 8\n5 3 3 5 8\n",
      stderr: "levees: changed 8 cells; conflicts: 2 outside, 2 split\n",
    }

    expect read_file("list") == """
      conflict,row,column,x,y,height,levees,channels,culverts
      outside,,,-5,25,,,Brook,
      split,,,5,35,,,Brook,
      split,,,15,-5,,,Brook,
      outside,,,55,10,,Dike,,

      """
  })
}

test "whatever byte a survey has, it's burned or refused with a line" (byte: u8) with scenarios {
  var damaged = copy crossing.bytes
  damaged.insert(Sim.below(damaged.size + 1), byte)
  with_tool(() => {
    write_file("lines", damaged)
    ran = run_command("grid lines -o out -c list")
    if read_file("out") is none {
      expect ran.exit_code == 1 and ran.stderr.starts_with("levees: lines: line ")
    } else {
      expect ran.exit_code == 0 and damaged.utf8() is not none
    }
  })
}

test "an output never overwrites an input, or the other output" with scenarios {
  with_tool(() => {
    before = io.list_names(".")
    for input in ["grid", "./grid", "./lines"] {
      expect run_command("grid lines -o {input} -c list")
        == refused(2, "--out is one of the inputs")
      expect run_command("grid lines -o out -c {input}")
        == refused(2, "--conflicts is one of the inputs")
    }

    expect run_command("grid lines -o out -c ./out")
      == refused(2, "--out and --conflicts are the same file")

    expect read_file("grid") == ground and read_file("lines") == crossing
    expect io.list_names(".") == before
  })
}

// Ways to name one of the two files in d, on a disk that ignores case.
table Spelling  | path: Str    | file: Str {
  plain         | "d/a"        | "a"
  dotted        | "./d/../d/a" | "a"
  capital       | "d/A"        | "a"
  linked        | "to_a"       | "a"
  linked_twice  | "to_to_a"    | "a"
  linked_folder | "to_d/a"     | "a"
  other         | "d/b"        | "b"
  other_linked  | "to_b"       | "b"
}

test "both outputs are kept, or the run is refused, however they're named" with scenarios {
  (out, list, are_new) = (each(Spelling.all), each(Spelling.all), each(true, false))
  with_tool(() => {
    main_host().edit_disk(disk => { disk.ignores_case = true })
    io.make_folders("d")
    file_details.make_symlink("d/a", "to_a")
    file_details.make_symlink("to_a", "to_to_a")
    file_details.make_symlink("d/b", "to_b")
    file_details.make_symlink("d", "to_d")
    if not are_new {
      for file in ["d/a", "d/b"] { write_file(file, "old") }
    }

    ran = run_command("grid lines -o {out.path} -c {list.path}")
    if out.file == list.file {
      expect ran == refused(2, "--out and --conflicts are the same file")
      expect are_new or read_file("d/{out.file}") == "old"
    } else {
      expect ran.exit_code == 0
      expect io.read_text("d/{out.file}") == burned and io.read_text("d/{list.file}") == listed
    }
  })
}

test "a word that's longer than a piece is kept whole" with scenarios {
  with_tool(() => {
    long = "3.{"0".repeat(3 * piece_size)}1"
    expect run_command(
      "- lines -o - -c list",
      input: ground.replace_first("3.00 3.00", "{long} {long}"),
    ).stdout == burned.replace_first("3.00", long)
  })
}

test "a culvert opens the crossing, and one that misses is listed" with scenarios {
  with_tool(() => {
    pipes =
      "culvert,Pipe,114,215,1\nculvert,Pipe,116,215,1\nculvert,Far,135,201,9\nculvert,Far,136,201,9"
    write_file("piped", "{crossing}\n{pipes}")
    expect run_command("grid piped -o - -c list") == CommandResult {
      stdout: burned.replace("5.75", "1"),
      stderr: "levees: changed 6 cells; conflicts: 1 opened, 1 no_levee\n",
    }

    expect read_file("list") == """
      conflict,row,column,x,y,height,levees,channels,culverts
      opened,2,2,115,215,1,Dike,Brook,Pipe
      no_levee,,,135,201,,,,Far

      """
  })
}

test "a pipe along a ditch leaves the dike beside it closed" with scenarios {
  with_tool(() => {
    ran = burn(level(5, 3), [
      "levee,Dike,0,18,8", "levee,Dike,50,18,8",
      "channel,Ditch,0,12,3", "channel,Ditch,50,12,3",
      "culvert,Gate,22,12,3", "culvert,Gate,28,12,3",
    ])
    expect ran.stdout == "5 5 5 5 5\n8 8 8 8 8\n5 5 5 5 5\n"
    expect read_file("list") == list_heading + """
      blocked,2,1,5,15,8,Dike,Ditch,
      blocked,2,2,15,15,8,Dike,Ditch,
      blocked,2,3,25,15,8,Dike,Ditch,Gate
      blocked,2,4,35,15,8,Dike,Ditch,
      blocked,2,5,45,15,8,Dike,Ditch,
      no_levee,,,22,12,,,,Gate

      """
  })
}

test "a culvert that touches a dike opens it, and one that's short doesn't" with scenarios {
  end = each("17.999", "17.99999999999999999999")
  with_tool(() => {
    _ = burn(level(5, 3), [
      "levee,Dike,0,18,8",
      "levee,Dike,50,18,8",
      "culvert,Touches,15,12,3",
      "culvert,Touches,15,18,3",
      "culvert,Short,35,12,3",
      "culvert,Short,35,{end},3",
    ])
    expect read_file("list") == list_heading + """
      opened,2,2,15,15,3,Dike,,Touches
      blocked,2,4,35,15,8,Dike,,Short
      no_levee,,,35,12,,,,Short

      """
  })
}

test "a culvert under one dike leaves another in the same cell closed" with scenarios {
  with_tool(() => {
    _ = burn(level(5, 3), [
      "levee,Summer dike,0,12,6",
      "levee,Summer dike,50,12,6",
      "levee,Main dike,0,18,8",
      "levee,Main dike,50,18,8",
      "channel,Brook,25,0,2",
      "channel,Brook,25,30,2",
      "culvert,Small pipe,25,11,2",
      "culvert,Small pipe,25,13,2",
    ])
    expect read_file("list")
      == "{list_heading}blocked,2,3,25,15,8,Summer dike; Main dike,Brook,Small pipe\n"
  })
}

test "a culvert's floor is no sill" with scenarios {
  with_tool(() => {
    ran = burn(level(5, 3), [
      "levee,Dike,0,15,8", "levee,Dike,50,15,8",
      "channel,Brook,25,0,1", "channel,Brook,25,30,1",
      "culvert,Pipe,25,12,4.5", "culvert,Pipe,25,18,4.5",
    ])
    expect ran.stdout == "5 5 1 5 5\n8 8 1 8 8\n5 5 1 5 5\n"
  })
}

test "a ditch doesn't carry a culvert's reach to a drain that has none" with scenarios {
  with_tool(() => {
    ran = burn(level(7, 5), [
      "levee,Dike,0,25,8", "levee,Dike,70,25,8",
      "culvert,Sluice,15,21,4", "culvert,Sluice,15,29,4",
      "channel,Drain,25,0,1", "channel,Drain,25,50,1",
      "channel,Ditch,0,21,4.5", "channel,Ditch,70,21,4.5",
    ])
    beside = "5 5 1 5 5 5 5\n".repeat(2)
    expect ran.stdout == "{beside}4.5 4 8 8 8 8 8\n{beside}"
    expect read_file("list") == list_heading + """
      opened,3,1,5,25,4.5,Dike,Ditch,
      opened,3,2,15,25,4,Dike,Ditch,Sluice
      blocked,3,3,25,25,8,Dike,Drain; Ditch,
      blocked,3,4,35,25,8,Dike,Ditch,
      blocked,3,5,45,25,8,Dike,Ditch,
      blocked,3,6,55,25,8,Dike,Ditch,
      blocked,3,7,65,25,8,Dike,Ditch,

      """
  })
}

test "a brook may change its name inside a wide dike, past its culvert" with scenarios {
  with_tool(() => {
    points = [
      "levee,Dike,0,25,8,20",
      "levee,Dike,70,25,8,20",
      "culvert,Pipe,35,23,3,",
      "culvert,Pipe,35,27,3,",
      "channel,Lower brook,35,0,3,",
      "channel,Lower brook,35,33,3,",
      "channel,Upper brook,35,33,3,",
      "channel,Upper brook,35,50,3,",
    ]
    ran = burn(level(7, 5), points, "--width width")
    expect ran.stdout == "5 5 5 3 5 5 5\n{"8 8 8 3 8 8 8\n".repeat(3)}5 5 5 3 5 5 5\n"
  })
}

test "a wide levee has round ends" with scenarios {
  with_tool(() => {
    points = ["levee,Dike,35,35,8,40", "levee,Dike,55,35,8,40"]
    expect burn(level(9, 7), points, "--width width").stdout == """
      5 5 5 5 5 5 5 5 5
      5 5 5 8 8 8 5 5 5
      5 5 8 8 8 8 8 5 5
      5 8 8 8 8 8 8 8 5
      5 5 8 8 8 8 8 5 5
      5 5 5 8 8 8 5 5 5
      5 5 5 5 5 5 5 5 5

      """
  })
}

test "without --width, a column of widths is ignored" with scenarios {
  with_tool(() => {
    points = ["levee,Dike,15,15,8,40", "levee,Dike,35,15,8,broad"]
    expect burn(level(5, 3), points).stdout == "5 5 5 5 5\n5 8 8 8 5\n5 5 5 5 5\n"
  })
}

test "a cell beside a line gets the height at the point nearest its center" with scenarios {
  with_tool(() => {
    points = ["channel,Brook,5,5,4,25", "channel,Brook,45,35,1,25"]
    expect burn(level(5, 4), points, "--width width").stdout == """
      5 5 1.96 1.375 1
      5 2.8 2.125 1.5 1.36
      3.64 2.875 2.5 2.2 5
      3.625 3.5 3.04 5 5

      """
  })
}

test "a small pipe in a broad river stays small, and the banks are narrowed" with scenarios {
  with_tool(() => {
    points = [
      "levee,Dike,0,35,8,20", "levee,Dike,50,35,8,20",
      "channel,River,25,0,2,20", "channel,River,25,70,2,20",
      "culvert,Pipe,25,33,2,1", "culvert,Pipe,25,37,2,1",
    ]
    ran = burn(level(5, 7), points, "--width width")
    expect ran.stderr == "levees: changed 27 cells; conflicts: 6 narrowed, 3 opened\n"
    expect ran.stdout == """
      5 2 2 2 5
      5 2 2 2 5
      8 8 2 8 8
      8 8 2 8 8
      8 8 2 8 8
      5 2 2 2 5
      5 2 2 2 5

      """
    expect read_file("list") == list_heading + """
      narrowed,3,2,15,45,8,Dike,River,
      opened,3,3,25,45,2,Dike,River,
      narrowed,3,4,35,45,8,Dike,River,
      narrowed,4,2,15,35,8,Dike,River,
      opened,4,3,25,35,2,Dike,River,Pipe
      narrowed,4,4,35,35,8,Dike,River,
      narrowed,5,2,15,25,8,Dike,River,
      opened,5,3,25,25,2,Dike,River,
      narrowed,5,4,35,25,8,Dike,River,

      """
  })
}

test "a conflict names each of the wide lines that overlap in its cell" with scenarios {
  with_tool(() => {
    points = [
      "levee,Dike,0,25,8,", "levee,Dike,50,25,8,",
      "channel,Upper,25,48,4,30", "channel,Upper,25,32,4,30",
      "channel,Middle,25,32,3,30", "channel,Middle,25,18,3,30",
      "channel,Lower,25,18,2,30", "channel,Lower,25,2,2,30",
    ]
    ran = burn(level(5, 5), points, "--width width")
    expect ran.exit_code == 0 and read_file("list") == list_heading + """
      narrowed,3,2,15,25,8,Dike,Upper; Middle; Lower,
      blocked,3,3,25,25,8,Dike,Upper; Middle; Lower,
      narrowed,3,4,35,25,8,Dike,Upper; Middle; Lower,

      """
  })
}

// The first strip ends with row 64.
test "a culvert opens a wide dike's cells in two strips" with scenarios {
  with_tool(() => {
    points = [
      "levee,Dike,0,25,8,20", "levee,Dike,10,25,8,20",
      "channel,Brook,5,1,2,", "channel,Brook,5,59,2,",
      "culvert,Pipe,5,23,3,", "culvert,Pipe,5,27,3,",
    ]
    ran = burn(level(1, 66), points, "--width width")
    expect ran.exit_code == 0 and read_file("list") == list_heading + """
      opened,63,1,5,35,2,Dike,Brook,
      opened,64,1,5,25,2,Dike,Brook,Pipe
      opened,65,1,5,15,2,Dike,Brook,

      """
  })
}

test "a wide culvert opens all that it takes of a levee, but only if they meet" with scenarios {
  with_tool(() => {
    points = [
      "levee,Dike,0,25,8,", "levee,Dike,70,25,8,",
      "culvert,Sluice,15,22,3,20", "culvert,Sluice,15,28,3,20",
      "culvert,Gate,52,15,3,20", "culvert,Gate,58,15,3,20",
    ]
    _ = burn(level(7, 4), points, "--width width")
    expect read_file("list") == list_heading + """
      opened,2,1,5,25,3,Dike,,Sluice
      opened,2,2,15,25,3,Dike,,Sluice
      opened,2,3,25,25,3,Dike,,Sluice
      narrowed,2,6,55,25,8,Dike,,Gate
      no_levee,,,52,15,,,,Gate

      """
  })
}

test "a stretch has the smaller of its widths, and takes nothing from outside" with scenarios {
  with_tool(() => {
    points = [
      "channel,Brook,5,15,3,20",
      "channel,Brook,25,15,3,40",
      "channel,Brook,45,15,3,",
      "channel,Brook,65,15,3,20",
      "levee,Far dike,0,52,8,40",
      "levee,Far dike,70,52,8,40",
    ]
    ran = burn(level(7, 5), points, "--width width")
    expect ran.stderr == "levees: changed 13 cells; conflicts: 1 outside\n"
    expect ran.stdout == """
      5 5 5 5 5 5 5
      5 5 5 5 5 5 5
      3 3 3 5 5 5 5
      3 3 3 3 3 3 3
      3 3 3 5 5 5 5

      """
  })
}

// The cells are 10 wide, so this is README.md's sill at ten times the size.
test "round ends lose a short sill, except at the very edges of the river" with scenarios {
  with_tool(() => {
    bed = [(0, 1), (180, 1), (180, 3), (220, 3), (220, 1), (400, 1)]
    points = bed.map(((x, z)) => "channel,River,{x},105,{z},200")
    edge = "{"1 ".repeat(18)}3 3 3 3{" 1".repeat(18)}\n"
    expect burn(level(40, 21), points.map(point => point[..]), "--width width").stdout
      == edge + "1{" 1".repeat(39)}\n".repeat(19) + edge
  })
}

test "a bad width or column is refused, and nothing is written" with scenarios {
  with_tool(() => {
    river = ["channel,River,0,15,3,10000", "channel,River,50,15,3,10000.001"]
    expect burn(level(5, 3), river, "--width width")
      == refused(1, "lines: line 3: the width is over 1,000 times the cell size")
    expect burn(level(5, 3), river, "--width breadth")
      == refused(1, "lines: line 1: there's no column called breadth")
    for column in ["kind", "Name", "x", "Y", "z"] {
      ran = burn(level(5, 3), river, "--width {column}")
      expect ran.exit_code == 2 and ran.stderr.contains("can't be kind, name, x, y or z")
    }

    expect read_file("list") is none
  })
}

test "new heights are rounded to centimeters" with scenarios {
  with_tool(() => {
    points = [
      "levee,Dike,5,25,8.127", "levee,Dike,35,25,8.127",
      "channel,Brook,5,5,3.062", "channel,Brook,35,5,2.762",
    ]
    expect burn(level(4, 3, "5.00"), points, "--decimals 2") == CommandResult {
      stdout: "8.13 8.13 8.13 8.13\n5.00 5.00 5.00 5.00\n3.01 2.91 2.81 2.76\n",
      stderr: "levees: changed 8 cells; no conflicts\n",
    }
  })
}

test "a whole height has no point, and zero has no sign" with scenarios {
  with_tool(() => {
    points = [
      "levee,Dike,5,35,9.6",
      "levee,Dike,25,35,9.6",
      "levee,Polder bank,5,25,-0.3",
      "levee,Polder bank,25,25,-0.3",
      "channel,Brook,5,15,2.3",
      "channel,Brook,25,15,2.3",
      "channel,Drain,5,5,-1.7",
      "channel,Drain,25,5,-1.7",
    ]
    expect burn("5 5 5\n-5 -5 -5\n5 5 5\n5 5 5\n", points, "--decimals 0").stdout
      == "10 10 10\n0 0 0\n2 2 2\n-2 -2 -2\n"
  })
}

test "ground that's left alone keeps its bytes, whatever the decimals" with scenarios {
  with_tool(() => {
    cells = "7.955 7.960 7.97 8.4567\n5.1234 5.50 5e0 -9999\n3.045 3.040 3.02 2.9876\n"
    points = [
      "levee,Dike,5,25,7.96", "levee,Dike,35,25,7.96",
      "channel,Brook,5,5,3.04", "channel,Brook,35,5,3.04",
    ]
    expect burn(cells, points, "--decimals 1").stdout
      == "8 7.960 7.97 8.4567\n5.1234 5.50 5e0 -9999\n3 3.040 3.02 2.9876\n"
  })
}

test "a crest is never rounded down, nor a bed up, nor either to no data" with scenarios {
  with_tool(() => {
    points = [
      "levee,Dike,5,5,8.1", "levee,Dike,6,5,8.1",
      "channel,Brook,15,5,2.9", "channel,Brook,16,5,2.9",
      "culvert,Deep,25,5,-9998.5", "culvert,Deep,26,5,-9998.5",
    ]
    expect burn(level(3, 1), points, "--decimals 0").stdout == "9 2 -10000\n"
  })
}

test "a conflict has the height that's written, and all of its position" with scenarios {
  with_tool(() => {
    write_file(
      "grid",
      """
        ncols 5
        nrows 3
        xllcorner 100.125
        yllcorner 200.375
        cellsize 10
        NODATA_value -9999
        5.00 5.00 5.00 5.00 5.00
        5.00 5.00 -9999 5.00 8.125
        5.00 5.00 5.00 5.00 5.00

        """,
    )
    write_file(
      "lines",
      """
        kind,name,x,y,z
        levee,Dike,103,215,8.07
        levee,Dike,147,215,8.07
        channel,Brook,105,228,3.23
        channel,Brook,105,203,3.23
        culvert,Sluice,105,218,3.12
        culvert,Sluice,105,212,3.12
        channel,Drain,135,228,4.01
        channel,Drain,135,203,4.01
        channel,Ditch,145,228,4.01
        channel,Ditch,145,203,4.01
        """,
    )
    expect run_command("grid lines -o out -c list --decimals 1").exit_code == 0
    expect read_file("list") == list_heading + """
      opened,2,1,105.125,215.375,3.1,Dike,Brook,Sluice
      no_data,2,3,125.125,215.375,8.1,Dike,,
      blocked,2,4,135.125,215.375,8.1,Dike,Drain,
      blocked,2,5,145.125,215.375,8.125,Dike,Ditch,

      """
  })
}

test "a wide line's heights are rounded too" with scenarios {
  with_tool(() => {
    points = [
      "levee,Dike,5,25,8.27,20", "levee,Dike,45,25,8.27,20",
      "channel,Brook,25,45,3.74,", "channel,Brook,25,5,2.94,",
      "culvert,Sluice,25,38,3.31,2", "culvert,Sluice,25,12,3.31,2",
    ]
    expect burn(level(5, 5), points, "--width width --decimals 1").stdout == """
      5 5 3.6 5 5
      8.3 8.3 3.3 8.3 8.3
      8.3 8.3 3.2 8.3 8.3
      8.3 8.3 3 8.3 8.3
      5 5 2.9 5 5

      """
  })
}

test "three decimals are the default" with scenarios {
  option = each("", "--decimals 3")
  with_tool(() => {
    points = [
      "levee,Dike,5,15,8.127", "levee,Dike,35,15,8.227",
      "channel,Brook,5,5,3.066", "channel,Brook,35,5,2.966",
    ]
    expect burn(level(4, 2, "5.00"), points, option).stdout
      == "8.144 8.177 8.211 8.227\n3.049 3.016 2.982 2.966\n"
  })
}

test "any other number of decimals is refused, and nothing is written" with scenarios {
  value = each("4", "1.5", "-1", "2.0", "two", "99999999999999999999", "")
  with_tool(() => {
    ran = burn(level(2, 1), ["levee,Dike,5,5,8", "levee,Dike,15,5,8"], "--decimals {value}")
    expect ran.exit_code == 2 and ran.stdout == "" and ran.stderr.contains("--decimals")
    expect read_file("list") is none
  })
}

const brook_bed = ["channel,Brook,5,5,3", "channel,Brook,35,5,3"]

test "a hole that's spelled in single precision gets the bed, and is listed" with scenarios {
  with_tool(() => {
    expect burn("5 -9999.900390625 -9999.9 -9999.91", brook_bed, no_data: "-9999.9").stdout
      == "3 3 3 -9999.91"
    expect read_file("list")
      == "{list_heading}no_data,1,2,15,5,3,,Brook,\nno_data,1,3,25,5,3,,Brook,\n"
  })
}

test "so does the lowest number in single precision" with scenarios {
  with_tool(() => {
    expect burn("5 -3.4028234663852885981e+38 5 5", brook_bed, no_data: "-3.4028235e+38").stdout
      == "3 3 3 3"
    expect read_file("list") == "{list_heading}no_data,1,2,15,5,3,,Brook,\n"
  })
}

test "a crest moves on until it's no hole in single precision" with scenarios {
  with_tool(() => {
    expect burn("5 5", ["levee,Dike,5,5,65535", "levee,Dike,15,5,65535"], no_data: "65535").stdout
      == "65535.002 65535.002"
  })
}

test "whatever fails, the grid is the old one or the whole new one" with scenarios {
  with_tool(() => {
    write_file("out", ground)
    check_all_or_nothing("grid lines -o out -c list", ignored_files: ["list"])
  })
}

test "whatever fails, the list is the old one or the whole new one" with scenarios {
  with_tool(() => {
    write_file("list", "old")
    check_all_or_nothing("grid lines -o out -c list", ignored_files: ["out"])
  })
}

// Returns a grid in two parts, the first of which is long enough for a run to begin writing.
fn halves() -> (Text, Text) {
  ("{heading}3 3 3 3 3 3{" ".repeat(2 * piece_size)}", "3 3 3 3 3 3")
}

test "a run that's interrupted leaves the folder as it was" with scenarios {
  (signal, out) = (each<unix.SignalKind>(:int, :term, :hup), each("out", "-"))
  with_tool(() => {
    write_file("out", "old")
    before = io.list_names(".")
    running = start_command("- lines -o {out} -c list")
    running.type_text(halves().0)
    _ = tasks.sleep(1s)
    running.signal(signal)
    expect running.wait_for_exit(1s) is some(exit_code) and exit_code > 128
    expect io.list_names(".") == before and read_file("out") == "old"
  })
}

test "so does one whose reader goes away" with scenarios {
  outputs = each("-o - -c list", "-o /dev/stdout -c list", "-o out -c /dev/stdout")
  with_tool(() => {
    before = io.list_names(".")
    running = start_command("- lines {outputs}")
    running.close_output()
    running.type_text(halves().0 + halves().1)
    running.close_input()
    expect running.wait_for_exit(1s) == 2
    expect running.stderr() == "levees: standard output: it's closed\n"
    expect io.list_names(".") == before
  })
}

test "Ctrl-C just after the list is saved doesn't leave it beside the old grid" with scenarios {
  with_tool(() => {
    write_file("out", "old")
    write_file("list", "old")
    set_disk_fault(:slow(1s))
    running = start_command("grid lines -o out -c list")
    scenarios.wait_for(1m, () => read_file("list") == listed)
    running.signal(:int)
    expect running.wait_for_exit(1m) is some(exit_code) and exit_code > 128
    expect read_file("out") == burned
  })
}

// Gives both outputs old contents, with a link to each. Returns all the names in the folder.
fn write_old_outputs() -> List<Text> {
  for name in ["out", "list"] { write_file(name, "old") }
  file_details.make_symlink("out", "to_out")
  file_details.make_symlink("list", "to_list")
  io.list_names(".")
}

fn are_both_old() -> Bool { read_file("out") == "old" and read_file("list") == "old" }

fn are_both_new() -> Bool { read_file("out") == burned and read_file("list") == listed }

const two_files = ["-o out -c list", "-o to_out -c to_list"]

test "a signal at any moment leaves both old files or both new ones, and no other" with scenarios {
  (signal, outputs) = (each<unix.SignalKind>(:int, :term, :hup), each(two_files))
  (sync_time, half_syncs) = (each(500ms, 20s), each(0..14))
  with_tool(() => {
    before = write_old_outputs()
    set_disk_fault(:slow(sync_time), optional: true)
    running = start_command("grid lines {outputs}")
    _ = tasks.sleep(sync_time * half_syncs / 2)
    running.signal(signal)
    expect running.wait_for_exit(10 * sync_time) is some(exit_code)
      and (are_both_new() or (exit_code > 128 and are_both_old()))
    expect io.list_names(".") == before
  })
}

test "wherever the disk fills up, both files are old unless the run succeeds" with scenarios {
  (outputs, room) = (each(two_files), 16 * each(0..=(burned.size + listed.size).ceil_div(16)))
  with_tool(() => {
    before = write_old_outputs()
    main_host().edit_disk(disk => { disk.free_bytes = room })
    ran = run_command("grid lines {outputs}")
    if room < burned.size + listed.size {
      expect ran.exit_code == 2 and are_both_old()
    } else {
      expect ran.exit_code == 0 and are_both_new()
    }

    expect io.list_names(".") == before
  })
}

test "neither file is replaced until the disk has kept both" with scenarios {
  (outputs, good_syncs) = (each(two_files), each(0, 1))
  with_tool(() => {
    before = write_old_outputs()
    set_disk_fault(:error_after(good_syncs))
    expect run_command("grid lines {outputs}").exit_code == 2
    expect are_both_old() and io.list_names(".") == before
  })
}

test "the grid isn't written if its conflicts can't be" with scenarios {
  with_tool(() => {
    expect run_command("grid lines -o out -c absent/list").exit_code == 2
    expect read_file("out") is none
  })
}

test "a grid of several strips and pieces matches the model" (from_pipe: Bool) with scenarios {
  sample = samples.draw(40, 2 * strip_rows + 9)
  grid = sample.header + sample.cell_text()
  expect grid.size > piece_size
  expected = model.burn(sample)
  with_tool(() => {
    write_file("grid", grid)
    write_file("lines", sample.survey_text())
    ran = if from_pipe {
      run_command("- lines -o out -c list", input: grid)
    } else {
      run_command("grid lines -o out -c list")
    }

    expect ran == CommandResult { stderr: "levees: {expected.summary}\n" }
    expect read_file("out") == sample.header + expected.cells
    expect read_file("list") == expected.conflicts
  })
}

test "a cell is read whole, wherever in it a piece ends" with scenarios {
  with_tool(() => {
    // The first touched cell is the second one.
    for inside in 0..=5 {
      padding = " ".repeat(piece_size - heading.size - "3.00 ".size - inside)
      expect run_command(
        "- lines -o - -c list",
        input: ground.replace(heading, heading + padding),
      ).stdout == burned.replace(heading, heading + padding)
    }
  })
}

test "damage that's found after writing has begun leaves both old outputs" with scenarios {
  with_tool(() => {
    write_file("out", "old")
    write_file("list", "old")
    start = "{heading}{"3.00 ".repeat(9)}{" ".repeat(2 * piece_size)}"
    for (rest, message) in [
      ("3 3", "there are fewer cells than the header says"),
      ("3 3 3 3", "there are more cells than the header says"),
      ("x 3 3", "the cell at row 3, column 2 isn't a height"),
    ] {
      write_file("grid", start + rest)
      expect run_command("grid lines -o out -c list") == refused(1, "grid: {message}")
      expect read_file("out") == "old" and read_file("list") == "old"
    }
  })
}
