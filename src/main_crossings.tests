// Runs the command on thin lines: which cells they take, and what happens where they cross.
import server/scenarios { CommandResult, read_file, run_command, write_file }
import ./main { burn, burned, crossing, level, list_heading, with_tool }

test "a line takes the cells that it touches at a corner, or along an edge" with scenarios {
  with_tool(() => {
    points = [
      "levee,Dike,5,35,8", "levee,Dike,35,5,8",
      "channel,Ditch,60,35,3", "channel,Ditch,60,15,3",
    ]
    expect burn(level(7, 4), points).stdout == """
      8 8 5 5 5 3 3
      8 8 8 5 5 3 3
      5 8 8 8 5 3 3
      5 5 8 8 5 5 5

      """
  })
}

test "a channel that leaves the grid and comes back is listed as split" with scenarios {
  with_tool(() => {
    brook: List<Text> = ["-5,25", "5,25", "5,35", "15,35", "15,-5", "25,-5", "25,5", "25,-8"]
    points = brook.map(place => "channel,Brook,{place},3")
      + ["35,25", "35,30", "38,25"].map(place => "channel,Drain,{place},3")
      + ["42,5", "55,10", "42,15"].map(place => "levee,Dike,{place},8")
    expect burn(level(5, 3), points.map(point => point[..])) == CommandResult {
      stdout: "3 3 5 3 5\n5 3 5 5 8\n5 3 3 5 8\n",
      stderr: "levees: changed 8 cells; conflicts: 2 outside, 2 split\n",
    }

    expect read_file("list") == """
      conflict,row,column,x,y,height,levees,channels,culverts
      outside,,,-5,25,,,Brook,
      split,,,5,35,,,Brook,
      split,,,15,-5,,,Brook,
      outside,,,55,10,,Dike,,

      """
  })
}

test "a culvert opens the crossing, and one that misses is listed" with scenarios {
  with_tool(() => {
    pipes =
      "culvert,Pipe,114,215,1\nculvert,Pipe,116,215,1\nculvert,Far,135,201,9\nculvert,Far,136,201,9"
    write_file("piped", "{crossing}\n{pipes}")
    expect run_command("grid piped -o - -c list") == CommandResult {
      stdout: burned.replace("5.75", "1"),
      stderr: "levees: changed 6 cells; conflicts: 1 opened, 1 no_levee\n",
    }

    expect read_file("list") == """
      conflict,row,column,x,y,height,levees,channels,culverts
      opened,2,2,115,215,1,Dike,Brook,Pipe
      no_levee,,,135,201,,,,Far

      """
  })
}

test "a pipe along a ditch leaves the dike beside it closed" with scenarios {
  with_tool(() => {
    ran = burn(level(5, 3), [
      "levee,Dike,0,18,8", "levee,Dike,50,18,8",
      "channel,Ditch,0,12,3", "channel,Ditch,50,12,3",
      "culvert,Gate,22,12,3", "culvert,Gate,28,12,3",
    ])
    expect ran.stdout == "5 5 5 5 5\n8 8 8 8 8\n5 5 5 5 5\n"
    expect read_file("list") == list_heading + """
      blocked,2,1,5,15,8,Dike,Ditch,
      blocked,2,2,15,15,8,Dike,Ditch,
      blocked,2,3,25,15,8,Dike,Ditch,Gate
      blocked,2,4,35,15,8,Dike,Ditch,
      blocked,2,5,45,15,8,Dike,Ditch,
      no_levee,,,22,12,,,,Gate

      """
  })
}

test "a culvert that touches a dike opens it, and one that's short doesn't" with scenarios {
  end = each("17.999", "17.99999999999999999999")
  with_tool(() => {
    _ = burn(level(5, 3), [
      "levee,Dike,0,18,8",
      "levee,Dike,50,18,8",
      "culvert,Touches,15,12,3",
      "culvert,Touches,15,18,3",
      "culvert,Short,35,12,3",
      "culvert,Short,35,{end},3",
    ])
    expect read_file("list") == list_heading + """
      opened,2,2,15,15,3,Dike,,Touches
      blocked,2,4,35,15,8,Dike,,Short
      no_levee,,,35,12,,,,Short

      """
  })
}

test "a culvert under one dike leaves another in the same cell closed" with scenarios {
  with_tool(() => {
    _ = burn(level(5, 3), [
      "levee,Summer dike,0,12,6",
      "levee,Summer dike,50,12,6",
      "levee,Main dike,0,18,8",
      "levee,Main dike,50,18,8",
      "channel,Brook,25,0,2",
      "channel,Brook,25,30,2",
      "culvert,Small pipe,25,11,2",
      "culvert,Small pipe,25,13,2",
    ])
    expect read_file("list")
      == "{list_heading}blocked,2,3,25,15,8,Summer dike; Main dike,Brook,Small pipe\n"
  })
}

test "a culvert's floor is no sill" with scenarios {
  with_tool(() => {
    ran = burn(level(5, 3), [
      "levee,Dike,0,15,8", "levee,Dike,50,15,8",
      "channel,Brook,25,0,1", "channel,Brook,25,30,1",
      "culvert,Pipe,25,12,4.5", "culvert,Pipe,25,18,4.5",
    ])
    expect ran.stdout == "5 5 1 5 5\n8 8 1 8 8\n5 5 1 5 5\n"
  })
}

test "a ditch doesn't carry a culvert's reach to a drain that has none" with scenarios {
  with_tool(() => {
    ran = burn(level(7, 5), [
      "levee,Dike,0,25,8", "levee,Dike,70,25,8",
      "culvert,Sluice,15,21,4", "culvert,Sluice,15,29,4",
      "channel,Drain,25,0,1", "channel,Drain,25,50,1",
      "channel,Ditch,0,21,4.5", "channel,Ditch,70,21,4.5",
    ])
    beside = "5 5 1 5 5 5 5\n".repeat(2)
    expect ran.stdout == "{beside}4.5 4 8 8 8 8 8\n{beside}"
    expect read_file("list") == list_heading + """
      opened,3,1,5,25,4.5,Dike,Ditch,
      opened,3,2,15,25,4,Dike,Ditch,Sluice
      blocked,3,3,25,25,8,Dike,Drain; Ditch,
      blocked,3,4,35,25,8,Dike,Ditch,
      blocked,3,5,45,25,8,Dike,Ditch,
      blocked,3,6,55,25,8,Dike,Ditch,
      blocked,3,7,65,25,8,Dike,Ditch,

      """
  })
}
