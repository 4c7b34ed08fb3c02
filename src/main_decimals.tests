// Runs the command with --decimals.
import server/scenarios { CommandResult, read_file, run_command, write_file }
import ./main { burn, level, list_heading, with_tool }

test "three decimals are the default" with scenarios {
  option = each("", "--decimals 3")
  with_tool(() => {
    points = [
      "levee,Dike,5,15,8.127", "levee,Dike,35,15,8.227",
      "channel,Brook,5,5,3.066", "channel,Brook,35,5,2.966",
    ]
    expect burn(level(4, 2, "5.00"), points, option).stdout
      == "8.144 8.177 8.211 8.227\n3.049 3.016 2.982 2.966\n"
  })
}

test "any other number of decimals is refused, and nothing is written" with scenarios {
  value = each("4", "1.5", "-1", "2.0", "two", "99999999999999999999", "")
  with_tool(() => {
    ran = burn(level(2, 1), ["levee,Dike,5,5,8", "levee,Dike,15,5,8"], "--decimals {value}")
    expect ran.exit_code == 2 and ran.stdout == "" and ran.stderr.contains("--decimals")
    expect read_file("list") is none
  })
}

test "new heights are rounded to centimeters" with scenarios {
  with_tool(() => {
    points = [
      "levee,Dike,5,25,8.127", "levee,Dike,35,25,8.127",
      "channel,Brook,5,5,3.062", "channel,Brook,35,5,2.762",
    ]
    expect burn(level(4, 3, "5.00"), points, "--decimals 2") == CommandResult {
      stdout: "8.13 8.13 8.13 8.13\n5.00 5.00 5.00 5.00\n3.01 2.91 2.81 2.76\n",
      stderr: "levees: changed 8 cells; no conflicts\n",
    }
  })
}

test "a whole height has no point, and zero has no sign" with scenarios {
  with_tool(() => {
    points = [
      "levee,Dike,5,35,9.6",
      "levee,Dike,25,35,9.6",
      "levee,Polder bank,5,25,-0.3",
      "levee,Polder bank,25,25,-0.3",
      "channel,Brook,5,15,2.3",
      "channel,Brook,25,15,2.3",
      "channel,Drain,5,5,-1.7",
      "channel,Drain,25,5,-1.7",
    ]
    expect burn("5 5 5\n-5 -5 -5\n5 5 5\n5 5 5\n", points, "--decimals 0").stdout
      == "10 10 10\n0 0 0\n2 2 2\n-2 -2 -2\n"
  })
}

test "ground that's left alone keeps its bytes, whatever the decimals" with scenarios {
  with_tool(() => {
    cells = "7.955 7.960 7.97 8.4567\n5.1234 5.50 5e0 -9999\n3.045 3.040 3.02 2.9876\n"
    points = [
      "levee,Dike,5,25,7.96", "levee,Dike,35,25,7.96",
      "channel,Brook,5,5,3.04", "channel,Brook,35,5,3.04",
    ]
    expect burn(cells, points, "--decimals 1").stdout
      == "8 7.960 7.97 8.4567\n5.1234 5.50 5e0 -9999\n3 3.040 3.02 2.9876\n"
  })
}

test "a crest is never rounded down, nor a bed up, nor either to no data" with scenarios {
  with_tool(() => {
    points = [
      "levee,Dike,5,5,8.1", "levee,Dike,6,5,8.1",
      "channel,Brook,15,5,2.9", "channel,Brook,16,5,2.9",
      "culvert,Deep,25,5,-9998.5", "culvert,Deep,26,5,-9998.5",
    ]
    expect burn(level(3, 1), points, "--decimals 0").stdout == "9 2 -10000\n"
  })
}

test "a wide line's heights are rounded too" with scenarios {
  with_tool(() => {
    points = [
      "levee,Dike,5,25,8.27,20", "levee,Dike,45,25,8.27,20",
      "channel,Brook,25,45,3.74,", "channel,Brook,25,5,2.94,",
      "culvert,Sluice,25,38,3.31,2", "culvert,Sluice,25,12,3.31,2",
    ]
    expect burn(level(5, 5), points, "--width width --decimals 1").stdout == """
      5 5 3.6 5 5
      8.3 8.3 3.3 8.3 8.3
      8.3 8.3 3.2 8.3 8.3
      8.3 8.3 3 8.3 8.3
      5 5 2.9 5 5

      """
  })
}

test "a conflict has the height that's written, and all of its position" with scenarios {
  with_tool(() => {
    write_file(
      "grid",
      """
        ncols 5
        nrows 3
        xllcorner 100.125
        yllcorner 200.375
        cellsize 10
        NODATA_value -9999
        5.00 5.00 5.00 5.00 5.00
        5.00 5.00 -9999 5.00 8.125
        5.00 5.00 5.00 5.00 5.00

        """,
    )
    write_file(
      "lines",
      """
        kind,name,x,y,z
        levee,Dike,103,215,8.07
        levee,Dike,147,215,8.07
        channel,Brook,105,228,3.23
        channel,Brook,105,203,3.23
        culvert,Sluice,105,218,3.12
        culvert,Sluice,105,212,3.12
        channel,Drain,135,228,4.01
        channel,Drain,135,203,4.01
        channel,Ditch,145,228,4.01
        channel,Ditch,145,203,4.01
        """,
    )
    expect run_command("grid lines -o out -c list --decimals 1").exit_code == 0
    expect read_file("list") == list_heading + """
      opened,2,1,105.125,215.375,3.1,Dike,Brook,Sluice
      no_data,2,3,125.125,215.375,8.1,Dike,,
      blocked,2,4,135.125,215.375,8.1,Dike,Drain,
      blocked,2,5,145.125,215.375,8.125,Dike,Ditch,

      """
  })
}
