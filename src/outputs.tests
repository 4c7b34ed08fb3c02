// Runs the command so that it fails while it writes.
import file_details
import server/scenarios {
  check_all_or_nothing, main_host, read_file, run_command, set_disk_fault, write_file,
}
import ./main { burned, ground, heading, listed, refused, with_tool }
import ./pieces { piece_size }

// Gives both outputs old contents, with a link to each. Returns all the names in the folder.
pub fn write_old_outputs() -> List<Text> {
  for name in ["out", "list"] { write_file(name, "old") }
  file_details.make_symlink("out", "to_out")
  file_details.make_symlink("list", "to_list")
  io.list_names(".")
}

pub fn are_both_old() -> Bool { read_file("out") == "old" and read_file("list") == "old" }

pub fn are_both_new() -> Bool { read_file("out") == burned and read_file("list") == listed }

pub const two_files = ["-o out -c list", "-o to_out -c to_list"]

test "whatever fails, the grid is the old one or the whole new one" with scenarios {
  with_tool(() => {
    write_file("out", ground)
    check_all_or_nothing("grid lines -o out -c list", ignored_files: ["list"])
  })
}

test "whatever fails, the list is the old one or the whole new one" with scenarios {
  with_tool(() => {
    write_file("list", "old")
    check_all_or_nothing("grid lines -o out -c list", ignored_files: ["out"])
  })
}

test "wherever the disk fills up, both files are old unless the run succeeds" with scenarios {
  (outputs, room) = (each(two_files), 16 * each(0..=(burned.size + listed.size).ceil_div(16)))
  with_tool(() => {
    before = write_old_outputs()
    main_host().edit_disk(disk => { disk.free_bytes = room })
    ran = run_command("grid lines {outputs}")
    if room < burned.size + listed.size {
      expect ran.exit_code == 2 and are_both_old()
    } else {
      expect ran.exit_code == 0 and are_both_new()
    }

    expect io.list_names(".") == before
  })
}

test "neither file is replaced until the disk has kept both" with scenarios {
  (outputs, good_syncs) = (each(two_files), each(0, 1))
  with_tool(() => {
    before = write_old_outputs()
    set_disk_fault(:error_after(good_syncs))
    expect run_command("grid lines {outputs}").exit_code == 2
    expect are_both_old() and io.list_names(".") == before
  })
}

test "the grid isn't written if its conflicts can't be" with scenarios {
  with_tool(() => {
    expect run_command("grid lines -o out -c absent/list").exit_code == 2
    expect read_file("out") is none
  })
}

test "damage that's found after writing has begun leaves both old outputs" with scenarios {
  with_tool(() => {
    write_file("out", "old")
    write_file("list", "old")
    start = "{heading}{"3.00 ".repeat(9)}{" ".repeat(2 * piece_size)}"
    for (rest, message) in [
      ("3 3", "there are fewer cells than the header says"),
      ("3 3 3 3", "there are more cells than the header says"),
      ("x 3 3", "the cell at row 3, column 2 isn't a height"),
    ] {
      write_file("grid", start + rest)
      expect run_command("grid lines -o out -c list") == refused(1, "grid: {message}")
      expect read_file("out") == "old" and read_file("list") == "old"
    }
  })
}
