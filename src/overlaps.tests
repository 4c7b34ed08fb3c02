// Runs the command with outputs that overlap. test/overlap.sh does that through real streams.
import file_details
import server/scenarios { main_host, read_file, run_command, write_file }
import ./main { burned, crossing, ground, listed, refused, with_tool }

test "an output never overwrites an input, or the other output" with scenarios {
  with_tool(() => {
    before = io.list_names(".")
    for input in ["grid", "./grid", "./lines"] {
      expect run_command("grid lines -o {input} -c list")
        == refused(2, "--out is one of the inputs")
      expect run_command("grid lines -o out -c {input}")
        == refused(2, "--conflicts is one of the inputs")
    }

    expect run_command("grid lines -o out -c ./out")
      == refused(2, "--out and --conflicts are the same file")

    expect read_file("grid") == ground and read_file("lines") == crossing
    expect io.list_names(".") == before
  })
}

// Ways to name one of the two files in d, on a disk that ignores case.
table Spelling  | path: Str    | file: Str {
  plain         | "d/a"        | "a"
  dotted        | "./d/../d/a" | "a"
  capital       | "d/A"        | "a"
  linked        | "to_a"       | "a"
  linked_twice  | "to_to_a"    | "a"
  linked_folder | "to_d/a"     | "a"
  other         | "d/b"        | "b"
  other_linked  | "to_b"       | "b"
}

test "both outputs are kept, or the run is refused, however they're named" with scenarios {
  (out, list, are_new) = (each(Spelling.all), each(Spelling.all), each(true, false))
  with_tool(() => {
    main_host().edit_disk(disk => { disk.ignores_case = true })
    io.make_folders("d")
    file_details.make_symlink("d/a", "to_a")
    file_details.make_symlink("to_a", "to_to_a")
    file_details.make_symlink("d/b", "to_b")
    file_details.make_symlink("d", "to_d")
    if not are_new {
      for file in ["d/a", "d/b"] { write_file(file, "old") }
    }

    ran = run_command("grid lines -o {out.path} -c {list.path}")
    if out.file == list.file {
      expect ran == refused(2, "--out and --conflicts are the same file")
      expect are_new or read_file("d/{out.file}") == "old"
    } else {
      expect ran.exit_code == 0
      expect io.read_text("d/{out.file}") == burned and io.read_text("d/{list.file}") == listed
    }
  })
}
