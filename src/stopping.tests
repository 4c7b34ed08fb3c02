// Stops the command while it writes. test/signals.sh does that to runs that are busy or stuck.
import unix
import server/scenarios { read_file, set_disk_fault, start_command, write_file }
import ./main { burned, heading, listed, with_tool }
import ./outputs { are_both_new, are_both_old, two_files, write_old_outputs }
import ./pieces { piece_size }

// Returns a grid in two parts, the first of which is long enough for a run to begin writing.
fn halves() -> (Text, Text) {
  ("{heading}3 3 3 3 3 3{" ".repeat(2 * piece_size)}", "3 3 3 3 3 3")
}

test "a run that's interrupted leaves the folder as it was" with scenarios {
  (signal, out) = (each<unix.SignalKind>(:int, :term, :hup), each("out", "-"))
  with_tool(() => {
    write_file("out", "old")
    before = io.list_names(".")
    running = start_command("- lines -o {out} -c list")
    running.type_text(halves().0)
    _ = tasks.sleep(1s)
    running.signal(signal)
    expect running.wait_for_exit(1s) is some(exit_code) and exit_code > 128
    expect io.list_names(".") == before and read_file("out") == "old"
  })
}

test "a run whose reader goes away leaves the folder as it was" with scenarios {
  outputs = each("-o - -c list", "-o /dev/stdout -c list", "-o out -c /dev/stdout")
  with_tool(() => {
    before = io.list_names(".")
    running = start_command("- lines {outputs}")
    running.close_output()
    running.type_text(halves().0 + halves().1)
    running.close_input()
    expect running.wait_for_exit(1s) == 2
    expect running.stderr() == "levees: standard output: it's closed\n"
    expect io.list_names(".") == before
  })
}

test "Ctrl-C just after the list is saved doesn't leave it beside the old grid" with scenarios {
  with_tool(() => {
    write_file("out", "old")
    write_file("list", "old")
    set_disk_fault(:slow(1s))
    running = start_command("grid lines -o out -c list")
    scenarios.wait_for(1m, () => read_file("list") == listed)
    running.signal(:int)
    expect running.wait_for_exit(1m) is some(exit_code) and exit_code > 128
    expect read_file("out") == burned
  })
}

test "a signal at any moment leaves both old files or both new ones, and no other" with scenarios {
  (signal, outputs) = (each<unix.SignalKind>(:int, :term, :hup), each(two_files))
  (sync_time, half_syncs) = (each(500ms, 20s), each(0..14))
  with_tool(() => {
    before = write_old_outputs()
    set_disk_fault(:slow(sync_time), optional: true)
    running = start_command("grid lines {outputs}")
    _ = tasks.sleep(sync_time * half_syncs / 2)
    running.signal(signal)
    expect running.wait_for_exit(10 * sync_time) is some(exit_code)
      and (are_both_new() or (exit_code > 128 and are_both_old()))
    expect io.list_names(".") == before
  })
}
