// Refuses a run that would write over an input, or write both outputs to one place.
import io
import system { Stat }

pub table Overlap | message: Str {
  list_is_input   | "--conflicts is one of the inputs"
  out_is_input    | "--out is one of the inputs"
  out_is_list     | "--out and --conflicts are the same file"
}

// The files of a run. `grid` says which file the grid is, since it may come on standard input. No
// `out` stands for standard output.
pub data Files { grid: Stat?, lines: Path, out: Path?, conflicts: Path }

pub fn check_outputs(files: Files) {
  inputs = [files.grid, io.stat(files.lines)]
  if is_among(files.conflicts, inputs) { fail Overlap.list_is_input }
  out: Path = files.out else "/dev/stdout"
  if is_among(out, inputs) { fail Overlap.out_is_input }
  if is_same_output(out, files.conflicts) { fail Overlap.out_is_list }
}

// A terminal or /dev/null may be shared. is_within can compare files that don't exist yet, but it
// refuses a pipe such as /dev/fd/63.
fn is_same_output(first: Path, second: Path) -> Bool {
  if io.stat(first)?.kind == :char_device { return false }
  if io.exists(first) or io.exists(second) { return io.is_same_file(first, second) }
  io.is_within(first, second) and io.is_within(second, first)
}

// What's written to a terminal or a socket doesn't change what's read from it.
fn is_among(path: Path, inputs: [Stat?]) -> Bool {
  existing = io.stat(path) else return false
  if existing.kind is :char_device | :socket { return false }
  inputs.any(input => input is some(stat) and stat.is_same_file(existing))
}
