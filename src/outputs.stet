// Writes the two outputs, in an order that replaces both files or neither.
import exec
import file_changes
import io
import system { Disk }
import ./burner { Burner }
import ./overlaps { Files, check_outputs }
import ./pieces { burn_cells }
import ./stopping { allowing_cancel, holding_cancel }

// A file is saved whole, and the rest are streams, which are written as the run goes. `other` is a
// device, a descriptor with a file behind it, or a link to any stream.
type Output = file(Path) | stdout | pipe(Path) | other(Path)

fn Output.at(name: Path?) -> Output {
  path = name else return :stdout
  if path.display() is "/dev/stdout" | "/dev/fd/1" { return :stdout }
  is_link = io.stat_no_follow(path)?.kind == :link
  match io.stat(path)?.kind else :file {
    :file if not is_link or Disk.save_target(path) is :other(_) => :file(path)
    :pipe if not is_link or is_descriptor(path) => :pipe(path)
    else => :other(path)
  }
}

fn is_descriptor(path: Path) -> Bool {
  ["/dev/fd/", "/proc/self/fd/", "/dev/stderr"].any(start => path.display().starts_with(start))
}

// save_or_print blocks while nobody reads a pipe, and then a cancel isn't noticed. The other two
// wait instead, but output_to refuses what's `other`.
fn Output.write<E>(self, fill: fn(fn([u8]) fails io.Error) fails E | io.Error) {
  match self {
    :stdout => fill(bytes => io.write_stdout(bytes))
    :pipe(path) => exec.output_to(path, fill)
    :file(path) | :other(path) => io.save_or_print(path, fill)
  }
}

// Burns the rest of the input, and writes the grid and the list of conflicts.
pub fn write_both(files: Files, edit input: io.Reader, edit burner: Burner) {
  claim if succeeds { burn_cells returned _ }

  match (Output.at(files.out), Output.at(files.conflicts)) {
    (:file(grid), :file(list)) => save_both(grid, list, files, edit input, edit burner)

    // A stream is finished first, so a file isn't replaced if the stream's last bytes are lost.
    (grid, list) if list is :file(_) =>
      list.write(write_list => stream(:grid, grid, write_list, edit input, edit burner))
    (grid, list) =>
      grid.write(write_grid => stream(:list, list, write_grid, edit input, edit burner))
  }
}

// A cancel only reaches the work of filling and syncing the two files. After that, both are put in
// place. The list goes first, so a new grid never appears without its conflicts.
fn save_both(grid: Path, list: Path, files: Files, edit input: io.Reader, edit burner: Burner) {
  claim if succeeds { burn_cells returned _ }

  holding_cancel(held => file_changes.save_by_writer(grid, grid_file => {
    file_changes.save_by_writer(list, list_file => allowing_cancel(held, () => {
      burn_cells(
        edit input,
        edit burner,
        bytes => grid_file.add(bytes),
        bytes => list_file.add(bytes),
      )
      grid_file.sync()
      list_file.sync()
    }))

    // Two new names may only turn out to be one file now that the list is saved, through a link or
    // a disk that ignores case.
    check_outputs(files)
  }))
}

type Content = grid | list

// Sends one of the two to a stream, while the caller has the other's output open. It's apart from
// write_both to keep the proof of its claim small.
fn stream(
  content: Content,
  output: Output,
  write_other: fn([u8]) fails io.Error,
  edit input: io.Reader,
  edit burner: Burner,
) {
  claim if succeeds { burn_cells returned _ }

  output.write(write => match content {
    :grid => burn_cells(edit input, edit burner, write, write_other)
    :list => burn_cells(edit input, edit burner, write_other, write)
  })
}
