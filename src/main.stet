// The command: it opens the files, and streams the grid through a Burner.
import cli
import io
import system
import ./burner { BadGrid, Burner }
import ./header { BadHeader }
import ./survey { BadSurvey }
import ./words

const piece_size = 1 << 16  // The header has to be within the first piece.
const strip_rows = 64

// Burns surveyed levees, channels and culverts into a height grid.
data Options {
  grid: cli.FileOrDash,  // an Esri ASCII grid, or - for standard input
  lines: cli.File,       // a CSV file of points, with the columns kind, name, x, y and z
  out: cli.FileOrDash,   // where to write the altered grid, or - for standard output
  conflicts: cli.File,   // where to write the list of conflicts, as CSV
}

Options is cli.Cli {
  grid as "GRID", lines as "LINES", out as "-o --out FILE", conflicts as "-c --conflicts FILE"
}

// Returns why the outputs can't be written, if they can't.
fn overlap(options: Options) -> Str? {
  conflicts = options.conflicts.path()
  if is_input(conflicts, options) { return "--conflicts is one of the inputs" }
  out = try options.out.path()
  if is_input(out, options) { return "--out is one of the inputs" }

  // Unlike is_same_file, this can compare files that don't exist yet.
  if io.is_within(out, conflicts) { return "--out and --conflicts are the same file" }
  none
}

fn is_input(path: Path, options: Options) -> Bool {
  io.is_same_file(path, options.lines.path())
    or (options.grid.path() is some(grid) and io.is_same_file(path, grid))
}

// Buffers the next piece of the input, which has only whole words, and returns its size. That's 0
// only at the end.
fn fill_piece(edit input: io.Reader) -> Size {
  var wanted = piece_size
  while input.fill(wanted) >= wanted {
    size = words.finished(input.buffered()).size
    if size > 0 { return size }
    wanted *= 2
  }

  input.buffered().size
}

fn burn_cells(
  edit input: io.Reader,
  edit burner: Burner,
  write_grid: fn([u8]) fails io.Error,
  write_conflicts: fn([u8]) fails io.Error,
) {
  loop {
    size = fill_piece(edit input)
    if size == 0 { break }
    burner.feed(input.buffered()[..size], write_grid)
    write_conflicts(burner.take_conflicts())
    input.skip(size)
  }

  burner.finish()
  write_conflicts(burner.take_conflicts())
}

fn run(options: Options) -> u8 {
  if overlap(options) is some(reason) { return report(2, reason) }
  var input = io.reader_or_stdin(options.grid.path())
  size = fill_piece(edit input)
  grid = header.parse(input.buffered()[..size])
  var burner = Burner(grid, survey.parse(io.read_text(options.lines.path()), grid), strip_rows)

  // A strip's memory grows with the grid's width, so a damaged header isn't trusted with that.
  if input.fill(grid.layout.columns) < grid.layout.columns { fail BadGrid.too_few_cells }

  // The inner file is saved first, so a new grid never appears without its conflicts.
  io.save_or_print(options.out.path(), write_grid => {
    io.save_or_print(options.conflicts.path(), write_conflicts => {
      write_grid(input.buffered()[..grid.size])
      input.skip(grid.size)
      burn_cells(edit input, edit burner, write_grid, write_conflicts)
    })
  })

  report(0, burner.summary())
}

fn report(exit_code: u8, message: Str) -> u8 {
  io.report(exit_code, "levees: {system.unquoted_line(message)}")
}

fn main() -> u8 {
  options = cli.read<Options>("levees") catch e { return cli.report(e) }
  run(options) catch failure {
    match failure {
      BadHeader(e) => report(1, "{options.grid.text()}: {e}")
      BadGrid(e) => report(1, "{options.grid.text()}: {e}")
      BadSurvey(e) => report(1, "{options.lines.text()}: {e}")
      io.Error(e) => report(2, e.unquoted())
    }
  }
}
