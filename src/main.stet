// The command: it opens the files, and streams the grid through a Burner.
import cli
import io
import system
import ./burner { BadGrid, Burner }
import ./header { BadHeader, Header }
import ./survey { BadSurvey, Line }
import ./words

const piece_size = 1 << 16  // The header has to be within the first piece.
const strip_rows = 64

// Burns surveyed levees and channels into a height grid.
data Options {
  grid: cli.FileOrDash,  // an Esri ASCII grid, or - for standard input
  lines: cli.File,       // a CSV file of points, with the columns kind, name, x, y and z
  out: cli.FileOrDash,   // where to write the altered grid, or - for standard output
}

Options is cli.Cli { grid as "GRID", lines as "LINES", out as "-o --out FILE" }

// Returns why the outputs can't be written, if they can't.
fn overlap(options: Options) -> Str? {
  out = try options.out.path()
  for input in [options.grid.path(), options.lines.path()] {
    if input is some(path) and io.is_same_file(path, out) { return "--out is one of the inputs" }
  }

  none
}

// Buffers the next piece of the input, which has only whole words, and returns its size. That's 0
// only at the end.
fn fill_piece(edit input: io.Reader) -> Size {
  var wanted = piece_size
  while input.fill(wanted) >= wanted {
    size = words.finished(input.buffered()).size
    if size > 0 { return size }
    wanted *= 2
  }

  input.buffered().size
}

fn copy_grid(
  edit input: io.Reader,
  grid: Header,
  lines: [Line],
  write: fn([u8]) fails io.Error,
) -> Int {
  write(input.buffered()[..grid.size])
  input.skip(grid.size)

  // A strip's memory grows with the grid's width, so a damaged header isn't trusted with that.
  if input.fill(grid.layout.columns) < grid.layout.columns { fail BadGrid.too_few_cells }

  var burner = Burner(grid, lines, strip_rows)
  loop {
    size = fill_piece(edit input)
    if size == 0 { break }
    burner.feed(input.buffered()[..size], write)
    input.skip(size)
  }

  burner.finish()
  burner.changed_cells
}

fn run(options: Options) -> u8 {
  if overlap(options) is some(reason) { return report(2, reason) }
  var input = io.reader_or_stdin(options.grid.path())
  size = fill_piece(edit input)
  grid = header.parse(input.buffered()[..size])
  lines = survey.parse(io.read_text(options.lines.path()), grid)

  var changed_cells = 0
  io.save_or_print(options.out.path(), write => {
    changed_cells = copy_grid(edit input, grid, lines, write)
  })

  report(0, "changed {changed_cells.with_noun("cell", "cells")}")
}

fn report(exit_code: u8, message: Str) -> u8 {
  io.report(exit_code, "levees: {system.unquoted_line(message)}")
}

fn main() -> u8 {
  options = cli.read<Options>("levees") catch e { return cli.report(e) }
  run(options) catch failure {
    match failure {
      BadHeader(e) => report(1, "{options.grid.text()}: {e}")
      BadGrid(e) => report(1, "{options.grid.text()}: {e}")
      BadSurvey(e) => report(1, "{options.lines.text()}: {e}")
      io.Error(e) => report(2, e.unquoted())
    }
  }
}
