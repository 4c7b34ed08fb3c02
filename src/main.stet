// The command: it reads its options and its inputs, has the outputs written, and reports the
// outcome.
import cli
import exec
import file_changes
import io
import system { Stat }
import tasks { StopReport }
import ./burner { BadGrid, Burner }
import ./geometry { height_places }
import ./header { BadHeader }
import ./outputs
import ./overlaps { Files, Overlap, check_outputs }
import ./pieces { burn_cells, fill_piece }
import ./precision { HeightPlaces }
import ./stopping { Stopped }
import ./survey { BadSurvey }

const strip_rows = 64

// The only way to write a file is to save it whole. Nothing is saved or printed until the outputs
// have been compared with the inputs.
claim before io.save_or_print(_, _) { check_outputs returned _ }
claim before file_changes.save_by_writer(_, _, _) { check_outputs returned _ }
claim before exec.output_to(_, _) { check_outputs returned _ }
claim before io.write_stdout(_) { check_outputs returned _ }

claim never uses files except [
  files.read,
  io.save_or_print,
  file_changes.save_by_writer,
  file_changes.Writer.add,
  file_changes.Writer.sync,
  exec.output_to,
]

// Burns surveyed levees, channels and culverts into a height grid.
data Options {
  grid: cli.FileOrDash,  // an Esri ASCII grid, or - for standard input
  lines: cli.File,  // a CSV file of points, with the columns kind, name, x, y and z
  out: cli.FileOrDash,  // where to write the altered grid
  conflicts: cli.File,  // where to write the list of conflicts, as CSV
  width: WidthColumn?,  // the survey's column of full widths, in the grid's units
  decimals: HeightPlaces = height_places,  // round crests up and beds down to N decimals
}

type WidthColumn = Text where not survey.is_needed_column(it), "can't be kind, name, x, y or z"

Options is cli.Cli {
  grid as "GRID",
  lines as "LINES",
  out as "-o --out FILE",
  conflicts as "-c --conflicts FILE",
  width as "--width COLUMN",
  decimals as "--decimals N"
}

// Also returns which file the grid is, even if it's redirected to standard input.
fn open_grid(path: Path?) -> (io.Reader, Stat?) {
  if path is some(named) { return (io.reader(named), io.stat(named)) }
  redirected = io.open_stdin() else return (io.stdin(), io.stat("/dev/stdin"))
  stat = redirected.stat()
  (redirected.into_reader(), stat)
}

fn run(options: Options) -> u8 {
  claim if succeeds { burn_cells returned _ }

  var (input, grid_file) = open_grid(options.grid.path())
  files = Files {
    grid: grid_file,
    lines: options.lines.path(),
    out: options.out.path(),
    conflicts: options.conflicts.path(),
  }

  check_outputs(files)
  size = fill_piece(edit input)
  grid = header.parse(input.buffered()[..size])
  lines = survey.parse(io.read(files.lines), grid, options.width)
  var burner = Burner(grid, lines, strip_rows, options.decimals)

  // A strip's memory grows with the grid's width, so a damaged header isn't trusted with that.
  if input.fill(grid.layout.columns) < grid.layout.columns { fail BadGrid.too_few_cells }

  stopping.until_signal(() => outputs.write_both(files, edit input, edit burner))
  report(0, burner.summary())
}

fn report(exit_code: u8, message: Str) -> u8 {
  io.report(exit_code, "levees: {system.unquoted_line(message)}")
}

fn main() -> u8 {
  options = cli.read<Options>("levees") catch e { return cli.report(e) }

  run(options) catch failure {
    match failure {
      BadHeader(e) => report(1, "{options.grid.text()}: {e}")
      BadGrid(e) => report(1, "{options.grid.text()}: {e}")
      BadSurvey(e) => report(1, "{options.lines.text()}: {e}")
      Overlap(e) => report(2, e.message)
      io.Error(e) => report(2, e.unquoted())
      Stopped(_) => 2  // The program ends by its signal instead.

      // The planning of a strip ran out of memory, or panicked.
      StopReport(crash) => report(if crash.reason is :memory { 102 } else { 101 }, "{crash}")
    }
  }
}
