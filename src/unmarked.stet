// Finds the lines that take a cell but have no mark there, because another line's mark already asks
// as much. That's only asked of a cell with a conflict, whose row in the list has to name them all.
import tasks
import ./fringe { Fringe }
import ./geometry { Bands, Index, Layout }

// A wide stretch of a line, which went without a mark somewhere in a strip.
pub data Outdone { line: Size, fringe: Fringe, rows: Bands }

// The columns that one of the stretches may take in a row.
data Span { stretch: Size, columns: Bands }

// `waiting` has the spans in `row` that begin further right, with the leftmost last.
pub type Unmarked {
  stretches: List<Outdone>,
  row: Index? = none,
  waiting: List<Span> = [],
  active: List<Span> = [],
}

pub fn Unmarked.new(take stretches: List<Outdone>) -> Unmarked { Unmarked { stretches } }

pub type Canceled {}

// Returns the lines whose stretches have a cell in their fringes. Cells come in reading order.
pub fn Unmarked.lines_at(edit self, layout: Layout, cell: Int) -> List<Size> {
  if @stretches.is_empty() { return [] }

  // Thousands of lines may take each cell, and then naming them takes far longer than planning did.
  if not tasks.yield_now() { fail Canceled {} }
  (row, column) = (cell / layout.columns, cell % layout.columns)
  if @row != row { @begin_row(layout, row) }
  @active.append(@waiting.split_off(@waiting.partition_point(span => span.columns.first > column)))
  @active.retain(span => span.columns.last >= column)

  var lines = Set<Size>()
  for span in @active {
    Outdone { line, fringe, .. } = @stretches[span.stretch]
    if not lines.has(line) and fringe.height(layout.side, row, column) is not none {
      lines.add(line)
    }
  }

  lines.keys()
}

fn Unmarked.begin_row(edit self, layout: Layout, row: Index) {
  @row = row
  @active.clear()
  @waiting.clear()
  for at, stretch in @stretches {
    if stretch.rows.first <= row <= stretch.rows.last {
      @waiting.push(Span { stretch: at, columns: stretch.fringe.columns(layout, row) })
    }
  }

  @waiting.sort_by_int(span => -span.columns.first)
}
