// Marks the fringes of wide lines, and spares them the marks that would make no difference.
import tasks
import ./cell_rules { Mark, demand }
import ./fringe { Fringe }
import ./geometry { Bands, Height, Index, Layout }
import ./placing { PlacedStretch, has_stretches, place }
import ./plans { only_adds }
import ./site { Site, is_in_fringe }

part sparing_proofs

// Where points are close together, hundreds of wide stretches may take one cell, whether they're of
// one line or of many. So a stretch only adds a mark if the latest one there doesn't cover it, and
// those that ask the most go first. `latest` has the position in `marks` of each column's latest
// mark.
pub fn add_fringes(
  edit marks: List<Mark>,
  stretches: [PlacedStretch],
  meeting_lines: Set<Size>,
  layout: Layout,
  rows: Bands,
  edit outdone: List<Outdone>,
  site: ProofOnly<Site>,
) {
  proved require are_meeting_lines(site, meeting_lines)
  proved require site.layout == layout, every placed in stretches { placed.is_of(site) }
  proved require every mark in marks { plans.is_labeled(site, mark) }
  claim only_adds(old marks, marks, site, rows)
  claim every placed in stretches {
    every row in max(rows.first, 0)..min(rows.last + 1, layout.rows) {
      has_fringe_of(marks, site, placed, row)
    }
  }

  var wide =
    stretches.filter(placed => placed.is_widened(layout)).map(placed => Wide(placed, meeting_lines))
  if wide.is_empty() { return }
  wide.sort_by(one => (one.group(), -demand(one.placed.kind, one.fringe.utmost_height())))
  prove every one in wide {
    one.placed.is_of(site)
      and one.placed.is_widened(layout)
      and one.is_shared == plans.shares_marks(site, one.placed.line)
  }

  prove every placed in stretches {
    if placed.is_widened(layout) {
      any one in wide { one.placed == placed }
    }
  }

  var latest = List<Size>.filled(layout.columns, 0)
  var is_outdone = List.filled(wide.size, false)
  in_grid = rows.within(layout.all_rows())
  for row in in_grid.first..in_grid.last + 1 {
    invariant only_adds(old marks, marks, site, rows)
    invariant every one in wide {
      every above in in_grid.first..row { has_fringe_of(marks, site, one.placed, above) }
    }

    spec before = marks
    for done, one in wide {
      invariant only_adds(before, marks, site, rows)
      invariant every earlier in 0..done { has_fringe_of(marks, site, wide[earlier].placed, row) }

      proof fringe_is_in_rows(site, one.placed, row)
      if one.placed.first_row <= row <= one.placed.last_row {
        if add_fringe(edit marks, edit latest, one, layout, row, site) { is_outdone[done] = true }
      }
    }
  }

  for at, one in wide {
    if is_outdone[at] {
      near = Bands { first: one.placed.first_row, last: one.placed.last_row }
      outdone.push(Outdone { line: one.placed.line, fringe: one.fringe, rows: near })
    }
  }
}

type Wide { placed: PlacedStretch, fringe: Fringe, is_shared: Bool }
  claim @fringe.stretch == @placed.stretch and @fringe.is_crest == (@placed.kind is :levee)

fn Wide.new(placed: PlacedStretch, meeting_lines: Set<Size>) -> Wide {
  is_shared = placed.kind is :channel or not meeting_lines.has(placed.line)
  Wide { placed, fringe: Fringe(placed.stretch, placed.kind is :levee), is_shared }
}

// It's the same for stretches whose marks may cover each other.
fn Wide.group(self) -> Int {
  if @is_shared { -1 - Int(@placed.kind) } else { @placed.line }
}

// Returns whether it may have left a cell to another line's mark.
fn add_fringe(
  edit marks: List<Mark>,
  edit latest: [Size],
  wide: Wide,
  layout: Layout,
  row: Index,
  site: ProofOnly<Site>,
) -> Bool {
  proved require site.layout == layout, row < layout.rows, wide.placed.is_of(site)
  proved require wide.placed.is_widened(layout),
    wide.is_shared == plans.shares_marks(site, wide.placed.line)
  proved require every mark in marks { plans.is_labeled(site, mark) }
  claim only_adds(old marks, marks, site, Bands { first: row, last: row })
  claim has_fringe_of(marks, site, wide.placed, row)

  (line, kind, utmost) = (wide.placed.line, wide.placed.kind, wide.fringe.utmost_height())
  columns = wide.fringe.columns(layout, row)
  var is_outdone = false
  for column in columns.first..columns.last + 1 {
    invariant only_adds(old marks, marks, site, Bands { first: row, last: row })
    invariant every earlier in 0..min(column, layout.columns) {
      has_fringe_at(marks, site, wide.placed, row, earlier)
    }

    cell = row * layout.columns + column
    proof geometry.cell_has_its_place(layout, row, column)
    if is_covered(marks, latest[column], wide, cell, utmost, edit is_outdone) { continue }
    height = wide.fringe.height(layout.side, row, column) else continue
    if is_covered(marks, latest[column], wide, cell, height, edit is_outdone) { continue }
    latest[column] = marks.size
    prove is_in_fringe(wide.placed.stretch, layout, cell)
      and height == site.fringe_height(line, wide.placed.stretch, cell)
    marks.push(Mark { cell, line, kind, height, is_fringe: true, is_shared: wide.is_shared })
  }

  is_outdone
}

// Sets `is_outdone` if it's covered by another line's mark.
inline fn is_covered(
  marks: [Mark],
  at: Size,
  wide: Wide,
  cell: Int,
  height: Height,
  edit is_outdone: Bool,
) -> Bool {
  mark = marks.get(at) else return false
  if not mark.covers(cell, wide.placed.kind, height) { return false }
  if mark.line == wide.placed.line { return true }
  if not (mark.is_shared and wide.is_shared and mark.kind == wide.placed.kind) { return false }
  is_outdone = true
  true
}

// A wide stretch of a line, which went without a mark somewhere in a strip.
pub data Outdone { line: Size, fringe: Fringe, rows: Bands }

// The columns that one of the stretches may take in a row.
data Span { stretch: Size, columns: Bands }

// `waiting` has the spans in `row` that begin further right, with the leftmost last.
pub type Unmarked {
  stretches: List<Outdone>,
  row: Index? = none,
  waiting: List<Span> = [],
  active: List<Span> = [],
}

pub fn Unmarked.new(take stretches: List<Outdone>) -> Unmarked { Unmarked { stretches } }

pub type Canceled {}

// Returns the lines whose stretches have a cell in their fringes. Cells come in reading order.
pub fn Unmarked.lines_at(edit self, layout: Layout, cell: Int) -> List<Size> {
  if @stretches.is_empty() { return [] }

  // Thousands of lines may take each cell, and then naming them takes far longer than planning did.
  if not tasks.yield_now() { fail Canceled {} }
  (row, column) = (cell / layout.columns, cell % layout.columns)
  if @row != row { @begin_row(layout, row) }
  @active.append(@waiting.split_off(@waiting.partition_point(span => span.columns.first > column)))
  @active.retain(span => span.columns.last >= column)

  var lines = Set<Size>()
  for span in @active {
    Outdone { line, fringe, .. } = @stretches[span.stretch]
    if not lines.has(line) and fringe.height(layout.side, row, column) is not none {
      lines.add(line)
    }
  }

  lines.keys()
}

fn Unmarked.begin_row(edit self, layout: Layout, row: Index) {
  @row = row
  @active.clear()
  @waiting.clear()
  for at, stretch in @stretches {
    if stretch.rows.first <= row <= stretch.rows.last {
      @waiting.push(Span { stretch: at, columns: stretch.fringe.columns(layout, row) })
    }
  }

  @waiting.sort_by_int(span => -span.columns.first)
}
