// Marks the fringes of wide lines, and spares them the marks that would make no difference. Where
// points are close together, hundreds of wide stretches may take one cell, whether they're of one
// line or of many, and only the one that asks the most decides its height.
//
// - The lines of one kind are in one *pool*. But a levee or a culvert that's in a meeting has a
//   pool of its own, since it matters which levee is opened, and by which culvert.
// - A mark *covers* a stretch in a cell if it's of the same pool, and asks at least as much there.
// - A stretch is *spared* its mark in a cell of its fringe where it's covered.
//
// A conflict's row still has to name every line in its cell. So the stretches that another line
// covered are kept, and Spared.lines_at tests them again for just those cells.
import ./cell_rules { Mark }
import ./fringe { Fringe }
import ./geometry { Bands, Height, Index, Layout }
import ./meetings { Meeting }
import ./placing { PlacedStretch, has_stretches, place }
import ./plans { covers_fringes, has_cover, only_adds }
import ./site { Site, is_in_fringe }
import ./stopping
import ./survey { Kind }

part sparing_proofs

// Says which pool a line is in. `meeting_lines` has both lines of each meeting.
pub type Pools { meeting_lines: Set<Size> }

pub fn Pools.new(meetings: Set<Meeting>) -> Pools {
  var meeting_lines = Set.of(meetings.map(meeting => meeting.levee))
  meeting_lines.extend(meetings.map(meeting => meeting.waterway))
  Pools { meeting_lines }
}

// A stretch that has a fringe. `is_pooled` says that it's in the pool of its kind.
type Wide { placed: PlacedStretch, fringe: Fringe, is_pooled: Bool }
  claim @fringe.stretch == @placed.stretch and @fringe.is_crest == (@placed.kind is :levee)

fn Wide.new(placed: PlacedStretch, pools: Pools) -> Wide {
  is_pooled = placed.kind is :channel or not pools.meeting_lines.has(placed.line)
  Wide { placed, fringe: Fringe(placed.stretch, placed.kind is :levee), is_pooled }
}

// Returns a key that's the same for just the stretches of one pool.
fn Wide.pool(self) -> (Bool, Int) {
  (@is_pooled, if @is_pooled { Int(@placed.kind) } else { @placed.line })
}

// A higher crest asks more of a cell, and so does a lower bed.
fn demand(kind: Kind, height: Height) -> Int {
  if kind is :levee { height } else { -height }
}

// Says which line covers a stretch in a cell.
type Cover = uncovered | own_line | other_line

// Whether the mark `at` covers this stretch, if it asks for this height in this cell.
inline fn Wide.cover(self, marks: [Mark], at: Size, cell: Int, height: Height) -> Cover {
  mark = marks.get(at) else return :uncovered
  kind = @placed.kind
  if mark.cell != cell or demand(kind, mark.height) < demand(kind, height) { return :uncovered }
  if mark.line == @placed.line { return :own_line }
  if mark.is_pooled and @is_pooled and mark.kind == kind { :other_line } else { :uncovered }
}

// Adds marks for the stretches' fringes in these rows. A stretch is only compared with the latest
// mark in a cell, so one pool goes at a time, and in it those that ask the most go first.
pub fn add_fringes(
  edit marks: List<Mark>,
  stretches: [PlacedStretch],
  pools: Pools,
  layout: Layout,
  rows: Bands,
  site: ProofOnly<Site>,
) -> Spared {
  proved require pools.are_of(site), site.layout == layout, site.lines.size <= 1 << 56
  proved require has_stretches(stretches, site, rows)
  proved require every mark in marks { plans.is_labeled(site, mark) }
  claim only_adds(old marks, marks, site, rows)
  claim covers_fringes(site, marks, rows.first * layout.columns, (rows.last + 1) * layout.columns)

  var wide =
    stretches.filter(placed => placed.is_widened(layout)).map(placed => Wide(placed, pools))
  if wide.is_empty() {
    proof stretches_cover_fringes(site, rows, stretches, marks)
    return Spared.new()
  }

  wide.sort_by(one => (one.pool(), -demand(one.placed.kind, one.fringe.utmost_height())))
  prove every one in wide {
    one.placed.is_of(site)
      and one.placed.is_widened(layout)
      and one.is_pooled == plans.is_pooled(site, one.placed.line)
  }

  prove every placed in stretches {
    if placed.is_widened(layout) {
      any one in wide { one.placed == placed }
    }
  }

  var latest = List<Size>.filled(layout.columns, 0)
  var needs_naming = List.filled(wide.size, false)
  in_grid = rows.within(layout.all_rows())
  for row in in_grid.first..in_grid.last + 1 {
    invariant only_adds(old marks, marks, site, rows)
    invariant every one in wide {
      every above in in_grid.first..row { has_fringe_of(marks, site, one.placed, above) }
    }

    spec before = marks
    for done, one in wide {
      invariant only_adds(before, marks, site, rows)
      invariant every earlier in 0..done { has_fringe_of(marks, site, wide[earlier].placed, row) }

      proof fringe_is_in_rows(site, one.placed, row)
      if one.placed.first_row <= row <= one.placed.last_row {
        covered_by_other = add_fringe(edit marks, edit latest, one, layout, row, site)
        if covered_by_other { needs_naming[done] = true }
      }
    }
  }

  proof stretches_cover_fringes(site, rows, stretches, marks)
  var spared = Spared.new()
  for at, one in wide {
    if needs_naming[at] { spared.add(one) }
  }

  spared
}

// Adds one row of a fringe. `latest` has the position in `marks` of each column's latest mark.
// Returns whether another line may have covered the stretch somewhere.
fn add_fringe(
  edit marks: List<Mark>,
  edit latest: [Size],
  wide: Wide,
  layout: Layout,
  row: Index,
  site: ProofOnly<Site>,
) -> Bool {
  proved require site.layout == layout, row < layout.rows, wide.placed.is_of(site)
  proved require wide.placed.is_widened(layout),
    wide.is_pooled == plans.is_pooled(site, wide.placed.line)
  proved require every mark in marks { plans.is_labeled(site, mark) }
  claim only_adds(old marks, marks, site, Bands { first: row, last: row })
  claim has_fringe_of(marks, site, wide.placed, row)

  (line, kind, utmost) = (wide.placed.line, wide.placed.kind, wide.fringe.utmost_height())
  columns = wide.fringe.columns(layout, row)
  var covered_by_other = false
  for column in columns.first..columns.last + 1 {
    invariant only_adds(old marks, marks, site, Bands { first: row, last: row })
    invariant every earlier in 0..min(column, layout.columns) {
      has_fringe_at(marks, site, wide.placed, row, earlier)
    }

    cell = row * layout.columns + column
    proof geometry.cell_has_its_place(layout, row, column)

    // The height in a cell is slow to work out, and isn't needed if the utmost one is covered.
    var cover = wide.cover(marks, latest[column], cell, utmost)
    if cover is :uncovered {
      height = wide.fringe.height(layout.side, row, column) else continue
      cover = wide.cover(marks, latest[column], cell, height)
      if cover is :uncovered {
        latest[column] = marks.size
        prove is_in_fringe(wide.placed.stretch, layout, cell)
          and height == site.fringe_height(line, wide.placed.stretch, cell)
        marks.push(Mark { cell, line, kind, height, is_fringe: true, is_pooled: wide.is_pooled })
      }
    }

    if cover is :other_line { covered_by_other = true }
  }

  covered_by_other
}

data SparedStretch { line: Size, fringe: Fringe, rows: Bands }

// The columns that one of the stretches may take in a row.
data Span { stretch: Size, columns: Bands }

// The stretches of a strip that another line covered somewhere. `waiting` has the spans in `row`
// that begin further right, with the leftmost last.
pub type Spared {
  stretches: List<SparedStretch> = [],
  row: Index? = none,
  waiting: List<Span> = [],
  active: List<Span> = [],
}

pub fn Spared.new() -> Spared { Spared {} }

fn Spared.add(edit self, wide: Wide) {
  rows = Bands { first: wide.placed.first_row, last: wide.placed.last_row }
  @stretches.push(SparedStretch { line: wide.placed.line, fringe: wide.fringe, rows })
}

// Returns the lines whose stretches have a cell in their fringes. Cells come in reading order.
pub fn Spared.lines_at(edit self, layout: Layout, cell: Int) -> List<Size> {
  if @stretches.is_empty() { return [] }

  // Thousands of lines may take each cell, and then naming them takes far longer than planning did.
  stopping.give_way()
  (row, column) = (cell / layout.columns, cell % layout.columns)
  if @row != row { @begin_row(layout, row) }
  @active.append(@waiting.split_off(@waiting.partition_point(span => span.columns.first > column)))
  @active.retain(span => span.columns.last >= column)

  var lines = Set<Size>()
  for span in @active {
    SparedStretch { line, fringe, .. } = @stretches[span.stretch]
    if not lines.has(line) and fringe.height(layout.side, row, column) is not none {
      lines.add(line)
    }
  }

  lines.keys()
}

fn Spared.begin_row(edit self, layout: Layout, row: Index) {
  @row = row
  @active.clear()
  @waiting.clear()
  for at, stretch in @stretches {
    if stretch.rows.first <= row <= stretch.rows.last {
      @waiting.push(Span { stretch: at, columns: stretch.fringe.columns(layout, row) })
    }
  }

  @waiting.sort_by_int(span => -span.columns.first)
}
