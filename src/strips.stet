// Works out the marks for one strip of rows at a time, from the top down. Only the segments that
// reach a strip are walked, and only its marks are held in memory.
import tasks
import ./cell_rules { Mark, is_in_order }
import ./culverts
import ./geometry { Bands, Count, Layout }
import ./meetings { Meeting }
import ./placing { PlacedStretch, has_stretches, place }
import ./plans { has_mark, only_adds }
import ./site { Site, touches_cell }
import ./sparing { Pools, Spared }
import ./survey { Kind, Line }
import ./walk { row_is_reached, walk }

part strips_proofs

// `waiting` has the stretches that begin further down, with the highest last. `top` is the first
// row that hasn't been planned.
pub type Planner {
  layout: Layout,
  meetings: Set<Meeting>,
  pools: Pools,
  strip_rows: Count,
  waiting: List<PlacedStretch>,
  active: List<PlacedStretch> = [],
  pub readonly top: Size = 0,
  pub readonly used_culverts: Set<Size> = Set(),
  pub readonly site: ProofOnly<Site>,
}
  claim @site.layout == @layout and @top <= @layout.rows and @site.lines.size <= 1 << 56
  claim identical(@site.meetings, @meetings) and @pools.are_of(@site)
  claim every placed in @waiting { placed.is_of(@site) }
  claim every placed in @active { placed.is_of(@site) }
  claim is_highest_last(@waiting)

  // No segment is dropped while a strip may still need it.
  claim every placed: PlacedStretch {
    if placed.is_of(@site) and placed.last_row >= @top - 1 {
      @waiting.has(placed) or @active.has(placed)
    }
  }

// The marks are in order of their cells, all of which come before the cell `end`.
pub data Strip { marks: List<Mark>, end: Int, spared: Spared = Spared.new() }

pub fn Planner.new(
  lines: [Line],
  layout: Layout,
  take meetings: Set<Meeting>,
  strip_rows: Count,
) -> Planner {
  claim result.site.lines == lines and result.site.layout == layout and result.top == 0
  claim identical(result.site.meetings, old meetings)

  spec site = Site { lines, layout, meetings }
  var waiting = List<PlacedStretch>()
  for index, line in lines {
    for done in 0..line.points.size - 1 {
      invariant every placed: PlacedStretch {
        waiting.has(placed)
          == (placed.is_of(site)
            and (placed.line < index
              or (placed.line == index and site.stretches(index)[..done].has(placed.stretch))))
      }

      stretch = line.stretch(done)
      rows = layout.rows_near(stretch)
      if not rows.is_empty() {
        waiting.push(PlacedStretch {
          line: index,
          kind: line.kind,
          stretch,
          first_row: u32(rows.first),
          last_row: u32(rows.last),
        })
      }
    }
  }

  waiting.sort_by_int(placed => -Int(placed.first_row))
  pools = Pools(meetings)
  Planner { layout, meetings, pools, strip_rows, waiting, site: proof_only(site) }
}

// Returns none after the last strip. One strip may take minutes, so it's planned where a cancel can
// stop it at any point. This then fails with a StopReport, as it does after a panic there.
pub fn Planner.next(edit self) -> Strip? {
  claim @site == old @site
  claim if succeeds { (result is none) == (old @top == @site.layout.rows) }
  claim if fails or result is none { @top == old @top }

  // A strip begins where the last one ended, and has exactly the marks that the survey asks for.
  claim if succeeds and result is some(strip) {
    @top > old @top
      and strip.end == @top * @site.layout.columns
      and is_in_order(strip.marks)
      and plans.is_plan(@site, strip.marks, old @top * @site.layout.columns, strip.end)
  }

  if @top >= @layout.rows { return none }
  rows = Bands { first: @top, last: @top + @strip_rows - 1 }.within(@layout.all_rows())
  @reach(with_neighbors(rows))
  (strip, used) = tasks.isolated_yielding(tasks.Limits {}, forever, () => @plan(rows))
  @used_culverts.add_all(used)
  @top = rows.last + 1
  strip
}

// A culvert in the next strip or the last can open a cell in this one.
fn with_neighbors(rows: Bands) -> Bands { Bands { first: rows.first - 1, last: rows.last + 1 } }

// Also returns the culverts that share a cell with a levee that they meet.
fn Planner.plan(self, rows: Bands) -> (Strip, Set<Size>) {
  proved require has_stretches(@active, @site, with_neighbors(rows))
  claim result.0.end == (rows.last + 1) * @layout.columns and is_in_order(result.0.marks)
  claim plans.is_plan(@site, result.0.marks, rows.first * @layout.columns, result.0.end)

  (start, end) = (rows.first * @layout.columns, (rows.last + 1) * @layout.columns)
  var (marks, spared) = marks_in(@active, @pools, @layout, with_neighbors(rows), @site)
  var used = Set<Size>()
  spec closed = marks
  culverts.open_levees(edit marks, @meetings, @layout.columns, edit used)
  proof strip_is_planned(@site, closed, marks, rows.first, rows.last)
  marks.retain(mark => start <= mark.cell < end)
  (Strip { marks, end, spared }, used)
}

// Makes the stretches that reach these rows the active ones.
fn Planner.reach(edit self, rows: Bands) {
  proved require rows.first == @top - 1
  claim identical(self, Planner { ..old self, waiting: @waiting, active: @active })
  claim has_stretches(@active, @site, rows)

  @active.retain(placed => placed.last_row >= rows.first)
  reached = @waiting.partition_point(placed => placed.first_row > rows.last)
  @active.append(@waiting.split_off(reached))
}

fn marks_in(
  stretches: [PlacedStretch],
  pools: Pools,
  layout: Layout,
  rows: Bands,
  site: ProofOnly<Site>,
) -> (List<Mark>, Spared) {
  proved require pools.are_of(site), site.layout == layout, site.lines.size <= 1 << 56
  proved require has_stretches(stretches, site, rows)
  claim is_in_order(result.0), every mark in result.0 { not mark.is_open }
  claim plans.matches(site, result.0, rows.first * layout.columns, (rows.last + 1) * layout.columns)

  var marks = List<Mark>()
  for done, placed in stretches {
    invariant every earlier in 0..done { has_marks_of(marks, site, rows, stretches[earlier]) }

    add_marks(edit marks, placed, layout, rows, site)
  }

  spared = sparing.add_fringes(edit marks, stretches, pools, layout, rows, site)
  marks.sort_by_int(mark => mark.cell)
  proof stretches_give_every_mark(site, rows, stretches, marks)
  (marks, spared)
}

fn add_marks(
  edit marks: List<Mark>,
  placed: PlacedStretch,
  layout: Layout,
  rows: Bands,
  site: ProofOnly<Site>,
) {
  proved require site.layout == layout, placed.is_of(site)
  claim only_adds(old marks, marks, site, rows)
  claim has_marks_of(marks, site, rows, placed)

  touched = walk(placed.stretch.segment, layout, rows)
  for done, touch in touched {
    invariant every earlier in touched[..done] {
      has_mark_of(marks, site, placed, earlier.row * layout.columns + earlier.column)
    }

    cell = touch.row * layout.columns + touch.column
    height = if placed.kind is :levee { touch.highest } else { touch.lowest }
    prove touches_cell(placed.stretch.segment, layout, cell)
      and height == site.height(placed.line, placed.stretch.segment, cell)
    marks.push(Mark { cell, line: placed.line, kind: placed.kind, height })
  }
}
