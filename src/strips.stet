// Works out the marks for one strip of rows at a time, from the top down. Only the segments that
// reach a strip are walked, and only its marks are held in memory.
import ./cell_rules { Mark }
import ./culverts
import ./geometry { Bands, Count, Layout, Segment }
import ./survey { Kind, Line }
import ./walk { walk }

type Piece { line: Size, kind: Kind, segment: Segment, rows: Bands }

// `waiting` has the pieces that begin further down, with the highest last. `top` is the first row
// that hasn't been planned.
pub type Planner {
  layout: Layout,
  strip_rows: Count,
  waiting: List<Piece>,
  active: List<Piece> = [],
  top: Size = 0,
  pub readonly used_culverts: Set<Size> = Set(),
}

// The marks are in order of their cells, all of which come before the cell `end`.
pub data Strip { marks: List<Mark>, end: Int }

pub fn Planner.new(lines: [Line], layout: Layout, strip_rows: Count) -> Planner {
  var waiting = List<Piece>()
  for index, line in lines {
    for segment in line.segments() {
      rows = layout.rows_touched(segment)
      if not rows.is_empty() {
        waiting.push(Piece { line: index, kind: line.kind, segment, rows })
      }
    }
  }

  waiting.sort_by_int(piece => -piece.rows.first)
  Planner { layout, strip_rows, waiting }
}

// Returns none after the last strip.
pub fn Planner.next(edit self) -> Strip? {
  if @top >= @layout.rows { return none }
  rows = Bands { first: @top, last: @top + @strip_rows - 1 }.within(@layout.all_rows())
  @top = rows.last + 1
  (start, end) = (rows.first * @layout.columns, @top * @layout.columns)

  // A culvert in the next strip or the last can open a cell in this one.
  var marks = @marks_in(Bands { first: rows.first - 1, last: rows.last + 1 })
  culverts.open_levees(edit marks, @layout.columns, edit @used_culverts)
  marks.retain(mark => start <= mark.cell < end)
  Strip { marks, end }
}

fn Planner.marks_in(edit self, rows: Bands) -> List<Mark> {
  @active.retain(piece => piece.rows.last >= rows.first)
  reached = @waiting.partition_point(piece => piece.rows.first > rows.last)
  @active.append(@waiting.split_off(reached))

  var marks = List<Mark>()
  for piece in @active {
    for touch in walk(piece.segment, @layout, rows) {
      cell = touch.row * @layout.columns + touch.column
      height = if piece.kind is :levee { touch.highest } else { touch.lowest }
      marks.push(Mark { cell, line: piece.line, kind: piece.kind, height })
    }
  }

  marks.sort_by_int(mark => mark.cell)
  marks
}
