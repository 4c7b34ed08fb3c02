// What a survey asks of each cell, in the terms that claims use. It's written from the rules, one
// cell at a time, and knows nothing of strips. Lines are numbered in the survey's order, and cells
// in reading order.
import ./cell_rules { Mark }
import ./geometry { Layout, Segment, are_near }
import ./spots { is_touched }
import ./survey { Kind, Line }
import ./walk { highest_height, lowest_height }

pub spec data Site { lines: List<Line>, layout: Layout }

pub spec fn Site.is_kind(self, line: Int, kind: Kind) -> Bool {
  0 <= line < @lines.size and @lines[line].kind == kind
}

pub spec fn Site.segments(self, line: Int) -> [Segment] {
  opaque
  if 0 <= line < @lines.size { @lines[line].joined_points() } else { [] }
}

pub spec fn touches_cell(segment: Segment, layout: Layout, cell: Int) -> Bool {
  0 <= cell < layout.rows * layout.columns
    and is_touched(segment, layout.side, cell / layout.columns, cell % layout.columns)
}

// A levee asks for its highest crest within a cell, and a waterway for its lowest bed.
pub spec fn Site.height(self, line: Int, segment: Segment, cell: Int) -> Int {
  opaque
  (row, column) = (cell / @layout.columns, cell % @layout.columns)
  if @is_kind(line, :levee) { return highest_height(segment, @layout.side, row, column) }
  lowest_height(segment, @layout.side, row, column)
}

// The heights that a line's segments ask of a cell.
pub spec fn Site.heights(self, line: Int, cell: Int) -> [Int] {
  opaque

  claim every segment in @segments(line) {
    if touches_cell(segment, @layout, cell) { result.has(@height(line, segment, cell)) }
  }

  claim every height in result {
    any segment in @segments(line) {
      touches_cell(segment, @layout, cell) and height == @height(line, segment, cell)
    }
  }

  @segments(line)
    .filter(segment => touches_cell(segment, @layout, cell))
    .map(segment => @height(line, segment, cell))
}

pub spec fn Site.touches(self, line: Int, cell: Int) -> Bool { @heights(line, cell).size > 0 }

pub spec fn Site.has_kind(self, cell: Int, kind: Kind) -> Bool {
  any line in 0..@lines.size { @is_kind(line, kind) and @touches(line, cell) }
}

// Whether a culvert shares a cell with this levee, either here or right beside here.
pub spec fn Site.is_pierced_near(self, levee: Int, cell: Int) -> Bool {
  opaque
  @is_kind(levee, :levee) and any near: Int {
    are_near(near, cell, @layout.columns) and @touches(levee, near) and @has_kind(near, :culvert)
  }
}

pub spec fn Site.asks_for(self, mark: Mark) -> Bool {
  @is_kind(mark.line, mark.kind) and @heights(mark.line, mark.cell).has(mark.height)
}

// Whether the marks are all that the lines ask of the cells from `start` up to `end`, and no more.
pub spec fn Site.matches(self, marks: [Mark], start: Int, end: Int) -> Bool {
  (every mark in marks { start <= mark.cell < end and @asks_for(mark) })
    and every line in 0..@lines.size {
      every cell in start..end {
        every height in @heights(line, cell) { has_mark(marks, line, cell, height) }
      }
    }
}

pub spec fn has_mark(marks: [Mark], line: Int, cell: Int, height: Int) -> Bool {
  any mark in marks {
    mark.line == line and mark.cell == cell and mark.height == height
  }
}

// The same, where each mark also says rightly whether it has a culvert.
pub spec fn Site.is_plan(self, marks: [Mark], start: Int, end: Int) -> Bool {
  @matches(marks, start, end)
    and every mark in marks { mark.has_culvert == @is_pierced_near(mark.line, mark.cell) }
}

pub proof fn Site.touch_is_marked(self, marks: [Mark], start: Int, end: Int, line: Int, cell: Int) {
  require @matches(marks, start, end), @touches(line, cell)
  claim 0 <= line < @lines.size and 0 <= cell < @layout.rows * @layout.columns
  claim if start <= cell < end {
    any mark in marks { mark.line == line and mark.cell == cell }
  }

  prove any segment in @segments(line) {
    touches_cell(segment, @layout, cell) and @heights(line, cell)[0] == @height(line, segment, cell)
  }
}

pub proof fn Site.kinds_are_marked(
  self,
  marks: [Mark],
  start: Int,
  end: Int,
  cell: Int,
  kind: Kind,
) {
  require @matches(marks, start, end), start <= cell < end
  claim cell_rules.has_kind(marks, cell, kind) == @has_kind(cell, kind)

  prove every line in 0..@lines.size {
    if @touches(line, cell) {
      any mark in marks { mark.line == line and mark.cell == cell }
    }
  } by {
    @touch_is_marked(marks, start, end, line, cell)
  }
}
