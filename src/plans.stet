// What it means for some marks to be the plan that a survey asks for, in the terms that claims use.
// This joins the rules in site.stet to the strips that the program works in.
import ./cell_rules { Mark }
import ./decimals { Rounded }
import ./geometry { Bands }
import ./precision { Precision }
import ./site { Site }

part plans_proofs

pub spec fn has_meeting(site: Site, line: Int) -> Bool {
  any meeting in site.meetings { meeting.waterway == line or meeting.levee == line }
}

// Whether a line is in one pool with others of its kind (see sparing.stet).
pub spec fn is_pooled(site: Site, line: Int) -> Bool {
  site.is_kind(line, :channel) or not has_meeting(site, line)
}

pub spec fn is_in_pool_of(site: Site, mark: Mark, line: Int) -> Bool {
  mark.line == line
    or (site.is_kind(line, mark.kind) and is_pooled(site, line) and is_pooled(site, mark.line))
}

pub spec fn is_labeled(site: Site, mark: Mark) -> Bool {
  site.is_kind(mark.line, mark.kind) and (not mark.is_pooled or is_pooled(site, mark.line))
}

pub spec fn asks_for(site: Site, mark: Mark) -> Bool {
  is_labeled(site, mark)
    and if mark.is_fringe {
      site.fringe_heights(mark.line, mark.cell).has(mark.height)
    } else {
      site.heights(mark.line, mark.cell).has(mark.height)
    }
}

// Whether the marks are all that the lines ask of the cells from `start` up to `end`, and no more.
// A height in a fringe may be left out if another mark covers it.
pub spec fn matches(site: Site, marks: [Mark], start: Int, end: Int) -> Bool {
  (every mark in marks { start <= mark.cell < end and asks_for(site, mark) })
    and every line in 0..site.lines.size {
      every cell in start..end {
        every height in site.heights(line, cell) { has_mark(marks, line, cell, height) }
      }
    }
    and covers_fringes(site, marks, start, end)
}

// The same, where each mark also says rightly whether its levee is open.
pub spec fn is_plan(site: Site, marks: [Mark], start: Int, end: Int) -> Bool {
  matches(site, marks, start, end)
    and every mark in marks { mark.is_open == site.is_open(mark.line, mark.cell) }
}

pub spec fn covers_fringes(site: Site, marks: [Mark], start: Int, end: Int) -> Bool {
  every line in 0..site.lines.size {
    every cell in start..end {
      every height in site.fringe_heights(line, cell) { has_cover(site, marks, line, cell, height) }
    }
  }
}

pub spec fn has_mark(marks: [Mark], line: Int, cell: Int, height: Int) -> Bool {
  any mark in marks {
    mark.line == line and mark.cell == cell and mark.height == height and not mark.is_fringe
  }
}

// Whether a mark of this line's pool asks at least this much of a cell.
pub spec fn has_cover(site: Site, marks: [Mark], line: Int, cell: Int, height: Int) -> Bool {
  any mark in marks {
    is_in_pool_of(site, mark, line)
      and mark.cell == cell
      and if mark.kind is :levee { mark.height >= height } else { mark.height <= height }
  }
}

spec fn is_mark_in(site: Site, rows: Bands, mark: Mark) -> Bool {
  rows.first * site.layout.columns <= mark.cell < (rows.last + 1) * site.layout.columns
    and asks_for(site, mark)
    and not mark.is_open
}

// Whether the marks are all kept, and any new ones are asked for in these rows.
pub spec fn only_adds(before: [Mark], after: [Mark], site: Site, rows: Bands) -> Bool {
  (every mark in before { after.has(mark) })
    and every mark in after { before.has(mark) or is_mark_in(site, rows, mark) }
}
