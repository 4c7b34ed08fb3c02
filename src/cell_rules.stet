// Decides what becomes of one cell, given the lines that take it.
import ./decimals { Rounded }
import ./geometry { Height }
import ./precision { Precision }
import ./survey { Kind }

// What one segment asks of one cell: its highest crest there, or its lowest bed.
// Cells are numbered in reading order, and lines in the survey's. `is_open` says that this is a
// levee that's open here, and `is_fringe` that the segment takes the cell only by its width.
// `is_pooled` says that it may cover other lines of its kind too (see sparing.stet).
pub data Mark {
  cell: Int,
  line: Size,
  kind: Kind,
  height: Height,
  is_open: Bool = false,
  is_fringe: Bool = false,
  is_pooled: Bool = false,
}

pub type Conflict =
  | blocked   // a levee blocks a channel in this cell
  | narrowed  // a levee keeps this cell, which waterways take only by their widths
  | opened    // a culvert opens a levee in this cell
  | no_data   // this cell had no height, and has been given a line's
  | outside   // this line leaves the grid, and has been cut off at its edge
  | split     // this waterway leaves the grid here, and comes back
  | no_levee  // this culvert shares no cell with a levee that it meets

// Whether this is a waterway's mark, in a cell that its line itself touches.
pub fn Mark.is_water_line(self) -> Bool { @kind is not :levee and not @is_fringe }

fn water_wins(marks: [Mark]) -> Bool {
  marks.any(mark => mark.kind is not :levee)
    and marks.all(mark => mark.kind is not :levee or mark.is_open)
}

// Returns how the lines that take a cell clash, if they do.
pub fn clash(marks: [Mark]) -> Conflict? {
  claim (result == :blocked) == (has_closed_levee(marks) and has_water_line(marks))
  claim (result == :narrowed)
    == (has_closed_levee(marks) and has_water(marks) and not has_water_line(marks))
  claim (result == :opened)
    == (has_levee(marks) and has_water(marks) and not has_closed_levee(marks))
  claim result is none or result == :blocked or result == :narrowed or result == :opened

  levees = marks.count(mark => mark.kind is :levee)
  if levees == 0 or levees == marks.size { return none }
  if water_wins(marks) { return :opened }
  if marks.any(mark => mark.is_water_line()) { :blocked } else { :narrowed }
}

// Returns a cell's new height, or none if it keeps the one that it has. `ground` is none if the
// cell has no data. It's compared with the crest or the bed before that's rounded, so the precision
// has no say in which cells change.
pub fn new_height(marks: [Mark], ground: Rounded?, precision: Precision) -> Int? {
  require not marks.is_empty()

  // A levee holds at its full crest, unless there's a waterway and every levee here is open.
  spec holds = has_closed_levee(marks) or not has_water(marks)
  claim if holds {
    every mark in marks {
      if mark.kind is :levee { ends_above(result, ground, mark.height) }
    }
  }

  // Otherwise nothing is in the way of any waterway.
  claim if not holds {
    every mark in marks {
      if mark.kind is not :levee { ends_below(result, ground, mark.height) }
    }
  }

  // A levee never digs and a waterway never dams, and neither leaves what looks like a hole.
  claim if result is some(new) and ground is some(known) {
    if holds { new > known.down } else { new < known.up }
  }

  claim if result is some(new) { precision.can_write(new) }

  // A new height is one that a winning line asked for, or else the nearest to it that can be
  // written.
  claim if result is some(new) {
    any mark in marks {
      (mark.kind is :levee) == holds
        and if holds {
          new == precision.at_or_above(mark.height)
        } else {
          new == precision.at_or_below(mark.height)
        }
    }
  }

  claim is_new_height(result, marks, ground, precision)

  if not water_wins(marks) {
    crest = highest_crest(marks)
    if ground is some(known) and known.down >= crest { return none }
    return precision.round_up(crest)
  }

  bed = lowest_bed(marks)
  if ground is some(known) and known.up <= bed { return none }
  precision.round_down(bed)
}

// The keys put levees above waterways, so that each of these finds its own kind if there is one.
fn highest_crest(marks: [Mark]) -> Height {
  top = marks.max_by(mark => (mark.kind is :levee, mark.height)) else panic("there are marks")
  top.height
}

fn lowest_bed(marks: [Mark]) -> Height {
  bottom = marks.min_by(mark => (mark.kind is :levee, mark.height)) else panic("there are marks")
  bottom.height
}

// Says exactly what a cell becomes: the highest crest or the lowest bed, rounded outward, unless
// the ground is already that high or that low.
pub spec fn is_new_height(
  change: Int?,
  marks: [Mark],
  ground: Rounded?,
  precision: Precision,
) -> Bool {
  if has_closed_levee(marks) or not has_water(marks) {
    any top in marks {
      top.kind is :levee
        and (every mark in marks { mark.kind is not :levee or mark.height <= top.height })
        and if ends_above(none, ground, top.height) {
          change is none
        } else {
          change is some(new) and new == precision.at_or_above(top.height)
        }
    }
  } else {
    any bottom in marks {
      bottom.kind is not :levee
        and (every mark in marks { mark.kind is :levee or mark.height >= bottom.height })
        and if ends_below(none, ground, bottom.height) {
          change is none
        } else {
          change is some(new) and new == precision.at_or_below(bottom.height)
        }
    }
  }
}

pub spec fn is_in_order(marks: [Mark]) -> Bool {
  every later in 0..marks.size {
    every earlier in 0..later { marks[earlier].cell <= marks[later].cell }
  }
}

pub spec fn has_kind(marks: [Mark], cell: Int, kind: Kind) -> Bool {
  any mark in marks { mark.cell == cell and mark.kind == kind }
}

pub spec fn has_closed_levee(marks: [Mark]) -> Bool {
  any mark in marks { mark.kind is :levee and not mark.is_open }
}

pub spec fn has_levee(marks: [Mark]) -> Bool {
  any mark in marks { mark.kind is :levee }
}

pub spec fn has_water(marks: [Mark]) -> Bool {
  any mark in marks { mark.kind is :channel | :culvert }
}

pub spec fn has_water_line(marks: [Mark]) -> Bool {
  any mark in marks { mark.kind is :channel | :culvert and not mark.is_fringe }
}

// Whether the cell ends at or above a height, or at or below it. A cell with no data is neither.
pub spec fn ends_above(change: Int?, ground: Rounded?, height: Int) -> Bool {
  if change is some(new) { new >= height } else { ground is some(known) and known.down >= height }
}

pub spec fn ends_below(change: Int?, ground: Rounded?, height: Int) -> Bool {
  if change is some(new) { new <= height } else { ground is some(known) and known.up <= height }
}
