// Decides what becomes of one cell, given the lines that touch it.
import ./decimals { Rounded }
import ./geometry { Height }
import ./survey { Kind }

// What one segment asks of one cell: its highest crest there, or its lowest bed.
// Cells are numbered in reading order, and lines in the survey's.
pub data Mark { cell: Int, line: Size, kind: Kind, height: Height }

pub type Conflict =
  | blocked  // a levee blocks a channel in this cell
  | no_data  // this cell had no height, and has been given a line's
  | outside  // this line leaves the grid, and has been cut off at its edge

// Returns how the lines that touch a cell clash, if they do.
pub fn clash(marks: [Mark]) -> Conflict? {
  has_levee = marks.any(mark => mark.kind is :levee)
  has_waterway = marks.any(mark => mark.kind is not :levee)
  if has_levee and has_waterway { :blocked } else { none }
}

// Returns a cell's new height, or none if it keeps the one that it has. `ground` is none if the
// cell has no data, and `reserved` is the height that would be read back as no data.
pub fn new_height(marks: [Mark], ground: Rounded?, reserved: Int?) -> Int? {
  require not marks.is_empty()

  if marks.any(mark => mark.kind is :levee) {
    crest = highest_crest(marks)
    if ground is some(known) and known.down >= crest { return none }
    return if reserved == crest { crest + 1 } else { crest }
  }

  bed = lowest_bed(marks)
  if ground is some(known) and known.up <= bed { return none }
  if reserved == bed { bed - 1 } else { bed }
}

fn highest_crest(marks: [Mark]) -> Height {
  levees = marks.filter(mark => mark.kind is :levee)
  (levees.max_by(mark => mark.height) else panic("the cell has a levee")).height
}

fn lowest_bed(marks: [Mark]) -> Height {
  waterways = marks.filter(mark => mark.kind is not :levee)
  (waterways.min_by(mark => mark.height) else panic("the cell has a waterway")).height
}
