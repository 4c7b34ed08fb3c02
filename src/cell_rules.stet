// Decides what becomes of one cell, given the lines that touch it.
import ./decimals { Rounded }
import ./geometry { Height }
import ./survey { Kind }

// What one segment asks of one cell: its highest crest there, or its lowest bed.
// Cells are numbered in reading order, and lines in the survey's. `has_culvert` says that a culvert
// passes under this levee here.
pub data Mark { cell: Int, line: Size, kind: Kind, height: Height, has_culvert: Bool = false }

pub type Conflict =
  | blocked   // a levee blocks a channel in this cell
  | opened    // a culvert opens a levee in this cell
  | no_data   // this cell had no height, and has been given a line's
  | outside   // this line leaves the grid, and has been cut off at its edge
  | no_levee  // this culvert passes under no levee

fn water_wins(marks: [Mark]) -> Bool {
  marks.any(mark => mark.kind is not :levee)
    and marks.all(mark => mark.kind is not :levee or mark.has_culvert)
}

// Returns how the lines that touch a cell clash, if they do.
pub fn clash(marks: [Mark]) -> Conflict? {
  has_levee = marks.any(mark => mark.kind is :levee)
  has_waterway = marks.any(mark => mark.kind is not :levee)
  if not (has_levee and has_waterway) { return none }
  if water_wins(marks) { :opened } else { :blocked }
}

// Returns a cell's new height, or none if it keeps the one that it has. `ground` is none if the
// cell has no data, and `reserved` is the height that would be read back as no data.
pub fn new_height(marks: [Mark], ground: Rounded?, reserved: Int?) -> Int? {
  require not marks.is_empty()

  if not water_wins(marks) {
    crest = highest_crest(marks)
    if ground is some(known) and known.down >= crest { return none }
    return if reserved == crest { crest + 1 } else { crest }
  }

  bed = lowest_bed(marks)
  if ground is some(known) and known.up <= bed { return none }
  if reserved == bed { bed - 1 } else { bed }
}

fn highest_crest(marks: [Mark]) -> Height {
  levees = marks.filter(mark => mark.kind is :levee)
  (levees.max_by(mark => mark.height) else panic("the cell has a levee")).height
}

fn lowest_bed(marks: [Mark]) -> Height {
  waterways = marks.filter(mark => mark.kind is not :levee)
  (waterways.min_by(mark => mark.height) else panic("the cell has a waterway")).height
}
