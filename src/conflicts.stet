// The list of places where the survey couldn't simply be applied, as CSV.
import csv
import ./cell_rules { Conflict }
import ./geometry { Point }
import ./header { Header }
import ./survey { Kind, Line }

const headings: List<Text> = [
  "conflict", "row", "column", "x", "y", "height", "levees", "channels", "culverts",
]

// `counts` has how many of each conflict have been listed. `cells` has the conflict and the cell of
// each row that's about a cell, and `lines` has the conflict, kind and name of each other row, for
// claims to use.
pub type Report {
  header: Header,
  writer: csv.Writer,
  counts: Map<Conflict, Int> = Map(),
  pub readonly cells: ProofOnly<List<(Conflict, Int)>> = proof_only([]),
  pub readonly lines: ProofOnly<List<(Conflict, Kind, Text)>> = proof_only([]),
}

pub fn Report.new(header: Header) -> Report {
  claim result.cells.size == 0

  var writer = csv.Writer.for_programs(',', line_ending: :lf)
  writer.write_row(headings)
  Report { header, writer }
}

// `height` is the cell's in the output, and `taking` has the positions in `lines` of those that
// take it.
pub fn Report.add_cell(
  edit self,
  conflict: Conflict,
  cell: Int,
  height: Str,
  lines: [Line],
  taking: [Size],
) {
  claim @cells == old @cells + [(conflict, cell)]
  claim Report.add(conflict: conflict) called

  @cells = proof_only(@cells + [(conflict, cell)])
  (row, column) = (cell / @header.layout.columns, cell % @header.layout.columns)
  (x, y) = @header.center(row, column)
  @add(conflict, ["{row + 1}", "{column + 1}", x, y, height], lines, taking)
}

// Adds a conflict that's about a whole line, with one of its points to find it by.
pub fn Report.add_line(edit self, conflict: Conflict, point: Point, line: Line) {
  claim @lines == old @lines + [(conflict, line.kind, line.name)]
  claim Report.add(conflict: conflict) called

  @lines = proof_only(@lines + [(conflict, line.kind, line.name)])
  (x, y) = @header.position(point)
  @add(conflict, ["", "", x, y, ""], [line], [0])
}

fn Report.add(edit self, conflict: Conflict, place: [Text], lines: [Line], involved: [Size]) {
  @counts.increment(conflict)
  @writer.write_cell(conflict.name)
  for text in place { @writer.write_cell(text) }

  var in_order = involved.sorted()
  in_order.dedup()
  for kind in Kind.all {
    var names = ""
    for at in in_order {
      if lines[at].kind != kind { continue }
      if not names.is_empty() { names.add("; ") }
      names.add(lines[at].name)
    }

    @writer.write_cell(names)
  }

  @writer.end_row()
}

// Returns the rows that have been added since the last call.
pub fn Report.take_text(edit self) -> Text { @writer.take_text() }

pub fn Report.summary(self) -> Text {
  counts = Conflict.all.filter_map(conflict => {
    count = try @counts.get(conflict)
    "{count.with_commas()} {conflict.name}"
  })

  if counts.is_empty() { "no conflicts" } else { "conflicts: {counts.join(", ")}" }
}
