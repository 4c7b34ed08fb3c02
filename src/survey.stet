// Reads the surveyed lines from CSV. Each row is a point, and neighboring rows with the same kind
// and name make up a line:
//
//   kind,name,x,y,z
//   levee,North dike,512010.5,5803100,14.2
//   levee,North dike,512480,5803161.25,13.9
import csv
import unicode
import ./decimals { Places, Rounded }
import ./geometry { Point, Segment, Stretch, Width, height_places, max_width_in_cells }
import ./header { Header }

pub type Kind = levee | channel | culvert

// `rounded` has the points that were surveyed more finely than a tick, in their order. `widths`
// has each point's full width in ticks, and is empty if the survey was read without them.
pub data Line {
  kind: Kind,
  name: Text,
  points: List<Point>,
  rounded: List<Written> = [],
  widths: List<Width> = [],
}

// The place on the map of a line's point `at`, as the survey has it.
pub data Written { at: Size, x: Text, y: Text }

// `line` is the line of the file, and not a surveyed one.
pub data BadSurvey { line: Int, reason: Text }

BadSurvey is Shown {
  fn text(self) -> Text { "line {@line}: {@reason}" }
}

const columns = ["kind", "name", "x", "y", "z"]

// In thousandths. Surveys write this, or something lower, for a height that they don't have.
const missing_height = -9_999_000

// Whether every survey needs a column with this name, which then can't be the one for widths.
pub fn is_needed_column(name: Str) -> Bool { columns.any(column => is_called(column, name)) }

fn is_called(heading: Str, name: Str) -> Bool { unicode.equals_no_case(heading, name.trim()) }

pub fn parse(bytes: [u8], header: Header, width_column: Str? = none) -> List<Line> fails BadSurvey {
  text = bytes.utf8()
    else fail BadSurvey { line: first_bad_line(bytes), reason: "the text isn't UTF-8" }
  read_lines(text, header, width_column) catch csv.ParseError(e) {
    fail BadSurvey { line: e.line, reason: "{e.kind.message()}" }
  }
}

fn first_bad_line(bytes: [u8]) -> Int {
  at = bytes.split('\n').list().find_where(line => line.utf8() is none)
  (at else panic("no character has a line break inside it")) + 1
}

fn read_lines(text: Str, header: Header, width_column: Str?) -> List<Line> {
  var rows = Rows(text, width_column)
  var lines = List<Line>(), starts = Map<(Kind, Text), Int>()
  while rows.next() {
    kind = Kind.from_name(rows.cell("kind").lower_ascii())
      else fail BadSurvey { line: rows.line(), reason: "the kind isn't levee, channel or culvert" }
    name = rows.cell("name")
    if name.is_empty() { refuse(rows.line(), "the name is blank") }
    if not (lines.last() is some(last) and last.kind == kind and last.name == name) {
      // Joining the parts would invent a stretch, and leaving them apart could leave a gap.
      if starts.get((kind, name)) is some(start) {
        refuse(rows.line(), "{kind.name} {name} began at line {start}, and other rows came between")
      }

      starts[(kind, name)] = rows.line()
      lines.push(Line { kind, name, points: [] })
    }

    lines[lines.size - 1].add_point(rows, header)
  }

  for line in lines {
    if line.points.size < 2 {
      start = starts.get((line.kind, line.name)) else panic("every line's start is recorded")
      refuse(start, "{line.kind.name} {line.name} has only one point")
    }
  }

  lines
}

fn refuse(line: Int, reason: Str) { fail BadSurvey { line, reason } }

// csv.named_reader would refuse a repeated heading, even one that's ignored.
type Rows { reader: csv.Reader, headings: List<Text>, width_at: Size? }

fn Rows.new(text: Str, width_column: Str?) -> Rows {
  var reader = csv.reader(text, ',')
  _ = reader.next()
  headings = reader.row.map(heading => heading.trim().lower_ascii())
  for column in columns {
    check_count(column, headings.count(heading => heading == column), reader.line)
  }

  name = width_column else return Rows { reader, headings, width_at: none }
  check_count(name, headings.count(heading => is_called(heading, name)), reader.line)
  width_at = headings.find_where(heading => is_called(heading, name))
  Rows { reader, headings, width_at }
}

fn check_count(column: Str, count: Int, line: Int) {
  if count == 0 { refuse(line, "there's no column called {column}") }
  if count > 1 { refuse(line, "there's more than one column called {column}") }
}

fn Rows.next(edit self) -> Bool {
  if not @reader.next() { return false }
  if @reader.row.size != @headings.size {
    refuse(@line(), "the row doesn't have one cell for each column")
  }

  true
}

fn Rows.line(self) -> Int { @reader.line }

fn Rows.cell(self, column: Str) -> Str {
  at = @headings.find_where(heading => heading == column) else panic("the columns were checked")
  @reader.row[at].trim()
}

fn Rows.number(self, column: Str, places: Places) -> Rounded {
  decimals.parse(@cell(column), places)
    else fail BadSurvey { line: @line(), reason: "{column} isn't a number, or is out of range" }
}

// Returns none if the survey is read without widths.
fn Rows.width(self, header: Header) -> Width? {
  text = @reader.row[try @width_at].trim()
  if text.is_empty() { return 0 }
  width = decimals.parse(text, header.places)
    else fail BadSurvey { line: @line(), reason: "the width isn't a number, or is out of range" }
  if width.down < 0 { refuse(@line(), "the width is negative") }
  if width.up > max_width_in_cells * header.layout.side {
    refuse(@line(), "the width is over {max_width_in_cells.with_commas()} times the cell size")
  }

  width.nearest
}

// A crest is rounded up and a bed down, so that neither falls short of the survey.
fn Line.add_point(edit self, rows: Rows, header: Header) {
  (x, y) = (rows.number("x", header.places), rows.number("y", header.places))
  z = rows.number("z", height_places)

  // Rounding up to a thousandth takes no height across the limit.
  if z.up <= missing_height {
    refuse(rows.line(), "z is -9999 or lower, which stands for a missing height")
  }

  if x.down != x.up or y.down != y.up {
    @rounded.push(Written { at: @points.size, x: rows.cell("x"), y: rows.cell("y") })
  }

  @points.push(header.point(x.nearest, y.nearest, if @kind is :levee { z.up } else { z.down }))
  if rows.width(header) is some(width) { @widths.push(width) }
}

// Returns where a point is on the map, with every digit that was surveyed.
pub fn Line.written(self, at: Size, header: Header) -> (Text, Text) {
  if @rounded.get(@rounded.partition_point(point => point.at < at)) is some(point)
      and point.at == at {
    return (point.x, point.y)
  }

  header.position(@points[at])
}

// Returns the stretch that follows a point. It has the smaller of its two points' widths.
pub fn Line.stretch(self, at: Size) -> Stretch {
  claim result == @stretches()[at]

  width = if @widths.is_empty() { 0 } else { min(@widths[at], @widths[at + 1]) }
  Stretch { segment: Segment { start: @points[at], end: @points[at + 1] }, width }
}

pub spec fn Line.joined_points(self) -> [Segment] {
  range_list(1, @points.size).map(at => Segment { start: @points[at - 1], end: @points[at] })
}

pub spec fn Line.stretches(self) -> [Stretch] {
  range_list(1, @points.size).map(at => Stretch {
    segment: Segment { start: @points[at - 1], end: @points[at] },
    width: min(@widths.get(at - 1) else 0, @widths.get(at) else 0),
  })
}
