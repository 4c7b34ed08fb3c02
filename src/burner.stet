// Burns the lines into a grid's text as it streams past. A cell that changes is replaced, and every
// other byte is passed on as it came, so an untouched height is never parsed or rounded.
import ./burned_text { burned, burned_word, is_readable }
import ./cell_rules { Conflict, Mark, is_in_order }
import ./conflicts { Report }
import ./decimals { Rounded }
import ./geometry { Count, Layout, height_places }
import ./header { Header }
import ./meetings
import ./plans
import ./precision { HeightPlaces, Precision }
import ./site { Site }
import ./splits
import ./strips { Planner, Strip }
import ./survey { Kind, Line }
import ./words { starts_word, word_size, words_before }

part burner_proofs

// Rows and columns are counted from 1 here.
pub type BadGrid = too_few_cells | too_many_cells | not_a_height(row: Int, column: Int)

BadGrid is Shown {
  fn text(self) -> Text {
    match self {
      :too_few_cells => "there are fewer cells than the header says"
      :too_many_cells => "there are more cells than the header says"
      :not_a_height(row, column) => "the cell at row {row}, column {column} isn't a height"
    }
  }
}

// `cell` is the next one to be read, and `next_mark` is the strip's first mark at or after it.
pub type Burner {
  pub readonly header: Header,
  pub readonly precision: Precision,
  lines: List<Line>,
  planner: Planner,
  strip: Strip = Strip { marks: [], end: 0 },
  next_mark: Size = 0,
  pub readonly cell: Int = 0,
  changed_cells: Int = 0,
  report: Report,
}
  claim @planner.site.layout == @header.layout and @precision.reserved == @header.no_data.reserved
  claim 0 <= @cell <= @strip.end and @strip.end == @planner.top * @header.layout.columns
  claim @next_mark <= @strip.marks.size
  claim is_rest_of_plan(@planner.site, @strip.marks[@next_mark..], @cell, @strip.end)

  // Of the cells that have been read, just those where a levee meets a waterway are listed as
  // blocked, narrowed or opened.
  claim lists_clashes(@planner.site, @report.cells, @cell)

pub spec fn Burner.site(self) -> Site { @planner.site }

pub fn Burner.new(
  header: Header,
  take lines: List<Line>,
  strip_rows: Count,
  places: HeightPlaces = height_places,
) -> Burner {
  claim result.site().lines == old lines and result.site().layout == header.layout
  claim identical(result.header, header) and result.precision.places == places and result.cell == 0
  claim meetings.are_found(result.site().meetings, old lines)

  // A waterway that the grid's edge cuts into parts is listed as split.
  claim every line in old lines { lists_split(result.report.lines, line, header.layout) }

  var report = Report(header)
  for done, line in lines {
    invariant every earlier in lines[..done] { lists_split(report.lines, earlier, header.layout) }

    if line.points.first_where(point => not header.layout.contains(point)) is some(point) {
      report.add_line(:outside, point, line)
      if line.kind is not :levee {
        for exit in splits.find(line.points, header.layout) { report.add_line(:split, exit, line) }
      }
    }
  }

  planner = Planner(lines, header.layout, meetings.find(lines, header), strip_rows)
  precision = Precision { places, reserved: header.no_data.reserved }
  Burner { header, precision, lines, planner, report }
}

// Takes the next piece of the text after the header, which mustn't end in the middle of a word.
// Adds the burned text to `output`.
pub fn Burner.feed(edit self, text: [u8], edit output: List<u8>) {
  claim @site() == old @site() and identical(@header, old @header) and @precision == old @precision
  claim if succeeds {
    output == old output + burned(@site(), @header, @precision.places, text, old @cell)
  }

  // It only refuses a word that the grid has no cell for, or a taken one that it can't read.
  spec end = (old @cell) + words_before(text, text.size)
  claim if succeeds { @cell == end }
  claim if fails BadGrid(_) {
    end > @header.layout.rows * @header.layout.columns
      or has_bad_cell(@site(), @header, text, old @cell)
  }

  var at: Size = 0, written: Size = 0
  loop {
    invariant written <= at
      and words.can_cut(text, at)
      and @cell == old @cell + words_before(text, at)

    // What's been written, what's waiting to be copied and what's still to come make up the whole.
    invariant output
        + text[written..at]
        + burned(@site(), @header, @precision.places, text[at..], @cell)
      == old output + burned(@site(), @header, @precision.places, text, old @cell)

    target = @strip.marks.get(@next_mark)?.cell else @strip.end
    stop = words.skip(text[at..], min(target - @cell, text.size))
    proof passed_cells_are_kept(
      @site(),
      @header,
      @precision.places,
      @strip.marks[@next_mark..],
      @cell,
      @strip.end,
      text,
      at,
      stop,
    )
    prove every passed in @cell..@cell + stop.passed { @site().clash(passed) is none }
    at += stop.at
    @cell += stop.passed
    if at == text.size { break }

    proof word_is_burned(@site(), @header, @precision.places, text, at, @cell)

    if @cell == @strip.end {
      @strip = @planner.next() else fail BadGrid.too_many_cells
      @next_mark = 0
      continue
    }

    word = words.first(text[at..])
    if @burn_cell(word) is some(replacement) {
      output.extend(text[written..at])
      output.extend(replacement)
      written = at + word.size
    }

    at += word.size
  }

  output.extend(text[written..])
}

// Call this once all the text has been fed.
pub fn Burner.finish(edit self) {
  claim succeeds == (@cell == @header.layout.rows * @header.layout.columns)

  if @cell < @header.layout.rows * @header.layout.columns { fail BadGrid.too_few_cells }
  for index, line in @lines {
    if line.kind is :culvert and not @planner.used_culverts.has(index) {
      @report.add_line(:no_levee, line.points[0], line)
    }
  }
}

// Returns the next part of the list of conflicts.
pub fn Burner.take_conflicts(edit self) -> Text { @report.take_text() }

pub fn Burner.summary(self) -> Text {
  "changed {@changed_cells.with_noun("cell", "cells")}; {@report.summary()}"
}

// Uses up the current cell's marks and moves past it. Returns its new text if it changes.
fn Burner.burn_cell(edit self, word: [u8]) -> Text? {
  proved require @next_mark < @strip.marks.size and @strip.marks[@next_mark].cell == @cell
  claim @site() == old @site() and identical(@header, old @header) and @precision == old @precision
  claim if fails BadGrid(_) {
    @site().has_line(old @cell) and not is_readable(@header, word)
  }

  claim if succeeds {
    @cell == old @cell + 1
      and burned_word(@site(), @header, @precision.places, word, old @cell)
        == if result is some(text) { text.bytes } else { word }
  }

  rest = @strip.marks[@next_mark..]
  marks = rest[..rest.find_where(mark => mark.cell != @cell) else rest.size]
  proof plan_splits(@site(), rest, marks.size, @cell, @strip.end)
  proof plans.marks_show_lines(@site(), marks, @cell)

  ground = @ground(word)
  new_height = cell_rules.new_height(marks, ground, @precision)
  proof plans.marks_decide(@site(), marks, @cell, ground, @precision, new_height)
  replacement = new_height.map(height => decimals.format(height, height_places))
  @changed_cells += Int(replacement is not none)

  filled: Conflict? = if ground is none { :no_data } else { none }
  clash = cell_rules.clash(marks)
  prove clash == @site().clash(@cell)
  var taking = List<Size>()
  if clash is not none or filled is not none {
    taking = marks.map(mark => mark.line)
    taking.append(@strip.spared.lines_at(@header.layout, @cell))
  }

  for found in [clash, filled] {
    conflict = found else continue
    height = replacement else word.utf8_lossy()
    @report.add_cell(conflict, @cell, height, @lines, taking)
  }

  @next_mark += marks.size
  @cell += 1
  replacement
}

// Returns none if the cell has no data.
fn Burner.ground(self, word: [u8]) -> Rounded? {
  claim succeeds == is_readable(@header, word)
  claim if succeeds { result == burned_text.ground(@header, word) }

  if @header.no_data.matches(word) { return none }
  columns = @header.layout.columns
  height = decimals.parse(word, height_places)
    else fail BadGrid.not_a_height(@cell / columns + 1, @cell % columns + 1)
  height
}
