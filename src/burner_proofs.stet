// Proves that each mark is applied to its own cell's word, and that every other byte is kept.
part of burner

spec fn is_rest_of_plan(site: Site, marks: [Mark], cell: Int, end: Int) -> Bool {
  is_in_order(marks) and plans.is_plan(site, marks, cell, end)
}

spec fn lists_clashes(site: Site, listed: [(Conflict, Int)], end: Int) -> Bool {
  (every (conflict, cell) in listed {
    conflict is :no_data or (cell < end and site.clash(cell) == conflict)
  })
    and every cell in 0..end {
      if site.clash(cell) is some(conflict) { listed.has((conflict, cell)) }
    }
}

spec fn lists_split(listed: [(Conflict, Kind, Text)], line: Line, layout: Layout) -> Bool {
  line.kind is :levee
    or splits.is_in_one_part(line.points, layout)
    or listed.has((:split, line.kind, line.name))
}

// Whether a line takes a cell whose word is neither a height nor a sign of no data.
spec fn has_bad_cell(site: Site, header: Header, text: [u8], first: Int) -> Bool {
  require burned_text.fits(text)

  any at in 0..text.size {
    starts_word(text, at)
      and site.has_line(first + words_before(text, at))
      and not is_readable(header, text[at..][..word_size(text[at..])])
  }
}

// The marks that come first are all of the current cell's, and the others are the rest of the plan.
proof fn plan_splits(site: Site, marks: [Mark], count: Int, cell: Int, end: Int) {
  require is_rest_of_plan(site, marks, cell, end), 0 < count <= marks.size
  require every at in 0..count { marks[at].cell == cell }
  require count == marks.size or marks[count].cell != cell
  claim cell < end and plans.is_plan(site, marks[..count], cell, cell + 1)
  claim is_rest_of_plan(site, marks[count..], cell + 1, end)

  prove every mark in marks[count..] { mark.cell > cell }
}

// No line takes a cell before the first mark's, so the words that are passed over stay the same.
proof fn passed_cells_are_kept(
  site: Site,
  header: Header,
  places: HeightPlaces,
  marks: [Mark],
  cell: Int,
  end: Int,
  text: [u8],
  at: Int,
  stop: words.Stop,
) {
  require burned_text.fits(text), words.can_cut(text, at), is_rest_of_plan(site, marks, cell, end)
  require cell + stop.passed <= if marks.size > 0 { marks[0].cell } else { end }
  require stop.at <= text.size - at, stop.passed == words_before(text[at..], stop.at)
  require at + stop.at == text.size or starts_word(text[at..], stop.at)

  spec next = at + stop.at
  claim cell + stop.passed <= end and is_rest_of_plan(site, marks, cell + stop.passed, end)
  claim every passed in cell..cell + stop.passed { not site.has_line(passed) }
  claim words_before(text, next) == words_before(text, at) + stop.passed
  claim next == text.size or (starts_word(text, next) and stop.passed < text.size)
  claim burned(site, header, places, text[at..], cell)
    == text[at..next] + burned(site, header, places, text[next..], cell + stop.passed)

  prove every passed in cell..cell + stop.passed { not site.has_line(passed) } by {
    prove every line in 0..site.lines.size { not site.takes(line, passed) } by {
      if site.takes(line, passed) { plans.taking_is_marked(site, marks, cell, end, line, passed) }
    }
  }

  words.counts_add_up(text, at, stop.at)
  burned_text.pieces_join(site, header, places, text[at..], stop.at, cell)
  burned_text.untouched_cells_keep_their_bytes(site, header, places, text[at..][..stop.at], cell)
}

proof fn word_is_burned(
  site: Site,
  header: Header,
  places: HeightPlaces,
  text: [u8],
  at: Int,
  cell: Int,
) {
  require burned_text.fits(text), starts_word(text, at)

  spec size = word_size(text[at..])
  claim words.can_cut(text, at + size)
  claim words_before(text, at + size) == words_before(text, at) + 1
  claim words_before(text, text.size) > words_before(text, at)
  claim burned(site, header, places, text[at..], cell)
    == burned_word(site, header, places, text[at..][..size], cell)
      + burned(site, header, places, text[at + size..], cell + 1)
}
