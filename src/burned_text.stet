// What a grid's text should become, one word at a time, in the terms that claims use. It relies on
// the code that reads and writes a single number, which is only tested.
import ./decimals { Rounded }
import ./geometry { height_places }
import ./header { Header }
import ./precision { HeightPlaces, Precision }
import ./site { Site }
import ./words { is_in_word, starts_word, word_size, words_before }

// A cell's height as it's written, or none if it has no data.
pub spec fn ground(header: Header, word: [u8]) -> Rounded? {
  require fits(word)

  if header.no_data.matches(word) { none } else { decimals.parse(word, height_places) }
}

pub spec fn is_readable(header: Header, word: [u8]) -> Bool {
  require fits(word)

  header.no_data.matches(word) or decimals.parse(word, height_places) is not none
}

pub spec fn burned_word(
  site: Site,
  header: Header,
  places: HeightPlaces,
  word: [u8],
  cell: Int,
) -> [u8] {
  opaque

  require fits(word)

  if not site.has_line(cell) { return word }
  precision = Precision { places, reserved: header.no_data.reserved }
  height = site.new_height(cell, ground(header, word), precision) else return word
  decimals.format(height, height_places).bytes
}

// `cell` is the one that the text's first word belongs to. Each gap is kept.
pub spec fn burned(
  site: Site,
  header: Header,
  places: HeightPlaces,
  text: [u8],
  cell: Int,
) -> [u8] {
  require fits(text)
  decreases text.size

  if text.size == 0 { return [] }
  size = word_size(text)
  if size == 0 {
    return text[..1] + burned(site, header, places, text[1..], cell)
  }

  burned_word(site, header, places, text[..size], cell)
    + burned(site, header, places, text[size..], cell + 1)
}

// A proof's lists may be longer than any that the program could hold.
pub spec fn fits(text: [u8]) -> Bool { text.size <= 1 << 48 }

// A stretch of cells that no line takes keeps every byte.
pub proof fn untouched_cells_keep_their_bytes(
  site: Site,
  header: Header,
  places: HeightPlaces,
  text: [u8],
  first: Int,
) {
  require fits(text)
  require every cell in first..first + words_before(text, text.size) { not site.has_line(cell) }
  decreases text.size
  claim burned(site, header, places, text, first) == text

  if text.size > 0 {
    spec step = max(word_size(text), 1)
    words.first_step_counts(text)
    untouched_cells_keep_their_bytes(
      site,
      header,
      places,
      text[step..],
      first + words_before(text, step),
    )
  }
}

// It makes no difference where a text is cut into pieces, so long as no word is cut.
pub proof fn pieces_join(
  site: Site,
  header: Header,
  places: HeightPlaces,
  text: [u8],
  cut: Int,
  first: Int,
) {
  require fits(text), words.can_cut(text, cut)
  decreases text.size
  claim burned(site, header, places, text, first)
    == burned(site, header, places, text[..cut], first)
      + burned(site, header, places, text[cut..], first + words_before(text, cut))

  if cut > 0 {
    spec step = max(word_size(text), 1)
    words.first_step_counts(text)
    words.counts_add_up(text, step, cut - step)
    pieces_join(site, header, places, text[step..], cut - step, first + words_before(text, step))
  }
}
