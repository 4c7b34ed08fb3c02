// Reads the header of an Esri ASCII grid, which says how large the grid is and where it's on the
// map:
//
//   ncols 400
//   nrows 300
//   xllcorner 512000
//   yllcorner 5803000
//   cellsize 2.5
//   NODATA_value -9999
//
// The heights follow, row by row from the top.
import ./decimals { Places, Units }
import ./geometry { Coordinate, Count, Height, Index, Layout, Point, Side }
import ./no_data { NoData }
import ./words

const default_no_data = "-9999"  // The format's own default.

type Key = ncols | nrows | xllcorner | xllcenter | yllcorner | yllcenter | cellsize | nodata_value

pub type BadHeader = unknown(Text) | missing(Text) | repeated(Text) | bad_value(Text) | both(Text)

BadHeader is Shown {
  fn text(self) -> Text {
    match self {
      :unknown(word) => "the header has an unknown key, {word}. Is this an Esri ASCII grid?"
      :missing(key) => "the header has no {key}"
      :repeated(key) => "the header has {key} twice"
      :bad_value(key) => "the header's {key} isn't a number, or is out of range"
      :both(keys) => "the header has both {keys}"
    }
  }
}

// `left` and `top` are on the map, in ticks. A tick is the map's unit shifted by `places`.
// `size` is the header's length in bytes.
pub data Header {
  layout: Layout,
  places: Places,
  left: Coordinate,
  top: Coordinate,
  no_data: NoData,
  size: Size,
}

// `text` is the start of the file, with at least the whole header.
pub fn parse(text: [u8]) -> Header {
  var values = Map<Key, [u8]>()
  var at = if text.starts_with("\u{feff}") { 3 } else { 0 }
  loop {
    at += words.skip(text[at..], 0).at
    word = words.first(text[at..])
    if word.is_empty() or not word[0].is_letter() or word.to_inf_or_nan() is not none { break }
    key = Key.from_name(word.lower_ascii().utf8_lossy())
      else fail BadHeader.unknown(word.first_items(40).utf8_lossy())
    if values.has(key) { fail BadHeader.repeated(key.name) }
    at += words.skip(text[at..], 1).at
    value = words.first(text[at..])
    values[key] = value
    at += value.size
  }

  (columns, rows) = (count(values, :ncols), count(values, :nrows))
  (side, places) = cell_size(required(values, :cellsize))
  left = edge(values, :xllcorner, :xllcenter, side, places)
  top = edge(values, :yllcorner, :yllcenter, side, places) + rows * side
  no_data = NoData.parse(values.get(:nodata_value) else default_no_data.bytes)
    else fail BadHeader.bad_value("nodata_value")
  Header { layout: Layout { columns, rows, side }, places, left, top, no_data, size: at }
}

fn required(values: Map<Key, [u8]>, key: Key) -> [u8] {
  values.get(key) else fail BadHeader.missing(key.name)
}

fn count(values: Map<Key, [u8]>, key: Key) -> Count {
  number = required(values, key).to_int() else fail BadHeader.bad_value(key.name)
  Count.of(number) else fail BadHeader.bad_value(key.name)
}

// Chooses the smallest tick that a cell's side fits. That keeps nine digits of the side, whether
// the map is in meters or in degrees.
fn cell_size(text: [u8]) -> (Side, Places) {
  for places in reverse 0..=18 {
    if decimals.parse(text, places) is some(size) and Side.of(size.nearest) is some(side) {
      return (side, places)
    }
  }

  fail BadHeader.bad_value("cellsize")
}

// Returns the grid's left or bottom edge, which the header may give by the first cell's center.
fn edge(values: Map<Key, [u8]>, corner: Key, center: Key, side: Side, places: Places) -> Int {
  if values.has(corner) and values.has(center) {
    fail BadHeader.both("{corner.name} and {center.name}")
  }

  (key, inset) = if values.has(center) { (center, side / 2) } else { (corner, 0) }
  position = decimals.parse(required(values, key), places) else fail BadHeader.bad_value(key.name)
  position.nearest - inset
}

// Converts a position on the map, in ticks, to the grid's frame.
pub fn Header.point(self, x: Units, y: Units, height: Height) -> Point {
  Point { x: x - @left, y: @top - y, height }
}

// Returns where a point is on the map.
pub fn Header.position(self, point: Point) -> (Text, Text) {
  (decimals.format(@left + point.x, @places), decimals.format(@top - point.y, @places))
}

// Returns the map position of a cell's center.
pub fn Header.center(self, row: Index, column: Index) -> (Text, Text) {
  side = @layout.side
  @position(Point { x: column * side + side / 2, y: (row + 1) * side - side / 2, height: 0 })
}
