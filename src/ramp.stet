// Interpolates along a straight line, one row or column at a time. As in Bresenham's algorithm, the
// value is a whole number and a remainder, so a step takes only additions and no error builds up.
import ./geometry { Coordinate, Index, Side }

// A value that goes evenly from `first` to `last` as a position goes from `from` to `to`.
pub data Slope { from: Coordinate, to: Coordinate, first: Coordinate, last: Coordinate }
  where from <= to

// The whole numbers on either side of an exact value. They're equal if it's whole itself.
pub data Bracket { floor: Coordinate, ceiling: Coordinate }

// The least and the greatest value that a slope has within one band.
pub data Extent { least: Bracket, greatest: Bracket }

// The number whole + remainder / run, where run is the slope's.
data Mixed { whole: i128, remainder: Int }

// `value` is the slope's at `edge`, where the next band begins, as if the slope had no ends.
pub type Ramp {
  pub readonly slope: Slope,
  pub readonly side: Side,
  pub readonly edge: Int,
  value: Mixed,
  step: Mixed,
}
  claim @value.equals(@slope.scaled(@edge), @slope.divisor())
  claim @step.equals((@slope.last - @slope.first) * @side, @slope.divisor())

// Returns the slope between two pairs of a position and a value, which may come in either order.
pub fn Slope.between(a: (Coordinate, Coordinate), b: (Coordinate, Coordinate)) -> Slope {
  if a.0 <= b.0 { return Slope { from: a.0, to: b.0, first: a.1, last: b.1 } }
  Slope { from: b.0, to: a.0, first: b.1, last: a.1 }
}

fn Slope.rise(self) -> Int { @last - @first }

// A slope with no length is never interpolated, so any divisor will do for it.
fn Slope.run(self) -> Int { max(@to - @from, 1) }

fn divide(amount: i128, run: Int) -> Mixed {
  require run >= 1
  claim result.equals(amount, run)

  whole = amount.floor_div(run)
  Mixed { whole, remainder: Int(amount - whole * run) }
}

pub fn Ramp.new(slope: Slope, side: Side, band: Index) -> Ramp {
  claim result.slope == slope and result.side == side and result.edge == band * side

  edge = band * side
  climbed = divide(i128(slope.rise()) * (edge - slope.from), slope.run())
  value = Mixed { whole: climbed.whole + slope.first, remainder: climbed.remainder }
  Ramp { slope, side, edge, value, step: divide(i128(slope.rise()) * side, slope.run()) }
}

// Returns the slope's extent in the current band, which it must touch, and moves to the next band.
pub fn Ramp.next(edit self) -> Extent {
  claim @slope == old @slope and @side == old @side and @edge == old @edge + @side
  claim result.least.holds(@slope.least(old @edge, @edge), @slope.divisor())
  claim result.greatest.holds(@slope.greatest(old @edge, @edge), @slope.divisor())

  entry = if @edge <= @slope.from { exactly(@slope.first) } else { @bracket() }
  @advance()
  exit = if @edge >= @slope.to { exactly(@slope.last) } else { @bracket() }
  if @slope.first <= @slope.last { return Extent { least: entry, greatest: exit } }
  Extent { least: exit, greatest: entry }
}

fn Ramp.advance(edit self) {
  claim @slope == old @slope and @side == old @side and @edge == old @edge + @side

  @edge += @side
  room = @slope.run() - @step.remainder
  @value = if @value.remainder >= room {
    Mixed { whole: @value.whole + @step.whole + 1, remainder: @value.remainder - room }
  } else {
    Mixed { whole: @value.whole + @step.whole, remainder: @value.remainder + @step.remainder }
  }
}

fn Ramp.bracket(self) -> Bracket {
  claim result.holds(@slope.scaled(@edge), @slope.divisor())

  floor = Int(@value.whole)
  Bracket { floor, ceiling: floor + Int(@value.remainder > 0) }
}

fn exactly(value: Coordinate) -> Bracket { Bracket { floor: value, ceiling: value } }

// The claims speak of a slope's exact values, which are fractions with this divisor.
pub spec fn Slope.divisor(self) -> Int { max(@to - @from, 1) }

pub spec fn Slope.scaled(self, position: Int) -> Int {
  @first * @divisor() + (@last - @first) * (position - @from)
}

pub spec fn Slope.entry(self, edge: Int) -> Int {
  if edge <= @from { @first * @divisor() } else { @scaled(edge) }
}

pub spec fn Slope.exit(self, edge: Int) -> Int {
  if edge >= @to { @last * @divisor() } else { @scaled(edge) }
}

pub spec fn Slope.least(self, low_edge: Int, high_edge: Int) -> Int {
  if @first <= @last { @entry(low_edge) } else { @exit(high_edge) }
}

pub spec fn Slope.greatest(self, low_edge: Int, high_edge: Int) -> Int {
  if @first <= @last { @exit(high_edge) } else { @entry(low_edge) }
}

pub spec fn Bracket.holds(self, scaled: Int, divisor: Int) -> Bool {
  @floor == scaled.floor_div(divisor) and @ceiling == scaled.ceil_div(divisor)
}

spec fn Mixed.equals(self, scaled: Int, divisor: Int) -> Bool {
  0 <= @remainder < divisor and @whole * divisor + @remainder == scaled
}
