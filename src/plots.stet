// A cell before and after a run, in the terms that the promises about levees and channels use.
import ./decimals { Rounded }
import ./precision { Precision }
import ./site { Site }

// A cell of the grid, with the height that it had, which is none if it had no data.
pub spec data Plot { row: Int, column: Int, ground: Rounded? }

pub spec fn Plot.cell(self, site: Site) -> Int { @row * site.layout.columns + @column }

// Its height after the run, rounded down. That's none if it still has no data.
pub spec fn Plot.final_down(self, site: Site, precision: Precision) -> Int? {
  if site.new_height(@cell(site), @ground, precision) is some(new) { return new }
  if @ground is some(known) { known.down } else { none }
}

// The same, rounded up.
pub spec fn Plot.final_up(self, site: Site, precision: Precision) -> Int? {
  if site.new_height(@cell(site), @ground, precision) is some(new) { return new }
  if @ground is some(known) { known.up } else { none }
}
