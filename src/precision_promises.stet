// What's promised of --decimals. The burner is proved to give each cell the height that
// Site.new_height says, so these hold of the grid that it writes. It's also proved to list the
// cells that Site.clash says, and that knows nothing of decimals.
import ./decimals { Rounded }
import ./precision { Precision, has_places }
import ./site { Site }

// No new height has too many decimals, or reads as no data.
pub proof fn new_heights_fit(site: Site, cell: Int, ground: Rounded?, precision: Precision) {
  claim if site.new_height(cell, ground, precision) is some(new) {
    has_places(new, precision.places)
      and not (precision.reserved.lowest <= new <= precision.reserved.highest)
  }
}

pub proof fn the_same_cells_change(
  site: Site,
  cell: Int,
  ground: Rounded?,
  first: Precision,
  second: Precision,
) {
  claim (site.new_height(cell, ground, first) is none)
    == (site.new_height(cell, ground, second) is none)
}

// Rounding never lowers a crest or raises a bed, and passes over no height that could be written.
pub proof fn rounding_is_outward_and_least(
  site: Site,
  cell: Int,
  ground: Rounded?,
  precision: Precision,
) {
  claim if site.new_height(cell, ground, Precision { ..precision, places: 3 }) is some(fine) {
    site.new_height(cell, ground, precision) is some(coarse)
      and if site.water_wins(cell) {
        coarse <= fine and every passed in coarse + 1..=fine { not precision.can_write(passed) }
      } else {
        coarse >= fine and every passed in fine..coarse { not precision.can_write(passed) }
      }
  }
}
