// The figures that several modules have to agree on, in grid steps.
import ./geometry { Distance }
import ./site { Length }

// Lines that miss or overlap each other by less than this are taken to meet, and to be out only by
// rounding. That goes for blocks, tracts and kept lots alike.
pub const tolerance = 3

// A sliver of rounding stays nearer than this to one line. A corner may miss by `tolerance`, and
// rounding it or its neighbor onto a slanted line adds a step. `overlaps` lets a spike cross other
// land if it's this thin, `remainder` makes a seam of such land, and `audit` accepts no wider seam.
pub const sliver_width = tolerance + 1

// A line runs along a block's outline if it's within rounding of it for at least this far. For any
// less, it only grazes the outline.
pub const least_run = 100

// Land that's narrower than a quarter of `min_frontage` is too little to count. It doesn't give
// frontage to the street in front of it, make a way to a house, or keep a lot from a corner.
pub fn least_breadth(min_frontage: Length) -> F64 { F64(min_frontage) / 4.0 }

// This is for the exact geometry, which only measures whole steps.
pub fn least_breadth_rounded_up(min_frontage: Length) -> Distance { min_frontage.ceil_div(4) }
