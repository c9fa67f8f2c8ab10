// What the program proposes for a site.
import ./geometry { Point, Segment }
import ./parcel { Parcel }

// `kind` is a position in the site's house types. The corners go counterclockwise, and the front
// wall is between the first two.
pub data House { kind: Int, corners: [Point; 4] }

pub data Lot { parcel: Parcel, street: Int, house: House }

pub table Reason | text: Str {
  no_street      | "no street"
  no_room        | "no house fits"
  caps_reached   | "caps reached"
}

pub data Leftover { parcel: Parcel, reason: Reason }

// A gap or an overlap along one line of a tract or a kept lot, which is only rounding. It's never
// shown, and lets the audit account for every line.
pub data Seam { along: Segment, land: Parcel }

// Some or all of one edge of a block's outline.
pub data EdgePart { line: Segment, edge: Int }

// `held` is the parts of the block's outline that belong to its tracts and kept lots.
pub data BlockPlan {
  lots: List<Lot>,
  leftovers: List<Leftover>,
  seams: List<Seam> = [],
  held: List<EdgePart> = [],
}

// The blocks are in the site's order.
pub data Plan { blocks: List<BlockPlan> }

pub fn BlockPlan.parcels(self) -> List<Parcel> {
  // The coverage check judges this list, so it has to be just the land that's shown.
  claim result.size == @lots.size + @leftovers.size
  claim every i, lot in @lots { result[i] == lot.parcel }
  claim every i, leftover in @leftovers { result[@lots.size + i] == leftover.parcel }

  @lots.map(lot => copy lot.parcel) + @leftovers.map(leftover => copy leftover.parcel)
}

pub fn BlockPlan.count_of(self, kind: Int) -> Int { @lots.count(lot => lot.house.kind == kind) }
pub fn Plan.count_of(self, kind: Int) -> Int { @blocks.sum(block => block.count_of(kind)) }
pub fn Plan.lot_count(self) -> Int { @blocks.sum(block => block.lots.size) }
