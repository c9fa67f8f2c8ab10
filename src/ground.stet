// A block as the layout sees it, once the land that its tracts and kept lots leave has been traced.
import ./geometry { Segment }
import ./site { Block }

// Each line where that land meets fixed land has a guide, which is the fixed land's own line there.
// A new corner is rounded from it, as one on the outline is from the block's edge.
pub data Ground { block: read Block, guides: List<Segment> = [] }

// Returns true if any of the land that's to be laid out has a tract or a kept lot beside it.
pub fn Ground.meets_fixed_land(self) -> Bool { not @guides.is_empty() }
