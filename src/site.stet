// What the developer gives. Lengths are in grid steps, and areas in square grid steps.
import ./geometry { Distance, Point, Segment }
import ./plan { Lot }
import ./streets

// Up to 10,000 units, so that half a strip's width and a setback add up to a Distance.
pub type Length = Int where 0 <= it <= 10_000_000

pub data Setbacks {
  front: Length,
  side: Length,
  rear: Length,
  street_side: Length,  // from a street that runs beside the house
  drainage: Length,
}

pub data Rules { min_area: Int, min_frontage: Length, min_corner_frontage: Int, setbacks: Setbacks }
  where min_frontage <= min_corner_frontage

pub data HouseType { name: Text, width: Length, depth: Length, share: Length, cap: Int? }

// Land that can't be built on: a line with a width, or all that's inside an outline.
pub data Strip { points: List<Point>, is_outline: Bool, width: Length }

// Land that's set aside. Its outline goes either way around, as it was given.
pub data Tract { name: Text, outline: List<Point> }

// `outline` is the lot's own points, as they're printed. Its parcel is counterclockwise, and also
// has any of the block's points that a line passes over.
pub data KeptLot { id: Text, outline: List<Point>, lot: Lot }

// The outline is counterclockwise, and `edges` says what lies along each of its edges.
pub data Block {
  name: Text,
  outline: List<Point>,
  edges: List<streets.Edge>,
  tracts: List<Tract> = [],
  kept: List<KeptLot> = [],
}

pub data Site { rules: Rules, houses: List<HouseType>, blocks: List<Block>, strips: List<Strip> }

pub fn HouseType.area(self) -> Int { @width * @depth }

// The frontage of the narrowest rectangular lot for this house, away from a corner.
pub fn Rules.width_for(self, house: HouseType) -> Int {
  max(@min_frontage, house.width + 2 * @setbacks.side)
}

// The depth of the shallowest rectangular lot for this house.
pub fn Rules.depth_for(self, house: HouseType) -> Int {
  @setbacks.front + house.depth + @setbacks.rear
}

pub fn Rules.area_for(self, house: HouseType) -> Int {
  max(@min_area, @width_for(house) * @depth_for(house))
}

pub fn Rules.least_width(self, houses: [HouseType]) -> Int {
  houses.map(house => @width_for(house)).min() else panic("a site has a house type")
}

pub fn Rules.least_depth(self, houses: [HouseType]) -> Int {
  houses.map(house => @depth_for(house)).min() else panic("a site has a house type")
}

pub spec fn Site.has_distinct_house_names(self) -> Bool {
  every i, house in @houses {
    every j in 0..i { @houses[j].name != house.name }
  }
}

pub fn Site.total_share(self) -> Int { @houses.sum(house => Int(house.share)) }

pub fn Site.kept_ids(self) -> Set<Text> {
  Set.of(@blocks.flat_map(block => block.kept.map(kept => copy kept.id)))
}

pub fn Block.street_length(self, street: Int) -> Int {
  var length = 0
  for i, edge in @edges {
    if edge.street == street { length += geometry.edge(@outline, i).length() }
  }

  length
}

// Returns the outlines of the land that the layout may not change, each counterclockwise.
pub fn Block.fixed_rings(self) -> List<List<Point>> {
  @tracts.map(tract => geometry.counterclockwise(tract.outline))
    + @kept.map(kept => geometry.counterclockwise(kept.outline))
}

pub fn Block.fixed_edges(self) -> List<Segment> {
  claim if @tracts.is_empty() and @kept.is_empty() { result.is_empty() }

  @fixed_rings().flat_map(ring => geometry.edges(ring))
}

pub fn Strip.lines(self) -> List<Segment> {
  var lines = geometry.edges(@points)
  if not @is_outline { lines.truncate(lines.size - 1) }
  lines
}

// How far a house has to stay from the strip's lines.
pub fn Strip.clearance(self, setbacks: Setbacks) -> Distance {
  @width.ceil_div(2) + setbacks.drainage
}
