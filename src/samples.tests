// Sites for the tests, in meters unless they say otherwise.
import random
import ./cutting { Cut }
import ./geometry { Point }
import ./ground { Ground }
import ./input
import ./keeping { Request }
import ./parcel { Parcel, Pin }
import ./shapes { as_corners, at, box, ring }
import ./site { Block, HouseType, Rules, Setbacks, Site, Strip, Tract }
import ./streets

pub const rules = Rules {
  min_area: 250_000_000,
  min_frontage: 10_000,
  min_corner_frontage: 13_000,
  setbacks: Setbacks { front: 5000, side: 1000, rear: 6000, street_side: 4000, drainage: 1000 },
}

pub fn house(name: Str, width: Int, depth: Int, share: Int, cap: Int? = none) -> HouseType {
  HouseType { name, width: width * 1000, depth: depth * 1000, share: share * 1000, cap }
}

// This needs a lot of 10 by 21.
pub fn cottage() -> HouseType { house("Cottage", 8, 10, 1) }

pub fn block(outline: [Point], not_street: [Int] = [], lot_depth: Int = 21_000) -> Block {
  is_street = List.filled_by(outline.size, i => not not_street.has(i))
  Block { name: "A", outline, edges: streets.classify(outline, is_street, lot_depth) }
}

pub fn site_of(outline: [Point], not_street: [Int] = []) -> Site {
  Site { rules, houses: [cottage()], blocks: [block(outline, not_street)], strips: [] }
}

// A site in feet, whose one type of house needs a lot of 50 by 100, and an area of 6,000.
pub fn suburb(outline: [Point], not_street: [Int] = []) -> Site {
  Site {
    rules: Rules {
      min_area: 6_000_000_000,
      min_frontage: 50_000,
      min_corner_frontage: 60_000,
      setbacks: Setbacks {
        front: 25_000,
        side: 5000,
        rear: 20_000,
        street_side: 15_000,
        drainage: 0,
      },
    },
    houses: [house("Forty", 40, 55, 1)],
    blocks: [block(outline, not_street, 100_000)],
    strips: [],
  }
}

// A block of the suburb that's one lot deep, with streets in front and at both ends.
pub const suburb_row = suburb(shapes.rectangle(900, 120), [2])

// The suburb inside a loop road, whose closing edge isn't a street.
pub fn loop_road(radius: Int, steps: Int, length: Int = 600, degrees: Int = 0) -> Site {
  outline =
    [at(-length, -radius)] + shapes.stepped_arc(radius, -90, 90, steps) + [at(-length, radius)]
  suburb(shapes.rotated(outline, degrees), [outline.size - 1])
}

pub fn round_block(radius: Int, steps: Int, degrees: Int = 0) -> Site {
  suburb(shapes.stepped_arc(radius, degrees, degrees + 360, steps)[..steps])
}

pub fn teardrop(radius: Int, steps: Int, degrees: Int = 0) -> Site {
  suburb(shapes.rotated([at(-700, 0)] + shapes.stepped_arc(radius, -110, 110, steps), degrees))
}

const meadow_file: [u8] = embed "../examples/meadow.json"

pub fn meadow() -> Site { input.read_site(meadow_file) }

pub fn with_tracts(take given: Site, tracts: [(Str, List<Point>)]) -> Site {
  given.blocks[0].tracts = tracts.map(((name, outline)) => Tract { name, outline })
  given
}

// A kept lot for the suburb's block.
pub fn request(id: Str, outline: [Point]) -> Request {
  Request { id, block: "A", house: "Forty", outline }
}

// A house that's 5 from this left line, and as near the street as it may be.
pub fn with_house(take lot: Request, left: Int) -> Request {
  lot.footprint = as_corners(box(left + 5, 25, left + 45, 80))
  lot
}

pub fn ditch(points: [(Int, Int)], width: Int) -> Strip {
  Strip { points: ring(points), is_outline: false, width: width * 1000 }
}

pub fn pond(points: [(Int, Int)]) -> Strip {
  Strip { points: ring(points), is_outline: true, width: 0 }
}

// Returns the parcel with these corners, which have to be exactly on the outline or inside it.
pub fn parcel_in(within: Block, corners: [(Int, Int)]) -> Parcel {
  outline = geometry.edges(within.outline)
  pins = geometry.edges(ring(corners)).map(line => Pin {
    at: line.from,
    edge: outline.find_where(edge => edge.has(line.from) and edge.has(line.to)),
  })

  Parcel { pins }
}

pub fn box_in(within: Block, left: Int, bottom: Int, right: Int, top: Int) -> Parcel {
  parcel_in(within, [(left, bottom), (right, bottom), (right, top), (left, top)])
}

pub fn cottage_corners(left: Int, front: Int) -> [Point; 4] {
  as_corners(box(left, front, left + 8, front + 10))
}

// Returns the cut that's square to the land's line at `position`, and starts nearest to the place.
pub fn square_cut(within: Ground, land: Parcel, position: Int, place: geometry.Vector) -> Cut? {
  from = cutting.spot_near(within, land, position, place)
  cutting.cut_across(within, land, from, geometry.left_of(land.line(position).direction()))
}

// From a hairline to a little more than a quarter of the suburb's minimum frontage.
pub fn random_gap(edit rng: random.Rng) -> Int {
  rng.between(4, [10, 100, 2000, 15_000][rng.below(4)])
}
