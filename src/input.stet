// Reads a site file or a file of kept lots, checks it, and puts its numbers on the grid.
import json { Json, RawJson }
import ./borders
import ./geometry { Bounds, Point, grid_per_unit }
import ./keeping { Request }
import ./site { Block, HouseType, Rules, Setbacks, Site, Strip, Tract }
import ./streets

pub data InvalidSite { message: Text }

type Ordinate = F64 where -1e8 <= it <= 1e8, "must be -100,000,000 to 100,000,000"
type Span = F64 where 1.0 <= it <= 1e4, "must be 1 to 10,000"
type Amount = F64 where 0.0 <= it <= 1e4, "must be 0 to 10,000"
type Area = F64 where 0.0 <= it <= 1e8, "must be 0 to 100,000,000"
type Cap = Int where it >= 0, "can't be negative"
type Name = Text where not it.is_blank(), "can't be blank"
type Pair = (Ordinate, Ordinate)

data SiteFile is Json {
  rules: RulesEntry,
  houses: List<HouseEntry>,
  blocks: List<BlockEntry>,
  drainage: List<StripEntry> = [],
}

data RulesEntry {
  min_area: Area,
  min_frontage: Span,
  min_corner_frontage: Span?,
  setbacks: SetbacksEntry,
}

data SetbacksEntry {
  front: Amount,
  side: Amount,
  rear: Amount,
  street_side: Amount?,
  drainage: Amount = 0.0,
}

data HouseEntry { name: Name, width: Span, depth: Span, share: Amount, cap: Cap? }

data BlockEntry {
  name: Name,
  outline: List<Pair>,
  not_street: List<Int> = [],
  tracts: List<TractEntry> = [],
}

data TractEntry { name: Name, outline: List<Pair> }
data StripEntry { line: List<Pair>?, width: Amount?, outline: List<Pair>? }

data KeptEntry is Json {
  id: Name,
  block: Text,
  house: Text,
  outline: List<Pair>,
  footprint: [Pair; 4]?,
  is_corner: RawJson?,
  frontage: RawJson?,
  area: RawJson?,
}

// Reads the lots of a plan, and skips the rest of it. The lots are left for `fixing` to check.
pub fn read_kept(source: [u8]) -> List<Request> {
  entries = json.parse(source).at("lots").decode_strict<List<KeptEntry>>() catch e {
    fail InvalidSite { message: e.public_message() }
  }

  entries.map(entry => Request {
    id: entry.id,
    block: entry.block,
    house: entry.house,
    outline: to_ring(entry.outline),
    footprint: entry.footprint.map(corners => [
      to_point(corners[0]),
      to_point(corners[1]),
      to_point(corners[2]),
      to_point(corners[3]),
    ]),
    frontage: entry.frontage.map(
      raw => json.try_decode<Ordinate>(raw.text()).map(units => to_grid(units))
    ) else none,
  })
}

// The tracts are left as they were drawn, for `fixing` to check.
pub fn read_site(source: [u8]) -> Site {
  claim if succeeds { result.has_distinct_house_names() }

  file = json.decode_strict<SiteFile>(source) catch e { fail InvalidSite { message: "{e}" } }
  check_names("house type", file.houses.map(house => copy house.name))
  check_names("block", file.blocks.map(block => copy block.name))

  rules = read_rules(file.rules)
  houses = file.houses.map(read_house)
  if houses.all(house => house.share == 0) {
    fail InvalidSite { message: "at least one house type needs a share above 0" }
  }

  // Lots can't line a curve that's tighter than they are deep, so such a curve is a corner.
  blocks = file.blocks.map(block => read_block(block, rules.least_depth(houses)))
  check_borders(blocks)

  var strips = List<Strip>()
  for index, entry in file.drainage { strips.push(read_strip(index, entry)) }

  Site { rules, houses, blocks, strips }
}

fn check_names(kind: Str, names: [Text]) {
  claim if succeeds {
    every i, name in names {
      every j in 0..i { names[j] != name }
    }
  }

  if names.is_empty() {
    fail InvalidSite { message: "there has to be at least one {kind}" }
  }

  var seen = Set<Text>()
  for name in names {
    if seen.has(name) { fail InvalidSite { message: "two {kind}s are named {name}" } }
    seen.add(name)
  }
}

fn to_grid(units: F64) -> Int {
  (units * F64(grid_per_unit)).round().to_int() else panic("the number's range was checked")
}

fn to_point(pair: Pair) -> Point { Point { x: to_grid(pair.0), y: to_grid(pair.1) } }
fn to_points(pairs: [Pair]) -> List<Point> { pairs.map(to_point) }

fn to_ring(pairs: [Pair]) -> List<Point> { geometry.without_repeats(to_points(pairs)) }

fn read_rules(entry: RulesEntry) -> Rules {
  setbacks = Setbacks {
    front: to_grid(entry.setbacks.front),
    side: to_grid(entry.setbacks.side),
    rear: to_grid(entry.setbacks.rear),
    street_side: to_grid(entry.setbacks.street_side else entry.setbacks.front),
    drainage: to_grid(entry.setbacks.drainage),
  }

  // By default, a corner lot gets back the width that its second street's setback takes.
  min_frontage = to_grid(entry.min_frontage)
  min_corner_frontage = entry.min_corner_frontage.map(units => to_grid(units))
    else (min_frontage + max(setbacks.street_side - setbacks.side, 0))
  if min_corner_frontage < min_frontage {
    fail InvalidSite { message: "min_corner_frontage is less than min_frontage" }
  }

  min_area = to_grid(entry.min_area) * grid_per_unit
  Rules { min_area, min_frontage, min_corner_frontage, setbacks }
}

fn read_house(entry: HouseEntry) -> HouseType {
  HouseType {
    name: entry.name,
    width: to_grid(entry.width),
    depth: to_grid(entry.depth),
    share: to_grid(entry.share),
    cap: entry.cap.map(cap => Int(cap)),
  }
}

fn read_block(entry: BlockEntry, corner_radius: Int) -> Block {
  if entry.not_street.first_where(index => not (0 <= index < entry.outline.size)) is some(index) {
    fail InvalidSite { message: "block {entry.name} has no edge {index}" }
  }

  // A repeated point, such as one that closes the outline, makes an edge with no length.
  var lines = List<(geometry.Segment, Bool)>()
  for index, line in geometry.edges(to_points(entry.outline)) {
    if line.from != line.to { lines.push((line, not entry.not_street.has(index))) }
  }

  if geometry.double_area(lines.map(((line, _)) => line.from)) < 0 {
    lines = lines.reversed().map(((line, is_street)) => (line.reversed(), is_street))
  }

  outline = lines.map(((line, _)) => line.from)
  check_outline("block {entry.name}", outline)
  edges = streets.classify(outline, lines.map(((_, is_street)) => is_street), corner_radius)
  tracts = entry.tracts.map(tract => Tract { name: tract.name, outline: to_ring(tract.outline) })
  Block { name: entry.name, outline, edges, tracts }
}

fn check_outline(owner: Str, outline: [Point]) {
  if not geometry.is_simple(outline) {
    fail InvalidSite {
      message: "{owner} needs an outline of 3 or more points that doesn't touch or cross itself",
    }
  }
}

fn check_borders(blocks: [Block]) {
  bounds = blocks.map(block => Bounds.of(block.outline))
  for i, block in blocks {
    for j, other in blocks {
      if i == j or not bounds[i].is_within(borders.least_street, bounds[j]) { continue }
      if borders.enters(block, other) or borders.enters(other, block) {
        fail InvalidSite { message: "blocks {block.name} and {other.name} overlap" }
      }

      if borders.find_false_street(block, other) is some(line) {
        edge = "between {to_text(line.from)} and {to_text(line.to)}"
        fail InvalidSite {
          message: "block {block.name} borders {other.name} {edge}, so list that edge in not_street",
        }
      }
    }
  }
}

fn to_text(point: Point) -> Text {
  "[{F64(point.x) / F64(grid_per_unit)}, {F64(point.y) / F64(grid_per_unit)}]"
}

fn read_strip(index: Int, entry: StripEntry) -> Strip {
  owner = "drainage[{index}]"
  match (entry.line, entry.width, entry.outline) {
    (some(line), some(width), none) => {
      var points = to_points(line)
      points.dedup()
      if points.size < 2 {
        fail InvalidSite { message: "{owner} needs 2 or more points" }
      }

      if to_grid(width) == 0 {
        fail InvalidSite { message: "{owner} needs a width above 0" }
      }

      Strip { points, is_outline: false, width: to_grid(width) }
    }
    (none, none, some(outline)) => {
      points = to_ring(outline)
      check_outline(owner, points)
      Strip { points, is_outline: true, width: 0 }
    }
    else => fail InvalidSite { message: "{owner} needs either a line and a width, or an outline" }
  }
}
