// The rules for one lot: its frontage, its area, and where its house may stand.
import ./footprint
import ./geometry { Bounds, Distance, Point, Segment }
import ./parcel { Frontage, Parcel }
import ./plan { House, Lot }
import ./site { Block, Rules, Setbacks, Site, Strip }

// A line that a house has to stay `distance` away from.
pub data Limit { line: Segment, distance: Distance }

pub table Breach {
  short_frontage
  too_small
  wrong_house
  in_setback
  on_drainage
}

// Returns the first rule that the lot breaks.
pub fn find_breach(given: Site, block: Block, lot: Lot) -> Breach? {
  // A lot that passes is on its street for the minimum frontage, and has the minimum area.
  claim if result is none {
    lot.parcel.frontage_on(block, lot.street) is some(on_street)
      and on_street.length() >= given.rules.min_frontage
      and (if lot.parcel.is_corner(block) { on_street.length() >= given.rules.min_corner_frontage })
  }

  claim if result is none { lot.parcel.double_area() >= 2 * given.rules.min_area }

  frontage = lot.parcel.frontage_on(block, lot.street) else return :short_frontage
  if frontage.length() < least_frontage(given.rules, block, lot.parcel) { return :short_frontage }
  if not is_large_enough(given.rules, lot.parcel) { return :too_small }

  kind = given.houses.get(lot.house.kind) else return :wrong_house
  if not footprint.has_size(lot.house.corners, kind.width, kind.depth)
      or not faces(lot.house, frontage) {
    return :wrong_house
  }

  setbacks = given.rules.setbacks
  if not footprint.is_centered_in(lot.house.corners, lot.parcel.ring())
      or not keeps_to(lot.house, setback_limits(setbacks, block, lot.parcel, frontage)) {
    return :in_setback
  }

  if given.strips.any(strip => intrudes(lot.house, strip, setbacks)) { return :on_drainage }
  none
}

pub fn least_frontage(rules: Rules, block: Block, land: Parcel) -> Int {
  if land.is_corner(block) { rules.min_corner_frontage } else { rules.min_frontage }
}

pub fn is_large_enough(rules: Rules, land: Parcel) -> Bool {
  land.double_area() >= 2 * i128(rules.min_area)
}

// Returns each of a lot's lines with its setback, and each street line that's near the lot. A
// street's setback holds even if a sliver of other land lies between it and the lot.
pub fn setback_limits(
  setbacks: Setbacks,
  block: Block,
  land: Parcel,
  frontage: Frontage,
) -> List<Limit> {
  var limits = List.filled_by(land.size(), i => {
    limit_for(setbacks, frontage, land.line(i), land.pin(i).street(block))
  })

  bounds = Bounds.of(land.ring())
  reach = max(max(setbacks.front, setbacks.rear), setbacks.street_side)
  for i, edge in block.edges {
    line = geometry.edge(block.outline, i)
    if edge.street is not none and line.bounds().is_within(reach, bounds) {
      limits.push(limit_for(setbacks, frontage, line, edge.street))
    }
  }

  limits
}

fn limit_for(setbacks: Setbacks, frontage: Frontage, line: Segment, street: Int?) -> Limit {
  is_behind = is_aligned(line.reversed(), frontage.chord())
  distance = match street {
    none => if is_behind { setbacks.rear } else { setbacks.side }
    some(_) if is_behind => max(setbacks.front, setbacks.rear)
    some(other) if other != frontage.street => setbacks.street_side
    some(_) if is_aligned(line, frontage.chord()) => setbacks.front
    // The lot's own street has curved around to run beside it.
    some(_) => max(setbacks.front, setbacks.street_side)
  }

  Limit { line, distance }
}

// Returns true if the two run the same way, to within 45 degrees.
fn is_aligned(a: Segment, b: Segment) -> Bool { a.cross(b).abs() <= a.dot(b) }

fn faces(house: House, frontage: Frontage) -> Bool {
  is_aligned(geometry.edge(house.corners, 0), frontage.chord())
}

fn keeps_to(house: House, limits: [Limit]) -> Bool {
  limits.all(limit => footprint.is_clear(house.corners, limit.line, limit.distance))
}

// Returns the strip's lines that could matter to a house within these bounds.
pub fn strip_limits(strip: Strip, setbacks: Setbacks, bounds: Bounds) -> List<Limit> {
  distance = strip.clearance(setbacks)
  strip.lines()
    .filter(line => line.bounds().is_within(distance, bounds))
    .map(line => Limit { line, distance })
}

fn intrudes(house: House, strip: Strip, setbacks: Setbacks) -> Bool {
  not keeps_to(house, strip_limits(strip, setbacks, Bounds.of(house.corners)))
    or (strip.is_outline and footprint.is_centered_in(house.corners, strip.points))
}
