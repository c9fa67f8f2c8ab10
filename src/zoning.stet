// The rules for one lot: its frontage, its area, and where its house may stand.
part zoning_proofs

import ./access
import ./footprint { Corners, stays_from }
import ./frontage { Frontage, frontage_on, frontages_of, stretches_of }
import ./geometry { Bounds, Distance, Point, Segment }
import ./parcel { Parcel }
import ./plan { House, Lot }
import ./rulebook { line_of, street_setback }
import ./site { Block, Rules, Setbacks, Site, Strip }

// A line that a house has to stay `distance` away from.
pub data Limit { line: Segment, distance: Distance }

pub table Breach | text: Str {
  short_frontage | "has less than the minimum frontage"
  too_small      | "has less than the minimum area"
  wrong_house    | "needs a footprint of its type's size, counterclockwise from a front wall that faces its street"
  in_setback     | "has its house in a setback, or outside the lot"
  on_drainage    | "has its house on a drainage strip, or in its setback"
  cut_off        | "has its house behind a narrow neck"
}

// Returns the first rule that the lot breaks.
pub fn find_breach(given: Site, block: Block, lot: Lot) -> Breach? {
  spec own_frontage = frontage_on(block, lot.parcel, lot.street, given.rules.min_frontage)

  // A lot that passes is on its street for the minimum frontage in one stretch, and has the
  // minimum area.
  claim if result is none {
    own_frontage is some(on_street)
      and on_street.stretch.street == lot.street
      and rulebook.is_unbroken(block, lot.parcel, on_street.stretch)
      and on_street.length() >= given.rules.min_frontage
      and (if rulebook.is_near_a_corner(block, lot.parcel, given.rules.min_frontage) {
        on_street.length() >= given.rules.min_corner_frontage
      })
  }

  claim if result is none {
    geometry.shoelace(lot.parcel.ring(), lot.parcel.pins.size) >= 2 * given.rules.min_area
  }

  // Its house is its type's size, and is inside the lot.
  spec house = lot.house.corners
  claim if result is none {
    given.houses.get(lot.house.kind) is some(kind)
      and footprint.is_rectangle(house, kind.width, kind.depth)
  }

  claim if result is none { footprint.lies_inside(house, lot.parcel.ring()) }

  // The house faces that street, keeps every setback, and is off every strip.
  claim if result is none and own_frontage is some(on_street) {
    rulebook.runs_along(Segment { from: house[0], to: house[1] }, on_street)
      and rulebook.keeps_from_lot_lines(house, given.rules.setbacks, block, lot.parcel, on_street)
      and rulebook.keeps_from_streets(house, given.rules.setbacks, block, on_street)
  }

  claim if result is none {
    every strip in given.strips { rulebook.keeps_off(house, given.rules.setbacks, strip) }
  }

  // The house has been checked for a neck between it and that frontage, or another side of it. A
  // corner lot's necks have the same minimum as any other's.
  claim if result is none and own_frontage is some(on_street) {
    access.find_neck(house, lot.parcel, on_street, given.rules.min_frontage) is none
      or any side in other_sides(given.rules, block, lot.parcel, on_street) {
        access.find_neck(house, lot.parcel, side, given.rules.min_frontage) is none
      }
  }

  frontage =
    frontage_on(block, lot.parcel, lot.street, given.rules.min_frontage) else return :short_frontage
  if frontage.length() < least_frontage(given.rules, block, lot.parcel) { return :short_frontage }
  if not is_large_enough(given.rules, lot.parcel) { return :too_small }

  kind = given.houses.get(lot.house.kind) else return :wrong_house
  if not footprint.has_size(lot.house.corners, kind.width, kind.depth)
      or not faces(lot.house, frontage) {
    return :wrong_house
  }

  setbacks = given.rules.setbacks
  if not is_within_lot(lot.house.corners, setbacks, block, lot.parcel, frontage)
      or not is_back_from_streets(lot.house.corners, setbacks, block, frontage) {
    return :in_setback
  }

  if given.strips.any(strip => intrudes(lot.house.corners, strip, setbacks)) { return :on_drainage }

  necks = find_necks(given.rules, block, lot.parcel, frontage, lot.house.corners)
  if necks is not none { return :cut_off }
  none
}

// Returns a neck for each way in to the house, or none if any way is open.
pub fn find_necks(
  rules: Rules,
  block: Block,
  land: Parcel,
  frontage: Frontage,
  house: Corners,
) -> List<access.Neck>? {
  var necks: List<access.Neck> = [try access.find_neck(house, land, frontage, rules.min_frontage)]
  for side in other_sides(rules, block, land, frontage) {
    necks.push(try access.find_neck(house, land, side, rules.min_frontage))
  }

  necks
}

// Where shallow land breaks up a lot's stretch of street, each side that has the minimum frontage
// is a way in. This returns those besides the lot's frontage, which is the longest.
fn other_sides(rules: Rules, block: Block, land: Parcel, frontage: Frontage) -> List<Frontage> {
  claim every side in result {
    rulebook.is_unbroken(block, land, side.stretch)
      and side.stretch.street == frontage.stretch.street
      and side.length() >= rules.min_frontage
  }

  stretches = stretches_of(block, land)
  whole = stretches.first_where(stretch => stretch.has(frontage))
    else panic("the frontage is on this land")
  least = least_frontage(rules, block, land)
  frontages_of(block, land, rules.min_frontage).filter(side => {
    side != frontage
      and side.street() == frontage.street()
      and side.length() >= least
      and whole.has(side)
  })
}

pub fn least_frontage(rules: Rules, block: Block, land: Parcel) -> Int {
  if land.is_corner(block, rules.min_frontage) {
    rules.min_corner_frontage
  } else {
    rules.min_frontage
  }
}

pub fn is_large_enough(rules: Rules, land: Parcel) -> Bool {
  land.double_area() >= 2 * i128(rules.min_area)
}

// Returns each of a lot's lines with its setback.
pub fn lot_limits(
  setbacks: Setbacks,
  block: Block,
  land: Parcel,
  frontage: Frontage,
) -> List<Limit> {
  List.filled_by(land.size(), i => {
    limit_for(setbacks, frontage, land.line(i), land.pin(i).street(block))
  })
}

// Returns the street lines that could matter to a house within these bounds. A street's setback
// holds even if a sliver of other land lies between it and the lot.
pub fn street_limits(
  setbacks: Setbacks,
  block: Block,
  frontage: Frontage,
  bounds: Bounds,
) -> List<Limit> {
  claim every i, edge in block.edges {
    if edge.street is not none {
      i < block.outline.size
        and is_listed_or_far(
          result,
          bounds,
          line_of(block.outline, i),
          street_setback(setbacks, frontage, block, i),
        )
    }
  }

  var limits = List<Limit>()
  reach = max(max(setbacks.front, setbacks.rear), setbacks.street_side)
  for i, edge in block.edges {
    line = geometry.edge(block.outline, i)
    if edge.street is not none and line.bounds().is_within(reach, bounds) {
      limits.push(limit_for(setbacks, frontage, line, edge.street))
    }
  }

  limits
}

fn limit_for(setbacks: Setbacks, frontage: Frontage, line: Segment, street: Int?) -> Limit {
  claim result.line == line
  claim result.distance == rulebook.setback(setbacks, frontage, line, street)

  is_behind = is_aligned(line.reversed(), frontage.chord())
  distance = match street {
    none => if is_behind { setbacks.rear } else { setbacks.side }
    some(_) if is_behind => max(setbacks.front, setbacks.rear)
    some(other) if other != frontage.street() => setbacks.street_side
    some(_) if is_aligned(line, frontage.chord()) => setbacks.front
    // The lot's own street has curved around to run beside it.
    some(_) => max(setbacks.front, setbacks.street_side)
  }

  Limit { line, distance }
}

// Returns true if the two run the same way, to within 45 degrees.
fn is_aligned(a: Segment, b: Segment) -> Bool {
  claim result == rulebook.is_within_45_degrees(a, b) by {
    sine_against_cosine(a.to.x - a.from.x, a.to.y - a.from.y, b.to.x - b.from.x, b.to.y - b.from.y)
  }

  a.cross(b).abs() <= a.dot(b)
}

fn faces(house: House, frontage: Frontage) -> Bool {
  is_aligned(geometry.edge(house.corners, 0), frontage.chord())
}

fn keeps_to(house: Corners, limits: [Limit]) -> Bool {
  limits.all(limit => footprint.is_clear(house, limit.line, limit.distance))
}

fn is_within_lot(
  house: Corners,
  setbacks: Setbacks,
  block: Block,
  land: Parcel,
  frontage: Frontage,
) -> Bool {
  claim if result and footprint.has_area(house) { footprint.lies_inside(house, land.ring()) }
  claim if result {
    rulebook.keeps_from_lot_lines(house, setbacks, block, land, frontage)
  }

  footprint.is_centered_in(house, land.ring())
    and keeps_to(house, lot_limits(setbacks, block, land, frontage))
}

fn is_back_from_streets(
  house: Corners,
  setbacks: Setbacks,
  block: Block,
  frontage: Frontage,
) -> Bool {
  claim if result {
    rulebook.keeps_from_streets(house, setbacks, block, frontage)
  }

  bounds = Bounds.of(house)
  limits = street_limits(setbacks, block, frontage, bounds)
  if not keeps_to(house, limits) { return false }

  prove every i, edge in block.edges {
    if edge.street is not none {
      stays_from(house, line_of(block.outline, i), street_setback(setbacks, frontage, block, i))
    }
  } by {
    spec distance = street_setback(setbacks, frontage, block, i)
    listed_or_far_is_kept(house, limits, bounds, line_of(block.outline, i), distance)
  }

  true
}

// Returns the strip's lines that could matter to a house within these bounds.
pub fn strip_limits(strip: Strip, setbacks: Setbacks, bounds: Bounds) -> List<Limit> {
  claim every i in 0..rulebook.line_count(strip) {
    is_listed_or_far(result, bounds, line_of(strip.points, i), rulebook.clearance(setbacks, strip))
  }

  distance = strip.clearance(setbacks)
  strip.lines()
    .filter(line => line.bounds().is_within(distance, bounds))
    .map(line => Limit { line, distance })
}

fn intrudes(house: Corners, strip: Strip, setbacks: Setbacks) -> Bool {
  claim if not result and footprint.has_area(house) { rulebook.keeps_off(house, setbacks, strip) }

  bounds = Bounds.of(house)
  limits = strip_limits(strip, setbacks, bounds)
  if not keeps_to(house, limits) { return true }

  spec clearance = rulebook.clearance(setbacks, strip)
  prove every i in 0..rulebook.line_count(strip) {
    stays_from(house, line_of(strip.points, i), clearance)
      and footprint.is_fenced(house, line_of(strip.points, i), 0)
  } by {
    listed_or_far_is_kept(house, limits, bounds, line_of(strip.points, i), clearance)
  }

  strip.is_outline and footprint.is_centered_in(house, strip.points)
}
