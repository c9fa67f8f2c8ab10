// Surveys a report as an inspector would, in plain floats and from SPEC.md's words. It shares no
// geometry with the program, so it can catch a mistake in the audit too.
import ./geometry { Point }
import ./report { LotEntry, Report }
import ./site { Block, Site }

type Place = (F64, F64)
type Line = (Place, Place)

// A grid step, for what's rounded to the grid, and an allowance for the errors of floats.
const step = 0.001
const hair = 0.000_001

fn units(steps: Int) -> F64 { F64(steps) / 1000.0 }
fn given_places(points: [Point]) -> List<Place> { points.map(p => (units(p.x), units(p.y))) }

fn places(outline: report.Outline) -> List<Place> {
  outline.map(((x, y)) => (units(x.units), units(y.units)))
}

fn lines(ring: [Place]) -> List<Line> {
  List.filled_by(ring.size, i => (ring[i], ring[(i + 1) % ring.size]))
}

fn length(line: Line) -> F64 { (line.1.0 - line.0.0).hypot(line.1.1 - line.0.1) }

fn between(line: Line, part: F64) -> Place {
  (line.0.0 + (line.1.0 - line.0.0) * part, line.0.1 + (line.1.1 - line.0.1) * part)
}

fn distance(place: Place, line: Line) -> F64 {
  (from, to) = line
  along = (place.0 - from.0) * (to.0 - from.0) + (place.1 - from.1) * (to.1 - from.1)
  length((place, between(line, (along / length(line).powi(2)).clamp(0.0, 1.0))))
}

fn area(ring: [Place]) -> F64 { lines(ring).sum(((a, b)) => (a.0 - b.0) * (a.1 + b.1)) / 2.0 }

fn is_inside(place: Place, ring: [Place]) -> Bool {
  crossings = lines(ring).count(((a, b)) => {
    (a.1 > place.1) != (b.1 > place.1)
      and between((a, b), (place.1 - a.1) / (b.1 - a.1)).0 > place.0
  })

  crossings % 2 == 1
}

fn is_on(place: Place, ring: [Place]) -> Bool {
  lines(ring).any(line => distance(place, line) <= step)
}

// Walks along the house's walls, and measures to the line from each stop.
fn keeps(house: [Place], line: Line, clearance: Int) -> Bool {
  lines(house).all(wall => {
    List
        .filled_by(8, i => between(wall, F64(i) / 8.0))
        .all(stop => distance(stop, line) >= units(clearance) - hair)
      and [line.0, line.1].all(end => distance(end, wall) >= units(clearance) - hair)
  })
}

fn streets_of(block: Block) -> List<Line> {
  var found = List<Line>()
  for i, line in lines(given_places(block.outline)) {
    if block.edges[i].street is not none { found.push(line) }
  }

  found
}

pub fn inspect(given: Site, printed: Report) {
  for block in given.blocks {
    lots = printed.lots.filter(lot => lot.block == block.name)
    leftovers = printed.leftovers.filter(leftover => leftover.block == block.name)
    parcels = lots.map(lot => places(lot.outline)) + leftovers.map(left => places(left.outline))
    inspect_cover(given_places(block.outline), parcels)
    for lot in lots {
      inspect_land(given, block, lot)
      inspect_house(given, block, lot)
    }
  }

  expect printed.homes == printed.lots.size and printed.mix.size == given.houses.size
  for kind, house in given.houses {
    count = printed.lots.count(lot => lot.house == house.name)
    expect printed.mix[kind].count == count
    if house.cap is some(cap) { expect count <= cap }
  }
}

// The areas add up, and spots just inside each parcel's lines are in the block and in no other.
fn inspect_cover(block: [Place], parcels: [List<Place>]) {
  expect (parcels.sum(ring => area(ring)) - area(block)).abs() <= step * lines(block).sum(length)
  for ring in parcels {
    expect area(ring) > 0.0
    for line in lines(ring) {
      (x, y) = between(line, 0.382)
      nudge = 0.01 / length(line)
      spot = (x - (line.1.1 - line.0.1) * nudge, y + (line.1.0 - line.0.0) * nudge)
      if is_on(spot, block) { continue }
      expect parcels.count(other => is_inside(spot, other))
        == if is_inside(spot, block) { 1 } else { 0 }
    }
  }
}

fn inspect_land(given: Site, block: Block, lot: LotEntry) {
  ring = places(lot.outline)
  streets = streets_of(block)
  on_street = lines(ring).filter(((from, to)) => {
    streets.any(street => distance(from, street) <= step and distance(to, street) <= step)
  })

  least = if lot.is_corner { given.rules.min_corner_frontage } else { given.rules.min_frontage }
  expect units(least) <= units(lot.frontage.units) <= on_street.sum(length) + hair
  expect area(ring) >= F64(given.rules.min_area) / 1e6 - hair
  expect (area(ring) - F64(lot.area.units) / 100.0).abs() <= 0.01 + hair
}

// zoning.tests says which setback applies to which line. Here each needs at least the smallest.
fn inspect_house(given: Site, block: Block, lot: LotEntry) {
  ring = places(lot.outline)
  house = places(lot.footprint)
  kind = given.houses.first_where(kind => kind.name == lot.house) else panic("no such house type")
  for i, wall in lines(house) {
    expect (length(wall) - units(if i % 2 == 0 { kind.width } else { kind.depth })).abs()
      < 2.0 * step
  }

  expect house.all(corner => is_inside(corner, ring) or is_on(corner, ring))
  expect ring.all(corner => not is_inside(corner, house) or is_on(corner, house))

  setbacks = given.rules.setbacks
  from_street = min(setbacks.front, setbacks.street_side)
  expect streets_of(block).all(street => keeps(house, street, from_street))
  expect lines(ring)
    .all(line => keeps(house, line, min(from_street, min(setbacks.side, setbacks.rear))))
  for strip in given.strips {
    points = given_places(strip.points)
    count = if strip.is_outline { points.size } else { points.size - 1 }
    expect lines(points)[..count]
      .all(line => keeps(house, line, strip.width / 2 + setbacks.drainage))
    expect not (strip.is_outline and is_inside(between((house[0], house[2]), 0.5), points))
  }
}
