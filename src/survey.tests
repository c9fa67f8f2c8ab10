// Surveys a report as an inspector would, in plain floats and from the words of SPEC.md and
// NOTES.md. It shares no geometry with the program, so it can catch a mistake in the audit too.
import ./gauge
import ./report { LeftoverEntry, LotEntry, Report }
import ./site { Block, HouseType, Setbacks, Site }
import ./tape { Line, Place, area, between, distance, hair, is_inside, is_on, length, lines }
import ./tape { step, turn, units }

fn outline_of(block: Block) -> List<Place> { tape.given_places(block.outline[0], block.outline) }

// An outline that was drawn by hand may go either way around.
fn places(block: Block, outline: report.Outline) -> List<Place> {
  ring = tape.places(block.outline[0], outline)
  if area(ring) < 0.0 { ring.reversed() } else { ring }
}

pub fn inspect(given: Site, printed: Report) { inspect_upsized(given, printed, printed) }

// A leftover's reason goes by the counts in `plain`, which is the plan before any house changed.
pub fn inspect_upsized(given: Site, printed: Report, plain: Report) {
  for block in given.blocks {
    lots = printed.lots.filter(lot => lot.block == block.name)
    leftovers = printed.leftovers.filter(leftover => leftover.block == block.name)
    parcels = lots.map(lot => places(block, lot.outline))
      + leftovers.map(leftover => places(block, leftover.outline))
      + printed.tracts
        .filter(tract => tract.block == block.name)
        .map(tract => places(block, tract.outline))
    tracts = block.tracts.map(tract => tape.given_places(block.outline[0], tract.outline))
    inspect_cover(outline_of(block), parcels, tracts)
    inspect_corners(given, block)
    inspect_street_numbers(block)
    inspect_ids(given, block, lots)
    for position, lot in lots {
      expect position < block.kept.size or area(tape.places(block.outline[0], lot.outline)) > 0.0
      inspect_land(given, block, lot)
      inspect_house(given, block, lot)
    }

    for leftover in leftovers { inspect_leftover(given, block, plain, leftover) }
  }

  inspect_tracts(given, printed)
  inspect_totals(given, printed)
  inspect_mix(given, printed)
}

// Kept lots come first, and the others count up from 1, skipping only the ids of kept lots.
fn inspect_ids(given: Site, block: Block, lots: [LotEntry]) {
  var ids = block.kept.map(kept => copy kept.id), number = 0
  while ids.size < lots.size {
    number += 1
    id = "{block.name}-{number}"
    if given.blocks.all(other => other.kept.all(kept => kept.id != id)) { ids.push(id) }
  }

  expect lots.map(lot => copy lot.id) == ids
}

fn inspect_tracts(given: Site, printed: Report) {
  names =
    given.blocks.flat_map(block => block.tracts.map(tract => (copy block.name, copy tract.name)))
  expect printed.tracts.map(tract => (copy tract.block, copy tract.name)) == names
  areas = printed.tracts.map(tract => area(places(block_named(given, tract.block), tract.outline)))
  for i, tract in printed.tracts { expect is_rounded_down(tract.area, areas[i]) }
  expect is_rounded_down(printed.tract_area, areas.sum())
}

fn homes_of(printed: Report, kind: HouseType) -> Int {
  printed.lots.count(lot => lot.house == kind.name)
}

fn inspect_mix(given: Site, printed: Report) {
  expect printed.homes == printed.lots.size and printed.mix.size == given.houses.size
  shares = given.houses.sum(house => Int(house.share))
  for kind, house in given.houses {
    entry = printed.mix[kind]
    count = homes_of(printed, house)
    expect entry.house == house.name and entry.count == count and entry.cap == house.cap
    expect is_percent(entry.percent, count, max(printed.homes, 1))
    expect is_percent(entry.wanted_percent, house.share, shares)
    if house.cap is some(cap) { expect count <= cap }
  }
}

fn is_percent(printed: report.Percent, part: Int, whole: Int) -> Bool {
  -0.5 + hair < F64(printed.units) - 1000.0 * F64(part) / F64(whole) <= 0.5 + hair
}

fn is_rounded_down(printed: report.Area, measured: F64) -> Bool {
  -hair <= measured - F64(printed.units) / 100.0 < 0.01 + hair
}

fn inspect_totals(given: Site, printed: Report) {
  expect is_rounded_down(
    printed.lot_area,
    printed.lots.sum(lot => area(places(block_named(given, lot.block), lot.outline))),
  )
  expect is_rounded_down(
    printed.leftover_area,
    printed.leftovers.sum(left => area(places(block_named(given, left.block), left.outline))),
  )
}

fn block_named(given: Site, name: Str) -> read Block {
  given.blocks.first_where(block => block.name == name) else panic("no such block")
}

// The areas add up, and spots just inside each parcel's lines are in the block and in no other.
// A spot that's within a step of a tract's line may be in a sliver of rounding.
fn inspect_cover(block: [Place], parcels: [List<Place>], tracts: [List<Place>]) {
  expect (parcels.sum(ring => area(ring)) - area(block)).abs() <= step * lines(block).sum(length)
  for ring in parcels {
    expect area(ring) > 0.0
    for line in lines(ring) {
      (x, y) = between(line, 0.382)
      nudge = 0.01 / length(line)
      spot = (x - (line.1.1 - line.0.1) * nudge, y + (line.1.0 - line.0.0) * nudge)
      if is_on(spot, block) or tracts.any(tract => is_on(spot, tract)) { continue }
      expect parcels.count(other => is_inside(spot, other))
        == if is_inside(spot, block) { 1 } else { 0 }
    }
  }
}

// Each bend in the streets that turns far enough has one corner, halfway around, and there are no
// others. The rest of the survey can then rely on the block's corners.
fn inspect_corners(given: Site, block: Block) {
  outline = outline_of(block)
  points = List.filled_by(outline.size, i => i).filter(i => not is_mid_line(block, outline, i))
  marks = points.map(i => block.edges[i])
  expect marks.count(edge => edge.starts_at_corner)
    == block.edges.count(edge => edge.starts_at_corner)

  edges = lines(points.map(i => outline[i]))
  size = edges.size
  turns = List.filled_by(size, i => {
    before = (i + size - 1) % size
    is_between_streets = [before, i].all(edge => marks[edge].street is not none)
    if is_between_streets { turn(edges[before], edges[i]) } else { 0.0 }
  })

  shallowest = given.houses.map(house => Int(house.depth)).min() else panic("there are houses")
  lot_depth = units(given.rules.setbacks.front + shallowest + given.rules.setbacks.rear)
  is_tight = List.filled_by(size, i => {
    ends = [turns[i], turns[(i + 1) % size]]
    radius = (length(edges[i]) / step + hair).floor() * step / (ends.sum() / 2.0).to_radians()
    ends.all(degrees => 0.0 < degrees < 60.0) and radius < lot_depth
  })

  // A bend is one point, or several that are joined by tight edges.
  first = (is_tight.find(false) else 0) + 1
  var bends = List<List<Int>>()
  for i in first..first + size {
    if i == first or not is_tight[(i - 1) % size] { bends.push([]) }
    bends[bends.size - 1].push(i % size)
  }

  for bend in bends {
    total = bend.sum(i => turns[i])
    corners = bend.filter(i => marks[i].starts_at_corner)
    if total > 200.0 {
      expect corners == bend.filter(i => turns[i] >= 44.0)
    } else {
      expect corners.size == if total >= 44.0 { 1 } else { 0 }
      for position, i in bend {
        if not corners.has(i) { continue }
        before = bend[..position].sum(earlier => turns[earlier])
        expect before - hair <= total / 2.0 <= before + turns[i] + hair
      }
    }
  }
}

// Only one such point in a row is allowed for. Finely drawn curves are tested in streets.tests.
fn is_mid_line(block: Block, outline: [Place], i: Int) -> Bool {
  (before, after) = ((i + outline.size - 1) % outline.size, (i + 1) % outline.size)
  (block.edges[before].street is none) == (block.edges[i].street is none)
    and distance(outline[i], (outline[before], outline[after])) <= 0.015
}

// Two edges are on one street if you can walk between them without passing a corner or other land.
fn inspect_street_numbers(block: Block) {
  size = block.edges.size
  var run = List<Int>(), runs = List<List<Int>>()
  first = block.edges.find_where(edge => edge.starts_at_corner or edge.street is none) else 0
  for i in first..first + size {
    edge = block.edges[i % size]
    if edge.starts_at_corner or edge.street is none { runs.push(replace(edit run, [])) }
    if edge.street is some(number) { run.push_unique(number) }
  }

  runs.push(run)
  numbers = runs.flat_map(each_run => copy each_run)
  expect runs.all(each_run => each_run.size <= 1) and Set.of(numbers).size == numbers.size
}

// Returns the street that one of a parcel's lines is on.
fn street_under(block: Block, line: Line) -> Int? {
  edge = try lines(outline_of(block)).find_where(edge => {
    distance(line.0, edge) <= step
      and distance(line.1, edge) <= step
      and turn(edge, line).abs() < 90.0
  })

  block.edges[edge].street
}

fn is_at_corner(block: Block, place: Place) -> Bool {
  outline_of(block).find(place) is some(i) and block.edges[i].starts_at_corner
}

// An unbroken stretch of a parcel's lines along one street.
data Stretch { street: Int, lines: List<Line> }

fn Stretch.length(self) -> F64 { @lines.sum(line => length(line)) }
fn Stretch.chord(self) -> Line { (@lines[0].0, @lines[@lines.size - 1].1) }

fn Stretch.goes_on_to(self, block: Block, next: Stretch) -> Bool {
  joint = @chord().1
  @street == next.street and joint == next.chord().0 and not is_at_corner(block, joint)
}

fn stretches(block: Block, ring: [Place]) -> List<Stretch> { stretches_of(block, lines(ring)) }

// Returns only the stretches that count as frontage. The ring has to be `staked`.
fn deep_stretches(given: Site, block: Block, ring: [Place]) -> List<Stretch> {
  depth = units(given.rules.min_frontage) / 4.0
  stretches_of(block, lines(ring).filter(line => not gauge.is_shallow(ring, line, 0.382, depth)))
}

// Adds a place to the ring wherever a street starts or stops counting as frontage.
fn staked(given: Site, block: Block, ring: [Place]) -> List<Place> {
  depth = units(given.rules.min_frontage) / 4.0
  lines(ring).flat_map(line => {
    if street_under(block, line) is none { return [line.0] }
    [line.0] + gauge.shallow_ends(ring, line, depth)
  })
}

fn stretches_of(block: Block, sides: [Line]) -> List<Stretch> {
  var found = List<Stretch>()
  for line in sides {
    next = Stretch { street: street_under(block, line) else continue, lines: [line] }
    if found.last() is some(last) and last.goes_on_to(block, next) {
      found[found.size - 1].lines.push(line)
    } else {
      found.push(next)
    }
  }

  // The ring may start in the middle of a stretch.
  if found.size > 1 and found[found.size - 1].goes_on_to(block, found[0]) {
    rest = found.remove(0)
    found[found.size - 1].lines.append(rest.lines)
  }

  found
}

fn is_near_a_corner(given: Site, block: Block, ring: [Place]) -> Bool {
  reach = units(given.rules.min_frontage.ceil_div(4))
  outline_of(block).any(place => {
    is_at_corner(block, place) and lines(ring).any(line => distance(place, line) < reach - 1e-9)
  })
}

// The report doesn't name a lot's street, so this returns each stretch that could be its frontage:
// the longest on its street, of the printed length, with the house facing it.
fn frontages(given: Site, block: Block, lot: LotEntry) -> List<Stretch> {
  found = deep_stretches(given, block, staked(given, block, places(block, lot.outline)))
  front_wall = lines(places(block, lot.footprint))[0]
  printed = units(lot.frontage.units)
  found.filter(stretch => {
    chord = stretch.chord()
    printed - hair <= stretch.length() < printed + step * F64(stretch.lines.size)
      and found.all(other => {
        other.street != stretch.street or other.length() < printed + step * F64(other.lines.size)
      })
      and (chord.0 == chord.1 or turn(chord, front_wall).abs() <= 45.0 + hair)
  })
}

fn inspect_land(given: Site, block: Block, lot: LotEntry) {
  ring = places(block, lot.outline)
  expect lot.is_corner == is_near_a_corner(given, block, ring)
  least = if lot.is_corner { given.rules.min_corner_frontage } else { given.rules.min_frontage }
  expect lot.frontage.units >= least and not frontages(given, block, lot).is_empty()
  expect area(ring) >= F64(given.rules.min_area) / 1e6 - hair
  expect is_rounded_down(lot.area, area(ring))
}

fn inspect_house(given: Site, block: Block, lot: LotEntry) {
  ring = places(block, lot.outline)
  house = tape.places(block.outline[0], lot.footprint)
  kind = given.houses.first_where(kind => kind.name == lot.house) else panic("no such house type")
  (width, depth) = (units(kind.width), units(kind.depth))
  for i, wall in lines(house) {
    expect (length(wall) - if i % 2 == 0 { width } else { depth }).abs() <= 1.5 * step
    expect (length((house[i], house[(i + 2) % 4])) - width.hypot(depth)).abs() <= 1.5 * step
  }

  expect house.all(corner => is_inside(corner, ring) or is_on(corner, ring))
  expect ring.all(corner => not is_inside(corner, house) or is_on(corner, house))

  setbacks = given.rules.setbacks
  var limits = lines(ring).map(line => (line, street_under(block, line)))
  for i, edge in lines(outline_of(block)) {
    if block.edges[i].street is not none { limits.push((edge, block.edges[i].street)) }
  }

  expect frontages(given, block, lot).any(frontage => {
    limits.all(((line, street)) => keeps(house, line, setback(setbacks, frontage, line, street)))
      and ways_in(given, block, lot, frontage)
        .any(way => is_reachable(given, staked(given, block, ring), way, house))
  })

  expect is_off_strips(given, block, house, 0.0)
}

// Returns each stretch that has the lot's minimum frontage, and is only parted from this one by
// shallow land.
fn ways_in(given: Site, block: Block, lot: LotEntry, frontage: Stretch) -> List<Stretch> {
  ring = staked(given, block, places(block, lot.outline))
  least = if lot.is_corner { given.rules.min_corner_frontage } else { given.rules.min_frontage }
  deep_stretches(given, block, ring).filter(way => {
    way.length() >= units(least) - hair and stretches(block, ring).any(whole => {
      whole.lines.has(way.lines[0]) and whole.lines.has(frontage.lines[0])
    })
  })
}

fn is_reachable(given: Site, ring: [Place], frontage: Stretch, house: [Place]) -> Bool {
  width = units(given.rules.min_frontage) / 4.0
  gauge.find_neck(ring, gauge.fence_of(ring, frontage.lines), house, width, width / 4.0) is none
}

fn is_off_strips(given: Site, block: Block, house: [Place], spare: F64) -> Bool {
  given.strips.all(strip => {
    points = tape.given_places(block.outline[0], strip.points)
    count = if strip.is_outline { points.size } else { points.size - 1 }
    clearance = units(strip.width) / 2.0 + units(given.rules.setbacks.drainage) + spare
    lines(points)[..count].all(line => keeps(house, line, clearance))
      and not (strip.is_outline and is_inside(between((house[0], house[2]), 0.5), points))
  })
}

fn keeps(house: [Place], line: Line, clearance: F64) -> Bool {
  not tape.cuts(house, line) and tape.gap(house, line) >= clearance - hair
}

fn setback(setbacks: Setbacks, frontage: Stretch, line: Line, street: Int?) -> F64 {
  chord = frontage.chord()
  degrees = if chord.0 == chord.1 { 180.0 } else { turn(chord, line).abs() }
  is_behind = degrees >= 135.0 - hair
  units(
    if street is none {
      if is_behind { setbacks.rear } else { setbacks.side }
    } else if is_behind {
      max(setbacks.front, setbacks.rear)
    } else if street != frontage.street {
      setbacks.street_side
    } else if degrees <= 45.0 + hair {
      setbacks.front
    } else {
      max(setbacks.front, setbacks.street_side)
    }
  )
}

// Whether a house fits is a search, so a reason is only questioned where the answer is plain.
fn inspect_leftover(given: Site, block: Block, printed: Report, leftover: LeftoverEntry) {
  ring = tape.places(block.outline[0], leftover.outline)
  expect is_rounded_down(leftover.area, area(ring))
  expect (leftover.reason == :no_street) == stretches(block, ring).is_empty()

  capped = given.houses.filter(kind => kind.cap == homes_of(printed, kind))
  if leftover.reason == :caps_reached {
    expect capped.any(kind => might_fit(given, block, ring, kind))
  }

  for kind in given.houses {
    if plainly_fits(given, block, staked(given, block, ring), kind) {
      expect leftover.reason == :caps_reached and capped.has(kind)
    }
  }
}

fn might_fit(given: Site, block: Block, ring: [Place], kind: HouseType) -> Bool {
  area(ring) >= F64(max(given.rules.min_area, kind.width * kind.depth)) / 1e6 - hair
    and stretches(block, ring)
      .any(stretch => stretch.length() >= units(given.rules.min_frontage) - hair)
}

// Tries the house opposite the middle of each straight frontage, with the largest setback and a
// unit to spare on every side.
fn plainly_fits(given: Site, block: Block, ring: [Place], kind: HouseType) -> Bool {
  Setbacks { front, side, rear, street_side, .. } = given.rules.setbacks
  room = units(max(max(front, side), max(rear, street_side))) + 1.0
  (half, back) = (units(kind.width) / 2.0, room + units(kind.depth))
  found = deep_stretches(given, block, ring)
  area(ring) > F64(given.rules.min_area) / 1e6 + hair and found.any(stretch => {
    house = [(-half, room), (half, room), (half, back), (-half, back)].map(
      ((along, inward)) => tape.offset(stretch.chord(), along, inward)
    )
    stretch.lines.size == 1
      and found.count(other => other.street == stretch.street) == 1
      and stretch.length() > units(given.rules.min_corner_frontage) + step
      and is_inside(house[0], ring)
      and lines(ring).all(line => keeps(house, line, room))
      and is_off_strips(given, block, house, 1.0)
      and is_reachable(given, ring, stretch, house)
  })
}
