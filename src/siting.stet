// Looks for a place on a lot where a house can stand. `zoning` has the last word on each one.
part sweeping

import vectors { vec2 }
import ./access
import ./footprint { Corners }
import ./frontage { Frontage, frontage_on }
import ./geometry { Bounds, Interval, Point, Vector }
import ./parcel { Parcel }
import ./plan { House, Lot }
import ./site { Block, HouseType, Site }
import ./zoning { Limit }

// Room for rounding to the grid, in steps, which is only needed where something is slanted.
const slant_margin = 2.0

// Room for the errors of floats, in steps, so that an exact fit isn't missed.
const hair = 0.001

// How many evenly spaced distances from the street are tried, besides those that touch a limit.
const even_tries = 8

// Coordinates in which x runs along a house's front wall, and y runs from front to back.
data Frame { origin: Vector, along: Vector }

fn Frame.to_local(self, point: Point) -> Vector {
  offset = point.vector() - @origin
  vec2(@along.dot(offset), @along.cross(offset))
}

fn Frame.to_grid(self, x: F64, y: F64) -> Point {
  Point.nearest(@origin + @along * x + geometry.left_of(@along) * y)
}

// A Limit in a Frame. `offset` goes from its line straight out to its left side.
data Obstacle { from: Vector, to: Vector, radius: F64, offset: Vector }

// How hard to try. A quick search only guesses, which suits a row, since its lots can grow until
// the house fits. A full one goes on to sweep.
pub type Search = quick | full

// The passes of a search, in order. A guess tries a few likely distances from the street, and a
// sweep finds any square fit with 0.1 to spare. `margin` is added to every setback.
table Pass | margin: F64  | goes_around_necks: Bool {
  guess    | 0.0          | false
  sweep    | sweep_margin | true
}

// A neck on each way in to a lot.
data Barrier { necks: List<access.Neck> }

fn Barrier.cuts_off(self, house: Corners) -> Bool { @necks.all(neck => neck.cuts_off(house)) }

// Some land that has the frontage and the area of a lot, and the type of house that it's for.
type Candidate {
  given: read Site,
  block: read Block,
  land: read Parcel,
  frontage: read Frontage,
  kind: Int,

  // Finding a neck again for each place behind it would take minutes on a finely drawn lot.
  barriers: List<Barrier> = [],
}

// Returns the land as a lot on that street, with a house of that kind as near the street as it
// fits.
pub fn make_lot(
  given: Site,
  block: Block,
  land: Parcel,
  street: Int,
  kind: Int,
  search: Search = :full,
) -> Lot? {
  claim if result is some(lot) { lot.parcel == land and lot.house.kind == kind }

  if not zoning.is_large_enough(given.rules, land) { return none }
  frontage = try frontage_on(block, land, street, given.rules.min_frontage)
  if frontage.length() < zoning.least_frontage(given.rules, block, land) { return none }

  corners = try Candidate { given, block, land, frontage, kind }.find_place(search)
  Lot { parcel: land, street, house: House { kind, corners } }
}

fn Candidate.find_place(take self, search: Search) -> Corners? {
  (setbacks, ring) = (@given.rules.setbacks, @land.ring())
  bounds = Bounds.of(ring)
  limits = zoning.lot_limits(setbacks, @block, @land, @frontage)
    + zoning.street_limits(setbacks, @block, @frontage, bounds)
    + @given.strips.flat_map(strip => zoning.strip_limits(strip, setbacks, bounds))

  all_frames = frames(@frontage)
  for pass in Pass.all {
    if pass == :sweep and search == :quick { break }
    for frame in all_frames {
      if @place_in_frame(frame, ring, limits, pass) is some(corners) { return corners }
    }
  }

  none
}

// `ring` is the land's corners.
fn Candidate.place_in_frame(
  edit self,
  frame: Frame,
  ring: [Point],
  limits: [Limit],
  pass: Pass,
) -> Corners? {
  house = @given.houses[@kind]
  obstacles = limits.map(limit => to_obstacle(frame, limit, pass.margin))
  range = frame.wall_range(ring, house)
  loop {
    known = @barriers.size
    walls = match pass {
      :guess => guessed_walls(obstacles, range, house)
      :sweep => swept_walls(obstacles, @neck_ranges(frame), range, house)
    }

    if @first_place(frame, obstacles, walls, pass) is some(corners) { return corners }

    // A neck is only known once a house has been tried behind it, and then calls for more tries.
    if not pass.goes_around_necks or @barriers.size == known { return none }
  }
}

// Returns the values of y that each known neck spans.
fn Candidate.neck_ranges(self, frame: Frame) -> List<Interval> {
  @barriers.flat_map(barrier => barrier.necks.map(neck => frame.range_of(neck.ends())))
}

// Tries each gap, with the front wall at each of these values of y.
fn Candidate.first_place(
  edit self,
  frame: Frame,
  obstacles: [Obstacle],
  walls: [F64],
  pass: Pass,
) -> Corners? {
  house = @given.houses[@kind]
  for front in walls {
    for gap in gaps(obstacles, band_at(front, house)) {
      if gap.high - gap.low < F64(house.width) - hair { continue }
      if @place_in_gap(frame, gap, front, pass) is some(corners) { return corners }
    }
  }

  none
}

// Tries the middle of a gap. If that's behind a neck, a sweep goes on to each side of it.
fn Candidate.place_in_gap(
  edit self,
  frame: Frame,
  gap: Interval,
  front: F64,
  pass: Pass,
) -> Corners? {
  house = @given.houses[@kind]
  corners = centered_in(frame, gap, front, house)
  breach = @breach_at(corners) else return corners
  (width, spare) = (F64(house.width), gap.high - gap.low - F64(house.width))
  if breach != :cut_off or not pass.goes_around_necks or spare <= sweep_step { return none }

  // A neck that cuts off both ends of the gap cuts off all of it.
  ends = [Interval { ..gap, high: gap.low + width }, Interval { ..gap, low: gap.high - width }].map(
    end => centered_in(frame, end, front, house)
  )
  if @barriers.any(barrier => ends.all(end => barrier.cuts_off(end))) { return none }

  @place_in_gap(frame, Interval { ..gap, high: gap.high - spare / 2.0 }, front, pass)
    else @place_in_gap(frame, Interval { ..gap, low: gap.low + spare / 2.0 }, front, pass)
}

fn Candidate.breach_at(edit self, corners: Corners) -> zoning.Breach? {
  if @barriers.any(barrier => barrier.cuts_off(corners)) { return :cut_off }

  lot = Lot { parcel: @land, street: @frontage.street(), house: House { kind: @kind, corners } }
  breach = zoning.find_breach(@given, @block, lot)
  if breach == :cut_off {
    necks = zoning.find_necks(@given.rules, @block, @land, @frontage, corners)
      else panic("a house is only cut off by a neck")
    @barriers.push(Barrier { necks })
  }

  breach
}

// A house is square to its frontage as a whole, or to the longest straight piece of it.
fn frames(frontage: Frontage) -> List<Frame> {
  chord = frontage.chord()
  longest = frontage.path().max_by(line => line.length()) else panic("a frontage has a line")
  lines = if 2 * longest.length() > frontage.length() { [longest, chord] } else { [chord, longest] }
  var found = lines
    .filter(line => line.from != line.to)
    .map(line => Frame { origin: chord.from.vector(), along: line.direction() })
  found.dedup()
  found
}

fn to_obstacle(frame: Frame, limit: Limit, margin: F64) -> Obstacle {
  is_square = [frame.along, limit.line.vector()].all(line => line.x == 0.0 or line.y == 0.0)
  (from, to) = (frame.to_local(limit.line.from), frame.to_local(limit.line.to))
  radius = F64(limit.distance) + margin + if is_square { 0.0 } else { slant_margin }
  Obstacle { from, to, radius, offset: geometry.left_of((to - from).normalize_or_zero()) * radius }
}

// Returns the values of y that these points span.
fn Frame.range_of(self, points: [Point]) -> Interval {
  extent = points.map(point => @to_local(point).y)
  Interval {
    low: extent.min() else panic("there are points"),
    high: extent.max() else panic("there are points"),
  }
}

// Returns the values of y that the front wall can have, if the house is to be on this land.
fn Frame.wall_range(self, ring: [Point], house: HouseType) -> Interval {
  land = @range_of(ring)
  Interval { ..land, high: land.high - F64(house.depth) }
}

// The values of y that a house fills.
fn band_at(front: F64, house: HouseType) -> Interval {
  Interval { low: front, high: front + F64(house.depth) }
}

// Returns the likeliest values of y for the front wall, in order.
fn guessed_walls(obstacles: [Obstacle], range: Interval, house: HouseType) -> List<F64> {
  (first, last, depth) = (range.low, range.high, F64(house.depth))
  var walls = List.filled_by(even_tries, i => first + (last - first) * F64(i) / F64(even_tries))
  for obstacle in obstacles {
    walls.push(max(obstacle.from.y, obstacle.to.y) + obstacle.radius)
    walls.push(min(obstacle.from.y, obstacle.to.y) - obstacle.radius - depth)
  }

  walls.retain(y => first <= y <= last)
  walls.sort_by(y => y)
  walls.dedup()
  walls
}

// Returns the ranges of x between obstacles, for a house that fills this band of y.
fn gaps(obstacles: [Obstacle], band: Interval) -> List<Interval> {
  inside = Interval { low: band.low + hair, high: band.high - hair }
  var blocked = obstacles.filter_map(obstacle => obstacle.shadow(inside))
  blocked.sort_by(interval => interval.low)

  var found = List<Interval>()
  var reached = blocked.first()?.high else return found
  for interval in blocked {
    if interval.low > reached { found.push(Interval { low: reached, high: interval.low }) }
    reached = max(reached, interval.high)
  }

  found
}

// Returns the range of x that the obstacle takes up in a band of y. Its shape is convex, so the
// range ends on one of its round ends or straight sides.
fn Obstacle.shadow(self, band: Interval) -> Interval? {
  var low = F64.infinity(), high = -F64.infinity()
  for end in [@from, @to] {
    away = max(max(band.low - end.y, end.y - band.high), 0.0)
    if away > @radius { continue }
    half = (@radius * @radius - away * away).sqrt()
    low = min(low, end.x - half)
    high = max(high, end.x + half)
  }

  along = @to - @from
  for start in [@from + @offset, @from - @offset] {
    for y in [band.low, band.high] {
      // This is infinite or NaN for a side that's level, which the round ends have covered.
      part = (y - start.y) / along.y
      if not (0.0 <= part <= 1.0) { continue }
      low = min(low, start.x + along.x * part)
      high = max(high, start.x + along.x * part)
    }
  }

  if low <= high { Interval { low, high } } else { none }
}

fn centered_in(frame: Frame, gap: Interval, front: F64, house: HouseType) -> Corners {
  left = ((gap.low + gap.high - F64(house.width)) / 2.0).round()
  right = left + F64(house.width)
  back = front + F64(house.depth)
  [
    frame.to_grid(left, front),
    frame.to_grid(right, front),
    frame.to_grid(right, back),
    frame.to_grid(left, back),
  ]
}
