// Exact geometry of the ground that a house stands on.
part footprint_proofs

import ./geometry { Bounds, Distance, Place, Point, Segment }

pub type Corners = [Point; 4]

// The claims are about every place in a house, and each of those is a weighted mean of its corners.
spec data Weights { a: Int, b: Int, c: Int, d: Int }

spec fn is_mean(w: Weights) -> Bool {
  w.a >= 0 and w.b >= 0 and w.c >= 0 and w.d >= 0 and w.a + w.b + w.c + w.d > 0
}

spec fn place_in(corners: Corners, w: Weights) -> Place {
  Place {
    x: w.a * corners[0].x + w.b * corners[1].x + w.c * corners[2].x + w.d * corners[3].x,
    y: w.a * corners[0].y + w.b * corners[1].y + w.c * corners[2].y + w.d * corners[3].y,
    scale: w.a + w.b + w.c + w.d,
  }
}

// A line is a house with no depth.
spec fn place_on(line: Segment, w: Weights) -> Place {
  place_in([line.from, line.to, line.to, line.from], w)
}

spec fn are_apart(p: Place, q: Place, distance: Int) -> Bool {
  dx = q.x * p.scale - p.x * q.scale
  dy = q.y * p.scale - p.y * q.scale
  dx * dx + dy * dy >= (distance * distance) * ((p.scale * q.scale) * (p.scale * q.scale))
}

// Says that no place in the house is nearer than `distance` to any place on the line.
pub spec fn stays_from(corners: Corners, line: Segment, distance: Int) -> Bool {
  opaque
  every here: Weights, there: Weights {
    if is_mean(here) and is_mean(there) {
      are_apart(place_in(corners, here), place_on(line, there), distance)
    }
  }
}

// A mean that gives weight to every corner is under the roof, and not on a wall.
spec fn is_indoors(w: Weights) -> Bool { w.a > 0 and w.b > 0 and w.c > 0 and w.d > 0 }

// Says that every place indoors is inside the ring.
pub spec fn lies_inside(corners: Corners, ring: [Point]) -> Bool {
  opaque
  every w: Weights {
    if is_indoors(w) { geometry.is_inside(ring, place_in(corners, w)) }
  }
}

// Says that no place indoors is inside the ring.
pub spec fn lies_outside(corners: Corners, ring: [Point]) -> Bool {
  opaque
  every w: Weights {
    if is_indoors(w) { not geometry.is_inside(ring, place_in(corners, w)) }
  }
}

// Returns true if the corners go counterclockwise around some ground.
pub fn has_area(corners: Corners) -> Bool {
  Segment { from: corners[0], to: corners[2] }.cross(Segment { from: corners[1], to: corners[3] })
    > 0
}

// Says that two points are the square root of `squared` apart, to within 1.5 steps. To keep to
// whole numbers, it compares both lengths with every number of half steps.
spec fn is_about(from: Point, to: Point, squared: Int) -> Bool {
  opaque
  (dx, dy) = (to.x - from.x, to.y - from.y)
  (have, want) = (4 * (dx * dx + dy * dy), 4 * squared)
  every halves: u32 {
    (if want <= halves * halves { have <= (halves + 3) * (halves + 3) })
      and (if want >= (halves + 3) * (halves + 3) { have >= halves * halves })
  }
}

// Says that the walls and the diagonals are those of a rectangle of this size.
pub spec fn is_rectangle(corners: Corners, width: Int, depth: Int) -> Bool {
  is_about(corners[0], corners[1], width * width)
    and is_about(corners[1], corners[2], depth * depth)
    and is_about(corners[2], corners[3], width * width)
    and is_about(corners[3], corners[0], depth * depth)
    and is_about(corners[0], corners[2], width * width + depth * depth)
    and is_about(corners[1], corners[3], width * width + depth * depth)
}

// Rounding a house's corners to the grid can change a wall's length by up to 1.42 steps, so each
// length may be 1.5 steps out.
pub fn has_size(corners: Corners, width: Distance, depth: Distance) -> Bool {
  claim if result { has_area(corners) and is_rectangle(corners, width, depth) }

  (across, back) = (width * width, depth * depth)
  has_area(corners)
    and has_length(corners[0], corners[1], across)
    and has_length(corners[1], corners[2], back)
    and has_length(corners[2], corners[3], across)
    and has_length(corners[3], corners[0], back)
    and has_length(corners[0], corners[2], across + back)
    and has_length(corners[1], corners[3], across + back)
}

fn has_length(from: Point, to: Point, squared: Int) -> Bool {
  claim if result { is_about(from, to, squared) }

  // In half steps, the longer is at most 3 more than the shorter. Squaring that twice gives this.
  have = 4 * Segment { from, to }.length_squared()
  want = 4 * i128(squared)
  excess = (have - want).abs() - 9
  is_close = excess <= 0 or (excess <= 1_000_000_000 and excess * excess <= 36 * min(have, want))
  prove every halves: u32 {
    if is_close {
      is_within_three(have, want, halves) and is_within_three(want, have, halves)
    }
  } by {
    roots_are_close(have, want, halves)
  }

  is_close
}

// Returns true if the house's center is inside the ring.
pub fn is_centered_in(corners: Corners, ring: [Point]) -> Bool {
  // Where the center is, all of the house is, unless one of the ring's edges enters it.
  claim if has_area(corners) and is_fenced_from_edges(corners, ring) {
    if result { lies_inside(corners, ring) } else { lies_outside(corners, ring) }
  } by {
    all_like_the_center(corners, ring)
  }

  x = corners[0].x + corners[1].x + corners[2].x + corners[3].x
  y = corners[0].y + corners[1].y + corners[2].y + corners[3].y
  geometry.encloses_place(ring, x, y, 4)
}

// Returns true if the line stays out of a convex, counterclockwise house, and at least `distance`
// from it. At a distance of 0 they may touch.
pub fn is_clear(corners: Corners, line: Segment, distance: Distance) -> Bool {
  claim if result { is_fenced(corners, line, distance) }
  claim if result {
    stays_from(corners, line, distance) and is_fenced(corners, line, 0)
  } by {
    fenced_stays_from(corners, line, distance)
  }

  // The shortest way between the two is square to a wall or the line, or from a corner to an end.
  for i in 0..4 {
    if is_beyond(corners, line, right_of(geometry.edge(corners, i)), distance) { return true }
  }

  for side in [line, line.reversed()] {
    if is_beyond(corners, line, right_of(side), distance) { return true }
  }

  for corner in corners {
    for end in [line.from, line.to] {
      way = Direction { x: end.x - corner.x, y: end.y - corner.y }
      if is_beyond(corners, line, way, distance) { return true }
    }
  }

  false
}

type Offset = Int where -400_000_000_000 <= it <= 400_000_000_000
data Direction { x: Offset, y: Offset }

fn right_of(line: Segment) -> Direction {
  Direction { x: line.to.y - line.from.y, y: line.from.x - line.to.x }
}

// How far the point is in this direction, times the direction's length.
fn Direction.reach(self, point: Point) -> i128 { i128(@x) * point.x + i128(@y) * point.y }

// Returns true if, going this way, all of the line is at least `distance` past all of the house.
fn is_beyond(corners: Corners, line: Segment, way: Direction, distance: Distance) -> Bool {
  claim if result { is_fenced(corners, line, distance) }

  near = max(
    max(way.reach(corners[0]), way.reach(corners[1])),
    max(way.reach(corners[2]), way.reach(corners[3])),
  )
  far = min(way.reach(line.from), way.reach(line.to))
  if far < near or (way.x == 0 and way.y == 0) { return false }

  // A gap that's too large to square is wider than any Distance.
  gap = far - near
  needed = i128(distance) * distance * (i128(way.x) * way.x + i128(way.y) * way.y)
  is_wide = gap > 10_000_000_000_000_000_000 or gap * gap >= needed
  prove needed <= 100_000_000_000_000_000_000_000_000_000_000_000_000
  proof square_grows(10_000_000_000_000_000_000, gap)
  proof if is_wide {
    fence_found(corners, line, distance, Fence { x: way.x, y: way.y, near, far })
  }

  is_wide
}
