// Exact geometry of the ground that a house stands on.
part footprint_proofs

import ./geometry { Distance, Point, Segment }

pub type Corners = [Point; 4]

// The claims are about every place, including those between the grid's points. This one is at
// (x / scale, y / scale).
spec data Place { x: Int, y: Int, scale: Int }

// Each place in a house is a weighted mean of its corners.
spec data Weights { a: Int, b: Int, c: Int, d: Int }

spec fn is_mean(w: Weights) -> Bool {
  w.a >= 0 and w.b >= 0 and w.c >= 0 and w.d >= 0 and w.a + w.b + w.c + w.d > 0
}

spec fn place_in(corners: Corners, w: Weights) -> Place {
  Place {
    x: w.a * corners[0].x + w.b * corners[1].x + w.c * corners[2].x + w.d * corners[3].x,
    y: w.a * corners[0].y + w.b * corners[1].y + w.c * corners[2].y + w.d * corners[3].y,
    scale: w.a + w.b + w.c + w.d,
  }
}

// A line is a house with no depth.
spec fn place_on(line: Segment, w: Weights) -> Place {
  place_in([line.from, line.to, line.to, line.from], w)
}

spec fn are_apart(p: Place, q: Place, distance: Int) -> Bool {
  dx = q.x * p.scale - p.x * q.scale
  dy = q.y * p.scale - p.y * q.scale
  dx * dx + dy * dy >= (distance * distance) * ((p.scale * q.scale) * (p.scale * q.scale))
}

// Says that no place in the house is nearer than `distance` to any place on the line.
pub spec fn stays_from(corners: Corners, line: Segment, distance: Int) -> Bool {
  opaque
  every here: Weights, there: Weights {
    if is_mean(here) and is_mean(there) {
      are_apart(place_in(corners, here), place_on(line, there), distance)
    }
  }
}

// Returns true if the line stays out of a convex, counterclockwise house, and at least `distance`
// from it. At a distance of 0 they may touch.
pub fn is_clear(corners: Corners, line: Segment, distance: Distance) -> Bool {
  claim if result { is_fenced(corners, line, distance) }
  claim if result { stays_from(corners, line, distance) } by {
    fenced_stays_from(corners, line, distance)
  }

  // The shortest way between the two is square to a wall or the line, or from a corner to an end.
  for i in 0..4 {
    if is_beyond(corners, line, right_of(geometry.edge(corners, i)), distance) { return true }
  }

  for side in [line, line.reversed()] {
    if is_beyond(corners, line, right_of(side), distance) { return true }
  }

  for corner in corners {
    for end in [line.from, line.to] {
      way = Direction { x: end.x - corner.x, y: end.y - corner.y }
      if is_beyond(corners, line, way, distance) { return true }
    }
  }

  false
}

type Offset = Int where -400_000_000_000 <= it <= 400_000_000_000
data Direction { x: Offset, y: Offset }

fn right_of(line: Segment) -> Direction {
  Direction { x: line.to.y - line.from.y, y: line.from.x - line.to.x }
}

// How far the point is in this direction, times the direction's length.
fn Direction.reach(self, point: Point) -> i128 { i128(@x) * point.x + i128(@y) * point.y }

// Returns true if, going this way, all of the line is at least `distance` past all of the house.
fn is_beyond(corners: Corners, line: Segment, way: Direction, distance: Distance) -> Bool {
  claim if result { is_fenced(corners, line, distance) }

  near = max(
    max(way.reach(corners[0]), way.reach(corners[1])),
    max(way.reach(corners[2]), way.reach(corners[3])),
  )
  far = min(way.reach(line.from), way.reach(line.to))
  if far < near or (way.x == 0 and way.y == 0) { return false }

  // A gap that's too large to square is wider than any Distance.
  gap = far - near
  needed = i128(distance) * distance * (i128(way.x) * way.x + i128(way.y) * way.y)
  is_wide = gap > 10_000_000_000_000_000_000 or gap * gap >= needed
  prove needed <= 100_000_000_000_000_000_000_000_000_000_000_000_000
  proof square_grows(10_000_000_000_000_000_000, gap)
  proof if is_wide {
    fence_found(corners, line, distance, Fence { x: way.x, y: way.y, near, far })
  }

  is_wide
}
