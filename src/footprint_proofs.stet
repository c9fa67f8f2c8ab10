// Why the tests in `footprint` hold for every place in a house.
part of footprint

// A straight band of ground: the places whose reach in the direction (x, y) is from near to far.
spec data Fence { x: Int, y: Int, near: Int, far: Int }

spec fn Fence.reach(self, x: Int, y: Int) -> Int { @x * x + @y * y }

spec fn Fence.separates(self, corners: Corners, line: Segment, distance: Int) -> Bool {
  (@x != 0 or @y != 0)
    and @reach(corners[0].x, corners[0].y) <= @near
    and @reach(corners[1].x, corners[1].y) <= @near
    and @reach(corners[2].x, corners[2].y) <= @near
    and @reach(corners[3].x, corners[3].y) <= @near
    and @near <= @far
    and @far <= @reach(line.from.x, line.from.y)
    and @far <= @reach(line.to.x, line.to.y)
    and (@far - @near) * (@far - @near) >= (distance * distance) * (@x * @x + @y * @y)
}

// Says that a band at least `distance` wide has the house on one side and the line on the other.
pub spec fn is_fenced(corners: Corners, line: Segment, distance: Int) -> Bool {
  opaque
  any fence: Fence { fence.separates(corners, line, distance) }
}

proof fn fence_found(corners: Corners, line: Segment, distance: Int, fence: Fence) {
  require fence.separates(corners, line, distance)
  claim is_fenced(corners, line, distance)
}

// A line that's far from a house's bounds needs no closer look.
pub proof fn far_is_fenced(corners: Corners, bounds: Bounds, line: Segment, distance: Int) {
  require distance >= 0, every corner in corners { bounds.has(corner) }
  claim if bounds.is_far_from(line, distance) { is_fenced(corners, line, distance) }

  spec east = Fence { x: 1, y: 0, near: bounds.right, far: bounds.right + distance }
  spec west = Fence { x: -1, y: 0, near: -bounds.left, far: distance - bounds.left }
  spec north = Fence { x: 0, y: 1, near: bounds.top, far: bounds.top + distance }
  spec south = Fence { x: 0, y: -1, near: -bounds.bottom, far: distance - bounds.bottom }
  if east.separates(corners, line, distance) { fence_found(corners, line, distance, east) }
  if west.separates(corners, line, distance) { fence_found(corners, line, distance, west) }
  if north.separates(corners, line, distance) { fence_found(corners, line, distance, north) }
  if south.separates(corners, line, distance) { fence_found(corners, line, distance, south) }
}

pub proof fn fenced_stays_from(corners: Corners, line: Segment, distance: Int) {
  require is_fenced(corners, line, distance)
  claim stays_from(corners, line, distance)
  claim is_fenced(corners, line, 0)

  prove every fence: Fence {
    if fence.separates(corners, line, distance) {
      stays_from(corners, line, distance) and is_fenced(corners, line, 0)
    }
  } by {
    fence_keeps_apart(corners, line, distance, fence)
  }
}

proof fn fence_keeps_apart(corners: Corners, line: Segment, distance: Int, fence: Fence) {
  require fence.separates(corners, line, distance)
  claim stays_from(corners, line, distance)

  prove every here: Weights, there: Weights {
    if is_mean(here) and is_mean(there) {
      are_apart(place_in(corners, here), place_on(line, there), distance)
    }
  } by {
    reach_of_mean(fence, corners, here)
    reach_of_mean(fence, [line.from, line.to, line.to, line.from], there)
    across_fence(fence, place_in(corners, here), place_on(line, there), distance)
  }
}

// A mean reaches no farther than all the corners do, and no less far.
proof fn reach_of_mean(fence: Fence, corners: Corners, w: Weights) {
  spec place = place_in(corners, w)
  spec a = fence.reach(corners[0].x, corners[0].y)
  spec b = fence.reach(corners[1].x, corners[1].y)
  spec c = fence.reach(corners[2].x, corners[2].y)
  spec d = fence.reach(corners[3].x, corners[3].y)

  require is_mean(w)

  claim if max(max(a, b), max(c, d)) <= fence.near {
    fence.reach(place.x, place.y) <= fence.near * place.scale
  }

  claim if is_indoors(w) and max(max(a, b), max(c, d)) <= fence.near and not (a == b == c == d) {
    fence.reach(place.x, place.y) < fence.near * place.scale
  }

  claim if min(min(a, b), min(c, d)) >= fence.far {
    fence.reach(place.x, place.y) >= fence.far * place.scale
  }

  prove fence.reach(place.x, place.y) == w.a * a + w.b * b + w.c * c + w.d * d
}

proof fn across_fence(fence: Fence, p: Place, q: Place, distance: Int) {
  spec width = fence.far - fence.near
  spec norm = fence.x * fence.x + fence.y * fence.y

  require p.scale > 0, q.scale > 0, width >= 0, fence.x != 0 or fence.y != 0
  require width * width >= (distance * distance) * norm
  require fence.reach(p.x, p.y) <= fence.near * p.scale
  require fence.reach(q.x, q.y) >= fence.far * q.scale

  claim are_apart(p, q, distance)

  spec dx = q.x * p.scale - p.x * q.scale
  spec dy = q.y * p.scale - p.y * q.scale
  spec scale = p.scale * q.scale
  at_least_its_reach(fence.x, fence.y, dx, dy, width, scale, distance * distance)
}

// This is the Cauchy-Schwarz inequality: a step is at least as long as its part in one direction.
proof fn at_least_its_reach(x: Int, y: Int, dx: Int, dy: Int, width: Int, scale: Int, limit: Int) {
  spec norm = x * x + y * y
  spec along = x * dx + y * dy

  require x != 0 or y != 0, width >= 0, scale > 0
  require along >= width * scale, width * width >= limit * norm

  claim dx * dx + dy * dy >= limit * (scale * scale)

  prove norm > 0

  // The step has one part along the direction, and one across it.
  prove (dx * dx + dy * dy) * norm == along * along + (x * dy - y * dx) * (x * dy - y * dx)
  square_grows(width * scale, along)
  mul_monotonic(limit * norm, width * width, scale * scale)
  square_grows(0, (x * dy - y * dx).abs())
}

proof fn square_grows(a: Int, b: Int) {
  claim if 0 <= a <= b { a * a <= b * b }
}

pub spec fn is_fenced_from_edges(corners: Corners, ring: [Point]) -> Bool {
  every i in 0..ring.size {
    is_fenced(
      corners,
      Segment { from: ring[i], to: ring[if i + 1 == ring.size { 0 } else { i + 1 }] },
      0,
    )
  }
}

proof fn all_like_the_center(corners: Corners, ring: [Point]) {
  spec middle = Weights { a: 1, b: 1, c: 1, d: 1 }

  require has_area(corners), is_fenced_from_edges(corners, ring)

  claim if geometry.is_inside(ring, place_in(corners, middle)) {
    lies_inside(corners, ring)
  } else {
    lies_outside(corners, ring)
  }

  prove every w: Weights {
    if is_indoors(w) {
      geometry.is_inside(ring, place_in(corners, w))
        == geometry.is_inside(ring, place_in(corners, middle))
    }
  } by {
    same_crossings(corners, ring, w, middle, ring.size)
  }
}

// Says that the point is level with the way from p to q, and east of it.
spec fn is_east_of(p: Place, q: Place, point: Point) -> Bool {
  opaque
  geometry.passes_east(geometry.seen_from(p, point), geometry.seen_from(q, point))
}

// Two rays from indoors, and the way between their starts, mark off a band that runs east. The ring
// can only enter or leave it across a ray, so once it's back at its start, the rays' counts are
// both odd or both even.
proof fn same_crossings(corners: Corners, ring: [Point], v: Weights, w: Weights, edge_count: Int) {
  spec p = place_in(corners, v)
  spec q = place_in(corners, w)

  require has_area(corners), is_fenced_from_edges(corners, ring), is_indoors(v), is_indoors(w)
  require 0 <= edge_count <= ring.size
  decreases edge_count

  claim (geometry.has_odd_crossings(ring, p, edge_count)
      == geometry.has_odd_crossings(ring, q, edge_count))
    == (edge_count == 0
      or edge_count == ring.size
      or is_east_of(p, q, ring[0]) == is_east_of(p, q, ring[edge_count]))

  if edge_count == 0 { return }
  same_crossings(corners, ring, v, w, edge_count - 1)
  spec line = Segment {
    from: ring[edge_count - 1],
    to: ring[if edge_count == ring.size { 0 } else { edge_count }],
  }

  prove is_fenced(corners, line, 0)
  prove every fence: Fence {
    if fence.separates(corners, line, 0) { crosses_evenly(p, q, line) }
  } by {
    is_behind_fence(fence, corners, line, v)
    is_behind_fence(fence, corners, line, w)  // Both rays start behind the same fence.
    crosses_beyond_fence(fence, p, q, line)
  }

  prove crosses_evenly(p, q, line)
}

// Says that the line crosses just one of the two rays if it has just one end in the band between.
spec fn crosses_evenly(p: Place, q: Place, line: Segment) -> Bool {
  (geometry.passes_east(geometry.seen_from(p, line.from), geometry.seen_from(p, line.to))
      == geometry.passes_east(geometry.seen_from(q, line.from), geometry.seen_from(q, line.to)))
    == (is_east_of(p, q, line.from) == is_east_of(p, q, line.to))
}

spec fn Fence.is_ahead(self, way: (Int, Int)) -> Bool { @reach(way.0, way.1) > 0 }

spec fn Fence.sees(self, place: Place, line: Segment) -> Bool {
  @is_ahead(geometry.seen_from(place, line.from)) and @is_ahead(geometry.seen_from(place, line.to))
}

proof fn is_behind_fence(fence: Fence, corners: Corners, line: Segment, w: Weights) {
  require has_area(corners), is_indoors(w), fence.separates(corners, line, 0)
  claim fence.sees(place_in(corners, w), line)

  spec place = place_in(corners, w)
  is_not_flat(
    fence,
    corners[2].x - corners[0].x,
    corners[2].y - corners[0].y,
    corners[3].x - corners[1].x,
    corners[3].y - corners[1].y,
  )
  reach_of_mean(fence, corners, w)
  mul_monotonic(fence.near, fence.reach(line.from.x, line.from.y), place.scale)
  mul_monotonic(fence.near, fence.reach(line.to.x, line.to.y), place.scale)
}

// Two diagonals that cross can't both run along a fence.
proof fn is_not_flat(fence: Fence, ux: Int, uy: Int, vx: Int, vy: Int) {
  require fence.x != 0 or fence.y != 0, ux * vy - uy * vx > 0
  claim fence.reach(ux, uy) != 0 or fence.reach(vx, vy) != 0

  prove fence.x * (ux * vy - uy * vx) == fence.reach(ux, uy) * vy - fence.reach(vx, vy) * uy
}

proof fn crosses_beyond_fence(fence: Fence, p: Place, q: Place, line: Segment) {
  require fence.sees(p, line), fence.sees(q, line)
  claim crosses_evenly(p, q, line)

  // These four ways make a loop, which goes from north to south as often as it goes back.
  proof {
    passes_ahead(fence, geometry.seen_from(p, line.from), geometry.seen_from(p, line.to))
    passes_ahead(fence, geometry.seen_from(q, line.from), geometry.seen_from(q, line.to))
    passes_ahead(fence, geometry.seen_from(p, line.from), geometry.seen_from(q, line.from))
    passes_ahead(fence, geometry.seen_from(p, line.to), geometry.seen_from(q, line.to))
  }
}

// A line that's all ahead of the origin can only pass it on the side that the fence faces.
proof fn passes_ahead(fence: Fence, from: (Int, Int), to: (Int, Int)) {
  require fence.is_ahead(from), fence.is_ahead(to)
  claim geometry.passes_east(from, to) == ((from.1 > 0) != (to.1 > 0) and fence.x > 0)

  prove fence.x * (from.0 * to.1 - from.1 * to.0)
    == to.1 * fence.reach(from.0, from.1) - from.1 * fence.reach(to.0, to.1)
}

spec fn is_within_three(a: Int, b: Int, root: Int) -> Bool {
  (if a <= root * root { b <= (root + 3) * (root + 3) })
    and (if b >= (root + 3) * (root + 3) { a >= root * root })
}

proof fn roots_are_close(a: Int, b: Int, root: Int) {
  spec excess = (a - b).abs() - 9
  claim if root >= 0 and (excess <= 0 or excess * excess <= 36 * min(a, b)) {
    is_within_three(a, b, root)
  }

  square_grows(6 * root + 1, excess)
}
