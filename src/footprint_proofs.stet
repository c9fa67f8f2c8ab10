// Why the tests in `footprint` hold for every place in a house.
part of footprint

// A straight band of ground: the places whose reach in the direction (x, y) is from near to far.
spec data Fence { x: Int, y: Int, near: Int, far: Int }

spec fn Fence.reach(self, x: Int, y: Int) -> Int { @x * x + @y * y }

spec fn Fence.separates(self, corners: Corners, line: Segment, distance: Int) -> Bool {
  (@x != 0 or @y != 0)
    and @reach(corners[0].x, corners[0].y) <= @near
    and @reach(corners[1].x, corners[1].y) <= @near
    and @reach(corners[2].x, corners[2].y) <= @near
    and @reach(corners[3].x, corners[3].y) <= @near
    and @near <= @far
    and @far <= @reach(line.from.x, line.from.y)
    and @far <= @reach(line.to.x, line.to.y)
    and (@far - @near) * (@far - @near) >= (distance * distance) * (@x * @x + @y * @y)
}

// Says that a band at least `distance` wide has the house on one side and the line on the other.
pub spec fn is_fenced(corners: Corners, line: Segment, distance: Int) -> Bool {
  opaque
  any fence: Fence { fence.separates(corners, line, distance) }
}

proof fn fence_found(corners: Corners, line: Segment, distance: Int, fence: Fence) {
  require fence.separates(corners, line, distance)
  claim is_fenced(corners, line, distance)
}

pub proof fn fenced_stays_from(corners: Corners, line: Segment, distance: Int) {
  require is_fenced(corners, line, distance)
  claim stays_from(corners, line, distance)

  prove every fence: Fence {
    if fence.separates(corners, line, distance) { stays_from(corners, line, distance) }
  } by {
    fence_keeps_apart(corners, line, distance, fence)
  }
}

proof fn fence_keeps_apart(corners: Corners, line: Segment, distance: Int, fence: Fence) {
  require fence.separates(corners, line, distance)
  claim stays_from(corners, line, distance)

  prove every here: Weights, there: Weights {
    if is_mean(here) and is_mean(there) {
      are_apart(place_in(corners, here), place_on(line, there), distance)
    }
  } by {
    reach_of_mean(fence, corners, here)
    reach_of_mean(fence, [line.from, line.to, line.to, line.from], there)
    across_fence(fence, place_in(corners, here), place_on(line, there), distance)
  }
}

// A mean reaches no farther than all the corners do, and no less far.
proof fn reach_of_mean(fence: Fence, corners: Corners, w: Weights) {
  spec place = place_in(corners, w)
  spec a = fence.reach(corners[0].x, corners[0].y)
  spec b = fence.reach(corners[1].x, corners[1].y)
  spec c = fence.reach(corners[2].x, corners[2].y)
  spec d = fence.reach(corners[3].x, corners[3].y)

  require is_mean(w)

  claim if max(max(a, b), max(c, d)) <= fence.near {
    fence.reach(place.x, place.y) <= fence.near * place.scale
  }

  claim if min(min(a, b), min(c, d)) >= fence.far {
    fence.reach(place.x, place.y) >= fence.far * place.scale
  }

  prove fence.reach(place.x, place.y) == w.a * a + w.b * b + w.c * c + w.d * d
}

proof fn across_fence(fence: Fence, p: Place, q: Place, distance: Int) {
  spec width = fence.far - fence.near
  spec norm = fence.x * fence.x + fence.y * fence.y

  require p.scale > 0, q.scale > 0, width >= 0, fence.x != 0 or fence.y != 0
  require width * width >= (distance * distance) * norm
  require fence.reach(p.x, p.y) <= fence.near * p.scale
  require fence.reach(q.x, q.y) >= fence.far * q.scale

  claim are_apart(p, q, distance)

  spec dx = q.x * p.scale - p.x * q.scale
  spec dy = q.y * p.scale - p.y * q.scale
  spec scale = p.scale * q.scale
  mul_monotonic(fence.reach(p.x, p.y), fence.near * p.scale, q.scale)
  mul_monotonic(fence.far * q.scale, fence.reach(q.x, q.y), p.scale)
  prove fence.reach(dx, dy) >= width * scale
  at_least_its_reach(fence.x, fence.y, dx, dy, width, scale, distance * distance)
}

// This is the Cauchy-Schwarz inequality: a step is at least as long as its part in one direction.
proof fn at_least_its_reach(x: Int, y: Int, dx: Int, dy: Int, width: Int, scale: Int, limit: Int) {
  spec norm = x * x + y * y
  spec along = x * dx + y * dy

  require x != 0 or y != 0, width >= 0, scale > 0
  require along >= width * scale, width * width >= limit * norm

  claim dx * dx + dy * dy >= limit * (scale * scale)

  prove norm > 0
  prove (dx * dx + dy * dy) * norm == along * along + (x * dy - y * dx) * (x * dy - y * dx)
  square_grows(width * scale, along)
  mul_monotonic(limit * norm, width * width, scale * scale)
  square_grows(0, (x * dy - y * dx).abs())
  prove (dx * dx + dy * dy) * norm >= (limit * (scale * scale)) * norm
}

proof fn square_grows(a: Int, b: Int) {
  claim if 0 <= a <= b { a * a <= b * b }
}
