// Why `Segment.keeps_from`, which measures from a point to a line, can be trusted.
part of geometry

// Says that the place `part / whole` of the way from the origin to (dx, dy) is at least `distance`
// from (px, py). Both sides are multiplied by `whole`, to keep to whole numbers.
spec fn is_far(px: Int, py: Int, dx: Int, dy: Int, distance: Int, part: Int, whole: Int) -> Bool {
  norm(px * whole - dx * part, py * whole - dy * part) >= (distance * distance) * (whole * whole)
}

spec fn norm(x: Int, y: Int) -> Int { x * x + y * y }

// Says that on one axis, p is at least `distance` past both 0 and d.
spec fn is_past(p: Int, d: Int, distance: Int) -> Bool {
  distance >= 0 and (p - distance >= max(0, d) or p + distance <= min(0, d))
}

// A point that's behind the start, beyond the end or beside the line is nearest to just that.
proof fn is_far_everywhere(
  px: Int,
  py: Int,
  dx: Int,
  dy: Int,
  distance: Int,
  part: Int,
  whole: Int,
) {
  spec along = px * dx + py * dy
  spec offset = dx * py - dy * px
  spec limit = distance * distance
  claim if 0 <= part <= whole
      and (is_past(px, dx, distance)
        or is_past(py, dy, distance)
        or (along <= 0 and norm(px, py) >= limit)
        or (along >= norm(dx, dy) and norm(px - dx, py - dy) >= limit)
        or (norm(dx, dy) > 0 and offset * offset >= limit * norm(dx, dy))) {
    is_far(px, py, dx, dy, distance, part, whole)
  }

  if not (0 <= part <= whole) { return }
  if is_past(px, dx, distance) {
    is_far_on_one_axis(px, dx, distance, part, whole)
  } else if is_past(py, dy, distance) {
    is_far_on_one_axis(py, dy, distance, part, whole)
  } else if along <= 0 and norm(px, py) >= limit {
    // The start is the nearest place.
    is_far_behind(px, py, dx, dy, distance, part, whole)
  } else if along >= norm(dx, dy) and norm(px - dx, py - dy) >= limit {
    // This is the same case, seen from the other end.
    is_far_behind(px - dx, py - dy, -dx, -dy, distance, whole - part, whole)
  } else if norm(dx, dy) > 0 and offset * offset >= limit * norm(dx, dy) {
    is_far_beside(px, py, dx, dy, distance, part, whole)
  }
}

proof fn is_far_on_one_axis(p: Int, d: Int, distance: Int, part: Int, whole: Int) {
  require 0 <= part <= whole, is_past(p, d, distance)

  spec gap = p * whole - d * part
  claim gap * gap >= (distance * distance) * (whole * whole)

  square_grows(distance * whole, gap)
}

proof fn square_grows(a: Int, b: Int) {
  claim if 0 <= a <= b.abs() { a * a <= b * b }
}

proof fn is_far_behind(px: Int, py: Int, dx: Int, dy: Int, distance: Int, part: Int, whole: Int) {
  require 0 <= part <= whole, px * dx + py * dy <= 0, norm(px, py) >= distance * distance
  claim is_far(px, py, dx, dy, distance, part, whole)

  prove norm(px * whole - dx * part, py * whole - dy * part)
    == norm(px, py) * (whole * whole)
      - 2 * (px * dx + py * dy) * (part * whole)
      + norm(dx * part, dy * part)
}

proof fn is_far_beside(px: Int, py: Int, dx: Int, dy: Int, distance: Int, part: Int, whole: Int) {
  require norm(dx, dy) > 0
  require (dx * py - dy * px) * (dx * py - dy * px) >= distance * distance * norm(dx, dy)
  claim is_far(px, py, dx, dy, distance, part, whole)

  spec gap = norm(px * whole - dx * part, py * whole - dy * part)
  spec offset = dx * py - dy * px
  spec rest = (px * dx + py * dy) * whole - norm(dx, dy) * part
  prove gap * norm(dx, dy) == (offset * offset) * (whole * whole) + rest * rest
  scale(distance * distance * norm(dx, dy), offset * offset, whole * whole)
  scale((distance * distance) * (whole * whole), gap, norm(dx, dy))
}

proof fn scale(a: Int, b: Int, factor: Int) {
  claim if factor >= 0 and a <= b { a * factor <= b * factor }
  claim if factor > 0 and a > b { a * factor > b * factor }
}
