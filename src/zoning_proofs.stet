// Why the shortcuts in `zoning` lose nothing.
part of zoning

// Says that a line is among the limits, unless it's too far from the bounds to matter.
spec fn is_listed_or_far(limits: [Limit], bounds: Bounds, line: Segment, distance: Int) -> Bool {
  bounds.is_far_from(line, distance)
    or any limit in limits { limit.line == line and limit.distance == distance }
}

proof fn listed_or_far_is_kept(
  house: Corners,
  limits: [Limit],
  bounds: Bounds,
  line: Segment,
  distance: Int,
) {
  require distance >= 0, is_listed_or_far(limits, bounds, line, distance)
  require every corner in house { bounds.has(corner) }
  require every limit in limits { footprint.is_fenced(house, limit.line, limit.distance) }
  claim stays_from(house, line, distance) and footprint.is_fenced(house, line, 0)

  footprint.far_is_fenced(house, bounds, line, distance)
  footprint.fenced_stays_from(house, line, distance)
}

// An angle is within 45 degrees just when its sine is no larger than its cosine.
proof fn sine_against_cosine(ux: Int, uy: Int, vx: Int, vy: Int) {
  spec along = ux * vx + uy * vy
  spec across = ux * vy - uy * vx
  spec lengths = (ux * ux + uy * uy) * (vx * vx + vy * vy)
  claim (across.abs() <= along) == (along >= 0 and 2 * (along * along) >= lengths)

  // The squares of a sine and a cosine add up to 1.
  prove lengths == along * along + across * across
  compare_squares(across, along)
}

proof fn compare_squares(a: Int, b: Int) { claim (a.abs() <= b) == (b >= 0 and a * a <= b * b) }
