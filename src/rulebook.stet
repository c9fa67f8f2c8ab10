// The rules for a lot and its house, as README.md and NOTES.md word them, for claims to use. They
// don't call the code that they judge, so that one slip can't change both.
import ./footprint { Corners, stays_from }
import ./frontage { Frontage, Stretch }
import ./geometry { Point, Segment }
import ./parcel { Parcel, Pin }
import ./site { Block, Length, Setbacks, Strip }

// Returns the position that's this far around the lot, for up to two turns.
pub spec fn around(land: Parcel, position: Int) -> Int {
  if position < land.pins.size { position } else { position - land.pins.size }
}

// Says that one of the lot's lines starts at a corner of the block.
pub spec fn starts_at_corner(block: Block, pin: Pin) -> Bool {
  edge = pin.edge else return false
  block.edges.get(edge)?.starts_at_corner == true and block.outline.get(edge) == pin.at
}

// Says that the lot comes nearer to a corner's point than a quarter of the minimum frontage, which
// is rounded up to a step. `keeps_from` has its own claim, that no place on the line is nearer.
pub spec fn is_near_a_corner(block: Block, land: Parcel, min_frontage: Length) -> Bool {
  any i, edge in block.edges {
    edge.starts_at_corner and i < block.outline.size and any k in 0..land.pins.size {
      not lot_line(land, k).keeps_from(block.outline[i], (min_frontage + 3) / 4)
    }
  }
}

// Says that the stretch is some of the lot's lines in a row, each once, all on its one street and
// with no corner between them.
pub spec fn is_unbroken(block: Block, land: Parcel, stretch: Stretch) -> Bool {
  opaque
  any start in 0..2 * land.pins.size { is_unbroken_from(block, land, stretch, start) }
}

pub spec fn is_unbroken_from(block: Block, land: Parcel, stretch: Stretch, start: Int) -> Bool {
  1 <= stretch.lines.size <= land.pins.size
    and 0 <= start <= 2 * land.pins.size - stretch.lines.size
    and every k, line in stretch.lines {
      line == lot_line(land, around(land, start + k))
        and street_at(block, land.pins[around(land, start + k)].edge) == stretch.street
        and (k == 0 or not starts_at_corner(block, land.pins[around(land, start + k)]))
    }
}

pub proof fn unbroken_from(block: Block, land: Parcel, stretch: Stretch, start: Int) {
  require is_unbroken_from(block, land, stretch, start)
  claim is_unbroken(block, land, stretch)
}

// The cosine of the angle between the two is at least the square root of a half.
pub spec fn is_within_45_degrees(a: Segment, b: Segment) -> Bool {
  opaque
  (ux, uy) = (a.to.x - a.from.x, a.to.y - a.from.y)
  (vx, vy) = (b.to.x - b.from.x, b.to.y - b.from.y)
  along = ux * vx + uy * vy
  along >= 0 and 2 * (along * along) >= (ux * ux + uy * uy) * (vx * vx + vy * vy)
}

// A frontage's direction is from its one end to its other.
pub spec fn runs_along(line: Segment, frontage: Frontage) -> Bool {
  first = frontage.stretch.lines.first() else return false
  last = frontage.stretch.lines[frontage.stretch.lines.size - 1]
  is_within_45_degrees(line, Segment {
    from: frontage.start?.at else first.from,
    to: frontage.end?.at else last.to,
  })
}

// `street` is the street that the line is on, if any.
pub spec fn setback(setbacks: Setbacks, frontage: Frontage, line: Segment, street: Int?) -> Int {
  is_behind = runs_along(Segment { from: line.to, to: line.from }, frontage)
  is_ahead = runs_along(line, frontage)
  if street is none {
    if is_behind { setbacks.rear } else { setbacks.side }
  } else if is_behind {
    max(setbacks.front, setbacks.rear)
  } else if street == frontage.stretch.street {
    if is_ahead { setbacks.front } else { max(setbacks.front, setbacks.street_side) }
  } else {
    setbacks.street_side
  }
}

// Says that the house keeps the setback of each of its lot's lines.
pub spec fn keeps_from_lot_lines(
  house: Corners,
  setbacks: Setbacks,
  block: Block,
  land: Parcel,
  frontage: Frontage,
) -> Bool {
  every i, pin in land.pins {
    stays_from(
      house,
      lot_line(land, i),
      setback(setbacks, frontage, lot_line(land, i), street_at(block, pin.edge)),
    )
  }
}

pub spec fn lot_line(land: Parcel, i: Int) -> Segment {
  Segment {
    from: land.pins[i].at,
    to: land.pins[if i + 1 == land.pins.size { 0 } else { i + 1 }].at,
  }
}

pub spec fn street_at(block: Block, edge: Int?) -> Int? { (try block.edges.get(try edge)).street }

// Says that the house keeps the setback of every street on its block, however far from its lot.
pub spec fn keeps_from_streets(
  house: Corners,
  setbacks: Setbacks,
  block: Block,
  frontage: Frontage,
) -> Bool {
  every i, edge in block.edges {
    if edge.street is not none {
      i < block.outline.size
        and stays_from(
          house,
          line_of(block.outline, i),
          street_setback(setbacks, frontage, block, i),
        )
    }
  }
}

pub spec fn street_setback(setbacks: Setbacks, frontage: Frontage, block: Block, edge: Int) -> Int {
  setback(setbacks, frontage, line_of(block.outline, edge), block.edges[edge].street)
}

pub spec fn line_of(ring: [Point], i: Int) -> Segment {
  Segment { from: ring[i], to: ring[if i + 1 == ring.size { 0 } else { i + 1 }] }
}

// From a strip's middle, this is half its width, rounded up, and then the drainage setback.
pub spec fn clearance(setbacks: Setbacks, strip: Strip) -> Int {
  (strip.width + 1) / 2 + setbacks.drainage
}

pub spec fn line_count(strip: Strip) -> Int {
  if strip.is_outline { strip.points.size } else { strip.points.size - 1 }
}

// Says that the house is the drainage setback away from the strip's edge, and isn't inside it.
pub spec fn keeps_off(house: Corners, setbacks: Setbacks, strip: Strip) -> Bool {
  (every i in 0..line_count(strip) {
    stays_from(house, line_of(strip.points, i), clearance(setbacks, strip))
  }) and (if strip.is_outline { footprint.lies_outside(house, strip.points) })
}
