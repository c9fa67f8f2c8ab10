// Judges a finished plan against every rule, whatever made it.
import ./figures { sliver_width, tolerance }
import ./geometry { Bounds, Point, Segment }
import ./parcel { Parcel }
import ./plan { BlockPlan, EdgePart, Plan, Seam }
import ./rulebook
import ./site { Block, Site }
import ./zoning

pub fn is_sound(given: Site, proposed: Plan) -> Bool {
  claim every kind, house in given.houses {
    if result and house.cap is some(cap) { proposed.count_of(kind) <= cap }
  }

  if proposed.blocks.size != given.blocks.size { return false }
  for i, block in given.blocks {
    if not is_block_sound(given, block, proposed.blocks[i]) { return false }
  }

  keeps_caps(given, proposed)
}

fn is_block_sound(given: Site, block: Block, proposed: BlockPlan) -> Bool {
  has_kept_lots(given, block, proposed)
    and covers(block, all_land(block, proposed), proposed.seams, proposed.held)
    and proposed.lots.all(lot => zoning.find_breach(given, block, lot) is none)
}

fn has_kept_lots(given: Site, block: Block, proposed: BlockPlan) -> Bool {
  claim if result {
    every i, kept in block.kept { proposed.lots.get(i) == kept.lot }
  }

  for i, kept in block.kept {
    ring = geometry.counterclockwise(kept.outline)
    if proposed.lots.get(i) != kept.lot
        or not is_pinned_from(block, kept.lot.parcel, ring)
        or not zoning.is_large_enough(given.rules, Parcel.inland(ring)) {
      return false
    }
  }

  true
}

// The rules judge a kept lot's parcel, and the plan shows its ring. So the parcel has to be that
// ring, apart from points along its lines, and to be on the edges that it names.
fn is_pinned_from(block: Block, land: Parcel, ring: [Point]) -> Bool {
  var reached = 0
  for i, pin in land.pins {
    if ring.get(reached) == pin.at {
      reached += 1
    } else if reached == 0 or geometry.edge(ring, reached - 1).keeps_from(pin.at, tolerance) {
      return false
    }

    edge = geometry.edge(block.outline, pin.edge else continue)
    if edge.keeps_from(pin.at, 1) or edge.keeps_from(land.line(i).to, 1) { return false }
  }

  reached == ring.size
}

// Returns the block's land as it's shown, where a kept lot has just its own points.
pub fn all_land(block: Block, proposed: BlockPlan) -> List<Parcel> {
  block.fixed_rings().map(ring => Parcel.inland(ring)) + proposed.parcels()[block.kept.size..]
}

fn keeps_caps(given: Site, proposed: Plan) -> Bool {
  for kind, house in given.houses {
    if house.cap is some(cap) and proposed.count_of(kind) > cap { return false }
  }

  true
}

// Returns true if the parcels cover the block with no gap and no overlap.
//
// Each parcel winds once around its own land and around nothing else. If every line inside the
// block is walked once each way, those cancel, and the parcels together wind as the lines that
// remain do. So if those are the block's outline, each spot in it is in exactly one parcel.
//
// The seams are counted too. They may wind either way, but only around spots that are next to a
// tract or a kept lot. That land's own lines all count as inner ones, so each part of the outline
// that's `held` is walked there and back, which winds around nothing.
pub fn covers(block: Block, parcels: [Parcel], seams: [Seam] = [], held: [EdgePart] = []) -> Bool {
  claim if result and block.tracts.is_empty() and block.kept.is_empty() {
    seams.is_empty() and held.is_empty()
  }

  claim every seam in seams {
    if result { hugs(seam.land, block.fixed_edges()) }
  }

  if not parcels.all(land => geometry.is_outline(land.ring())) { return false }
  fixed = block.fixed_edges()
  if not seams.all(seam => is_thin(seam) and is_along(seam.land, fixed)) { return false }
  if not held.all(part => reaches([part.line.from, part.line.to], fixed)) { return false }

  var inner = Map<Segment, Int>()
  var outer = List.filled(block.outline.size, List<Segment>())
  for land in parcels + seams.map(seam => copy seam.land) {
    for i, pin in land.pins {
      match pin.edge {
        none => inner.increment(land.line(i))
        some(edge) if 0 <= edge < outer.size => outer[edge].push(land.line(i))
        some(_) => return false
      }
    }
  }

  for part in held {
    if not (0 <= part.edge < outer.size) { return false }
    outer[part.edge].push(part.line)
    inner.increment(part.line.reversed())
  }

  for edge, pieces in outer {
    if not make_up(pieces, geometry.edge(block.outline, edge)) { return false }
  }

  inner.all((line, count) => inner.get(line.reversed()) == count)
}

fn is_thin(seam: Seam) -> Bool {
  seam.land.pins.all(pin => not seam.along.keeps_from(pin.at, sliver_width))
}

// How far seams that lie side by side can reach from fixed land. In `remainder`, a line moves less
// than `tolerance` as its corners meet others, and in each of five rounds that bend it. One more
// round, and rounding a new corner to the grid, each add less than a step.
const seam_reach = 6 * tolerance + 2

// Says that each of a seam's lines inside the block is within 0.02 of one fixed line, end to end.
spec fn hugs(seam: Parcel, fixed: [Segment]) -> Bool {
  every i, pin in seam.pins {
    if pin.edge is none {
      any line in fixed {
        not line.keeps_from(pin.at, 20) and not line.keeps_from(rulebook.lot_line(seam, i).to, 20)
      }
    }
  }
}

// Returns true if the seam reaches fixed land, and each of its lines inside the block follows one
// line of that land.
fn is_along(seam: Parcel, fixed: [Segment]) -> Bool {
  claim if result { hugs(seam, fixed) and not fixed.is_empty() }

  ring = seam.ring()
  bounds = Bounds.of(ring)
  near = fixed.filter(line => line.bounds().is_within(seam_reach, bounds))
  for i, pin in seam.pins {
    if pin.edge is none and not follows_any(seam.line(i), near) { return false }
  }

  reaches(ring, near)
}

fn reaches(points: [Point], lines: [Segment]) -> Bool {
  points.any(point => lines.any(line => not line.keeps_from(point, seam_reach)))
}

fn follows_any(step: Segment, lines: [Segment]) -> Bool {
  lines.any(line => [step.from, step.to].all(end => not line.keeps_from(end, seam_reach)))
}

// Returns true if the pieces join up from one end of the edge to the other. A point on a slanted
// edge has to be rounded to the grid, so each joint may be less than one step away from it.
fn make_up(pieces: [Segment], edge: Segment) -> Bool {
  var reached: Point = edge.from
  for piece in pieces.sorted_by(piece => edge.dot(Segment { from: edge.from, to: piece.from })) {
    if piece.from != reached or edge.keeps_from(piece.to, 1) { return false }
    reached = piece.to
  }

  reached == edge.to
}
