// Brings outlines that were drawn by hand to meet their block and each other, where they only miss
// by rounding.
import ./figures { tolerance }
import ./geometry { Bounds, Point, Segment }
import ./overlaps { lines_near }
import ./parcel { Parcel, Pin }
import ./site { Block }

// A block's edges, and the rings in it so far. Those stay put, and a later ring comes to meet them.
pub type Sketch { edges: List<Segment>, rings: List<(Bounds, List<Segment>)> = [] }

pub fn Sketch.new(block: Block) -> Sketch { Sketch { edges: geometry.edges(block.outline) } }

pub fn Sketch.add(edit self, ring: [Point]) { @rings.push((Bounds.of(ring), geometry.edges(ring))) }

// Says that two points are less than 0.003 apart.
spec fn is_rounding(a: Point, b: Point) -> Bool {
  (a.x - b.x) * (a.x - b.x) + (a.y - b.y) * (a.y - b.y) < 9
}

// Returns where each of the ring's corners goes. Two of them may go to the same place.
pub fn Sketch.meet(self, ring: [Point]) -> List<Point> {
  claim result.size == ring.size and every i, corner in ring { is_rounding(corner, result[i]) }

  bounds = Bounds.of(ring)
  edges = lines_near(ring, @edges)
  var lines = List<Segment>()
  for (other_bounds, other_lines) in @rings {
    if other_bounds.is_within(tolerance, bounds) { lines.extend(other_lines) }
  }

  ring.map(corner => meeting_place(corner, edges, lines))
}

// Returns the ring with its corners moved to meet what's here, unless it's too fine for that.
pub fn Sketch.moved_to_meet(self, ring: [Point]) -> List<Point> {
  moved = geometry.without_repeats(@meet(ring))
  if geometry.is_outline(moved) { moved } else { ring }
}

// The block's edges come before the other lines, and a corner before the middle of a line.
fn meeting_place(corner: Point, edges: [Segment], lines: [Segment]) -> Point {
  claim is_rounding(corner, result)

  near = [edges, lines].map(all => all.filter(line => not line.keeps_from(corner, tolerance)))
  var places = List<Point>()
  for x in corner.x - (tolerance - 1)..corner.x + tolerance {
    for y in corner.y - (tolerance - 1)..corner.y + tolerance { places.push(Point { x, y }) }
  }

  // A place that's just short of the block's own corner would move again when it's next kept.
  places.max_by(place => {
    distance = Segment { from: corner, to: place }.length_squared()
    is_final = near[0].all(edge => [edge.from, edge.to].all(end => {
      end == place or Segment { from: end, to: place }.length() >= tolerance
    }))

    (closeness(place, near[0]), is_final, closeness(place, near[1]), -distance)
  }) else panic("the corner's own place is among them")
}

fn closeness(place: Point, lines: [Segment]) -> Int {
  if lines.any(line => line.from == place) { return 2 }
  if lines.any(line => is_on(line, place)) { 1 } else { 0 }
}

// A point on a slanted line has to be rounded to the grid, so it may be less than a step away.
fn is_on(line: Segment, point: Point) -> Bool { not line.keeps_from(point, 1) }

fn lies_on(line: Segment, edge: Segment) -> Bool {
  is_on(edge, line.from) and is_on(edge, line.to) and line.dot(edge) > 0
}

// Returns the line's ends, and between them the points that are less than `reach` from it, in
// order.
pub fn path_through(line: Segment, points: [Point], reach: geometry.Distance) -> List<Point> {
  bounds = line.bounds()
  between = points.filter(point => {
    bounds.is_within(reach, Bounds.of([point]))
      and Segment { from: point, to: line.from }.dot(Segment { from: point, to: line.to }) < 0
      and not line.keeps_from(point, reach)
  })

  // Ties are broken the same way from either end, so that neighbors get the same path.
  way = if (line.from.x, line.from.y) < (line.to.x, line.to.y) { 1 } else { -1 }
  in_order = between.sorted_by(point => {
    (line.dot(Segment { from: line.from, to: point }), way * point.x, way * point.y)
  })

  [line.from] + in_order + [line.to]
}

// Returns the ring as a parcel, which knows which of its lines are on the block's outline. A line
// that's only partly on an edge gains the block's corner there, if that's less than `reach` away.
//
// No line is on the parts of the outline that are `taken`. Where a tract tapers to the street,
// the line behind its tip is within rounding of that street, and still isn't on it.
pub fn pinned(
  block: Block,
  ring: [Point],
  reach: geometry.Distance,
  taken: [Segment] = [],
) -> Parcel {
  edges = geometry.edges(block.outline)
  corners = lines_near(ring, edges).map(edge => edge.from).filter(corner => not ring.has(corner))
  var pins = List<Pin>()
  for line in geometry.edges(ring) {
    is_whole = edges.any(edge => lies_on(line, edge))
    path = if is_whole { [line.from, line.to] } else { path_through(line, corners, reach) }
    for i in 0..path.size - 1 {
      step = geometry.edge(path, i)
      var edge = edges.find_where(edge => lies_on(step, edge))
      if edge is not none and is_taken(step, taken) { edge = none }
      if i == 0 or edge is not none or pins[pins.size - 1].edge is not none {
        pins.push(Pin { at: path[i], edge })
      }
    }
  }

  Parcel { pins }
}

// Returns true if the middle of the line is on one of the outline's parts that are `taken`.
pub fn is_taken(line: Segment, taken: [Segment]) -> Bool {
  middle = line.place_at(0.5)
  taken.any(part => {
    part.passes(middle)
      and 0.0 < (middle - part.from.vector()).dot(part.vector()) < part.vector().length_squared()
  })
}

// Returns the lines that lie on the block's outline with their land outside it. A ring that's in
// the block only has one where it's thinner than rounding.
pub fn backward_lines(block: Block, ring: [Point]) -> List<Segment> {
  edges = lines_near(ring, geometry.edges(block.outline))
  geometry.edges(ring).filter(line => {
    edges.any(edge => lies_on(line.reversed(), edge)) and not edges.any(edge => lies_on(line, edge))
  })
}

// Returns how much of the parcel's boundary is on its block's outline.
pub fn length_on_outline(land: Parcel) -> Int { land.lines_on_outline().sum(line => line.length()) }
