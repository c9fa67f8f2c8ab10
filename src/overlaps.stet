// Finds where a tract or a kept lot is out of place by more than rounding.
//
// Unlike `borders`, this only counts land that's truly there. A printed lot may have a spike that's
// thinner than rounding, and it still has to be accepted beside its neighbors.
import ./cutting
import ./figures { sliver_width, tolerance }
import ./geometry { Bounds, Point, Segment, Vector }

// Both rings are counterclockwise, here and in `leaves`.
pub fn overlap(a: [Point], b: [Point]) -> Bool { enters(a, b) or enters(b, a) or coincide(a, b) }

// Returns true if some of the ring's land is outside the outline.
pub fn leaves(ring: [Point], outline: [Point]) -> Bool {
  enters(outline, ring)
    or far_places(ring, outline).any(place => not geometry.encloses(outline, Point.nearest(place)))
}

// Returns the lines that could come within rounding of these points.
pub fn lines_near(points: [Point], lines: [Segment]) -> List<Segment> {
  bounds = Bounds.of(points)
  lines.filter(line => line.bounds().is_within(tolerance, bounds))
}

fn enters(ring: [Point], other: [Point]) -> Bool {
  (lines, other_lines) = (geometry.edges(ring), geometry.edges(other))
  lines_near(other, lines).any(line => {
    probes(line, other_lines).any(place => {
      is_well_inside(place, other, F64(tolerance)) and not is_on_spike(place, line, lines)
    })
  })
}

// Returns true if another of the ring's lines comes back within rounding of this place. Every ring
// is that thin at a corner, so there the place is taken a little way along.
fn is_on_spike(place: Vector, line: Segment, lines: [Segment]) -> Bool {
  clear = min(F64(cutting.snap_steps) / line.vector().length(), 0.5)
  part = (place - line.from.vector()).dot(line.vector()) / line.vector().length_squared()
  beside = line.place_at(part.clamp(clear, 1.0 - clear))
  lines.any(other => other.dot(line) < 0 and other.distance_to(beside) < F64(sliver_width))
}

// Returns places on the ring that aren't within rounding of the other ring.
fn far_places(ring: [Point], other: [Point]) -> List<Vector> {
  other_lines = lines_near(ring, geometry.edges(other))
  geometry.edges(ring)
    .flat_map(line => probes(line, other_lines))
    .filter(place => other_lines.all(line => line.distance_to(place) >= F64(tolerance)))
}

// Two rings around the same land never enter each other, so this looks just inside the first.
fn coincide(a: [Point], b: [Point]) -> Bool {
  lines_near(b, geometry.edges(a)).any(line => {
    place = line.place_at(0.5) + geometry.left_of(line.direction()) * F64(tolerance)
    is_well_inside(place, b, F64(tolerance - 1)) and is_well_inside(place, a, F64(tolerance - 1))
  })
}

fn is_well_inside(place: Vector, ring: [Point], depth: F64) -> Bool {
  geometry.encloses(ring, Point.nearest(place))
    and geometry.edges(ring).all(line => line.distance_to(place) >= depth)
}

// Returns the line's start, and the middle of each stretch between the places where others meet it.
fn probes(line: Segment, others: [Segment]) -> List<Vector> {
  var stops: List<F64> = [0.0, 1.0]
  for other in others {
    to_other = Segment { from: line.from, to: other.from }
    if line.crosses(other) { stops.push(line.crossing(other)) }

    if not line.keeps_from(other.from, tolerance) {
      stops.push((F64(line.dot(to_other)) / F64(line.length_squared())).clamp(0.0, 1.0))
    }
  }

  stops.sort_by(stop => stop)
  [line.from.vector()]
    + List.filled_by(stops.size - 1, i => line.place_at((stops[i] + stops[i + 1]) / 2.0))
}
