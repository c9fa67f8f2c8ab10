// Finds mistakes in how two blocks lie beside each other.
import ./figures { tolerance }
import ./geometry { Point, Segment }
import ./site { Block }

// A gap between blocks is no street if it's narrower than this many steps.
pub const least_street = 100

// A block that draws away from an edge by more than 5 degrees points at it, and isn't along it.
const along_slope = F64(5).to_radians().tan()

// Returns true if the first block's outline enters the second. Two blocks overlap if either does.
pub fn enters(block: Block, other: Block) -> Bool {
  other_lines = geometry.edges(other.outline)
  geometry.edges(block.outline).any(line => {
    geometry.encloses(other.outline, beside(line, tolerance))
      or enters_at_a_point(block, line, other)
      or other_lines.any(other_line => crosses_clearly(line, other_line))
      or (geometry.encloses(other.outline, line.from)
        and other_lines.all(other_line => other_line.keeps_from(line.from, tolerance)))
  })
}

// A line can pass in and out through the other block's own points, and cross none of its edges. So
// this looks for land that's in both blocks, beside each stretch between two such points.
fn enters_at_a_point(block: Block, line: Segment, other: Block) -> Bool {
  on_line = other.outline.filter(point => not line.keeps_from(point, tolerance))
  stops = ([line.from, line.to] + on_line)
    .map(point => Point.nearest(line.closest_to(point.vector())))
    .sorted_by(point => line.dot(Segment { from: line.from, to: point }))
  geometry.edges(stops)[..stops.size - 1].any(stretch => {
    place = beside(stretch, tolerance)
    stretch.length() > 2 * tolerance
      and geometry.encloses(other.outline, place)
      and geometry.encloses(block.outline, place)
  })
}

// Returns an edge that's said to be on a street, but has the other block right outside it.
pub fn find_false_street(block: Block, other: Block) -> Segment? {
  other_lines = geometry.edges(other.outline)
  for i, edge in block.edges {
    line = geometry.edge(block.outline, i)
    if edge.street is none { continue }
    if other_lines.any(each => run_together(line, each) or runs_just_outside(line, each)) {
      return line
    }
  }

  none
}

// Returns a point that's `distance` to the left of the line's middle.
fn beside(line: Segment, distance: Int) -> Point {
  middle = line.from.vector() + line.vector() / 2.0
  Point.nearest(middle + geometry.left_of(line.direction()) * F64(distance))
}

fn crosses_clearly(a: Segment, b: Segment) -> Bool {
  a.crosses(b)
    and [a.from, a.to].all(end => b.keeps_from(end, tolerance))
    and [b.from, b.to].all(end => a.keeps_from(end, tolerance))
}

// Returns true if the lines share a stretch, and don't just meet at a point.
fn run_together(a: Segment, b: Segment) -> Bool {
  shared = [a.from, a.to].filter(end => not b.keeps_from(end, tolerance))
    + [b.from, b.to].filter(end => not a.keeps_from(end, tolerance))
  shared.any(from => shared.any(to => Segment { from, to }.length() > 2 * tolerance))
}

// Returns true if the other block's line faces this one across a gap that's too narrow for a
// street. Part of either line is enough.
fn runs_just_outside(line: Segment, other: Segment) -> Bool {
  line.dot(other) < 0
    and line.reversed().alongside(other, F64(least_street), along_slope) is some(stretch)
    and stretch.high - stretch.low > F64(2 * tolerance)
}
