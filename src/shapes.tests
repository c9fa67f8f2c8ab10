// Shapes for the tests, in whole units unless they say otherwise.
import vectors
import ./geometry { Bounds, Point, Segment, grid_per_unit }

pub fn at(x: Int, y: Int) -> Point { Point { x: x * grid_per_unit, y: y * grid_per_unit } }

pub fn ring(pairs: [(Int, Int)]) -> List<Point> { pairs.map(((x, y)) => at(x, y)) }

pub fn in_steps(pairs: [(Int, Int)]) -> List<Point> { pairs.map(((x, y)) => Point { x, y }) }

pub fn line_in_steps(x1: Int, y1: Int, x2: Int, y2: Int) -> Segment {
  Segment { from: Point { x: x1, y: y1 }, to: Point { x: x2, y: y2 } }
}

pub fn box(left: Int, bottom: Int, right: Int, top: Int) -> List<Point> {
  ring([(left, bottom), (right, bottom), (right, top), (left, top)])
}

pub fn rectangle(width: Int, depth: Int) -> List<Point> { box(0, 0, width, depth) }

// Returns four points as a house's corners.
pub fn as_corners(points: [Point]) -> [Point; 4] {
  require points.size == 4

  [points[0], points[1], points[2], points[3]]
}

// The lines of a small grid, whose middle cell is far from the middle of most edges.
pub const grid_stops = [0, 40, 50, 90]

// Returns every rectangle on that grid, as positions in `grid_stops`.
pub fn grid_boxes() -> List<Bounds> {
  ranges = [(0, 1), (0, 2), (0, 3), (1, 2), (1, 3), (2, 3)]
  ranges.flat_map(((left, right)) => {
    ranges.map(((bottom, top)) => Bounds { left, bottom, right, top })
  })
}

// Returns a point for every 10 degrees, from one angle to another.
pub fn arc(center: Point, radius: Int, from: Int, to: Int) -> List<Point> {
  List.filled_by((to - from).abs() / 10 + 1, step => {
    angle = F64(from + (to - from).sign() * step * 10).to_radians()
    reach = F64(radius * grid_per_unit)
    Point.nearest(center.vector() + vectors.vec2(angle.cos(), angle.sin()) * reach)
  })
}

// Returns an arc about the origin in equal steps, with its points rounded to 0.01.
pub fn stepped_arc(radius: Int, from: Int, to: Int, steps: Int) -> List<Point> {
  List.filled_by(steps + 1, step => {
    angle = (F64(from) + F64((to - from) * step) / F64(steps)).to_radians()
    hundredths = Point.nearest(vectors.vec2(angle.cos(), angle.sin()) * F64(radius * 100))
    Point { x: hundredths.x * 10, y: hundredths.y * 10 }
  })
}

pub fn rounded_rectangle(width: Int, depth: Int, radius: Int) -> List<Point> {
  arc(at(width - radius, radius), radius, -90, 0)
    + arc(at(width - radius, depth - radius), radius, 0, 90)
    + arc(at(radius, depth - radius), radius, 90, 180)
    + arc(at(radius, radius), radius, 180, 270)
}

// Returns the same outline, with each edge in this many pieces.
pub fn in_pieces(outline: [Point], count: Int) -> List<Point> {
  geometry.edges(outline).flat_map(line => List.filled_by(count, i => {
    Point.nearest(line.from.vector() + line.vector() * (F64(i) / F64(count)))
  }))
}

pub fn rotated(points: [Point], degrees: Int) -> List<Point> {
  angle = F64(degrees).to_radians()
  along = vectors.vec2(angle.cos(), angle.sin())
  points.map(point => {
    Point.nearest(along * F64(point.x) + vectors.vec2(-along.y, along.x) * F64(point.y))
  })
}

// Moves every point by this many steps.
pub fn shifted(points: [Point], x: Int, y: Int) -> List<Point> {
  points.map(point => Point { x: point.x + x, y: point.y + y })
}

// Moves just the corners that are at this x, by this many steps.
pub fn nudged(points: [Point], x: Int, steps: Int) -> List<Point> {
  points.map(point => Point { ..point, x: point.x + if point.x == at(x, 0).x { steps } else { 0 } })
}

// Returns the points as they're written in a site's file.
pub fn written(points: [Point]) -> Text {
  "{points.map(point => [F64(point.x) / 1000.0, F64(point.y) / 1000.0])}"
}
