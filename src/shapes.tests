// Shapes for the tests, in whole units.
import vectors
import ./geometry { Point, grid_per_unit }

pub fn at(x: Int, y: Int) -> Point { Point { x: x * grid_per_unit, y: y * grid_per_unit } }

pub fn ring(pairs: [(Int, Int)]) -> List<Point> { pairs.map(((x, y)) => at(x, y)) }

pub fn rectangle(width: Int, depth: Int) -> List<Point> {
  ring([(0, 0), (width, 0), (width, depth), (0, depth)])
}

// Returns a point for every 10 degrees, from one angle to another.
pub fn arc(center: Point, radius: Int, from: Int, to: Int) -> List<Point> {
  List.filled_by((to - from).abs() / 10 + 1, step => {
    angle = F64(from + (to - from).sign() * step * 10).to_radians()
    reach = F64(radius * grid_per_unit)
    Point.nearest(center.vector() + vectors.vec2(angle.cos(), angle.sin()) * reach)
  })
}

// Returns an arc about the origin in equal steps, with its points rounded to 0.01.
pub fn stepped_arc(radius: Int, from: Int, to: Int, steps: Int) -> List<Point> {
  List.filled_by(steps + 1, step => {
    angle = (F64(from) + F64((to - from) * step) / F64(steps)).to_radians()
    hundredths = Point.nearest(vectors.vec2(angle.cos(), angle.sin()) * F64(radius * 100))
    Point { x: hundredths.x * 10, y: hundredths.y * 10 }
  })
}

pub fn rounded_rectangle(width: Int, depth: Int, radius: Int) -> List<Point> {
  arc(at(width - radius, radius), radius, -90, 0)
    + arc(at(width - radius, depth - radius), radius, 0, 90)
    + arc(at(radius, depth - radius), radius, 90, 180)
    + arc(at(radius, radius), radius, 180, 270)
}

// Returns the same outline, with each edge in this many pieces.
pub fn in_pieces(outline: [Point], count: Int) -> List<Point> {
  geometry.edges(outline).flat_map(line => List.filled_by(count, i => {
    Point.nearest(line.from.vector() + line.vector() * (F64(i) / F64(count)))
  }))
}

pub fn rotated(points: [Point], degrees: Int) -> List<Point> {
  angle = F64(degrees).to_radians()
  along = vectors.vec2(angle.cos(), angle.sin())
  points.map(point => {
    Point.nearest(along * F64(point.x) + vectors.vec2(-along.y, along.x) * F64(point.y))
  })
}
