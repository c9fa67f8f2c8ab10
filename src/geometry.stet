// Exact geometry on a grid of thousandths of the site's unit, which is millimeters for a site in
// meters. The rules, except for necks, are judged with these functions, so rounding never decides
// one.
part geometry_proofs

import vectors

pub const grid_per_unit = 1000

// These ranges keep every product below within an i128.
pub type Coordinate = Int where -200_000_000_000 <= it <= 200_000_000_000
pub type Distance = Int where 0 <= it <= 15_000_000

pub data Point { x: Coordinate, y: Coordinate }
pub data Segment { from: Point, to: Point }

// The search for a layout works in floats, in grid steps, and rounds what it finds to Points.
pub type Vector = vectors.Vec2<F64>

pub fn Point.vector(self) -> Vector { vectors.vec2(F64(@x), F64(@y)) }

pub fn Point.nearest(place: Vector) -> Point {
  Point {
    x: place.x.round().to_int() else panic("a place on the site is finite"),
    y: place.y.round().to_int() else panic("a place on the site is finite"),
  }
}

pub fn left_of(direction: Vector) -> Vector { vectors.vec2(-direction.y, direction.x) }

// Returns the angle in degrees from one direction to another, which is positive for a left turn.
pub fn turn(before: Vector, after: Vector) -> F64 {
  before.cross(after).atan2(before.dot(after)).to_degrees()
}

pub fn Segment.vector(self) -> Vector { @to.vector() - @from.vector() }
pub fn Segment.direction(self) -> Vector { @vector().normalize_or_zero() }
pub fn Segment.reversed(self) -> Segment { Segment { from: @to, to: @from } }

pub fn Segment.closest_to(self, place: Vector) -> Vector {
  if @from == @to { return @from.vector() }
  along = (place - @from.vector()).dot(@vector()) / @vector().length_squared()
  @from.vector() + @vector() * along.clamp(0.0, 1.0)
}

pub fn Segment.place_at(self, part: F64) -> Vector { @from.vector() + @vector() * part }

// Returns what part of the way along this segment another one crosses it.
pub fn Segment.crossing(self, other: Segment) -> F64 {
  F64(Segment { from: @from, to: other.from }.cross(other)) / F64(@cross(other))
}

pub fn Segment.distance_to(self, place: Vector) -> F64 { (@closest_to(place) - place).length() }

// A line's ends are rounded to the grid, so a place that should be on it may be a step or so away.
const on_line_reach = 2.0

pub fn Segment.passes(self, place: Vector) -> Bool { @distance_to(place) < on_line_reach }

// A range of numbers, such as distances along a line.
pub data Interval { low: F64, high: F64 }

// Returns how far along this segment another one runs straight to its left, less than `reach` away.
// It has to be parallel to within `slope`, which is the tangent of the angle between the two.
pub fn Segment.alongside(self, other: Segment, reach: F64, slope: F64) -> Interval? {
  (along, direction) = (@vector(), other.vector())
  offset = other.from.vector() - @from.vector()
  (start, run) = (along.dot(offset), along.dot(direction))
  if max(start, start + run) <= 0.0 or min(start, start + run) >= along.length_squared() {
    return none
  }

  (left, rise) = (F64(@side_of(other.from)), F64(@cross(other)))
  if rise.abs() > slope * run.abs() { return none }

  // These are the parts of the way along the other segment where it's within reach.
  length = along.length()
  var first = 0.0, last = 1.0
  if rise != 0.0 {
    (near, far) = (-left / rise, (reach * length - left) / rise)
    first = max(min(near, far), 0.0)
    last = min(max(near, far), 1.0)
  } else if not (0.0 <= left < reach * length) {
    return none
  }

  (one, another) = ((start + run * first) / length, (start + run * last) / length)
  (low, high) = (max(min(one, another), 0.0), min(max(one, another), length))
  if first < last and low < high { Interval { low, high } } else { none }
}

pub fn Segment.dot(self, other: Segment) -> i128 {
  i128(@to.x - @from.x) * (other.to.x - other.from.x)
    + i128(@to.y - @from.y) * (other.to.y - other.from.y)
}

pub fn Segment.cross(self, other: Segment) -> i128 {
  i128(@to.x - @from.x) * (other.to.y - other.from.y)
    - i128(@to.y - @from.y) * (other.to.x - other.from.x)
}

// This is positive for a point on the segment's left, and 0 for one on its line.
pub fn Segment.side_of(self, point: Point) -> i128 { @cross(Segment { from: @from, to: point }) }

pub fn Segment.length_squared(self) -> i128 { @dot(self) }

// The length is rounded down, so a minimum is never met by rounding.
pub fn Segment.length(self) -> Int {
  claim result * result <= norm(@to.x - @from.x, @to.y - @from.y)

  var length = @vector().length().to_int() else panic("a segment's length is finite")
  while i128(length) * length > @length_squared() { length -= 1 }
  length
}

// Returns true if all of the segment is at least `distance` from the point.
pub fn Segment.keeps_from(self, point: Point, distance: Distance) -> Bool {
  // No place on the segment is nearer, including those between the grid's points.
  spec px = point.x - @from.x
  spec py = point.y - @from.y
  spec dx = @to.x - @from.x
  spec dy = @to.y - @from.y
  claim every part: Int, whole: Int {
    if result and 0 <= part <= whole { is_far(px, py, dx, dy, distance, part, whole) }
  } by {
    is_far_everywhere(px, py, dx, dy, distance, part, whole)
  }

  // Most points are nowhere near, which is quick to see.
  if point.x - distance >= max(@from.x, @to.x)
      or point.x + distance <= min(@from.x, @to.x)
      or point.y - distance >= max(@from.y, @to.y)
      or point.y + distance <= min(@from.y, @to.y) {
    return true
  }

  limit = i128(distance) * distance
  from_start = Segment { from: @from, to: point }
  along = @dot(from_start)
  if along <= 0 { return from_start.length_squared() >= limit }
  if along >= @length_squared() {
    return Segment { from: @to, to: point }.length_squared() >= limit
  }

  // An offset that's too large to square is farther away than any Distance.
  offset = @side_of(point).abs()
  prove offset * offset == (dx * py - dy * px) * (dx * py - dy * px)
  prove 0 < norm(dx, dy) <= 320_000_000_000_000_000_000_000
  proof scale(10_000_000_000_000_000_000, offset, offset)
  offset > 10_000_000_000_000_000_000 or offset * offset >= limit * @length_squared()
}

pub fn Segment.has(self, point: Point) -> Bool {
  @side_of(point) == 0
    and min(@from.x, @to.x) <= point.x <= max(@from.x, @to.x)
    and min(@from.y, @to.y) <= point.y <= max(@from.y, @to.y)
}

// Returns true if each segment passes from one side of the other to its other side.
pub fn Segment.crosses(self, other: Segment) -> Bool {
  @side_of(other.from).sign() * @side_of(other.to).sign() < 0
    and other.side_of(@from).sign() * other.side_of(@to).sign() < 0
}

pub fn Segment.touches(self, other: Segment) -> Bool {
  @crosses(other) or @has(other.from) or @has(other.to) or other.has(@from) or other.has(@to)
}

pub data Bounds { left: Int, bottom: Int, right: Int, top: Int }

pub spec fn Bounds.has(self, point: Point) -> Bool {
  @left <= point.x <= @right and @bottom <= point.y <= @top
}

// Says that both ends of the line are more than `distance` past one side of the bounds.
pub spec fn Bounds.is_far_from(self, line: Segment, distance: Int) -> Bool {
  min(line.from.x, line.to.x) > @right + distance
    or max(line.from.x, line.to.x) < @left - distance
    or min(line.from.y, line.to.y) > @top + distance
    or max(line.from.y, line.to.y) < @bottom - distance
}

pub fn Bounds.of(points: [Point]) -> Bounds {
  require not points.is_empty()
  claim every point in points { result.has(point) }

  var left: Int = points[0].x, bottom: Int = points[0].y
  var right = left, top = bottom
  for point in points {
    left = min(left, point.x)
    bottom = min(bottom, point.y)
    right = max(right, point.x)
    top = max(top, point.y)
  }

  Bounds { left, bottom, right, top }
}

pub fn Segment.bounds(self) -> Bounds { Bounds.of([@from, @to]) }

pub fn Bounds.is_within(self, distance: Distance, other: Bounds) -> Bool {
  @left - distance <= other.right
    and other.left - distance <= @right
    and @bottom - distance <= other.top
    and other.bottom - distance <= @top
}

// A ring is the corners of a polygon in order. Its last edge returns to its first point.
pub fn edge(ring: [Point], index: Int) -> Segment {
  Segment { from: ring[index], to: ring[if index + 1 == ring.size { 0 } else { index + 1 }] }
}

pub fn edges(ring: [Point]) -> List<Segment> { List.filled_by(ring.size, i => edge(ring, i)) }

// The surveyor's formula for twice a ring's area, as far as its first edges.
pub spec fn shoelace(ring: [Point], edge_count: Int) -> Int {
  if edge_count <= 0 or edge_count > ring.size { return 0 }
  (from, to) = (ring[edge_count - 1], ring[if edge_count == ring.size { 0 } else { edge_count }])
  shoelace(ring, edge_count - 1) + from.x * to.y - to.x * from.y
}

// Returns twice the area, which is a whole number. It's negative for a clockwise ring.
pub fn double_area(ring: [Point]) -> i128 {
  claim result == shoelace(ring, ring.size)

  var total = i128(0)
  for i in 0..ring.size {
    invariant total
      == shoelace(ring, i)
        + if i < ring.size { ring[i].x * ring[0].y - ring[0].x * ring[i].y } else { 0 }

    total += edge(ring, i).side_of(ring[0])
  }

  total
}

// A place that may be between the grid's points. It's at (x / scale, y / scale).
pub spec data Place { x: Int, y: Int, scale: Int }

// Says that a ray from the place, going east, crosses the ring an odd number of times.
pub spec fn is_inside(ring: [Point], place: Place) -> Bool {
  has_odd_crossings(ring, place, ring.size)
}

// Counts only the ring's first edges.
pub spec fn has_odd_crossings(ring: [Point], place: Place, edge_count: Int) -> Bool {
  if edge_count <= 0 or edge_count > ring.size { return false }
  to = ring[if edge_count == ring.size { 0 } else { edge_count }]
  has_odd_crossings(ring, place, edge_count - 1)
    != passes_east(seen_from(place, ring[edge_count - 1]), seen_from(place, to))
}

// The way from a place to a point, multiplied by the place's scale.
pub spec fn seen_from(place: Place, point: Point) -> (Int, Int) {
  (point.x * place.scale - place.x, point.y * place.scale - place.y)
}

// Says that a line has just one end north of the origin, and passes to the origin's east.
pub spec fn passes_east(from: (Int, Int), to: (Int, Int)) -> Bool {
  (from.1 > 0) != (to.1 > 0) and (from.0 * to.1 > from.1 * to.0) == (to.1 > 0)
}

// A point on the ring itself may count as inside or outside.
pub fn encloses(ring: [Point], point: Point) -> Bool { encloses_place(ring, point.x, point.y, 1) }

pub fn encloses_place(ring: [Point], x: Int, y: Int, scale: Int) -> Bool {
  claim result == is_inside(ring, Place { x, y, scale })

  var is_odd = false
  for i in 0..ring.size {
    Segment { from, to } = edge(ring, i)
    (from_y, to_y) = (from.y * scale - y, to.y * scale - y)
    rises = to_y > 0
    if (from_y > 0) != rises
        and (i128(from.x * scale - x) * to_y > i128(from_y) * (to.x * scale - x)) == rises {
      is_odd = not is_odd
    }
  }

  is_odd
}

// Returns true if the ring never touches or crosses itself.
pub fn is_simple(ring: [Point]) -> Bool {
  if ring.size < 3 { return false }

  // A sweep along the ring's longer axis only compares the edges that overlap on that axis.
  bounds = Bounds.of(ring)
  is_wide = bounds.right - bounds.left >= bounds.top - bounds.bottom
  var spans = List.filled_by(ring.size, index => {
    Segment { from, to } = edge(ring, index)
    (a, b) = if is_wide { (from.x, to.x) } else { (from.y, to.y) }
    Span { index, low: min(a, b), high: max(a, b) }
  })

  spans.sort_by_int(span => span.low)
  for position, span in spans {
    for later in spans[position + 1..] {
      if later.low > span.high { break }
      if edges_clash(ring, span.index, later.index) { return false }
    }
  }

  true
}

data Span { index: Int, low: Int, high: Int }

// Edges that follow each other may share their common corner, and no others may share anything.
fn edges_clash(ring: [Point], i: Int, j: Int) -> Bool {
  a = edge(ring, i)
  b = edge(ring, j)
  are_neighbors = (i - j).abs() == 1 or (i - j).abs() == ring.size - 1
  if are_neighbors { a.cross(b) == 0 and a.dot(b) <= 0 } else { a.touches(b) }
}

// Returns true if the ring is simple and counterclockwise, so that its land is on each edge's left.
pub fn is_outline(ring: [Point]) -> Bool { is_simple(ring) and double_area(ring) > 0 }

pub fn counterclockwise(ring: [Point]) -> List<Point> {
  if double_area(ring) < 0 { ring.reversed() } else { ring }
}

// Returns a counterclockwise ring, going the same way around as the other one.
pub fn in_direction_of(other: [Point], ring: [Point]) -> List<Point> {
  if double_area(other) < 0 { ring.reversed() } else { ring }
}

// Drops each point that's the same as the next, such as one that closes the ring.
pub fn without_repeats(ring: [Point]) -> List<Point> {
  edges(ring).filter(line => line.from != line.to).map(line => line.from)
}
