import vectors
import ./shapes { arc, at, rectangle, ring, rounded_rectangle }

fn all_streets(outline: [Point]) -> List<Edge> {
  classify(outline, List.filled(outline.size, true), 25_000)
}

fn corner_count(edges: [Edge]) -> Int { edges.count(edge => edge.starts_at_corner) }

test "a narrow rectangle has four streets and four corners" {
  edges = all_streets(rectangle(100, 10))
  expect edges.filter_map(edge => edge.street) == [0, 1, 2, 3]
  expect corner_count(edges) == 4
}

test "a street that ends at other land makes no corner" {
  edges = classify(rectangle(100, 30), [true, false, false, true], 25_000)
  expect edges.map(edge => edge.street else -1) == [0, -1, -1, 1]
  expect edges.map(edge => edge.starts_at_corner) == [true, false, false, false]
}

test "a gentle bend and an inside corner stay on one street" {
  bent = all_streets(ring([(0, 0), (60, -10), (120, 0), (120, 60), (0, 60)]))
  expect bent[0].street == bent[1].street
  elbow = all_streets(ring([(0, 0), (100, 0), (100, 50), (50, 50), (50, 100), (0, 100)]))
  expect elbow[2].street == elbow[3].street and corner_count(elbow) == 5
}

test "a rounded or a clipped corner is one corner" {
  rounded = all_streets(rounded_rectangle(100, 60, 8))
  expect corner_count(rounded) == 4
  expect rounded.count(edge => not edge.is_rounding) == 4
  expect corner_count(all_streets(ring([(0, 0), (95, 0), (100, 5), (100, 60), (0, 60)]))) == 4
}

test "a round block has one street and no corner" {
  edges = all_streets(arc(at(0, 0), each(20, 80), 0, 350))
  expect edges.all(edge => edge == Edge { street: 0 })
}

// A street that turns by this many degrees at each of these points, which are 5 units apart.
fn corners_in_bend(turns: [F64]) -> Int {
  var outline = ring([(-200, 0), (0, 0)]), heading = 0.0
  for i, degrees in turns {
    heading += degrees.to_radians()
    way = vectors.vec2(heading.cos(), heading.sin()) * if i + 1 < turns.size { 5e3 } else { 1e5 }
    outline.push(Point.nearest(outline[outline.size - 1].vector() + way))
  }

  is_street = List.filled_by(outline.size, i => i + 1 < outline.size)
  corner_count(classify(outline, is_street, 25_000))
}

test "a corner turns by 45 degrees, with one allowed for rounding" {
  expect corners_in_bend([44.1]) == 1 and corners_in_bend([43.9]) == 0
  expect corners_in_bend([22.1, 22.0]) == 1 and corners_in_bend([21.9, 22.0]) == 0
}

test "a turn of 60 degrees is a corner of its own" {
  expect corners_in_bend([59.9, 50.0]) == 1 and corners_in_bend([60.1, 50.0]) == 2
}

// How a drawing program might write a shape: a quarter turn is some steps, each step is in pieces,
// and coordinates have two or three decimal places. The outline starts anywhere.
data Style { steps: Steps, pieces: Pieces, has_two_places: Bool, degrees: u8, start: u16 }
type Steps = Int where 1 <= it <= 200
type Pieces = Int where 1 <= it <= 4

fn Style.quarter(self, center: Point, radius: Int, quarter: Int) -> List<Point> {
  List.filled_by(@steps + 1, step => {
    angle = (90.0 * (F64(quarter) + F64(step) / F64(@steps))).to_radians()
    Point.nearest(center.vector() + vectors.vec2(angle.cos(), angle.sin()) * F64(radius * 1000))
  })
}

fn Style.write(self, shape: [Point]) -> List<Point> {
  grid = if @has_two_places { 10 } else { 1 }
  points = shapes.rotated(shapes.in_pieces(shape, @pieces), @degrees).map(point => {
    coarse = Point.nearest(point.vector() / F64(grid))
    Point { x: coarse.x * grid, y: coarse.y * grid }
  })

  first = @start % points.size
  lines = geometry.edges(points[first..] + points[..first])
  lines.filter(line => line.from != line.to).map(line => line.from)
}

type TightRadius = Int where 1 <= it <= 10

test "a tight curve is one corner, however it's drawn" (radius: TightRadius, style: Style) {
  (x, y) = (50 - radius, 30 - radius)
  centers = ring([(x, y), (-x, y), (-x, -y), (x, -y)])
  outline = style.write([0, 1, 2, 3].flat_map(i => style.quarter(centers[i], radius, i)))
  edges = all_streets(outline)
  expect corner_count(edges) == 4
  for center in shapes.rotated(centers, style.degrees) {
    expect List.filled_by(outline.size, i => i).any(i => {
      edges[i].starts_at_corner
        and (outline[i].vector() - center.vector()).length() < F64(radius * 1000 + 20)
    })
  }
}

type WideRadius = Int where 50 <= it <= 500

test "a wide curve is no corner, however it's drawn" (radius: WideRadius, style: Style) {
  // With fewer than three steps to a quarter turn, each point is a corner of its own.
  smooth = Style { ..style, steps: max(style.steps, 3) }
  outline = smooth.write(smooth.quarter(at(0, 0), radius, 0) + [at(0, 0)])
  expect corner_count(all_streets(outline)) == 3
}
