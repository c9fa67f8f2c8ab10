import ./samples { block }
import ./shapes { at, rectangle, ring, rotated }

const yard = block(rectangle(90, 50))

fn off(x: Int, y: Int, dx: Int, dy: Int) -> Point { Point { x: x * 1000 + dx, y: y * 1000 + dy } }

test "corners that miss by less than 0.003 come to the block and to an earlier ring" {
  var sketch = Sketch(yard)
  sketch.add(ring([(30, 0), (60, 0), (60, 40), (30, 40)]))
  (dx, dy) = (each(-2..=2), each(-2..=2))
  drawn = [off(0, 0, dx, dy), off(30, 0, dx, dy), off(30, 20, dx, 0), off(0, 20, dx, 0)]
  expect sketch.meet(drawn) == rectangle(30, 20)
}

test "a corner that misses by 0.003 stays where it is" {
  drawn = [off(10, 0, 0, 3), off(20, 0, 0, -3), off(20, 50, 0, -3)]
  expect Sketch(yard).meet(drawn) == drawn
}

type Miss = Int where -4 <= it <= 4

test "a corner near a slanted edge ends up on it, and never moves 0.003" (
  degrees: u8,
  dx: Miss,
  dy: Miss,
) {
  slanted = block(rotated(yard.outline, degrees))
  edge = geometry.edge(slanted.outline, 0)
  start = rotated([at(33, 0)], degrees)[0]
  corner = Point { x: start.x + dx, y: start.y + dy }
  moved = Sketch(slanted).meet([corner])[0]
  expect Segment { from: corner, to: moved }.length_squared() < 9
  expect if edge.keeps_from(corner, 3) { moved == corner } else { is_on(edge, moved) }
  expect Sketch(slanted).meet([moved]) == [moved]
}

test "a line along several edges gains the block's points between them" {
  bent = block(ring([(0, 0), (20, 0), (40, 0), (40, -20), (90, -20), (90, 50), (0, 50)]))
  land = pinned(bent, ring([(10, 0), (60, 0), (60, 30), (10, 30)]), 1)
  expect land.ring() == ring([(10, 0), (20, 0), (40, 0), (60, 0), (60, 30), (10, 30)])
  expect land.pins.map(pin => pin.edge) == [some(0), some(1), none, none, none, none]
  expect length_on_outline(land) == 30_000
}

test "a line that only passes a point of the block doesn't gain it" {
  notched = block(ring([(0, 0), (90, 0), (90, 50), (20, 30), (0, 50)]))
  expect pinned(notched, rectangle(40, 30), 3).ring() == rectangle(40, 30)
}

test "a line has the same path from either end" {
  line = Segment { from: at(0, 0), to: at(10, 0) }
  points = [off(5, 0, 0, 2), off(5, 0, 0, -1), off(7, 0, 0, 3), at(2, 0), at(11, 0), at(0, 0)]
  path = path_through(line, points, 3)
  expect path == [at(0, 0), at(2, 0), off(5, 0, 0, -1), off(5, 0, 0, 2), at(10, 0)]
  expect path_through(line.reversed(), points, 3) == path.reversed()
}
