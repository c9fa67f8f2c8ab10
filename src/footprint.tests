import ./shapes { as_corners, in_steps, line_in_steps }

fn shape(pairs: [(Int, Int)]) -> Corners { as_corners(in_steps(pairs)) }

const square: Corners = shape([(0, 0), (10, 0), (10, 10), (0, 10)])

test "a clearance is met exactly, beside an edge and off a corner" {
  for line in [
    line_in_steps(15, -20, 15, 20),
    line_in_steps(13, 14, 30, 30),
    line_in_steps(5, 30, 5, 15),
  ] {
    expect is_clear(square, line, 5) and not is_clear(square, line, 6)
  }
}

test "with no clearance a line may touch a shape, but not enter it" {
  expect is_clear(square, line_in_steps(10, -5, 10, 20), 0)
  expect not is_clear(square, line_in_steps(-5, -5, 20, 20), 0)
  expect not is_clear(square, line_in_steps(4, 4, 5, 6), 0)
}

// Measures from each corner to the line, and from each of its ends to each wall.
fn is_clear_by_measuring(corners: Corners, line: Segment, distance: Distance) -> Bool {
  walls = geometry.edges(corners)
  stays_out = walls.any(wall => wall.side_of(line.from) <= 0 and wall.side_of(line.to) <= 0)
    or corners.all(corner => line.side_of(corner) >= 0)
    or corners.all(corner => line.side_of(corner) <= 0)
  stays_out
    and corners.all(corner => line.keeps_from(corner, distance))
    and walls.all(wall => wall.keeps_from(line.from, distance))
    and walls.all(wall => wall.keeps_from(line.to, distance))
}

test "a line is clear just when measuring says so" {
  corners = each(shape([(0, 0), (3, 0), (3, 2), (0, 2)]), shape([(1, -1), (3, 0), (2, 3), (-1, 1)]))
  distance = each(0, 1, 2, 3)
  points = List.filled_by(100, i => Point { x: i % 10 - 4, y: i / 10 - 4 })
  for from in points {
    for to in points {
      if from == to { continue }
      line = Segment { from, to }
      expect is_clear(corners, line, distance) == is_clear_by_measuring(corners, line, distance)
    }
  }
}

test "the longest lines and the largest clearance don't overflow" {
  far = 200_000_000_000
  diagonal = line_in_steps(-far, -far, far, far)
  for (x, is_far) in [(far - 10, true), (21_300_000, true), (21_200_000, false)] {
    corners = shape([(x, 0), (x + 10, 0), (x + 10, 10), (x, 10)])
    expect is_clear(corners, diagonal, 15_000_000) == is_far
  }
}

test "a house's center is placed exactly, even between the grid's points" {
  tiny = shape([(0, 0), (1, 0), (1, 1), (0, 1)])
  expect is_centered_in(tiny, tiny)
  beside = shape([(1, 0), (2, 0), (2, 1), (1, 1)])
  expect not is_centered_in(tiny, beside) and not is_centered_in(beside, tiny)
}

test "a length may be 1.5 steps out, and no more" {
  wanted = each(1000.0, 8000.0.hypot(10_000.0), 10_000_000.0.hypot(10_000_000.0))
  squared = (wanted * wanted).round().to_int() else panic("it's finite")
  along = wanted.to_int() else panic("it's finite")
  for x in along - 4..=along + 4 {
    for y in 0..200 {
      is_close = (F64(x).hypot(F64(y)) - wanted).abs() <= 1.5
      expect has_length(Point { x: 0, y: 0 }, Point { x, y }, squared) == is_close
    }
  }
}

test "a house has its size only if every corner is in place, counterclockwise" {
  house = shape([(0, 0), (8000, 0), (8000, 10_000), (0, 10_000)])
  expect has_size(house, 8000, 10_000) and not has_size(house, 10_000, 8000)
  expect not has_size([house[1], house[0], house[3], house[2]], 8000, 10_000)

  var bent = copy house
  (corner, (x, y)) = (each(0..4), each((2, 0), (0, -2), (-190_000_000_000, 190_000_000_000)))
  bent[corner] = Point { x: house[corner].x + x, y: house[corner].y + y }
  expect not has_size(bent, 8000, 10_000)
}
