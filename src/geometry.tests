import ./shapes { in_steps, line_in_steps }

const square: List<Point> = in_steps([(0, 0), (10, 0), (10, 10), (0, 10)])

type Small = Int where 0 <= it <= 5

test "an area has the sign of its ring's direction" {
  expect double_area(square) == 200 and double_area(square.reversed()) == -200
  expect is_outline(square) and not is_outline(square.reversed())
}

test "a length is rounded down" {
  expect line_in_steps(0, 0, 3, 4).length() == 5
  expect line_in_steps(0, 0, 7, 7).length() == 9
}

test "a ring that crosses, touches or doubles back on itself isn't simple" {
  expect not is_simple(in_steps([(0, 0), (10, 10), (10, 0), (0, 10)]))
  expect not is_simple(in_steps([(0, 0), (10, 0), (10, 10), (5, 0), (0, 10)]))
  expect not is_simple(in_steps([(0, 0), (10, 0), (5, 0)]))
  expect not is_simple(in_steps([(0, 0), (0, 0), (10, 0), (5, 5)]))
  expect not is_simple(in_steps([(5, 5), (5, 5), (5, 5)]))
  expect is_simple(in_steps([(0, 0), (5, 0), (10, 0), (5, 5)]))
}

test "the sweep finds what comparing every pair of edges finds" (pairs: List<(Small, Small)>) {
  points = in_steps(pairs.first_items(6).map(((x, y)) => (Int(x), Int(y))))
  var has_clash = points.size < 3
  for i in 0..points.size {
    for j in 0..i {
      if edges_clash(points, i, j) { has_clash = true }
    }
  }

  expect is_simple(points) == not has_clash
}

test "a notch is outside its ring" {
  notched = in_steps([(0, 0), (10, 0), (10, 10), (5, 4), (0, 10)])
  expect encloses(notched, Point { x: 2, y: 4 })
  expect not encloses(notched, Point { x: 5, y: 8 })
  expect not encloses(notched, Point { x: -1, y: 4 })
}

test "the farthest points don't overflow" {
  far = 200_000_000_000
  diagonal = line_in_steps(-far, -far, far, far)
  expect diagonal.keeps_from(Point { x: far, y: -far }, 15_000_000)
  expect not diagonal.keeps_from(Point { x: 20_000_000, y: 0 }, 15_000_000)
}
