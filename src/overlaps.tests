import ./shapes { at, box, grid_boxes, grid_stops, in_pieces, rectangle, ring, rotated, shifted }

fn drawn(bounds: Bounds, pieces: Int, degrees: Int) -> List<Point> {
  Bounds { left, bottom, right, top } = bounds
  corners = box(grid_stops[left], grid_stops[bottom], grid_stops[right], grid_stops[top])
  in_pieces(rotated(corners, degrees), pieces)
}

test "rectangles overlap or leave each other just when arithmetic says so" (degrees: u8) {
  for a in grid_boxes() {
    for b in grid_boxes() {
      (first, second) = (drawn(a, 1, degrees), drawn(b, 1 + degrees % 3, degrees))
      expect overlap(first, second)
        == (a.left < b.right and b.left < a.right and a.bottom < b.top and b.bottom < a.top)
      expect leaves(first, second)
        == (a.left < b.left or a.right > b.right or a.bottom < b.bottom or a.top > b.top)
    }
  }
}

test "less than 0.003 is rounding, and 0.003 isn't" {
  steps = each(0..=5)
  expect overlap(shifted(box(0, 0, 10, 20), steps, 0), box(10, 0, 20, 20)) == (steps >= 3)
  expect leaves(shifted(box(10, 0, 20, 20), steps, 0), rectangle(20, 20)) == (steps >= 3)

  wedge = [at(0, 0), Point { x: 10_000 + steps, y: 7000 }, at(0, 20)]
  expect overlap(wedge, box(10, 0, 20, 20)) == (steps >= 3)
  expect leaves(wedge, rectangle(10, 20)) == (steps >= 3)
}

test "a ring whose corners are all in the block may still leave it" {
  notched = ring([(0, 0), (90, 0), (90, 50), (12, 50), (11, 20), (10, 50), (0, 50)])
  expect leaves(box(0, 0, 90, each(21, 50)), notched)
  expect leaves(ring([(11, 20), (12, 50), (10, 50)]), notched)
  expect not leaves(box(0, 0, 90, 20), notched)
}

test "a spike only overlaps other land where it's wider than rounding" {
  width = each(1, 20)
  spiked = ring([(0, 0), (10, 0), (10, 40)]) + [Point { x: 10_000 - width, y: 20_000 }, at(0, 20)]
  expect not overlap(spiked, box(10, 0, 20, 40))
  expect overlap(spiked, box(5, 30, 20, 35)) == (width == 20)
}
