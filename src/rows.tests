import ./samples { block }
import ./shapes { rectangle, ring }

// Returns the corners of the row that faces the block's first edge.
fn row_in(outline: [Point], not_street: [Int] = [], needed: F64 = 21_000.0) -> Set<Point> {
  within = block(outline, not_street)
  var drawn = Plat(within)
  fronts = front.fronts_of(within, drawn.pieces[0].parcel)
  carve(
    edit drawn,
    within,
    0,
    fronts[0],
    Depths { least: 21_000.0, needed, full: 30_000.0 },
    10_000,
  )
  Set.of(drawn.pieces[0].parcel.ring())
}

test "two streets share the land between them" {
  expect row_in(rectangle(100, 42)) == Set.of(rectangle(100, 21))
  expect row_in(rectangle(100, 80)) == Set.of(rectangle(100, 40))
}

test "a block that's too shallow for two rows is one" {
  expect row_in(rectangle(100, 41)) == Set.of(rectangle(100, 41))
}

test "a deep house gets more than half" {
  expect row_in(rectangle(100, 50), needed: 27_000.0) == Set.of(rectangle(100, 28))
}

test "a row leaves deep land behind it, and takes shallow land" {
  expect row_in(rectangle(100, 200)) == Set.of(rectangle(100, 30))
  expect row_in(rectangle(100, 70), [2]) == Set.of(rectangle(100, 30))
  expect row_in(rectangle(100, 50), [2]) == Set.of(rectangle(100, 50))
}

test "a rear line runs straight to a slanted side street" {
  expect row_in(ring([(0, 0), (100, 0), (120, 60), (20, 60)]))
    == Set.of(ring([(0, 0), (100, 0), (110, 30), (10, 30)]))
}

test "a row ends where its street does" {
  depth = each(30, 100)
  outline = ring([(0, 0), (50, 0), (100, 0), (100, depth), (0, depth)])
  expect row_in(outline, [1, 2, 3, 4]) == Set.of(rectangle(50, 30))
}
