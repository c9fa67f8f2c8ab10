import ./samples { block }
import ./shapes { arc, at, rectangle, ring }

// Returns the corners of the row that faces the block's first edge.
fn row_in(
  outline: [Point],
  not_street: [Int] = [],
  needed: F64 = 21_000.0,
  joint: Joint = :run_on,
) -> Set<Point> {
  within = block(outline, not_street)
  var drawn = Plat(within)
  fronts = front.fronts_of(within, drawn.pieces[0].parcel)
  carve(
    edit drawn,
    Ground { block: within },
    0,
    fronts[0],
    Depths { least: 21_000.0, needed, full: 30_000.0 },
    10_000,
    joint,
  )
  Set.of(drawn.pieces[0].parcel.ring())
}

test "two streets share the land between them" {
  expect row_in(rectangle(100, 42)) == Set.of(rectangle(100, 21))
  expect row_in(rectangle(100, 80)) == Set.of(rectangle(100, 40))
}

test "a block that's too shallow for two rows is one" {
  expect row_in(rectangle(100, 41)) == Set.of(rectangle(100, 41))
}

test "a deep house gets more than half" {
  expect row_in(rectangle(100, 50), needed: 27_000.0) == Set.of(rectangle(100, 28))
}

test "a row leaves deep land behind it, and takes shallow land" {
  expect row_in(rectangle(100, 200)) == Set.of(rectangle(100, 30))
  expect row_in(rectangle(100, 70), [2]) == Set.of(rectangle(100, 30))
  expect row_in(rectangle(100, 50), [2]) == Set.of(rectangle(100, 50))
}

test "a rear line runs straight to a slanted side street" {
  expect row_in(ring([(0, 0), (100, 0), (120, 60), (20, 60)]))
    == Set.of(ring([(0, 0), (100, 0), (110, 30), (10, 30)]))
}

test "a row ends where its street does" {
  depth = each(30, 100)
  outline = ring([(0, 0), (50, 0), (100, 0), (100, depth), (0, depth)])
  expect row_in(outline, [1, 2, 3, 4]) == Set.of(rectangle(50, 30))
}

test "a rear line stays straight between rounded corners" {
  outline = [at(8, 0)] + shapes.rounded_rectangle(100, 60, 8).filter(point => point != at(8, 0))
  behind = row_in(outline).filter(point => point.y > 8000)
  expect behind == Set.of([at(0, 30), at(100, 30)])
}

test "a rear line isn't jagged where the streets behind it meet" {
  curve = arc(at(0, 0), 68, 0, 90)
  row = row_in(curve + [at(0, 0)])
  radii = row.filter(point => not curve.has(point)).map(point => point.vector().length())
  expect (radii.max() else 0.0) - (radii.min() else 0.0) < 5000.0
}

test "a mitered row ends on the line that halves a bend, and runs on at a sharp corner" {
  outline = ring([(0, 0), (100, 0), (220, 160), (220, 300), (0, 300)])
  expect row_in(outline, joint: :mitered) == Set.of(ring([(0, 0), (100, 0), (85, 30), (0, 30)]))
}
