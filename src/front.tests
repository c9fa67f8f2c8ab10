import ./samples { block }
import ./shapes { arc, at, rectangle, ring, rounded_rectangle }

fn lengths(within: Block) -> List<F64> {
  fronts_of(within, Parcel.whole(within)).map(found => (found.length / 1000.0).round())
}

test "each street has a front, without its rounded corners" {
  expect lengths(block(rectangle(100, 40))) == [100.0, 40.0, 100.0, 40.0]
  expect lengths(block(rectangle(100, 40), [1, 2])) == [100.0, 40.0]
  expect lengths(block(rectangle(100, 40), [0, 1, 2, 3])).is_empty()
  expect lengths(block(rounded_rectangle(100, 60, 8))).sum() == 2.0 * (84.0 + 44.0)
}

test "a street that goes all the way around has several fronts" {
  expect lengths(block(arc(at(0, 0), 80, 0, 350))).size == 4
}

test "a lot line is square to a straight street, and splits a bend evenly" {
  elbow = block(ring([(0, 0), (100, 0), (100, 50), (50, 50), (50, 100), (0, 100)]))
  (ground, land) = (Ground { block: elbow }, Parcel.whole(elbow))
  inner = fronts_of(elbow, land)[2]
  expect inner.length == 100_000.0
  expect inner.cut(ground, land, 20_000.0, 10_000)?.to.at == at(80, 0)
  expect inner.cut(ground, land, 50_000.0, 10_000)?.to.at == at(0, 0)
}
