import ./samples { block, box_in, cottage_corners, ditch, pond, site_of }
import ./shapes { rectangle, ring, rotated }
import ./site { Strip }

fn corners_on(left: Int, right: Int, depth: Int, strips: [Strip] = []) -> [Point; 4]? {
  given = Site { ..site_of(rectangle(100, 50)), strips }
  land = box_in(given.blocks[0], left, 0, right, depth)
  make_lot(given, given.blocks[0], land, 0, 0)?.house.corners
}

// The block is one lot, with a street along its first edge.
fn fits_block(outline: [Point]) -> Bool {
  given = site_of(outline, [1, 2, 3])
  make_lot(given, given.blocks[0], Parcel.whole(given.blocks[0]), 0, 0) is not none
}

test "a house stands on the front setback, midway between its side setbacks" {
  expect corners_on(20, 30, 25) == cottage_corners(21, 5)
  expect corners_on(20, 40, 21) == cottage_corners(26, 5)
  expect corners_on(0, 13, 25) == cottage_corners(4, 5)
}

test "a lot that's too shallow, narrow or small gets no house" {
  expect corners_on(20, 40, 20) is none
  expect corners_on(20, 29, 40) is none
  expect corners_on(20, 30, 24) is none
}

test "a house moves back or aside for a strip" {
  expect corners_on(20, 30, 25, [ditch([(0, 6), (99, 6)], 4)]) == cottage_corners(21, 9)
  expect corners_on(20, 35, 25, [ditch([(23, 0), (23, 50)], 4)]) == cottage_corners(26, 5)
  expect corners_on(20, 30, 25, [ditch([(0, 7), (99, 7)], 4)]) is none
  expect corners_on(20, 30, 25, [pond([(0, -9), (60, -9), (60, 60), (0, 60)])]) is none
}

test "a house fits a tight lot at any angle" {
  expect fits_block(rotated(rectangle(11, 23), each(0..360)))
}

test "a house goes to the wide end of a lot that tapers" {
  var given = site_of(ring([(5, 0), (15, 0), (20, 40), (0, 40)]), [1, 2, 3])
  given.houses[0].width = 13_000
  expect make_lot(given, given.blocks[0], Parcel.whole(given.blocks[0]), 0, 0) is not none
}

test "a house stands back from the street if the nearer place is behind a neck" {
  outline = ring([
    (0, 0),
    (10, 0),
    (5, 20),
    (15, 20),
    (15, 40),
    (-20, 40),
    (-20, 2),
    (-1, 2),
    (-1, 38),
    (0, 38),
  ])
  given = site_of(outline, List.filled_by(9, i => i + 1))
  expect make_lot(given, given.blocks[0], Parcel.whole(given.blocks[0]), 0, 0) is some(lot)
    and lot.house.corners.all(corner => corner.x > 0)
}
