import random { Rng }
import ./keeping { Request }
import ./layout
import ./plan { BlockPlan, Plan }
import ./samples { block, box_in, cottage_corners, ditch, pond, site_of }
import ./shapes { as_corners, rectangle, ring, rotated }
import ./site { Rules, Setbacks, Strip }
import ./upsizing

fn corners_on(left: Int, right: Int, depth: Int, strips: [Strip] = []) -> [Point; 4]? {
  given = Site { ..site_of(rectangle(100, 50)), strips }
  land = box_in(given.blocks[0], left, 0, right, depth)
  make_lot(given, given.blocks[0], land, 0, 0)?.house.corners
}

// The block is one lot, with a street along its first edge.
fn fits_block(outline: [Point]) -> Bool {
  given = site_of(outline, [1, 2, 3])
  make_lot(given, given.blocks[0], Parcel.whole(given.blocks[0]), 0, 0) is not none
}

test "a house stands on the front setback, midway between its side setbacks" {
  expect corners_on(20, 30, 25) == cottage_corners(21, 5)
  expect corners_on(20, 40, 21) == cottage_corners(26, 5)
  expect corners_on(0, 13, 25) == cottage_corners(4, 5)
}

test "a lot that's too shallow, narrow or small gets no house" {
  expect corners_on(20, 40, 20) is none
  expect corners_on(20, 29, 40) is none
  expect corners_on(20, 30, 24) is none
}

test "a house moves back or aside for a strip" {
  expect corners_on(20, 30, 25, [ditch([(0, 6), (99, 6)], 4)]) == cottage_corners(21, 9)
  expect corners_on(20, 35, 25, [ditch([(23, 0), (23, 50)], 4)]) == cottage_corners(26, 5)
  expect corners_on(20, 30, 25, [ditch([(0, 7), (99, 7)], 4)]) is none
  expect corners_on(20, 30, 25, [pond([(0, -9), (60, -9), (60, 60), (0, 60)])]) is none
}

test "a house fits a tight lot at any angle" {
  expect fits_block(rotated(rectangle(11, 23), each(0..360)))
}

test "a house goes to the wide end of a lot that tapers" {
  var given = site_of(ring([(5, 0), (15, 0), (20, 40), (0, 40)]), [1, 2, 3])
  given.houses[0].width = 13_000
  expect make_lot(given, given.blocks[0], Parcel.whole(given.blocks[0]), 0, 0) is not none
}

test "a house stands back from the street if the nearer place is behind a neck" {
  outline = ring([
    (0, 0),
    (10, 0),
    (5, 20),
    (15, 20),
    (15, 40),
    (-20, 40),
    (-20, 2),
    (-1, 2),
    (-1, 38),
    (0, 38),
  ])
  given = site_of(outline, List.filled_by(9, i => i + 1))
  expect make_lot(given, given.blocks[0], Parcel.whole(given.blocks[0]), 0, 0) is some(lot)
    and lot.house.corners.all(corner => corner.x > 0)
}

fn random_point(edit rng: Rng) -> Point {
  Point { x: rng.between(-15_000, 40_000), y: rng.between(1000, 50_000) }
}

// The block is one lot of any shape, with a street along its first edge. A large minimum frontage
// makes necks that a house could pass through.
fn odd_lot(edit rng: Rng, degrees: Int) -> Site {
  min_frontage = [10, 10, 10, 60][rng.below(4)]
  var outline = ring([(0, 0), (min_frontage + rng.below(10), 0), (20, 45)])
  for _ in 0..rng.below(12) {
    var changed = copy outline
    changed.insert(rng.between(2, outline.size), random_point(edit rng))
    if geometry.is_outline(changed) and geometry.is_outline(rotated(changed, degrees)) {
      outline = changed
    }
  }

  var given = site_of(rotated(outline, degrees), List.filled_by(outline.size - 1, i => i + 1))
  given.rules = Rules {
    ..given.rules,
    min_area: 0,
    min_frontage: 1000 * min_frontage - 2,
    min_corner_frontage: 1000 * min_frontage,
  }

  if rng.chance(0.2) {
    given.rules.setbacks = Setbacks { front: 0, side: 0, rear: 0, street_side: 0, drainage: 0 }
  }

  for _ in 0..rng.below(4) {
    points = rotated(List.filled_by(rng.between(2, 3), _ => random_point(edit rng)), degrees)
    is_outline = rng.chance(0.5) and geometry.is_simple(points)
    given.strips.push(Strip { points, is_outline, width: if is_outline { 0 } else { 1000 } })
  }

  given
}

// The walls are the left, the front, the right and the back, before the lot is turned.
fn house_within(walls: [Int; 4]) -> HouseType {
  HouseType { ..samples.cottage(), width: walls[2] - walls[0], depth: walls[3] - walls[1] }
}

// This asks only the rules, with every setback 0.1 larger, and never the search.
fn has_room_to_spare(given: Site, walls: [Int; 4], degrees: Int) -> Bool {
  Setbacks { front, side, rear, street_side, drainage } = given.rules.setbacks
  var strict = Site { ..copy given, houses: [house_within(walls)] }
  strict.rules.setbacks = Setbacks {
    front: front + 100,
    side: side + 100,
    rear: rear + 100,
    street_side: street_side + 100,
    drainage: drainage + 100,
  }

  at = [(0, 1), (2, 1), (2, 3), (0, 3)].map(((x, y)) => Point { x: walls[x], y: walls[y] })
  house = House { kind: 0, corners: as_corners(rotated(at, degrees)) }
  lot = Lot { parcel: Parcel.whole(given.blocks[0]), street: 0, house }
  zoning.find_breach(strict, given.blocks[0], lot) is none
}

// Returns a lot, and a house that has been grown from a hut somewhere on it until no wall can move.
fn tight_fit(edit rng: Rng) -> Site {
  loop {
    degrees = rng.below(2) * rng.below(360)
    given = odd_lot(edit rng, degrees)
    start = random_point(edit rng)
    var walls = [start.x, start.y, start.x + 2000, start.y + 2000]
    if not has_room_to_spare(given, walls, degrees) { continue }

    for step in [2000, 500, 100, 20, 4] {
      var free: List<Int> = [0, 1, 2, 3]
      while not free.is_empty() {
        turn = rng.below(free.size)
        var moved = walls
        moved[free[turn]] += if free[turn] < 2 { -step } else { step }
        if has_room_to_spare(given, moved, degrees) { walls = moved } else { _ = free.remove(turn) }
      }
    }

    return Site { ..given, houses: [house_within(walls)] }
  }
}

fn expect_room_found(seed: u32) {
  var rng = random.new(seed), given = tight_fit(edit rng)
  (lone, land) = (copy given.blocks[0], Parcel.whole(given.blocks[0]))
  request = Request { id: "K", block: "A", house: "Cottage", outline: lone.outline }
  :lawful(lot) = keeping.judge(given, lone, land, 0, request) else panic("it can't be kept")
  expect layout.subdivide(given).lot_count() >= 1

  given.houses.push(samples.house("Hut", 1, 1, 1))
  with_hut = Lot { ..lot, house: House { ..lot.house, kind: 1 } }
  var proposed = Plan { blocks: [BlockPlan { lots: [with_hut], leftovers: [] }] }
  upsizing.upsize(given, edit proposed)
  expect proposed.count_of(0) == 1
}

test "no lot is said to lack room for a house that fits it squarely with 0.1 to spare" (seed: u32) {
  set_time_limit(120s)
  expect_room_found(seed)
}

test "a house is found that's only lawful where it reaches through a neck" {
  expect_room_found(each(233_247, 455_303))
}

test "a very deep lot takes no longer to search" {
  // The lot is just too narrow for the house, except for a bay near its far end.
  far = 90_000_000
  bay = [(9, far - 60), (30, far - 30), (9, far - 3)]
  outline = rotated(ring([(0, 0), (10, 0), (9, 5)] + bay + [(9, far), (0, far)]), each(0, 37))
  var given = site_of(outline, List.filled_by(outline.size - 1, i => i + 1))
  given.rules.min_frontage = 9000
  given.houses[0].width = each(20_000, 30_000)
  found = make_lot(given, given.blocks[0], Parcel.whole(given.blocks[0]), 0, 0)
  expect (found is none) == (given.houses[0].width == 30_000)
}
