import math { pi }
import ./input
import ./plans { planned, surveyed }
import ./samples { block, cottage, ditch, house, pond, site_of }
import ./shapes { at, box, rectangle, shifted }
import ./site { Strip }
import ./towns

fn reasons(proposed: Plan) -> List<Reason> {
  proposed.blocks.flat_map(done => done.leftovers.map(leftover => leftover.reason))
}

test "a plain block has two full rows, listed in order around it" {
  proposed = subdivide(site_of(rectangle(106, 50)))
  lots = proposed.blocks[0].lots
  expect lots.size == 20 and reasons(proposed).is_empty()
  expect lots[0].parcel.ring().has(at(0, 0)) and lots[9].parcel.ring().has(at(106, 0))
  expect lots[10].parcel.ring().has(at(106, 50)) and lots[19].parcel.ring().has(at(0, 50))
}

test "the middle of a large block is left over" {
  proposed = subdivide(site_of(rectangle(200, 200)))
  expect proposed.lot_count() == 2 * 19 + 2 * 14 and reasons(proposed) == [:no_street]
}

test "a block with no street, or no room, is all left over" {
  expect reasons(subdivide(site_of(rectangle(100, 50), [0, 1, 2, 3]))) == [:no_street]
  expect reasons(subdivide(site_of(rectangle(15, 15)))) == [:no_room]
  flooded = Site {
    ..site_of(rectangle(50, 50)),
    strips: [pond([(-9, -9), (99, -9), (99, 99), (-9, 99)])],
  }

  expect reasons(subdivide(flooded)) == [:no_room]
}

test "a strip that's outside the block still keeps houses away" {
  // Its middle is across the street, and its setback reaches 7 into the block.
  given = Site {
    ..site_of(rectangle(40, 30), [1, 2, 3]),
    strips: [ditch([(-9, -2), (50, -2)], 16)],
  }

  lots = subdivide(given).blocks[0].lots
  expect lots.size == 4 and lots.all(lot => lot.house.corners[0].y == 7000)
}

test "a ditch along the street makes the row deeper" {
  // The ditch may end part of the way along.
  given = Site {
    ..site_of(rectangle(200, 100), [1, 2, 3]),
    strips: [ditch([(0, 0), (each(200, 150), 0)], 24)],
  }

  expect subdivide(given).lot_count() == 20
}

test "a slanted block that's too tight for two rows gets one" {
  // Two rows take all of its depth, which leaves nothing for rounding.
  expect subdivide(site_of(shapes.rotated(rectangle(207, 42), 17))).lot_count() >= 20
}

test "caps count across blocks" {
  second = block(box(0, 70, 106, 120))
  var given = site_of(rectangle(106, 50))
  given.blocks.push(second)
  given.houses = [house("Cottage", 8, 10, 1, 23), house("Villa", 12, 10, 1, 0)]
  proposed = subdivide(given)
  expect proposed.count_of(0) == 23 and proposed.count_of(1) == 0
  expect proposed.blocks.map(done => done.lots.size) == [20, 3]
  expect reasons(proposed).size > 0 and reasons(proposed).all(reason => reason == :caps_reached)
}

test "land beside a lot is one piece, whose reason is a cap if a part of it holds a capped type" {
  corners = [(0, 0), (300, 0), (500, -150), (700, -400), (710, -390), (300, 110), (0, 110)]
  var given = samples.suburb(shapes.ring(corners), [3, 4, 5, 6])
  (cap, reason) = each((1, Reason.caps_reached), (4, :caps_reached), (5, :no_room))
  given.houses = [
    house("Forty", 40, 55, each(1, 0), cap),
    house("Manor", 40, 200, 1, each(none, some(0))),
  ]
  proposed = subdivide(given)
  expect proposed.lot_count() == cap and reasons(proposed) == [reason]
}

// Adds a plain block, far from the others, that has room for 20 cottages.
fn with_later_block(given: Site) -> Site {
  start = given.blocks[0].outline[0]
  outline = shifted(rectangle(106, 50), start.x, start.y - 500_000)
  Site { ..given, blocks: given.blocks + [Block { ..block(outline), name: "Later" }] }
}

test "the first block's odd lot comes before a later block's rows" {
  var given = site_of(shapes.ring([(0, 0), (64, 0), (46, 40), (8, 48)]))
  given.houses[0].cap = 5
  expect subdivide(with_later_block(given)).blocks.map(done => done.lots.size) == [5, 0]
}

test "a block's ends get rows of their own when that fits more homes" {
  // Two rows along the long streets would hold 18.
  expect subdivide(site_of(rectangle(100, 80))).lot_count() >= 22
}

test "a rare deep house doesn't cost a block its second row" {
  given = Site {
    ..site_of(rectangle(106, 50)),
    houses: [house("Cottage", 8, 10, 19), house("Manor", 8, 30, 1)],
  }

  expect subdivide(given).count_of(0) >= 19
}

test "an early block makes up for a type that a later one can't hold" {
  shallow = box(0, 70, 100, 95)
  given = Site {
    rules: samples.rules,
    houses: [cottage(), house("Manor", 8, 25, 1)],
    blocks: [block(rectangle(100, 40), [1, 2, 3]), block(shallow, [1, 2, 3])],
    strips: [],
  }

  proposed = subdivide(given)
  expect proposed.count_of(0) == 10 and proposed.count_of(1) == 10
}

test "a type with no share isn't put on a lot that holds a wanted one" {
  given = Site {
    ..site_of(shapes.ring([(0, 0), (23, 0), (13, 24), (0, 24)])),
    houses: [cottage(), house("Hut", 6, 6, 0)],
  }

  proposed = subdivide(given)
  expect proposed.count_of(0) == 1 and proposed.count_of(1) == 0
}

test "the example site passes a survey, and comes close to its mix" {
  printed = surveyed(samples.meadow())
  expect printed.homes >= 143
  expect printed.mix.all(entry => (entry.percent - entry.wanted_percent).abs() <= 3.0)
}

test "every house inside a loop road can be reached from its frontage" {
  _ = surveyed(samples.loop_road(120, 18))
}

test "any site's plan passes a survey" (shape: towns.Shape, seed: u32) {
  set_time_limit(120s)
  _ = surveyed(input.read_site(towns.random_file(shape, seed)))
}

test "no land is left to a last resort if it holds a house that's more wanted" (
  shape: towns.Shape,
  seed: u32,
  hut_cap: u8?,
) {
  set_time_limit(120s)
  var given = input.read_site(towns.random_file(shape, seed))
  given.houses.push(house("Hut", 4, 5, 0, hut_cap.map(cap => Int(cap % 4))))
  proposed = subdivide(given)
  for kind, design in given.houses {
    if design.cap == proposed.count_of(kind) { continue }
    for i, done in proposed.blocks {
      unwanted =
        done.lots.filter(lot => design.share > 0 and given.houses[lot.house.kind].share == 0)
      for land in BlockPlan { lots: unwanted, leftovers: done.leftovers }.parcels() {
        expect scraps.purpose_for(given, given.blocks[i], land, [kind]) is none
      }
    }
  }
}

test "with one type of house, a later block never costs the first a home" (
  shape: towns.Shape,
  seed: u32,
) {
  set_time_limit(120s)
  var alone = input.read_site(towns.random_file(shape, seed))
  alone.blocks.truncate(1)
  alone.houses.truncate(1)
  alone.houses[0].cap = subdivide(alone).lot_count()
  expect subdivide(with_later_block(alone)).blocks[0].lots.size >= subdivide(alone).lot_count()
}

test "caps are an empty block's reason just when lifting them gives it homes" (
  shape: towns.Shape,
  seed: u32,
) {
  set_time_limit(120s)
  var given = input.read_site(towns.random_file(shape, seed))
  given.blocks.truncate(1)
  for edit design in given.houses { design.cap = none }
  has_room = subdivide(given).lot_count() > 0

  for edit design in given.houses { design.cap = 0 }
  expect reasons(subdivide(given)) is [reason] and (reason == :caps_reached) == has_room
}

test "the drawn sites have plenty to survey" {
  set_time_limit(120s)
  reports = List.filled_by(3 * towns.Shape.all.size, i => {
    given = input.read_site(towns.random_file(towns.Shape.all[i % towns.Shape.all.size], u32(i)))
    planned(given)
  })

  expect reports.sum(printed => printed.homes) >= 150
  expect reports.sum(printed => printed.lots.count(lot => lot.is_corner)) >= 30
  expect Reason.all.all(reason => {
    reports.any(printed => printed.leftovers.any(leftover => leftover.reason == reason))
  })

  // Some cap is reached by the houses of two blocks together.
  expect reports.any(printed => printed.mix.any(entry => {
    blocks = printed.lots.filter(lot => lot.house == entry.house).map(lot => copy lot.block)
    entry.cap == entry.count and Set.of(blocks).size > 1
  }))
}

type Extent = Int where 26 <= it <= 150

test "a plain block holds as many lots as arithmetic says, at any angle" (
  width: Extent,
  degrees: u8,
) {
  // The spare unit in each direction is room for rounding.
  outline = shapes.rotated(rectangle(width / 10 * 10 + 7, 51), degrees)
  proposed = subdivide(site_of(outline))
  expect proposed.lot_count() >= 2 * (width / 10) and reasons(proposed).is_empty()
}

type DitchReach = Int where 1 <= it <= 30
type SpareDepth = Int where 1 <= it <= 100

test "where a row of houses fits between the ditches, the block has that many" (
  reach: DitchReach,
  spare: SpareDepth,
  degrees: u8,
) {
  // Both long streets have a ditch, and a house has to stay a unit from its edge.
  depth = max(2 * (reach + 1) + 10, 25) + spare
  strips = [0, depth].map(y => {
    straight = ditch([(0, y), (107, y)], 2 * reach)
    Strip { ..straight, points: shapes.rotated(straight.points, degrees) }
  })

  given = Site { ..site_of(shapes.rotated(rectangle(107, depth), degrees), [1, 3]), strips }
  expect subdivide(given).lot_count() >= 10
}

test "a loop road gets both its rows, in any number of steps" {
  expect surveyed(samples.loop_road(120, each(6..=36))).homes >= 23
}

test "a loop road that's exactly two lots deep gets both its rows" {
  expect surveyed(samples.loop_road(100, each(6, 12, 24))).homes >= 18
}

test "a round block whose bends are corners gets a row on every side" {
  expect surveyed(samples.round_block(400, each(6..=8))).homes >= 30
}

test "a round block gets lots all the way around" {
  expect surveyed(samples.round_block(each(240, 210), 12)).homes >= 14
}

test "a teardrop isn't left as one lot" {
  expect surveyed(samples.teardrop(100, each(6..=36))).homes >= 6
}

type Radius = Int where 105 <= it <= 260
type Steps = Int where 6 <= it <= 36
type LoopLength = Int where 200 <= it <= 900

test "any loop road holds a row along each straight side" (
  radius: Radius,
  steps: Steps,
  length: LoopLength,
  degrees: u8,
) {
  set_time_limit(120s)
  lot_width = max(50, 6000.ceil_div(radius))
  expect surveyed(samples.loop_road(radius, steps, length, degrees)).homes
    >= 2 * (length / lot_width) - 1
}

// In fewer than 9 steps, each side is a street of its own. README.md says where the search is weak.
type RoundRadius = Int where 180 <= it <= 420
type RoundSteps = Int where 9 <= it <= 48

fn expect_most_of_a_ring(radius: Int, steps: Int, degrees: Int) {
  // Back walls are 80 from the street, and each takes 50 with its side setbacks.
  to_street = F64(radius) * (pi / F64(steps)).cos()
  full_ring = (2.0 * pi * (to_street - 80.0) / 50.0).floor().to_int() else panic("it's finite")
  expect surveyed(samples.round_block(radius, steps, degrees)).homes >= full_ring * 4 / 5
}

test "any round block holds most of a ring of houses" (
  radius: RoundRadius,
  steps: RoundSteps,
  degrees: u8,
) {
  set_time_limit(120s)
  expect_most_of_a_ring(radius, steps, degrees)
}

test "a round block whose sides are just too short for a house each holds most of a ring" {
  expect_most_of_a_ring(200, 15, 250)
}

test "a teardrop holds about as many homes however it's drawn" (
  radius: Radius,
  steps: Steps,
  other_steps: Steps,
  degrees: u8,
) {
  set_time_limit(120s)
  one = surveyed(samples.teardrop(radius, steps)).homes
  other = surveyed(samples.teardrop(radius, other_steps, degrees)).homes
  expect (one - other).abs() <= 3
}

test "a lot that only the full search finds room on comes before a later block's rows" {
  var given = site_of(shapes.ring([(0, 0), (10, 0), (15, 26), (-4, 39)]), [1, 2, 3])
  given.rules.setbacks.side = 1200
  given.houses = [house("Family", 10, 12, 1, 1), house("Hut", 6, 6, 0, each(0, 1))]
  proposed = subdivide(with_later_block(given))
  expect proposed.blocks[0].count_of(0) == 1
}
