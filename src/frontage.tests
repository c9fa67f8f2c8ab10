import random
import ./geometry { Point }
import ./plans { expect_given_back, requests_for, surveyed }
import ./samples { random_gap, request, site_of, suburb, with_house, with_tracts }
import ./shapes { at, in_steps, rectangle, ring, rotated }
import ./site { Site }

// The lot is all of a block, whose first edges are on a street. Its corners are in grid steps.
fn site_in_steps(corners: [(Int, Int)], street_edges: Int = 1) -> Site {
  outline = in_steps(corners)
  site_of(outline, List.filled_by(outline.size - street_edges, i => street_edges + i))
}

fn frontage_of(given: Site) -> Frontage {
  frontage_on(given.blocks[0], Parcel.whole(given.blocks[0]), 0, given.rules.min_frontage)
    else panic("it has some")
}

test "street counts as frontage with a quarter of the minimum behind it, and no less" {
  (depth, length) = each((2500, 30_000), (2499, 20_000))
  given = site_in_steps([
    (0, 0),
    (30_000, 0),
    (30_000, 30_000),
    (10_000, 30_000),
    (10_000, depth),
    (0, depth),
  ])
  expect frontage_of(given).length() == length
}

test "a wedge of up to 20 degrees isn't frontage until it's deep enough" {
  (rise, length) = each((2500, 20_000), (3639, 23_129), (3640, 30_000))
  given = site_in_steps([(0, 0), (30_000, 0), (30_000, 30_000), (10_000, 30_000), (10_000, rise)])
  expect frontage_of(given).length() == length
}

test "a spike around a bend doesn't turn the frontage" {
  given = site_in_steps(
    [
      (0, 0),
      (20_000, 0),
      (20_000, -90_000),
      (20_005, 0),
      (30_000, 0),
      (30_000, 30_000),
      (0, 30_000),
    ],
    2,
  )
  expect frontage_of(given).chord() == Segment { from: at(0, 0), to: at(20, 0) }
}

// The park is on the block's left side, and its front line may miss the street at either end.
fn beside_a_sloppy_park(edit rng: random.Rng) -> Site {
  (width, depth) = (rng.between(20, 150), rng.between(40, 130))
  front = [0, width].map(x => Point { x: x * 1000, y: rng.below(2) * random_gap(edit rng) })
  (outline, degrees) = (rectangle(width + rng.between(60, 250), 130), rng.below(2) * rng.below(360))
  given = suburb(rotated(outline, degrees), if rng.chance(0.5) { [1, 2, 3] } else { [2] })
  with_tracts(given, [("Park", rotated(front + [at(width, depth), at(0, depth)], degrees))])
}

test "no lot counts the street in front of a tract as frontage, whether it's new or kept" (
  seed: u32,
) {
  var rng = random.new(seed)
  given = beside_a_sloppy_park(edit rng)
  printed = surveyed(given)
  expect_given_back(given, printed.lots, surveyed(given, requests_for(printed, printed.lots)))
}

test "a hairline in front of a tract may be left over, with a corner rounded along that tract" {
  var rng = random.new(3343)
  expect surveyed(beside_a_sloppy_park(edit rng)).leftovers.size == 1
}

test "a kept lot has the frontage that arithmetic says, wherever a notch comes near its street" (
  seed: u32,
) {
  // The notch is in the lot's back line. Its house has room on the right, which is the longer side.
  var rng = random.new(seed)
  (left, gap) = (rng.between(1, 40), random_gap(edit rng))
  (right, end) = (left + rng.between(1, 40), 200)
  notch = [right, left].map(x => Point { x: x * 1000, y: gap })
  outline = ring([(0, 0), (end, 0), (end, 120), (right, 120)]) + notch + [at(left, 120), at(0, 120)]
  printed =
    surveyed(suburb(rectangle(end, 130), [1, 2, 3]), [with_house(request("1", outline), 90)])
  expect printed.lots[0].frontage.units == 1000 * if gap < 12_500 { end - right } else { end }
}

test "a house may be on the shorter side of a notch, if that side has the minimum frontage" {
  // The longer side is too shallow for a house.
  corners = [(0, 0), (200, 0), (200, 30), (70, 30), (70, 1), (60, 1), (60, 120), (0, 120)]
  lot = request("1", ring(corners))
  given = suburb(rectangle(200, 120), [1, 2, 3])
  expect surveyed(given, [each(with_house(copy lot, 0), lot)]).lots[0].frontage == 130.0
}
