// Which of a plan's lots are corner lots. streets.tests has the finding of a block's corners, and
// zoning.tests the judging of one lot.
import random
import ./geometry { Point }
import ./layout { subdivide }
import ./plans { planned, surveyed }
import ./samples { random_gap, site_of, suburb, with_tracts }
import ./shapes { at, rectangle, rotated }

test "every lot near a corner has the corner minimum, whatever lies between" (seed: u32) {
  // A verge along the side street, or a sign on the corner.
  var rng = random.new(seed)
  (gap, degrees) = (random_gap(edit rng) + 10, rng.below(2) * rng.below(360))
  tract: List<Point> = if rng.chance(0.5) {
    [at(0, 0), Point { x: gap, y: 0 }, Point { x: gap, y: 130_000 }, at(0, 130)]
  } else {
    [at(0, 0), Point { x: gap, y: 0 }, Point { x: 0, y: random_gap(edit rng) + 10 }]
  }

  var given = suburb(rotated(rectangle(rng.between(50, 250), 130), degrees), [1, 2])
  given.rules.min_corner_frontage = 1000 * rng.between(60, 100)
  _ = surveyed(with_tracts(given, [("Between", rotated(tract, degrees))]))
}

test "extra points along a rounded corner don't cost a block its corner lots" {
  outline = shapes.in_pieces(shapes.rounded_rectangle(106, 50, 8), 2)
  given = site_of(outline)
  lots = subdivide(given).blocks[0].lots
  expect lots.count(lot => lot.parcel.is_corner(given.blocks[0], given.rules.min_frontage)) == 4
    and lots.size == 18
}

test "two lots may share a corner" {
  expect planned(samples.meadow()).lots.count(lot => lot.id is "G-9" | "G-10" and lot.is_corner)
    == 2
}
