import ./samples { site_of }
import ./shapes { at, in_steps }
import ./site { Site }

// The lot is all of a block, whose first edges are on a street. Its corners are in grid steps.
fn site_in_steps(corners: [(Int, Int)], street_edges: Int = 1) -> Site {
  outline = in_steps(corners)
  site_of(outline, List.filled_by(outline.size - street_edges, i => street_edges + i))
}

fn frontage_of(given: Site) -> Frontage {
  frontage_on(given.blocks[0], Parcel.whole(given.blocks[0]), 0, given.rules.min_frontage)
    else panic("it has some")
}

test "street counts as frontage with a quarter of the minimum behind it, and no less" {
  (depth, length) = each((2500, 30_000), (2499, 20_000))
  given = site_in_steps([
    (0, 0),
    (30_000, 0),
    (30_000, 30_000),
    (10_000, 30_000),
    (10_000, depth),
    (0, depth),
  ])
  expect frontage_of(given).length() == length
}

test "a wedge of up to 20 degrees isn't frontage until it's deep enough" {
  (rise, length) = each((2500, 20_000), (3639, 23_129), (3640, 30_000))
  given = site_in_steps([(0, 0), (30_000, 0), (30_000, 30_000), (10_000, 30_000), (10_000, rise)])
  expect frontage_of(given).length() == length
}

test "a spike around a bend doesn't turn the frontage" {
  given = site_in_steps(
    [
      (0, 0),
      (20_000, 0),
      (20_000, -90_000),
      (20_005, 0),
      (30_000, 0),
      (30_000, 30_000),
      (0, 30_000),
    ],
    2,
  )
  expect frontage_of(given).chord() == Segment { from: at(0, 0), to: at(20, 0) }
}
