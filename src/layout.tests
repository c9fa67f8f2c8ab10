import random
import ./input
import ./report { Report }
import ./survey
import ./samples { block, cottage, house, pond, site_of }
import ./shapes { at, rectangle }

const meadow: [u8] = embed "../examples/meadow.json"

fn reasons(proposed: Plan) -> List<Reason> {
  proposed.blocks.flat_map(done => done.leftovers.map(leftover => leftover.reason))
}

test "a plain block has two full rows, listed in order around it" {
  proposed = subdivide(site_of(rectangle(106, 50)))
  lots = proposed.blocks[0].lots
  expect lots.size == 20 and reasons(proposed).is_empty()
  expect lots[0].parcel.ring().has(at(0, 0)) and lots[9].parcel.ring().has(at(106, 0))
  expect lots[10].parcel.ring().has(at(106, 50)) and lots[19].parcel.ring().has(at(0, 50))
}

test "the middle of a large block is left over" {
  proposed = subdivide(site_of(rectangle(200, 200)))
  expect proposed.lot_count() == 2 * 19 + 2 * 14 and reasons(proposed) == [:no_street]
}

test "a block with no street, or no room, is all left over" {
  expect reasons(subdivide(site_of(rectangle(100, 50), [0, 1, 2, 3]))) == [:no_street]
  expect reasons(subdivide(site_of(rectangle(15, 15)))) == [:no_room]
  flooded = Site {
    ..site_of(rectangle(50, 50)),
    strips: [pond([(-9, -9), (99, -9), (99, 99), (-9, 99)])],
  }

  expect reasons(subdivide(flooded)) == [:no_room]
}

test "caps count across blocks" {
  second = block(rectangle(106, 50).map(point => geometry.Point { ..point, y: point.y + 70_000 }))
  var given = site_of(rectangle(106, 50))
  given.blocks.push(second)
  given.houses = [house("Cottage", 8, 10, 1, 23), house("Villa", 12, 10, 1, 0)]
  proposed = subdivide(given)
  expect proposed.count_of(0) == 23 and proposed.count_of(1) == 0
  expect reasons(proposed).size > 0 and reasons(proposed).all(reason => reason == :caps_reached)
}

test "a block's ends get rows of their own when that fits more homes" {
  // Two rows along the long streets would hold 18.
  expect subdivide(site_of(rectangle(100, 80))).lot_count() >= 22
}

test "a rare deep house doesn't cost a block its second row" {
  given = Site {
    ..site_of(rectangle(106, 50)),
    houses: [house("Cottage", 8, 10, 19), house("Manor", 8, 30, 1)],
  }

  expect subdivide(given).count_of(0) >= 19
}

test "an early block makes up for a type that a later one can't hold" {
  shallow = rectangle(100, 25).map(point => geometry.Point { ..point, y: point.y + 70_000 })
  given = Site {
    rules: samples.rules,
    houses: [cottage(), house("Manor", 8, 25, 1)],
    blocks: [block(rectangle(100, 40), [1, 2, 3]), block(shallow, [1, 2, 3])],
    strips: [],
  }

  proposed = subdivide(given)
  expect proposed.count_of(0) == 10 and proposed.count_of(1) == 10
}

test "the example site passes a survey, and comes close to its mix" {
  given = input.read_site(meadow)
  printed = Report(given, subdivide(given))
  survey.inspect(given, printed)
  expect printed.homes >= 140
  expect printed.mix.all(entry => (entry.percent - entry.wanted_percent).abs() <= 3.0)
}

type Shape = star | notched | rounded | crescent

// Draws a site with one block of any shape and angle, and with strips, caps and rules to match.
fn random_site(shape: Shape, seed: u32) -> Site {
  var rng = random.new(seed)
  (width, depth) = (30 + rng.below(60), 30 + rng.below(50))
  corners = match shape {
    :star => {
      count = 5 + rng.below(6)
      List.filled_by(count, i => shapes.rotated([at(12 + rng.below(45), 0)], i * 360 / count)[0])
    }
    :notched => {
      (x, y) = (1 + rng.below(width - 1), 1 + rng.below(depth - 1))
      shapes.ring([(0, 0), (width, 0), (width, y), (x, y), (x, depth), (0, depth)])
    }
    :rounded => shapes.rounded_rectangle(width, depth, 2 + rng.below(12))
    :crescent => shapes.arc(at(0, 0), width + 10, 0, 70) + shapes.arc(at(0, 0), width / 3, 70, 0)
  }

  outline = shapes.rotated(corners, rng.below(2) * rng.below(360))
  var given = site_of(outline, List.filled_by(rng.below(4), _ => rng.below(outline.size)))
  given.rules.min_area = rng.below(400) * 1_000_000
  given.rules.setbacks.side = rng.below(3) * 1000
  given.rules.setbacks.rear = rng.below(3) * 3000
  given.houses = [house("Cottage", 8, 10, rng.below(4), rng.below(9)), house("Villa", 12, 13, 1)]
  for _ in 0..rng.below(3) {
    (x, y) = (rng.below(80) - 30, rng.below(80) - 30)
    given.strips.push(
      if rng.below(2) == 0 {
        samples.ditch([(x, y), (x + 1 + rng.below(40), y + rng.below(80))], 1 + rng.below(5))
      } else {
        pond([(x, y), (x + 25, y + 3), (x + 10, y + 30)])
      }
    )
  }

  given
}

test "any site's plan passes a survey" (shape: Shape, seed: u32) {
  given = random_site(shape, seed)
  survey.inspect(given, Report(given, subdivide(given)))
}

type Extent = Int where 26 <= it <= 150

test "a plain block holds as many lots as arithmetic says, at any angle" (
  width: Extent,
  degrees: u8,
) {
  // The spare unit in each direction is room for rounding.
  outline = shapes.rotated(rectangle(width / 10 * 10 + 7, 51), degrees)
  proposed = subdivide(site_of(outline))
  expect proposed.lot_count() >= 2 * (width / 10) and reasons(proposed).is_empty()
}
