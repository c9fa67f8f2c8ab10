import random
import ./audit
import ./ground { Ground }
import ./plat { Plat }
import ./samples { block, square_cut }
import ./shapes { at, box, in_steps, nudged, rectangle, ring, rotated }
import ./site { Tract }

fn with_parks(outline: [Point], rings: [List<Point>]) -> Block {
  Block { ..block(outline), tracts: rings.map(ring => Tract { name: "Park", outline: ring }) }
}

fn is_covered(within: Block, rest: Remainder) -> Bool {
  land = within.fixed_rings().map(ring => Parcel.inland(ring)) + rest.pieces
  audit.covers(within, land, rest.seams, rest.held)
}

fn pieces_of(within: Block) -> List<Parcel> {
  rest = of(within)
  expect is_covered(within, rest)
  rest.pieces
}

test "a tract leaves a notch, whose other lines are still the block's edges" {
  park = ring([(30, 0), (60, 0), (60, 20), (30, 20)])
  [land] = pieces_of(with_parks(rectangle(90, 50), [each(copy park, park.reversed())]))
    else panic("it's one piece")
  expect land.ring()
    == ring([(0, 0), (30, 0), (30, 20), (60, 20), (60, 0), (90, 0), (90, 50), (0, 50)])
  expect land.pins.map(pin => pin.edge else -1) == [0, -1, -1, -1, 0, 1, 2, 3]
}

test "land that only touches at a point is in separate pieces" {
  wedge = ring([(30, 0), (60, 0), (45, 50)])
  expect pieces_of(with_parks(rectangle(90, 50), [wedge])).size == 2

  tips = [ring([(30, 0), (60, 0), (45, 20)]), ring([(60, 50), (30, 50), (45, 20)])]
  expect pieces_of(with_parks(rectangle(90, 50), tips)).size == 2
}

test "a block that's all fixed leaves nothing" {
  expect pieces_of(with_parks(rectangle(90, 50), [rectangle(90, 50)])).is_empty()
}

test "a gap of less than 0.003 is closed, and a wider one is land" {
  gap = each(-2..=4)
  second = nudged(box(30, 0, 90, 50), 30, gap)
  pieces = pieces_of(with_parks(rectangle(90, 50), [rectangle(30, 50), second]))
  expect pieces.size == if gap < 3 { 0 } else { 1 }
}

test "tracts that truly cross are a tangle" {
  across = ring([(0, 20), (60, 20), (60, 30), (0, 30)])
  upright = ring([(30, 0), (40, 0), (40, 40), (30, 40)])
  expect of(with_parks(rectangle(90, 50), [across, upright])) fails Tangle { .. }
}

// Each of the two rows is cut at its own places, so corners land in the middle of others' lines.
test "any plots of a slanted block, drawn a step out, leave just the land of the others" (
  seed: u32,
  degrees: u8,
) {
  var rng = random.new(seed), plots = List<List<Point>>(), free_area = 0
  for (bottom, top) in [(0, 20), (20, 40)] {
    var left = 0
    while left < 90 {
      right = min(left + 5 * rng.between(1, 6), 90)
      corners = rotated(box(left, bottom, right, top), degrees)
      if rng.chance(0.6) {
        plots.push(corners.map(point => Point { ..point, x: point.x + rng.below(2) }))
      } else {
        free_area += (right - left) * 20
      }

      left = right
    }
  }

  pieces = pieces_of(with_parks(rotated(rectangle(90, 40), degrees), plots))
  areas = pieces.map(land => F64(land.double_area()) / 2e6)
  expect (areas.sum() - F64(free_area)).abs() < 1.0 and areas.all(area => area > 99.0)
}

test "cuts that end on a slanted tract stay within a step of it" (degrees: u8) {
  park = rotated(ring([(0, 20), (900, 20), (900, 40), (0, 40)]), degrees)
  given = with_parks(rotated(rectangle(900, 40), degrees), [park])
  rest = of(given)
  within = Ground { block: given, guides: rest.guides }
  var drawn = Plat.of(rest.pieces[0])
  for x in 1..90 {
    land = copy drawn.pieces[0].parcel
    position = land.pins.find_where(pin => pin.edge == 0) else panic("it's on the street")
    cut = square_cut(within, land, position, rotated([at(10 * x, 0)], degrees)[0].vector())
      else panic("the cut goes inward")
    expect drawn.split(0, cut) is not none and not geometry.edge(park, 0).keeps_from(cut.to.at, 1)
  }

  parts = drawn.pieces.map(piece => copy piece.parcel)
  seams = rest.seams + seams_around(rest.pieces[0], parts)
  expect is_covered(given, Remainder { ..rest, pieces: parts, seams })
}

test "land beyond a neck that's finer than rounding stays with its tract" {
  necked =
    ring([(0, 0), (30, 0), (30, 20), (40, 20), (40, 30), (20, 30)]) + in_steps([(29_999, 10_000)])
  expect pieces_of(with_parks(rectangle(90, 50), [necked])).size == 1
}

test "a spike that's thinner than rounding may cross other fixed land" {
  spiked = ring([(0, 0), (10, 0), (10, 40)]) + in_steps([(9999, 20_000), (0, 20_000)])
  across = ring([(0, 30), (20, 33), (20, 45), (0, 45)])

  // The spike is taken as rounding, so it doesn't part the land on its two sides.
  expect pieces_of(with_parks(rectangle(90, 50), [spiked, across])).size == 1
}

test "corners that move apart as they meet a slanted edge are still only rounding" {
  outline = in_steps([(0, 0), (19_875, 77_492), (-38_244, 92_398), (-58_119, 14_906)])
  first = in_steps([(-38_747, 9939), (-48_433, 12_423), (-38_496, 51_169), (-28_809, 48_683)])
  second = in_steps([(-48_431, 12_423), (-58_118, 14_906), (-48_180, 53_652), (-38_495, 51_169)])
  expect pieces_of(with_parks(outline, [first, second])).size == 1
}

test "a tract may stop short of its block's tip, where that's thinner than rounding" {
  tract = in_steps([(50, 0), (100_000, -1000), (100_000, 1000)])
  expect pieces_of(with_parks(ring([(0, 0), (400, -4), (400, 4)]), [tract])).size == 1
}
