import random
import ./geometry { Point }
import ./input
import ./layout
import ./plans { expect_given_back, faults_of, planned, requests_for, some_lots, surveyed }
import ./report { Report }
import ./samples { request, suburb, suburb_row, with_house, with_tracts }
import ./shapes { at, box, in_steps, nudged, rectangle, ring, rotated }
import ./site { Tract }
import ./towns

test "one run finds every faulty lot and tract, and no sound one" {
  var given =
    with_tracts(suburb_row, [("Park", box(0, 0, 60, 120)), ("Pond", box(700, 9, 710, 19))])
  given.houses[0].cap = 7
  requests = [
    request("Over", nudged(box(60, 0, 120, 120), 60, -3)),
    request("Twin", box(120, 0, 170, 120)),
    request("Twin", box(170, 0, 220, 120)),
    Request { ..request("Lost", box(220, 0, 270, 120)), block: "Z" },
    Request { ..request("Odd", box(270, 0, 320, 120)), house: "Hut" },
    request("Small", box(310, 0, 370, 99)),
    request("Sound", box(400, 0, 450, 120)),
    request("Out", box(450, 0, 500, 121)),
    request("Flat", ring([(500, 0), (550, 0), (600, 0)])),
  ]
  expect faults_of(given, requests).sorted() == [
    "house type Forty is on 8 kept lots, and its cap is 7",
    "lot Flat needs an outline of 3 or more points that doesn't touch or cross itself",
    "lot Lost is in an unknown block, Z",
    "lot Odd has an unknown house type, Hut, and overlaps lot Small",
    "lot Out leaves block A",
    "lot Over overlaps tract Park",
    "lot Small has less than the minimum area, and overlaps lot Odd",
    "lot Twin is listed more than once",
    "tract Park overlaps lot Over",
    "tract Pond has no access, since it shares no stretch of its block's outline",
  ]
}

// Some lots of the site's own plan become tracts, so that they have every shape that a lot can.
fn with_random_tracts(edit rng: random.Rng, take given: Site) -> Site {
  plain = layout.subdivide(given)
  for i, done in plain.blocks {
    for j, lot in done.lots {
      if rng.chance(0.2) {
        given.blocks[i].tracts.push(Tract { name: "{i}/{j}", outline: lot.parcel.ring() })
      }
    }
  }

  given
}

test "any of a plan's lots come back exactly, and so do any of the next plan's" (
  shape: towns.Shape,
  seed: u32,
) {
  set_time_limit(300s)
  var rng = random.new(seed), given = input.read_site(towns.random_file(shape, seed))
  given.blocks.truncate(2)
  if rng.chance(0.5) { given = with_random_tracts(edit rng, given) }

  var printed = surveyed(given)
  for _ in 0..2 {
    kept = some_lots(edit rng, printed)
    next = surveyed(given, requests_for(printed, kept))
    expect_given_back(given, kept, next)
    expect next.tracts == printed.tracts
    printed = next
  }
}

test "a printed lot with no footprint, going either way around, keeps its land" (
  shape: towns.Shape,
  seed: u32,
) {
  set_time_limit(300s)
  var rng = random.new(seed)
  given = input.read_site(towns.random_file(shape, seed))
  printed = planned(given)
  var requests = requests_for(printed, some_lots(edit rng, printed))
  for edit lot in requests {
    lot.footprint = none
    if rng.chance(0.5) { lot.outline.reverse() }
  }

  next = surveyed(given, requests)
  for lot in requests {
    entry = next.lots.first_where(entry => entry.id == lot.id) else panic("a lot was lost")
    expect entry.house == lot.house and entry.outline.size == lot.outline.size
    for i, (x, y) in entry.outline {
      expect (x.units - lot.outline[i].x).pow(2) + (y.units - lot.outline[i].y).pow(2) < 9
    }
  }
}

test "gaps between kept lots that meet at a narrow waist each get a lot" {
  shift = each(1, 10, 40)
  requests = [request("1", box(0, 0, 100, 120)), request("2", box(100 + shift, 120, 200, 240))]
  printed = surveyed(suburb(rectangle(200, 240), [1, 3]), requests)
  expect printed.homes == 6
}

test "one more ditch in the example leaves the lots that are kept alone" {
  var given = samples.meadow()
  printed = surveyed(given)
  kept = printed.lots.filter(lot => lot.block != "B")
  given.strips.push(samples.ditch([(250, -5), (255, 50)], 4))
  next = surveyed(given, requests_for(printed, kept))
  expect_given_back(given, kept, next)
  expect next.homes >= 140
}

test "a kept lot doesn't gain the scrap beside it" {
  printed = surveyed(suburb(rectangle(70, 120), [1, 2, 3]), [request("1", box(0, 0, 50, 120))])
  expect printed.lot_area == 6000.0 and printed.leftover_area == 2400.0
}

test "a line that a cluster of corners bends by 0.008 still counts as along its kept lot" {
  [outline, first, second] = [
    [
      (-32_918, 17_815),
      (-36_919, -6161),
      (-32_918, -17_815),
      (-15_035, -34_277),
      (-3091, -37_302),
      (9188, -36_284),
      (35_402, -12_153),
    ],
    [
      (-36_635, -6993),
      (-32_916, -17_816),
      (-1058, -572),
      (-1057, -574),
      (-1048, -497),
      (-31_358, -4058),
    ],
    [
      (-1055, -572),
      (-1059, -572),
      (-1058, -577),
      (-1060, -579),
      (-1059, -575),
      (-1067, -586),
      (-11_551, -35_157),
      (-3093, -37_301),
      (2213, -36_861),
    ],
  ].map(in_steps) else panic("there are three")
  var drawn = samples.site_of(outline)
  drawn.houses = [samples.house("Forty", 2, 2, 1)]
  drawn.rules.min_area = 200_000_000
  printed = planned(drawn, [request("1", first), request("2", second)])
  expect printed.lots[..2].map(lot => copy lot.id) == ["1", "2"]
}

// From a hairline to a little more than a quarter of the suburb's minimum frontage.
fn random_gap(edit rng: random.Rng) -> Int { rng.between(4, [10, 100, 2000, 15_000][rng.below(4)]) }

// The park is on the block's left side, and its front line may miss the street at either end.
fn beside_a_sloppy_park(edit rng: random.Rng) -> Site {
  (width, depth) = (rng.between(20, 150), rng.between(40, 130))
  front = [0, width].map(x => Point { x: x * 1000, y: rng.below(2) * random_gap(edit rng) })
  (outline, degrees) = (rectangle(width + rng.between(60, 250), 130), rng.below(2) * rng.below(360))
  given = suburb(rotated(outline, degrees), if rng.chance(0.5) { [1, 2, 3] } else { [2] })
  with_tracts(given, [("Park", rotated(front + [at(width, depth), at(0, depth)], degrees))])
}

test "no lot counts the street in front of a tract as frontage, whether it's new or kept" (
  seed: u32,
) {
  var rng = random.new(seed)
  given = beside_a_sloppy_park(edit rng)
  printed = surveyed(given)
  expect_given_back(given, printed.lots, surveyed(given, requests_for(printed, printed.lots)))
}

test "a hairline in front of a tract may be left over, with a corner rounded along that tract" {
  var rng = random.new(3343)
  expect surveyed(beside_a_sloppy_park(edit rng)).leftovers.size == 1
}

test "a kept lot has the frontage that arithmetic says, wherever a notch comes near its street" (
  seed: u32,
) {
  // The notch is in the lot's back line. Its house has room on the right, which is the longer side.
  var rng = random.new(seed)
  (left, gap) = (rng.between(1, 40), random_gap(edit rng))
  (right, end) = (left + rng.between(1, 40), 200)
  notch = [right, left].map(x => Point { x: x * 1000, y: gap })
  outline = ring([(0, 0), (end, 0), (end, 120), (right, 120)]) + notch + [at(left, 120), at(0, 120)]
  printed =
    surveyed(suburb(rectangle(end, 130), [1, 2, 3]), [with_house(request("1", outline), 90)])
  expect printed.lots[0].frontage.units == 1000 * if gap < 12_500 { end - right } else { end }
}

test "a house may be on the shorter side of a notch, if that side has the minimum frontage" {
  // The longer side is too shallow for a house.
  corners = [(0, 0), (200, 0), (200, 30), (70, 30), (70, 1), (60, 1), (60, 120), (0, 120)]
  lot = request("1", ring(corners))
  given = suburb(rectangle(200, 120), [1, 2, 3])
  expect surveyed(given, [each(with_house(copy lot, 0), lot)]).lots[0].frontage == 130.0
}

test "every lot near a corner has the corner minimum, whatever lies between" (seed: u32) {
  // A verge along the side street, or a sign on the corner.
  var rng = random.new(seed)
  (gap, degrees) = (random_gap(edit rng) + 10, rng.below(2) * rng.below(360))
  tract: List<Point> = if rng.chance(0.5) {
    [at(0, 0), Point { x: gap, y: 0 }, Point { x: gap, y: 130_000 }, at(0, 130)]
  } else {
    [at(0, 0), Point { x: gap, y: 0 }, Point { x: 0, y: random_gap(edit rng) + 10 }]
  }

  var given = suburb(rotated(rectangle(rng.between(50, 250), 130), degrees), [1, 2])
  given.rules.min_corner_frontage = 1000 * rng.between(60, 100)
  _ = surveyed(with_tracts(given, [("Between", rotated(tract, degrees))]))
}

fn expect_each_to_come_back(given: Site, printed: Report) {
  for lot in printed.lots {
    expect planned(given, requests_for(printed, [copy lot])).lots[0] == lot
  }
}

test "a new lot doesn't gain a tract's street where a kept lot pinches the tract's tip" {
  verge = in_steps([(100_000, 0), (300_000, 0), (300_000, 10)])
  given = with_tracts(suburb(rectangle(400, 120), [1, 2, 3]), [("Verge", verge)])
  behind = [(120_000, 1), (300_000, 10), (300_000, 0)]
  outline = in_steps(behind + [(400_000, 0), (400_000, 120_000), (120_000, 120_000)])
  printed = planned(given, [with_house(request("1", outline), 300)])
  expect printed.lots[1..].sum(lot => lot.frontage.units) == 100_000
  expect_each_to_come_back(given, printed)
}

test "a lot that's printed behind a kept lot's hairline comes back exactly" {
  given = suburb(rectangle(270, 120), [1, 2, 3])
  spiked = [(0, 0), (60_000, 0), (60_000, 119_995), (150_000, 120_000), (0, 120_000)]
  expect_each_to_come_back(given, planned(given, [with_house(request("1", in_steps(spiked)), 0)]))
}

// Returns a site with a verge that tapers along the street, or a kept lot with such a spike along
// its front or its back.
fn with_a_hairline(edit rng: random.Rng) -> (Site, List<Request>) {
  (degrees, width) = (rng.below(2) * rng.below(360), rng.between(5, 12))
  tip = 1000 * rng.between(100, 300)
  given = suburb(rotated(rectangle(420, 130), degrees), [1, 3] + [2][..rng.below(2)])
  if rng.chance(0.3) {
    verge = in_steps([(360_000 - tip, 0), (360_000, 0), (360_000, width)])
    return (with_tracts(given, [("Verge", rotated(verge, degrees))]), [])
  }

  spiked = if rng.chance(0.5) {
    [(0, 0), (60_000, 0), (60_000, 130_000 - width), (tip, 130_000), (0, 130_000)]
  } else {
    [(0, 0), (tip, 0), (70_000, width), (70_000, 130_000), (0, 130_000)]
  }

  (given, [request("Spiked", rotated(in_steps(spiked), degrees))])
}

test "any lot that's printed beside a hairline comes back exactly, plan after plan" (seed: u32) {
  set_time_limit(120s)
  var rng = random.new(seed)
  (given, requests) = with_a_hairline(edit rng)
  var printed = planned(given, requests)
  for _ in 0..3 {
    kept = some_lots(edit rng, printed)
    printed = planned(given, requests_for(printed, kept))
    expect_given_back(given, kept, printed)
  }
}
