// Any of a printed plan's lots can be kept, and come back exactly.
import random
import ./input
import ./keeping { Request }
import ./layout
import ./plans { expect_given_back, planned, requests_for, some_lots, surveyed }
import ./report { Report }
import ./samples { request, suburb, with_house, with_tracts }
import ./shapes { in_steps, rectangle, rotated }
import ./site { Site, Tract }
import ./towns

// Some lots of the site's own plan become tracts, so that they have every shape that a lot can.
fn with_random_tracts(edit rng: random.Rng, take given: Site) -> Site {
  plain = layout.subdivide(given)
  for i, done in plain.blocks {
    for j, lot in done.lots {
      if rng.chance(0.2) {
        given.blocks[i].tracts.push(Tract { name: "{i}/{j}", outline: lot.parcel.ring() })
      }
    }
  }

  given
}

test "any of a plan's lots come back exactly, and so do any of the next plan's" (
  shape: towns.Shape,
  seed: u32,
) {
  set_time_limit(300s)
  var rng = random.new(seed), given = input.read_site(towns.random_file(shape, seed))
  given.blocks.truncate(2)
  if rng.chance(0.5) { given = with_random_tracts(edit rng, given) }

  var printed = surveyed(given)
  for _ in 0..2 {
    kept = some_lots(edit rng, printed)
    next = surveyed(given, requests_for(printed, kept))
    expect_given_back(given, kept, next)
    expect next.tracts == printed.tracts
    printed = next
  }
}

test "a printed lot with no footprint, going either way around, keeps its land" (
  shape: towns.Shape,
  seed: u32,
) {
  set_time_limit(300s)
  var rng = random.new(seed)
  given = input.read_site(towns.random_file(shape, seed))
  printed = planned(given)
  var requests = requests_for(printed, some_lots(edit rng, printed))
  for edit lot in requests {
    lot.footprint = none
    if rng.chance(0.5) { lot.outline.reverse() }
  }

  next = surveyed(given, requests)
  for lot in requests {
    entry = next.lots.first_where(entry => entry.id == lot.id) else panic("a lot was lost")
    expect entry.house == lot.house and entry.outline.size == lot.outline.size
    for i, (x, y) in entry.outline {
      expect (x.units - lot.outline[i].x).pow(2) + (y.units - lot.outline[i].y).pow(2) < 9
    }
  }
}

test "one more ditch in the example leaves the lots that are kept alone" {
  var given = samples.meadow()
  printed = surveyed(given)
  kept = printed.lots.filter(lot => lot.block != "B")
  given.strips.push(samples.ditch([(250, -5), (255, 50)], 4))
  next = surveyed(given, requests_for(printed, kept))
  expect_given_back(given, kept, next)
  expect next.homes >= 140
}

fn expect_each_to_come_back(given: Site, printed: Report) {
  for lot in printed.lots {
    expect planned(given, requests_for(printed, [copy lot])).lots[0] == lot
  }
}

test "a new lot doesn't gain a tract's street where a kept lot pinches the tract's tip" {
  verge = in_steps([(100_000, 0), (300_000, 0), (300_000, 10)])
  given = with_tracts(suburb(rectangle(400, 120), [1, 2, 3]), [("Verge", verge)])
  behind = [(120_000, 1), (300_000, 10), (300_000, 0)]
  outline = in_steps(behind + [(400_000, 0), (400_000, 120_000), (120_000, 120_000)])
  printed = planned(given, [with_house(request("1", outline), 300)])
  expect printed.lots[1..].sum(lot => lot.frontage.units) == 100_000
  expect_each_to_come_back(given, printed)
}

test "a lot that's printed behind a kept lot's hairline comes back exactly" {
  given = suburb(rectangle(270, 120), [1, 2, 3])
  spiked = [(0, 0), (60_000, 0), (60_000, 119_995), (150_000, 120_000), (0, 120_000)]
  expect_each_to_come_back(given, planned(given, [with_house(request("1", in_steps(spiked)), 0)]))
}

// Returns a site with a verge that tapers along the street, or a kept lot with such a spike along
// its front or its back.
fn with_a_hairline(edit rng: random.Rng) -> (Site, List<Request>) {
  (degrees, width) = (rng.below(2) * rng.below(360), rng.between(5, 12))
  tip = 1000 * rng.between(100, 300)
  given = suburb(rotated(rectangle(420, 130), degrees), [1, 3] + [2][..rng.below(2)])
  if rng.chance(0.3) {
    verge = in_steps([(360_000 - tip, 0), (360_000, 0), (360_000, width)])
    return (with_tracts(given, [("Verge", rotated(verge, degrees))]), [])
  }

  spiked = if rng.chance(0.5) {
    [(0, 0), (60_000, 0), (60_000, 130_000 - width), (tip, 130_000), (0, 130_000)]
  } else {
    [(0, 0), (tip, 0), (70_000, width), (70_000, 130_000), (0, 130_000)]
  }

  (given, [request("Spiked", rotated(in_steps(spiked), degrees))])
}

test "any lot that's printed beside a hairline comes back exactly, plan after plan" (seed: u32) {
  set_time_limit(120s)
  var rng = random.new(seed)
  (given, requests) = with_a_hairline(edit rng)
  var printed = planned(given, requests)
  for _ in 0..3 {
    kept = some_lots(edit rng, printed)
    printed = planned(given, requests_for(printed, kept))
    expect_given_back(given, kept, printed)
  }
}
