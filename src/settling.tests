import ./fixing { fix }
import ./plans { faults_of, planned }
import ./samples { request, suburb, suburb_row, with_house, with_tracts }
import ./shapes { at, box, in_steps, nudged, rectangle, ring, shifted }

fn kept_outlines(given: Site, requests: [Request]) -> List<List<Point>> {
  fix(given, requests).blocks[0].kept.map(kept => copy kept.outline)
}

test "a lot that misses the street or its neighbor by rounding is moved to meet it" {
  steps = each(-2, -1, 1, 2)
  (first, second) = (box(100, 0, 150, 120), box(150, 0, 200, 120).reversed())
  raised = shifted(first, 0, steps)
  expect kept_outlines(suburb_row, [with_house(request("1", raised), 100)]) == [copy first]

  // Whichever is listed first, it's the lot that would be too narrow that gains.
  (one, other) = (request("1", first), request("2", nudged(second, 150, steps)))
  expect kept_outlines(suburb_row, [copy one, copy other]) == [copy first, copy second]
  if steps > 0 {
    expect kept_outlines(suburb_row, [other, one]) == [second, first]
  }
}

test "a lot isn't moved if that would break a rule, or if it's lawful with its footprint" {
  (narrow, wide) = (box(100, 0, 150, 120), box(90, 0, 150, 120))
  given = with_tracts(suburb_row, [("Park", nudged(box(150, 0, 200, 120), 150, -2))])
  expect kept_outlines(given, [request("1", narrow)]) == [copy narrow]
  expect kept_outlines(given, [with_house(request("1", wide), 90)]) == [copy wide]
  expect kept_outlines(given, [request("1", wide)]) == [nudged(wide, 150, -2)]
}

test "a lot isn't moved if that would swing its line over its neighbor" {
  [first, second] = [
    [
      (91_329, 36_002),
      (91_326, 0),
      (105_362, 0),
      (105_364, 29_761),
      (98_337, 29_757),
      (98_334, 36_002),
    ],
    [(123_000, 29_759), (123_000, 42_240), (98_336, 42_240), (98_336, 36_000), (98_336, 29_759)],
  ].map(in_steps) else panic("there are two")
  var given = samples.site_of(rectangle(123, 72))
  given.houses = [samples.house("Forty", 5, 5, 1)]
  expect kept_outlines(given, [request("1", first), request("2", second)]) == [first, second]
}

test "a corner that misses both a slanted street and its neighbor meets both" {
  [outline, first, second] = [
    [(0, 0), (-153_622, 10_788), (-156_634, -32_106), (-4413, -62_845)],
    [(-2262, -32_231), (-22_673, -30_797), (-21_469, -13_619), (-1056, -15_050)],
    [(-1, 1), (-1058, -15_052), (-21_467, -13_618), (-20_411, 1434)],
  ].map(in_steps) else panic("there are three")
  var given = samples.site_of(outline, [0])
  given.houses = [samples.house("Forty", 5, 5, 1)]
  [one, other] =
    kept_outlines(given, [request("1", first), request("2", second)]) else panic("both are kept")
  expect one[2] == other[2] and one[3] == other[1]
}

test "a lot can't dodge the rules for a corner by rounding" {
  steps = each(0..=3)
  var lot = with_house(request("1", nudged(box(0, 0, 55, 120), 0, steps)), 5)
  var given = copy suburb_row
  given.rules.setbacks.street_side = 5000
  expect faults_of(given, [lot]) == ["lot 1 has less than the minimum frontage"]
}

test "a kept lot may pass over the block's own points, and is printed without them" {
  given = suburb(ring([(0, 0), (30, 0), (200, 0), (200, 120), (20, 120), (0, 120)]), [2, 3, 4, 5])
  lot = planned(given, [request("1", box(0, 0, 60, 120))]).lots[0]
  expect lot.frontage == 60.0 and lot.outline.size == 4 and lot.area == 7200.0
}

test "a lot behind the tip of a tapering tract doesn't gain its street" {
  verge = [at(100, 0), at(300, 0), Point { x: 300_000, y: each(10, 40) }]
  given = with_tracts(suburb(rectangle(300, 120), [1, 2, 3]), [("Verge", verge)])
  behind = Point { x: 110_000, y: verge[2].y / 20 }
  lot = with_house(request("1", [at(50, 0), at(100, 0), behind, at(110, 120), at(50, 120)]), 50)
  printed = planned(given, [lot]).lots[0]
  expect printed.frontage == 50.0 and printed.outline[2].1.units == behind.y
}
