import ./plans { faults_of, planned, surveyed }
import ./samples { request, suburb, suburb_row, with_tracts }
import ./shapes { box, in_steps, nudged, rectangle, ring }

test "one run finds every faulty lot and tract, and no sound one" {
  var given =
    with_tracts(suburb_row, [("Park", box(0, 0, 60, 120)), ("Pond", box(700, 9, 710, 19))])
  given.houses[0].cap = 7
  requests = [
    request("Over", nudged(box(60, 0, 120, 120), 60, -3)),
    request("Twin", box(120, 0, 170, 120)),
    request("Twin", box(170, 0, 220, 120)),
    Request { ..request("Lost", box(220, 0, 270, 120)), block: "Z" },
    Request { ..request("Odd", box(270, 0, 320, 120)), house: "Hut" },
    request("Small", box(310, 0, 370, 99)),
    request("Sound", box(400, 0, 450, 120)),
    request("Out", box(450, 0, 500, 121)),
    request("Flat", ring([(500, 0), (550, 0), (600, 0)])),
  ]
  expect faults_of(given, requests).sorted() == [
    "house type Forty is on 8 kept lots, and its cap is 7",
    "lot Flat needs an outline of 3 or more points that doesn't touch or cross itself",
    "lot Lost is in an unknown block, Z",
    "lot Odd has an unknown house type, Hut, and overlaps lot Small",
    "lot Out leaves block A",
    "lot Over overlaps tract Park",
    "lot Small has less than the minimum area, and overlaps lot Odd",
    "lot Twin is listed more than once",
    "tract Park overlaps lot Over",
    "tract Pond has no access, since it shares no stretch of its block's outline",
  ]
}

test "gaps between kept lots that meet at a narrow waist each get a lot" {
  shift = each(1, 10, 40)
  requests = [request("1", box(0, 0, 100, 120)), request("2", box(100 + shift, 120, 200, 240))]
  printed = surveyed(suburb(rectangle(200, 240), [1, 3]), requests)
  expect printed.homes == 6
}

test "a kept lot doesn't gain the scrap beside it" {
  printed = surveyed(suburb(rectangle(70, 120), [1, 2, 3]), [request("1", box(0, 0, 50, 120))])
  expect printed.lot_area == 6000.0 and printed.leftover_area == 2400.0
}

test "a line that a cluster of corners bends by 0.008 still counts as along its kept lot" {
  [outline, first, second] = [
    [
      (-32_918, 17_815),
      (-36_919, -6161),
      (-32_918, -17_815),
      (-15_035, -34_277),
      (-3091, -37_302),
      (9188, -36_284),
      (35_402, -12_153),
    ],
    [
      (-36_635, -6993),
      (-32_916, -17_816),
      (-1058, -572),
      (-1057, -574),
      (-1048, -497),
      (-31_358, -4058),
    ],
    [
      (-1055, -572),
      (-1059, -572),
      (-1058, -577),
      (-1060, -579),
      (-1059, -575),
      (-1067, -586),
      (-11_551, -35_157),
      (-3093, -37_301),
      (2213, -36_861),
    ],
  ].map(in_steps) else panic("there are three")
  var drawn = samples.site_of(outline)
  drawn.houses = [samples.house("Forty", 2, 2, 1)]
  drawn.rules.min_area = 200_000_000
  printed = planned(drawn, [request("1", first), request("2", second)])
  expect printed.lots[..2].map(lot => copy lot.id) == ["1", "2"]
}
