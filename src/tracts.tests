import ./fixing { fix }
import ./geometry { Point }
import ./plan { Reason }
import ./plans { faults_of, surveyed }
import ./samples { suburb, with_tracts }
import ./shapes { at, box, rectangle, ring, rotated, shifted }

test "tracts that miss by rounding are moved to meet" {
  steps = each(-2, -1, 1, 2)
  second = shifted(box(100, 0, 200, 120), steps, -steps).reversed()
  given = with_tracts(suburb(rectangle(200, 120)), [("One", box(0, 0, 100, 120)), ("Two", second)])
  expect fix(given).blocks[0].tracts[1].outline == box(100, 0, 200, 120).reversed()
  expect surveyed(given).leftovers.is_empty()
}

test "a tract that rounding would flatten against the street is refused" {
  steps = each(1..=3)
  verge = box(0, 0, 100, 1).map(point => Point { ..point, y: point.y.sign() * steps })
  faults = faults_of(with_tracts(suburb(rectangle(200, 120)), [("Verge", verge)]))
  expect faults.size == if steps < 3 { 1 } else { 0 }
  expect faults.all(fault => fault.starts_with("tract Verge touches itself"))
}

test "every faulty tract gets one line" {
  given = with_tracts(suburb(rectangle(900, 240)), [
    ("Twin", box(0, 0, 50, 50)),
    ("Twin", box(50, 0, 100, 50)),
    ("Bow", ring([(100, 0), (150, 50), (150, 0), (100, 50)])),
    ("Sound", box(200, 0, 250, 50)),
    ("Stray", box(300, -1, 350, 50)),
    ("Island", box(340, 40, 400, 90)),
    ("Dot", [at(500, 0)]),
  ])
  expect faults_of(given) == [
    "tract Twin is listed more than once",
    "tract Bow needs an outline of 3 or more points that doesn't touch or cross itself",
    "tract Stray leaves block A, and overlaps tract Island",
    "tract Island has no access, since it shares no stretch of its block's outline, and overlaps tract Stray",
    "tract Dot needs an outline of 3 or more points that doesn't touch or cross itself",
  ]
}

test "a tract isn't a street, and doesn't gain the scrap beside it" {
  given = with_tracts(suburb(rectangle(300, 130), [1, 2, 3]), [("Verge", box(0, 0, 300, 5))])
  printed = surveyed(given)
  expect printed.tract_area == 1500.0 and printed.homes == 0
  expect printed.leftovers.map(leftover => leftover.reason) == [Reason.no_street]
}

test "a street's setback holds across a narrow tract" {
  given = with_tracts(suburb(rectangle(61, 120), [1, 2]), [("Verge", box(0, 0, 1, 120))])
  [lot] = surveyed(given).lots else panic("there's room for one")
  expect lot.is_corner and lot.footprint[0].0 >= 15.0
}

test "a block with a park gets as many homes as one with that notch" {
  notched =
    ring([(0, 0), (200, 0), (200, 120), (420, 120), (420, 0), (660, 0), (660, 240), (0, 240)])
  homes =
    surveyed(with_tracts(suburb(rectangle(660, 240)), [("Park", box(200, 0, 420, 120))])).homes
  expect homes >= 18 and homes >= surveyed(suburb(notched, [1, 2, 3])).homes
}

test "a scrap of street beyond a tract doesn't cost the block its other rows" {
  given = with_tracts(suburb(rectangle(430, 200), [2, 3]), [("Verge", box(240, 0, 420, 20))])
  expect surveyed(given).homes >= 7
}

type ParkSize = Int where 3 <= it <= 22

test "any block with a park gets about as many homes as one with that notch" (
  left: ParkSize,
  width: ParkSize,
  right: ParkSize,
  depth: ParkSize,
  behind: ParkSize,
  degrees: u8,
) {
  set_time_limit(120s)
  (from, to, end) = (15 * left, 15 * (left + width), 15 * (left + width + right))
  (back, top) = (10 * depth, 10 * (depth + behind))
  notched =
    ring([(0, 0), (from, 0), (from, back), (to, back), (to, 0), (end, 0), (end, top), (0, top)])
  park = rotated(box(from, 0, to, back), degrees)
  homes =
    surveyed(with_tracts(suburb(rotated(rectangle(end, top), degrees)), [("Park", park)])).homes
  expect homes >= surveyed(suburb(rotated(notched, degrees), [1, 2, 3])).homes - 2
}

test "the land on each side of a tract is laid out, at any angle" (degrees: u8) {
  green = rotated(box(215, 0, 300, 245), degrees)
  printed = surveyed(with_tracts(suburb(rotated(rectangle(515, 245), degrees)), [("Green", green)]))
  expect printed.homes >= 16 and printed.leftovers.is_empty()
}
