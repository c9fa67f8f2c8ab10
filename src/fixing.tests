import ./layout
import ./plan { Reason }
import ./report { Report }
import ./samples { suburb }
import ./shapes { at, rectangle, ring, rotated }
import ./survey

fn box(left: Int, bottom: Int, right: Int, top: Int) -> List<Point> {
  ring([(left, bottom), (right, bottom), (right, top), (left, top)])
}

fn with_tracts(take given: Site, tracts: [(Str, List<Point>)]) -> Site {
  given.blocks[0].tracts = tracts.map(((name, outline)) => Tract { name, outline })
  given
}

fn surveyed(drawn: Site) -> Report {
  given = fix(drawn)
  printed = Report(given, layout.subdivide(given))
  survey.inspect(given, printed)
  printed
}

fn faults_of(drawn: Site) -> List<Text> {
  _ = fix(drawn) catch faults { return faults.lines() }
  []
}

test "a block with a park gets as many homes as one with that notch" {
  notched =
    ring([(0, 0), (200, 0), (200, 120), (420, 120), (420, 0), (660, 0), (660, 240), (0, 240)])
  homes =
    surveyed(with_tracts(suburb(rectangle(660, 240)), [("Park", box(200, 0, 420, 120))])).homes
  expect homes >= 18 and homes >= surveyed(suburb(notched, [1, 2, 3])).homes
}

test "the land on each side of a tract is laid out, at any angle" (degrees: u8) {
  green = rotated(box(215, 0, 300, 245), degrees)
  printed = surveyed(with_tracts(suburb(rotated(rectangle(515, 245), degrees)), [("Green", green)]))
  expect printed.homes >= 16 and printed.leftovers.is_empty()
}

test "a tract isn't a street, and doesn't gain the scrap beside it" {
  given = with_tracts(suburb(rectangle(300, 130), [1, 2, 3]), [("Verge", box(0, 0, 300, 5))])
  printed = surveyed(given)
  expect printed.tract_area == 1500.0 and printed.homes == 0
  expect printed.leftovers.map(leftover => leftover.reason) == [Reason.no_street]
}

test "a street's setback holds across a narrow tract" {
  given = with_tracts(suburb(rectangle(61, 120), [1, 2]), [("Verge", box(0, 0, 1, 120))])
  [lot] = surveyed(given).lots else panic("there's room for one")
  expect not lot.is_corner and lot.footprint[0].0 >= 15.0
}

test "tracts that miss by rounding are moved to meet" {
  steps = each(-2, -1, 1, 2)
  second =
    box(100, 0, 200, 120).map(point => Point { x: point.x + steps, y: point.y - steps }).reversed()
  given = with_tracts(suburb(rectangle(200, 120)), [("One", box(0, 0, 100, 120)), ("Two", second)])
  expect fix(given).blocks[0].tracts[1].outline == box(100, 0, 200, 120).reversed()
  expect surveyed(given).leftovers.is_empty()
}

test "every faulty tract gets one line" {
  given = with_tracts(suburb(rectangle(900, 240)), [
    ("Twin", box(0, 0, 50, 50)),
    ("Twin", box(50, 0, 100, 50)),
    ("Bow", ring([(100, 0), (150, 50), (150, 0), (100, 50)])),
    ("Sound", box(200, 0, 250, 50)),
    ("Stray", box(300, -1, 350, 50)),
    ("Island", box(340, 40, 400, 90)),
    ("Dot", [at(500, 0)]),
  ])
  expect faults_of(given) == [
    "tract Twin is listed more than once",
    "tract Bow needs an outline of 3 or more points that doesn't touch or cross itself",
    "tract Stray leaves block A, and overlaps tract Island",
    "tract Island has no access, since it shares no stretch of its block's outline, and overlaps tract Stray",
    "tract Dot needs an outline of 3 or more points that doesn't touch or cross itself",
  ]
}
