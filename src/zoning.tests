import ./samples { box_in, cottage_corners, ditch, parcel_in, pond, site_of }
import ./shapes { arc, as_corners, at, rectangle, rotated, shifted }

fn town() -> Site { site_of(rectangle(100, 50)) }

// Judges a lot on the bottom street, with a cottage whose front left corner is at (x, y).
fn judge(given: Site, left: Int, right: Int, depth: Int, x: Int, y: Int) -> Breach? {
  land = box_in(given.blocks[0], left, 0, right, depth)
  house = House { kind: 0, corners: cottage_corners(x, y) }
  find_breach(given, given.blocks[0], Lot { parcel: land, street: 0, house })
}

fn judge_house(house: House, street: Int = 0) -> Breach? {
  given = town()
  land = box_in(given.blocks[0], 20, 0, 50, 30)
  find_breach(given, given.blocks[0], Lot { parcel: land, street, house })
}

test "a lot may meet every minimum exactly" {
  expect judge(town(), 20, 30, 25, 21, each(5, 9)) is none
}

test "a lot needs its frontage and its area" {
  expect judge(town(), 20, 29, 40, 21, 5) == :short_frontage
  expect judge(town(), 20, 30, 24, 21, 5) == :too_small
  expect judge_house(House { kind: 0, corners: cottage_corners(25, 5) }, 2) == :short_frontage
}

test "a house keeps to the front, rear and side setbacks, inside its own lot" {
  (x, y) = each((21, 4), (21, 10), (20, 5), (22, 5), (60, 5))
  expect judge(town(), 20, 30, 25, x, y) == :in_setback
}

test "a corner lot is wider, and its house is set back from both streets" {
  expect judge(town(), 0, 13, 25, 4, 5) is none
  expect judge(town(), 0, 12, 25, 3, 5) == :short_frontage
  expect judge(town(), 0, 13, 25, 3, 5) == :in_setback
}

test "a sliver beside a street doesn't excuse a house from that street's setback" {
  expect judge(town(), 1, 14, 25, 2, 5) == :in_setback
  expect judge(town(), 3, 13, 25, 4, 5) is none
}

test "a lot is a corner lot if it's less than a quarter of the minimum frontage from the corner" {
  (min_frontage, breach) = each((12_000, none), (12_001, some(Breach.short_frontage)))
  var given = town()
  given.rules = Rules { ..given.rules, min_frontage, min_corner_frontage: 20_000 }
  expect judge(given, 3, 16, 25, 4, 5) == breach
}

test "a lot that ends at other land isn't a corner lot" {
  expect judge(site_of(rectangle(100, 50), [3]), 0, 10, 25, 1, 5) is none
}

test "a street behind a lot has the larger of the front and rear setbacks" {
  var given = town()
  given.rules.setbacks.rear = 2000
  expect judge(given, 20, 30, 50, 21, 35) is none
  expect judge(given, 20, 30, 50, 21, 36) == :in_setback
  given.rules.setbacks.rear = 8000
  expect judge(given, 20, 30, 50, 21, 32) is none
  expect judge(given, 20, 30, 50, 21, 33) == :in_setback
}

test "a street that loops around behind its own lot has the rear setback there" {
  outline = [at(0, 0)] + arc(at(60, 25), 25, -90, 90) + [at(0, 50)]
  given = site_of(outline, [outline.size - 1])
  expect given.blocks[0].edges.all(edge => (edge.street else 0) == 0)
  expect judge(given, 20, 30, 50, 21, 34) is none
  expect judge(given, 20, 30, 50, 21, 35) == :in_setback
}

test "a street that loops around beside its own lot has the street-side setback there" {
  var given = site_of([at(0, 0)] + arc(at(30, 30), 30, -90, 180))
  given.rules.setbacks.street_side = 8000
  expect given.blocks[0].edges.all(edge => edge.street == 0)
  expect judge(given, 0, 30, 25, 8, 5) is none
  expect judge(given, 0, 30, 25, 7, 5) == :in_setback

  // It's still the lot's own street, so it never has less than the front setback.
  given.rules.setbacks.street_side = 2000
  expect judge(given, 0, 30, 25, 5, 5) is none
  expect judge(given, 0, 30, 25, 4, 5) == :in_setback
}

test "the largest setback reaches across other land" {
  var given = town()
  given.rules.setbacks.street_side = 12_000
  expect judge(given, 10, 21, 25, 12, 5) is none
  expect judge(given, 10, 21, 25, 11, 5) == :in_setback

  given = site_of(rectangle(100, 32))
  given.rules.setbacks = Setbacks { ..given.rules.setbacks, front: 11_000, rear: 0 }
  expect judge(given, 20, 35, 23, 21, 11) is none
  expect judge(given, 20, 35, 23, 21, 12) == :in_setback
}

test "a lot line is a rear line up to 45 degrees from facing the frontage" {
  // The house is about 3 from the slanted line, which is enough for a side and not for a rear.
  (rise, breach) = each((19, some(Breach.in_setback)), (20, :in_setback), (21, none))
  given = town()
  land = parcel_in(given.blocks[0], [(20, 0), (50, 0), (50, 10), (30, 10 + rise), (20, 40)])
  house = House { kind: 0, corners: cottage_corners(33, 5) }
  expect find_breach(given, given.blocks[0], Lot { parcel: land, street: 0, house }) == breach
}

test "a house faces its street to within 45 degrees" {
  (degrees, breach) = each((44, none), (46, some(Breach.wrong_house)))
  turned = rotated(cottage_corners(-4, -5), each(degrees, -degrees))
  corners = as_corners(shifted(turned, 35_000, 15_000))
  expect judge_house(House { kind: 0, corners }) == breach
}

test "a house has its type's footprint, and faces its street" {
  shrunk = [at(25, 5), at(32, 5), at(32, 15), at(25, 15)]
  skewed = [at(25, 5), at(33, 5), at(39, 13), at(31, 13)]
  sideways = [at(35, 5), at(35, 13), at(25, 13), at(25, 5)]
  expect judge_house(House { kind: 0, corners: each(shrunk, skewed, sideways) }) == :wrong_house
  expect judge_house(House { kind: 1, corners: cottage_corners(25, 5) }) == :wrong_house
}

test "a house stays a setback away from a strip's edge" {
  expect judge(Site { ..town(), strips: [ditch([(0, 18), (99, 18)], 4)] }, 20, 30, 25, 21, 5)
    is none
  strip = each(
    ditch([(0, 17), (99, 17)], 4),
    ditch([(25, -50), (25, 90)], 1),
    pond([(-90, -90), (90, -90), (90, 90), (-90, 90)]),
    pond([(24, 9), (26, 9), (25, 11)]),
  )
  expect judge(Site { ..town(), strips: [strip] }, 20, 30, 25, 21, 5) == :on_drainage
}

test "half a strip's width is rounded up" {
  (width, breach) = each((4000, none), (4001, some(Breach.on_drainage)))
  strip = Strip { ..ditch([(0, 18), (99, 18)], 4), width }
  expect judge(Site { ..town(), strips: [strip] }, 20, 30, 25, 21, 5) == breach
}

test "a neck needs a quarter of the minimum frontage, on a corner lot too" {
  (min_frontage, breach) = each((12_000, none), (12_001, some(Breach.cut_off)))
  var given = town()
  given.rules.min_frontage = min_frontage
  corners = [(0, 0), (20, 0), (20, 4), (3, 4), (3, 6), (20, 6), (20, 30), (0, 30)]
  lot = Lot {
    parcel: parcel_in(given.blocks[0], corners),
    street: 0,
    house: House { kind: 0, corners: cottage_corners(6, 10) },
  }

  expect lot.parcel.is_corner(given.blocks[0], min_frontage)
    and find_breach(given, given.blocks[0], lot) == breach
}

test "a house has to be reached from the street that counts as its frontage" {
  // The house's side has 9 or 10 of street, and only a shallow strip joins it to the other's 12.
  (end, depth, breach) = each((26, 2, some(Breach.cut_off)), (26, 3, none), (27, 2, none))
  corners = [(0, 0), (end, 0), (35, 30), (17, 30), (17, depth), (12, depth), (12, 4), (0, 4)]
  given = site_of(shapes.ring(corners), [1, 2, 3, 4, 5, 6, 7])
  house = House { kind: 0, corners: cottage_corners(20, 14) }
  lot = Lot { parcel: Parcel.whole(given.blocks[0]), street: 0, house }
  expect find_breach(given, given.blocks[0], lot) == breach
}
