import ./samples { box_in, cottage_corners, ditch, parcel_in, site_of }
import ./parcel
import ./shapes { at, rectangle, ring }

fn verdict(given: Site, land: Parcel, corners: Corners?, frontage: Int? = none) -> Verdict {
  request = Request {
    id: "K",
    block: "A",
    house: "Cottage",
    outline: land.ring(),
    footprint: corners,
    frontage,
  }

  judge(given, given.blocks[0], land, 0, request)
}

const street = site_of(rectangle(100, 40))

fn plot(left: Int, bottom: Int, right: Int, top: Int) -> Parcel {
  box_in(street.blocks[0], left, bottom, right, top)
}

test "a house stays where it's drawn, or else goes where a new one would" {
  expect verdict(street, plot(20, 0, 40, 30), cottage_corners(22, 9)) is :lawful(drawn)
    and drawn.house.corners == cottage_corners(22, 9)
  expect verdict(street, plot(20, 0, 40, 30), none) is :lawful(placed)
    and placed.house.corners == cottage_corners(26, 5)
}

test "a corner lot faces the longer street, unless its house faces the other" {
  expect verdict(street, plot(0, 0, 30, 25), none) is :lawful(placed) and placed.street == 0
  expect verdict(street, plot(0, 0, 30, 20), none) is :lawful(shallow) and shallow.street == 3
  sideways = [at(6, 14), at(6, 6), at(16, 6), at(16, 14)]
  expect verdict(street, plot(0, 0, 30, 25), sideways) is :lawful(drawn) and drawn.street == 3
}

test "each broken rule is named" {
  for (land, breach) in [
    (plot(20, 0, 29, 35), Breach.short_frontage),
    (plot(20, 5, 40, 35), Breach.short_frontage),
    (plot(0, 0, 12, 12), Breach.short_frontage),
    (plot(20, 0, 30, 24), Breach.too_small),
  ] {
    expect verdict(street, land, each(none, some(cottage_corners(21, 5)))) == :breaks(breach)
  }

  land = plot(20, 0, 40, 30)
  [a, b, c, d] = cottage_corners(22, 9)
  for corners in [[b, c, d, a], [c, d, a, b], [b, a, d, c], [a, b, c, c]] {
    expect verdict(street, land, corners) == :breaks(:wrong_house)
  }

  expect verdict(street, land, cottage_corners(each(20, 60), 9)) == :breaks(:in_setback)
  expect verdict(street, plot(20, 0, 40, 20), none) == :no_room

  wet = Site { ..street, strips: [ditch([(0, 15), (99, 15)], 2)] }
  expect verdict(wet, land, cottage_corners(22, 9)) == :breaks(:on_drainage)
  expect verdict(wet, land, none) == :no_room

  waisted = [(20, 0), (32, 0), (32, 4), (22, 4), (22, 8), (32, 8), (32, 32), (20, 32)]
  expect verdict(street, parcel_in(street.blocks[0], waisted), cottage_corners(22, 15))
    == :breaks(:cut_off)
}

test "the printed frontage only chooses between streets that the house fits alike" {
  var given = site_of(ring([(0, 0), (11, 0), (13, 0), (25, 0), (25, 30), (0, 30)]), [1, 3, 4, 5])
  given.rules.setbacks.street_side = given.rules.setbacks.front
  land = Parcel.whole(given.blocks[0])
  :lawful(placed) = verdict(given, land, none) else panic("it fits")
  (printed, expected) = each((11_000, 0), (12_000, 1), (30_000, 1))
  expect verdict(given, land, placed.house.corners, printed) is :lawful(lot)
    and lot.street == expected
  expect verdict(given, land, cottage_corners(2, 7), printed) is :lawful(own) and own.street == 1
}
