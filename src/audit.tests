import ./plan { House, Leftover, Lot }
import ./samples { block, box_in, cottage_corners, parcel_in, site_of }
import ./shapes { rectangle }

const yard = block(rectangle(40, 25))

fn slice(left: Int, right: Int) -> Parcel { box_in(yard, left, 0, right, 25) }

test "parcels that meet along whole lines cover their block" {
  expect covers(yard, [Parcel.whole(yard)])
  expect covers(yard, [slice(15, 40), slice(0, 15)])
}

test "a gap or an overlap is found, even if they cancel out" {
  expect not covers(yard, [])
  expect not covers(yard, [slice(0, 15), slice(16, 40)])
  expect not covers(yard, [slice(0, 16), slice(15, 40)])
  expect not covers(yard, [slice(0, 11), slice(10, 20), slice(21, 40)])
  expect not covers(yard, [Parcel.whole(yard), Parcel.whole(yard)])
  expect not covers(yard, [Parcel.whole(yard), box_in(yard, 5, 5, 10, 10)])
  expect not covers(yard, [Parcel.whole(yard), box_in(yard, 50, 5, 60, 10)])
}

test "a gap in the middle of the block is found" {
  left = parcel_in(yard, [(0, 0), (20, 0), (19, 12), (20, 25), (0, 25)])
  expect not covers(yard, [left, slice(20, 40)])
}

test "a clockwise parcel can't cancel an overlap" {
  island = box_in(yard, 5, 5, 10, 10)
  expect not covers(yard, [Parcel.whole(yard), island, Parcel { pins: island.pins.reversed() }])
}

test "a line that's said to be on the outline has to be" {
  var left = slice(0, 15), right = slice(15, 40)
  left.pins[1].at.y = 1
  right.pins[0].at.y = 1
  expect not covers(yard, [left, right])
}

fn two_cottages(second_at: Int) -> Plan {
  lots = [(slice(0, 15), 4), (slice(15, 25), second_at)].map(((land, left)) => Lot {
    parcel: land,
    street: 0,
    house: House { kind: 0, corners: cottage_corners(left, 5) },
  })

  leftover = Leftover { parcel: slice(25, 40), reason: :caps_reached }
  Plan { blocks: [BlockPlan { lots, leftovers: [leftover] }] }
}

test "a plan needs every block, lawful lots, and counts within the caps" {
  var given = site_of(rectangle(40, 25))
  given.houses[0].cap = 2
  expect is_sound(given, two_cottages(16))
  expect not is_sound(given, two_cottages(17))
  expect not is_sound(given, Plan { blocks: [] })
  given.houses[0].cap = 1
  expect not is_sound(given, two_cottages(16))
}
