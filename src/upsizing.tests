import ./fixing
import ./input
import ./keeping { Request }
import ./layout
import ./plan { Reason }
import ./report { Report }
import ./samples { house }
import ./shapes { rectangle }
import ./site { Block }
import ./geometry

// Each block is one lot of this width. Forty needs 50, Fifty needs 60, and Sixty needs 70.
fn lots_of(widths: [Int], fifties: Int? = none, sixties: Int? = none) -> Site {
  blocks = List.filled_by(widths.size, i => {
    outline = rectangle(widths[i], 120).map(at => geometry.Point { ..at, x: at.x + i * 200_000 })
    Block { ..samples.block(outline, [1, 2, 3]), name: "{i}" }
  })

  houses = [
    house("Forty", 40, 55, 98),
    house("Fifty", 50, 60, 1, fifties),
    house("Sixty", 60, 65, 1, sixties),
  ]
  Site { ..samples.suburb(rectangle(70, 120)), houses, blocks }
}

fn houses_in(given: Site, proposed: Plan) -> List<Text> {
  Report(given, proposed).lots.map(lot => copy lot.house)
}

fn upsized(given: Site) -> List<Text> { houses_in(given, layout.subdivide(given, true)) }

test "the first lots get a capped type, and the others the next largest" {
  expect upsized(lots_of([60, 70, 70, 70, 70], 2, 1))
    == ["Fifty", "Sixty", "Fifty", "Forty", "Forty"]
  expect upsized(lots_of([70, 70], 0, 0)) == ["Forty", "Forty"]
}

test "a capped house that a later lot gives up goes to the first lot that it fits" {
  var given = lots_of([60, 70, 60], 1)
  given.houses[1].share = 60_000
  var proposed = layout.subdivide(given)
  expect houses_in(given, proposed) == ["Forty", "Fifty", "Forty"]
  upsize(given, edit proposed)
  expect houses_in(given, proposed) == ["Fifty", "Sixty", "Forty"]
}

test "a type of the same area takes over when the first listed reaches its cap" {
  var given = lots_of([70, 70], 1)
  given.houses[2] = house("Wide", 60, 50, 1)
  expect upsized(given) == ["Fifty", "Wide"]
}

test "a kept house isn't changed, and counts toward its cap" {
  drawn = lots_of([70, 70, 70], none, 1)
  requests = [(0, "Forty"), (2, "Sixty")].map(((i, name)) => {
    Request { id: name, block: "{i}", house: name, outline: drawn.blocks[i].outline }
  })

  expect upsized(fixing.fix(drawn, requests)) == ["Forty", "Fifty", "Sixty"]
}

test "land that a cap left empty stays as it was when that type is freed" {
  var given = lots_of([70, 50])
  given.houses[0].cap = 1
  proposed = layout.subdivide(given, true)
  expect houses_in(given, proposed) == ["Sixty"]
  expect proposed.blocks[1].leftovers.map(leftover => leftover.reason) == [Reason.caps_reached]
}

test "a house doesn't turn to the other street to make room for a larger one" {
  // Facing the long street, the lot is too shallow for Long.
  var given = samples.suburb(rectangle(109, 100), [1, 2])
  given.houses = [house("Forty", 40, 55, 98), house("Long", 40, 64, 1)]
  proposed = layout.subdivide(given, true)
  lot = proposed.blocks[0].lots[0]
  expect houses_in(given, proposed) == ["Forty"] and lot.street == 0
  expect siting.make_lot(given, given.blocks[0], lot.parcel, 1, 1) is not none
}

const meadow: [u8] = embed "../examples/meadow.json"

test "the example's two large lots with a Cottage get a Family" {
  given = input.read_site(meadow)
  for (should_upsize, name) in [(false, "Cottage"), (true, "Family")] {
    printed = Report(given, layout.subdivide(given, should_upsize))
    expect printed.lots.count(lot => lot.id is "B-6" | "D-17" and lot.house == name) == 2
  }
}
