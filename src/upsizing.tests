import random
import ./fixing
import ./input
import ./keeping { Request }
import ./layout
import ./plan { Reason }
import ./plans { planned, requests_for }
import ./report { LotEntry, Report }
import ./samples { house }
import ./shapes { rectangle }
import ./site { Block }
import ./survey
import ./towns

// Each block is one lot of this width. Forty needs 50, Fifty needs 60, and Sixty needs 70.
fn lots_of(widths: [Int], fifties: Int? = none, sixties: Int? = none) -> Site {
  blocks = List.filled_by(widths.size, i => {
    outline = shapes.shifted(rectangle(widths[i], 120), i * 200_000, 0)
    Block { ..samples.block(outline, [1, 2, 3]), name: "{i}" }
  })

  houses = [
    house("Forty", 40, 55, 98),
    house("Fifty", 50, 60, 1, fifties),
    house("Sixty", 60, 65, 1, sixties),
  ]
  Site { ..samples.suburb(rectangle(70, 120)), houses, blocks }
}

fn houses_in(given: Site, proposed: Plan) -> List<Text> {
  Report(given, proposed).lots.map(lot => copy lot.house)
}

fn upsized(given: Site) -> List<Text> { houses_in(given, layout.subdivide(given, true)) }

test "the first lots get a capped type, and the others the next largest" {
  expect upsized(lots_of([60, 70, 70, 70, 70], 2, 1))
    == ["Fifty", "Sixty", "Fifty", "Forty", "Forty"]
  expect upsized(lots_of([70, 70], 0, 0)) == ["Forty", "Forty"]
}

test "a capped house that a later lot gives up goes to the first lot that it fits" {
  var given = lots_of([60, 70, 60], 1)
  given.houses[1].share = 60_000
  var proposed = layout.subdivide(given)
  expect houses_in(given, proposed) == ["Forty", "Fifty", "Forty"]
  upsize(given, edit proposed)
  expect houses_in(given, proposed) == ["Fifty", "Sixty", "Forty"]
}

test "a type of the same area takes over when the first listed reaches its cap" {
  var given = lots_of([70, 70], 1)
  given.houses[2] = house("Wide", 60, 50, 1)
  expect upsized(given) == ["Fifty", "Wide"]
}

test "a kept house isn't changed, and counts toward its cap" {
  drawn = lots_of([70, 70, 70], none, 1)
  requests = [(0, "Forty"), (2, "Sixty")].map(((i, name)) => {
    Request { id: name, block: "{i}", house: name, outline: drawn.blocks[i].outline }
  })

  expect upsized(fixing.fix(drawn, requests)) == ["Forty", "Fifty", "Sixty"]
}

test "land that a cap left empty stays as it was when that type is freed" {
  var given = lots_of([70, 50])
  given.houses[0].cap = 1
  proposed = layout.subdivide(given, true)
  expect houses_in(given, proposed) == ["Sixty"]
  expect proposed.blocks[1].leftovers.map(leftover => leftover.reason) == [Reason.caps_reached]
}

test "a house doesn't turn to the other street to make room for a larger one" {
  // Facing the long street, the lot is too shallow for Long.
  var given = samples.suburb(rectangle(109, 100), [1, 2])
  given.houses = [house("Forty", 40, 55, 98), house("Long", 40, 64, 1)]
  proposed = layout.subdivide(given, true)
  lot = proposed.blocks[0].lots[0]
  expect houses_in(given, proposed) == ["Forty"] and lot.street == 0
  expect siting.make_lot(given, given.blocks[0], lot.parcel, 1, 1) is not none
}

test "the example's two large lots with a Cottage get a Family" {
  for (should_upsize, name) in [(false, "Cottage"), (true, "Family")] {
    printed = planned(samples.meadow(), [], should_upsize)
    expect printed.lots.count(lot => lot.id is "B-6" | "D-17" and lot.house == name) == 2
  }
}

// Sizes are whole and close together, and caps are small, so that ties and freed houses come up.
// A type with a tiny share is seldom laid out, and so has room under its cap.
fn with_more_types(edit rng: random.Rng, file: Str) -> Site {
  more = List.filled_by(rng.between(1, 4), i => {
    size = "\"width\": {2 * rng.between(3, 6)}, \"depth\": {2 * rng.between(3, 6)}"
    share = [0.0, 0.001, 0.001, 2.0][rng.below(4)]
    cap = if rng.chance(0.3) { "null" } else { "{rng.below(5)}" }
    "\{\"name\": \"More{i}\", {size}, \"share\": {share}, \"cap\": {cap}}, "
  })

  // They go in the file, since the shallowest house decides where a block's corners are.
  var given = input.read_site(file.replace(`"houses": [`, `"houses": [` + more.join("")))
  given.blocks.truncate(2)
  given
}

// Half of these sites have kept lots.
fn random_site(shape: towns.Shape, seed: u32) -> Site {
  var rng = random.new(seed)
  drawn = with_more_types(edit rng, towns.random_file(shape, seed))
  if rng.chance(0.5) { return drawn }
  printed = planned(drawn)
  fixing.fix(drawn, requests_for(printed, printed.lots.filter(_ => rng.chance(0.3))))
}

// A slow model, from the words of README.md and NOTES.md. It changes the first lot that could do
// better, and then starts again from the top.
fn by_hand(given: Site, plain: Plan) -> Plan {
  var changed = copy plain
  while improve_one(given, plain, edit changed) {}
  changed
}

fn improve_one(given: Site, plain: Plan, edit changed: Plan) -> Bool {
  areas = given.houses.map(design => Int(design.width) * design.depth)
  for i, block in given.blocks {
    for k in block.kept.size..plain.blocks[i].lots.size {
      (first, now) = (plain.blocks[i].lots[k], changed.blocks[i].lots[k].house.kind)
      var best = copy first
      for kind, design in given.houses {
        is_free = kind == now or design.cap != changed.count_of(kind)
        if is_free and design.share > 0 and areas[kind] > areas[best.house.kind] {
          best = siting.make_lot(given, block, first.parcel, first.street, kind) else continue
        }
      }

      if best.house.kind != now {
        changed.blocks[i].lots[k] = best
        return true
      }
    }
  }

  false
}

test "any site gets the houses that trying each lot by hand gives" (shape: towns.Shape, seed: u32) {
  set_time_limit(300s)
  given = random_site(shape, seed)
  plain = layout.subdivide(given)
  var proposed = copy plain
  upsize(given, edit proposed)
  expect proposed == by_hand(given, plain)
}

fn footprint_area(given: Site, lot: LotEntry) -> Int {
  design = given.houses.first_where(design => design.name == lot.house) else panic("no such type")
  design.width * design.depth
}

test "any upsized plan passes a survey, and only prints larger houses and their mix anew" (
  shape: towns.Shape,
  seed: u32,
) {
  set_time_limit(300s)
  given = random_site(shape, seed)
  plain = Report(given, layout.subdivide(given))
  printed = Report(given, layout.subdivide(given, true))
  survey.inspect_upsized(given, printed, plain)
  expect Report { ..copy printed, lots: plain.lots, mix: plain.mix } == plain
  for i, lot in printed.lots {
    before = plain.lots[i]
    expect LotEntry { ..lot, house: before.house, footprint: before.footprint } == before
    expect lot == before or footprint_area(given, lot) > footprint_area(given, before)
  }
}

test "any of an upsized plan's lots come back exactly, with the option or without" (
  shape: towns.Shape,
  seed: u32,
  should_upsize: Bool,
) {
  set_time_limit(300s)
  var rng = random.new(seed)
  drawn = with_more_types(edit rng, towns.random_file(shape, seed))
  printed = planned(drawn, should_upsize: true)
  kept = printed.lots.filter(_ => rng.chance(0.7))
  again = planned(drawn, requests_for(printed, kept), should_upsize)
  expect kept.all(lot => again.lots.has(lot))
}

test "the drawn sites have plenty to upsize, and caps that it reaches and frees" {
  set_time_limit(120s)
  var changes = 0, reached = 0, freed = 0
  for i in 0..5 * towns.Shape.all.size {
    given = random_site(towns.Shape.all[i % towns.Shape.all.size], u32(i))
    plain = layout.subdivide(given)
    var proposed = copy plain
    upsize(given, edit proposed)
    for kind, design in given.houses {
      (before, after) = (plain.count_of(kind), proposed.count_of(kind))
      changes += max(after - before, 0)
      if before < after and design.cap == after { reached += 1 }
      if after < before and design.cap == before { freed += 1 }
    }
  }

  expect changes >= 20 and reached >= 3 and freed >= 3
}
