import random
import ./parcel { Pin }
import ./plan { House, Leftover, Lot }
import ./samples { block, box_in, cottage_corners, parcel_in, site_of }
import ./shapes { rectangle }

const yard = block(rectangle(40, 25))

fn slice(left: Int, right: Int) -> Parcel { box_in(yard, left, 0, right, 25) }

test "parcels that meet along whole lines cover their block" {
  expect covers(yard, [Parcel.whole(yard)])
  expect covers(yard, [slice(15, 40), slice(0, 15)])
}

test "a gap or an overlap is found, even if they cancel out" {
  expect not covers(yard, [])
  expect not covers(yard, [slice(0, 15), slice(16, 40)])
  expect not covers(yard, [slice(0, 16), slice(15, 40)])
  expect not covers(yard, [slice(0, 11), slice(10, 20), slice(21, 40)])
  expect not covers(yard, [Parcel.whole(yard), Parcel.whole(yard)])
  expect not covers(yard, [Parcel.whole(yard), box_in(yard, 5, 5, 10, 10)])
  expect not covers(yard, [Parcel.whole(yard), box_in(yard, 50, 5, 60, 10)])
}

test "the pieces of an edge have to reach its end" {
  line = geometry.edge(yard.outline, 0)
  expect make_up([line], line) and not make_up([Segment { ..line, to: shapes.at(39, 0) }], line)
}

test "a gap in the middle of the block is found" {
  left = parcel_in(yard, [(0, 0), (20, 0), (19, 12), (20, 25), (0, 25)])
  expect not covers(yard, [left, slice(20, 40)])
}

test "a clockwise parcel can't cancel an overlap" {
  island = box_in(yard, 5, 5, 10, 10)
  expect not covers(yard, [Parcel.whole(yard), island, Parcel { pins: island.pins.reversed() }])
}

test "a line that's said to be on the outline has to be" {
  var left = slice(0, 15), right = slice(15, 40)
  left.pins[1].at.y = 1
  right.pins[0].at.y = 1
  expect not covers(yard, [left, right])
}

test "a parcel can't name an edge that the block doesn't have" {
  edge = each(-1, 4)
  island = Parcel { pins: box_in(yard, 5, 5, 10, 10).pins.map(pin => Pin { ..pin, edge }) }
  expect not covers(yard, [Parcel.whole(yard), island])
}

test "parcels can't share a line that crosses itself" {
  knot = [(20, 0), (20, 15), (23, 10), (17, 10), (20, 25)]
  left = parcel_in(yard, [(0, 0)] + knot + [(0, 25)])
  right = parcel_in(yard, [(40, 0), (40, 25)] + knot.reversed())
  expect not covers(yard, [left, right])
}

// The yard, with its east side fixed as a tract or as a kept lot.
fn fixed_from(x: Int, is_kept: Bool = false) -> Block {
  outline = slice(x, 40).ring()
  if not is_kept {
    return Block { ..yard, tracts: [site.Tract { name: "Park", outline }] }
  }

  house = House { kind: 0, corners: cottage_corners(x + 1, 5) }
  lot = Lot { parcel: slice(x, 40), street: 0, house }
  Block { ..yard, kept: [site.KeptLot { id: "K", outline, lot }] }
}

fn kink(steps: Int) -> Point { Point { x: 15_000 + steps, y: 9000 } }

// The yard in two parts at x = 15, where the west one's line is bent by this many steps.
fn bent_parts(steps: Int) -> List<Parcel> {
  var left = slice(0, 15)
  left.pins.insert(2, Pin { at: kink(steps), edge: none })
  [left, slice(15, 40)]
}

fn seam_of(from: Point, bend: Point, to: Point) -> Seam {
  Seam { along: Segment { from, to }, land: Parcel.inland([to, bend, from]) }
}

fn seam_to(steps: Int) -> Seam { seam_of(shapes.at(15, 0), kink(steps), shapes.at(15, 25)) }

test "a seam along fixed land closes a gap or an overlap of rounding, and no wider one" {
  (within, steps) = (fixed_from(15, each(false, true)), each(-4..=4))
  expect covers(within, bent_parts(steps), [seam_to(steps)]) == (steps.abs() < 4)
  expect not covers(within, bent_parts(steps))
  expect not covers(within, bent_parts(steps), [seam_to(steps), seam_to(steps)])
}

test "a seam is refused in a block with no fixed land, and away from that land" {
  (within, steps) = (each(copy yard, fixed_from(16), fixed_from(16, true)), each(-3..=3))
  expect not covers(within, bent_parts(steps), [seam_to(steps)])
}

test "a seam that only has its ends on fixed land is refused" {
  tracts =
    [0, 20].map(y => site.Tract { name: "{y}", outline: box_in(yard, 15, y, 40, y + 5).ring() })
  expect not covers(Block { ..yard, tracts }, bent_parts(-2), [seam_to(-2)])
}

test "a line on the outline can only pass for an inner one beside fixed land" {
  var right = slice(15, 40)
  held = [EdgePart { line: right.line(1), edge: 1 }]
  right.pins[1].edge = none
  parcels = [slice(0, 15), right]
  expect covers(fixed_from(15), parcels, [], held)
  expect not covers(yard, parcels, [], held)

  far = site.Tract { name: "Park", outline: slice(0, 15).ring() }
  expect not covers(Block { ..yard, tracts: [far] }, parcels, [], held)

  misnamed = EdgePart { ..held[0], edge: each(-1, 0, 4) }
  expect not covers(fixed_from(15), parcels, [], [misnamed])
}

test "seams that lie side by side can't add up to 0.02" {
  (width, way) = (each(1..=30), each(-1, 1))
  var seams: List<Seam> = [seam_to(way)]
  for steps in 1..width {
    (inner, outer) = (kink(way * steps), kink(way * (steps + 1)))
    seams.push(seam_of(shapes.at(15, 0), outer, inner))
    seams.push(seam_of(inner, outer, shapes.at(15, 25)))
  }

  expect covers(fixed_from(15), bent_parts(way * width), seams) == (width < 20)
}

// Some cells of a block that's 3 by 3.
data Patch { left: Int, bottom: Int, right: Int, top: Int }

fn Patch.of(cell: Int) -> Patch {
  Patch { left: cell % 3, bottom: cell / 3, right: cell % 3 + 1, top: cell / 3 + 1 }
}

fn Patch.has(self, cell: Int) -> Bool { @left <= cell % 3 < @right and @bottom <= cell / 3 < @top }

// It has a pin at every whole unit, so that neighbors share whole lines.
fn Patch.parcel(self, within: Block) -> Parcel {
  (width, depth) = (@right - @left, @top - @bottom)
  corners = List.filled_by(width, i => (@left + i, @bottom))
    + List.filled_by(depth, i => (@right, @bottom + i))
    + List.filled_by(width, i => (@right - i, @top))
    + List.filled_by(depth, i => (@left, @top - i))
  parcel_in(within, corners)
}

// The patch starts at this cell, and grows east and north for as long as chance and `may_take` say.
fn random_patch(edit rng: random.Rng, cell: Int, may_take: fn(Int) -> Bool) -> Patch {
  var patch = Patch.of(cell)
  while rng.chance(0.5) {
    grown = if rng.chance(0.5) {
      Patch { ..patch, right: min(patch.right + 1, 3) }
    } else {
      Patch { ..patch, top: min(patch.top + 1, 3) }
    }

    if cells.all(other => not grown.has(other) or may_take(other)) { patch = grown }
  }

  patch
}

const cells: List<Int> = List.filled_by(9, cell => cell)

test "a parcel that's there twice is found, even if it's away from the outline" {
  square = block(rectangle(3, 3))
  parcels = cells.map(cell => Patch.of(cell).parcel(square))
  expect covers(square, parcels) and not covers(square, parcels + [copy parcels[4]])
}

test "parcels cover a block just when each cell is in exactly one" (seed: u32) {
  var rng = random.new(seed), patches = List<Patch>()
  for cell in cells {
    if patches.any(patch => patch.has(cell)) { continue }
    next = random_patch(edit rng, cell, other => not patches.any(patch => patch.has(other)))
    patches.push(next)
  }

  // That's a true cover, which may now lose a parcel, gain some, or both.
  if rng.chance(0.4) { _ = patches.remove(rng.below(patches.size)) }
  while rng.chance(0.4) {
    cell = rng.below(9)
    patches.push(random_patch(edit rng, cell, _ => true))
  }

  square = block(rectangle(3, 3))
  expect covers(square, patches.map(patch => patch.parcel(square)))
    == cells.all(cell => patches.count(patch => patch.has(cell)) == 1)
}

fn two_cottages(second_at: Int) -> Plan {
  lots = [(slice(0, 15), 4), (slice(15, 25), second_at)].map(((land, left)) => Lot {
    parcel: land,
    street: 0,
    house: House { kind: 0, corners: cottage_corners(left, 5) },
  })

  leftover = Leftover { parcel: slice(25, 40), reason: :caps_reached }
  Plan { blocks: [BlockPlan { lots, leftovers: [leftover] }] }
}

test "a kept lot has to be first, as it was, and to have the land that's shown" {
  var given = site_of(rectangle(40, 25))
  first = copy two_cottages(16).blocks[0].lots[0]
  given.blocks[0].kept = [site.KeptLot { id: "K", outline: first.parcel.ring(), lot: first }]
  is_kept = has_kept_lots(given, given.blocks[0], two_cottages(16).blocks[0])
  expect is_kept

  var proposed = copy two_cottages(16).blocks[0]
  match each(0..5) {
    0 => proposed.lots.reverse()
    1 => proposed.lots.clear()
    2 => proposed.lots[0].house.corners = cottage_corners(4, 6)
    3 => given.blocks[0].kept[0].outline = slice(0, 14).ring()
    else => {
      proposed.lots[0].parcel.pins[1].edge = 1
      given.blocks[0].kept[0].lot = proposed.lots[0]
    }
  }

  expect not has_kept_lots(given, given.blocks[0], proposed)
}

test "a plan needs every block, lawful lots, and counts within the caps" {
  var given = site_of(rectangle(40, 25))
  given.houses[0].cap = 2
  expect is_sound(given, two_cottages(16))
  expect not is_sound(given, two_cottages(17))
  expect not is_sound(given, Plan { blocks: [] })
  given.houses[0].cap = 1
  expect not is_sound(given, two_cottages(16))
}
