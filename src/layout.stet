// Lays out a whole site.
import ./audit
import ./draft
import ./geometry { Bounds }
import ./ground { Ground }
import ./mix { Tally }
import ./parcel { Parcel }
import ./plan { BlockPlan, Leftover, Plan, Reason }
import ./plat { Plat }
import ./remainder
import ./scraps
import ./site { Block, HouseType, Site }
import ./siting
import ./upsizing
import ./zoning

pub fn subdivide(given: Site, should_upsize: Bool = false) -> Plan {
  // The search is free to guess, since nothing gets past the audit below.
  claim result.blocks.size == given.blocks.size
  claim every i, block in given.blocks {
    audit.covers(
      block,
      audit.all_land(block, result.blocks[i]),
      result.blocks[i].seams,
      result.blocks[i].held,
    )
  }

  // A block with no tract and no kept lot is covered by just its lots and leftovers.
  claim every i, block in given.blocks {
    if block.tracts.is_empty() and block.kept.is_empty() {
      audit.covers(block, result.blocks[i].parcels())
    }
  }

  claim every i, block in given.blocks {
    every lot in result.blocks[i].lots { zoning.find_breach(given, block, lot) is none }
  }

  // Each block's kept lots come first, with the same land, street and house.
  claim every i, block in given.blocks {
    every k, kept in block.kept { result.blocks[i].lots.get(k) == kept.lot }
  }

  claim every kind, house in given.houses {
    if house.cap is some(cap) { result.count_of(kind) <= cap }
  }

  // Either way, the site is laid out the same, and only houses can differ.
  claim if not should_upsize { result == propose(given) }
  claim upsizing.only_grows(given, propose(given), result)

  var proposed = propose(given)
  if should_upsize { upsizing.upsize(given, edit proposed) }
  if not audit.is_sound(given, proposed) { panic("the plan breaks a rule, which is a bug") }
  proposed
}

// One piece of the land that's not fixed, which is laid out by itself. In most blocks, it's all of
// it.
data Field { block: Int, land: Parcel, drawn: Plat }

fn propose(given: Site) -> Plan {
  var surroundings = List<Site>(), grounds = List<Ground>()
  var fields = List<Field>(), blocks = List<BlockPlan>()
  var tally = Tally(given.houses)
  for i, block in given.blocks {
    for kept in block.kept { tally.add(kept.lot.house.kind) }
    rest = remainder.of(block) catch _ { panic("`fixing` has traced this land") }
    surroundings.push(around(given, block))
    grounds.push(Ground { block, guides: rest.guides })
    for land in rest.pieces { fields.push(Field { block: i, land, drawn: Plat.of(land) }) }
    lots = block.kept.map(kept => copy kept.lot)
    blocks.push(BlockPlan { lots, leftovers: [], seams: rest.seams, held: rest.held })
  }

  // The second round lets the early fields make up for what the later ones couldn't fit.
  for _ in 0..min(fields.size, 2) {
    for edit field in fields {
      (near, ground) = (surroundings[field.block], grounds[field.block])
      improve(edit field.drawn, near, ground, field.land, edit tally)
    }
  }

  // A house that one field has given up may fit on another's land.
  loop {
    before = copy tally
    for edit field in fields {
      (near, ground) = (surroundings[field.block], grounds[field.block])
      scraps.tidy(edit field.drawn, near, ground.block, edit tally)
    }

    if tally == before { break }
  }

  for field in fields {
    (near, ground) = (surroundings[field.block], grounds[field.block])
    finish(edit blocks[field.block], near, ground, field, tally)
  }

  // New lots are listed after the kept ones, a street at a time, counterclockwise around the block.
  for i, block in given.blocks {
    blocks[i].lots[block.kept.size..].sort_by(
      lot => (lot.street, position_on_outline(block, lot.parcel, lot.street))
    )
  }

  Plan { blocks }
}

// Tries every approach on the land that `drawn` covers, and keeps the one that does most for the
// whole site.
fn improve(edit drawn: Plat, given: Site, ground: Ground, land: Parcel, edit tally: Tally) {
  others = tally.without(draft.tally_with(Tally(given.houses), drawn))
  for approach in draft.approaches(given, ground.block) {
    var candidate = draft.divide(given, ground, land, others, approach)
    var achieved = draft.tally_with(copy others, candidate)
    scraps.tidy(edit candidate, given, ground.block, edit achieved, :quick)
    if achieved.score(given.houses) > tally.score(given.houses) {
      drawn = candidate
      tally = achieved
    }
  }

  // Only the best one gets the full search, and before a later field can use up a cap.
  scraps.tidy(edit drawn, given, ground.block, edit tally)
}

// Returns the site with only this block, and the strips that are near enough to matter to it.
fn around(given: Site, block: Block) -> Site {
  bounds = Bounds.of(block.outline)
  strips = given.strips.filter(strip => {
    Bounds.of(strip.points).is_within(strip.clearance(given.rules.setbacks), bounds)
  })

  Site { rules: given.rules, houses: given.houses, blocks: [block], strips }
}

// Adds a field's lots and leftovers to its block's plan.
fn finish(edit done: BlockPlan, given: Site, ground: Ground, field: Field, tally: Tally) {
  for piece in field.drawn.pieces {
    if piece.purpose is some(purpose) {
      lot = siting.make_lot(given, ground.block, piece.parcel, purpose.street, purpose.kind)
      done.lots.push(lot else panic("every lot has been judged"))
    } else {
      reason = why_left(given, ground, piece.parcel, tally)
      done.leftovers.push(Leftover { parcel: piece.parcel, reason })
    }
  }

  parts = field.drawn.pieces.map(piece => copy piece.parcel)
  done.seams.append(remainder.seams_around(field.land, parts))
}

fn position_on_outline(block: Block, land: Parcel, street: Int) -> (Int, Int) {
  positions = land.pins.filter_map(pin => {
    if pin.street(block) != street { return none }
    edge = try pin.edge
    (edge, geometry.Segment { from: block.outline[edge], to: pin.at }.length())
  })

  positions.min() else panic("a lot is on its street")
}

fn why_left(given: Site, ground: Ground, land: Parcel, tally: Tally) -> Reason {
  if not land.touches_a_street(ground.block) { return :no_street }

  wanted = tally.wanted(given.houses)
  capped = List.filled_by(given.houses.size, kind => kind).filter(kind => not wanted.has(kind))
  if would_get_any(given, ground, land, tally, capped) { :caps_reached } else { :no_room }
}

// Returns true if the search, with the caps lifted, would put one of these kinds on the land.
fn would_get_any(given: Site, ground: Ground, land: Parcel, tally: Tally, kinds: [Int]) -> Bool {
  if kinds.is_empty() { return false }

  // Most such land holds one as a whole lot, which is much quicker to find.
  if scraps.purpose_for(given, ground.block, land, kinds) is not none { return true }

  uncapped = Site { ..given, houses: given.houses.map(house => HouseType { ..house, cap: none }) }
  var drawn = Plat.of(land), achieved = copy tally
  improve(edit drawn, uncapped, ground, land, edit achieved)
  kinds.any(kind => achieved.counts[kind] > tally.counts[kind])
}
