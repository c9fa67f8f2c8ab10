// The terms that `upsizing`'s claims use.
part of upsizing

// Says that the plans have the same land in the same order, and that no house is smaller.
pub spec fn only_grows(given: Site, before: Plan, after: Plan) -> Bool {
  after.blocks.size == before.blocks.size and every i, was in before.blocks {
    after.blocks[i].leftovers == was.leftovers
      and after.blocks[i].lots.size == was.lots.size
      and every k, lot in was.lots {
        is_same_or_larger(given.houses, lot, after.blocks[i].lots[k])
      }
  }
}

// A lot keeps its land and its street. Its house stays put, or changes to a type that's strictly
// larger and has a share.
spec fn is_same_or_larger(houses: [HouseType], before: Lot, after: Lot) -> Bool {
  after.parcel == before.parcel
    and after.street == before.street
    and (after.house == before.house
      or (houses.get(before.house.kind) is some(was)
        and houses.get(after.house.kind) is some(now)
        and now.width * now.depth > was.width * was.depth
        and now.share > 0))
}

// Says that the search finds no room for this type on any new lot that has a smaller house.
spec fn is_full(given: Site, proposed: Plan, kind: Int) -> Bool {
  every i, block in given.blocks {
    if i < proposed.blocks.size { is_block_full(given, block, proposed.blocks[i].lots, kind) }
  }
}

spec fn is_block_full(given: Site, block: Block, lots: [Lot], kind: Int) -> Bool {
  every k, lot in lots {
    if k >= block.kept.size { has_no_room(given, block, lot, kind) }
  }
}

spec fn has_no_room(given: Site, block: Block, lot: Lot, kind: Int) -> Bool {
  own = given.houses.get(lot.house.kind) else return true
  other = given.houses.get(kind) else return true
  own.width * own.depth >= other.width * other.depth
    or siting.make_lot(given, block, lot.parcel, lot.street, kind) is none
}
