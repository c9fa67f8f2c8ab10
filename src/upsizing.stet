// Gives each new lot of a finished plan the largest house that it can have.
import ./plan { BlockPlan, Lot, Plan }
import ./site { Block, HouseType, Site }
import ./siting

// The types are handed out from the largest down, each to the first lots that it fits. A lot only
// gives up a type for a larger one, so every house that will be freed is free by its type's turn.
pub fn upsize(given: Site, edit proposed: Plan) {
  claim only_grows(given, old proposed, proposed)

  for kind in largest_first(given.houses) {
    house = given.houses[kind]
    var count = proposed.count_of(kind)
    for i, block in given.blocks {
      for edit lot in proposed.blocks[i].lots[block.kept.size..] {
        if house.cap is some(cap) and count >= cap { break }
        if given.houses[lot.house.kind].area() >= house.area() { continue }
        larger = siting.make_lot(given, block, lot.parcel, lot.street, kind) else continue
        lot.house = larger.house
        count += 1
      }
    }
  }
}

// Returns the types that have a share. Those of the same area stay in the site's order.
fn largest_first(houses: [HouseType]) -> List<Int> {
  List
    .filled_by(houses.size, kind => kind)
    .filter(kind => houses[kind].share > 0)
    .sorted_by(kind => -houses[kind].area())
}

// Says that the plans have the same land in the same order, and that no house is smaller.
pub spec fn only_grows(given: Site, before: Plan, after: Plan) -> Bool {
  after.blocks.size == before.blocks.size and every i, was in before.blocks {
    after.blocks[i].leftovers == was.leftovers
      and after.blocks[i].lots.size == was.lots.size
      and every k, lot in was.lots {
        is_same_or_larger(given.houses, lot, after.blocks[i].lots[k])
      }
  }
}

// A lot keeps its land and its street. Its house stays put, or changes to a type that's strictly
// larger and has a share.
spec fn is_same_or_larger(houses: [HouseType], before: Lot, after: Lot) -> Bool {
  after.parcel == before.parcel
    and after.street == before.street
    and (after.house == before.house
      or (houses.get(before.house.kind) is some(was)
        and houses.get(after.house.kind) is some(now)
        and now.width * now.depth > was.width * was.depth
        and now.share > 0))
}
