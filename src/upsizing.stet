// Gives each new lot of a finished plan the largest house that it can have.
part upsizing_proofs

import ./plan { House, Lot, Plan }
import ./site { Block, HouseType, Site }
import ./siting

// The types are handed out from the largest down, each to the first lots that it fits. A lot only
// gives up a type for a larger one, so every house that will be freed is free by its type's turn.
pub fn upsize(given: Site, edit proposed: Plan) {
  claim only_grows(given, old proposed, proposed)

  // No new lot is left with room for a larger type that has a share and no cap.
  claim every kind, house in given.houses {
    if house.share > 0 and house.cap is none { is_full(given, proposed, kind) }
  }

  kinds = largest_first(given.houses)
  for turn, kind in kinds {
    invariant every earlier in kinds[..turn] {
      if given.houses[earlier].cap is none { is_full(given, proposed, earlier) }
    }

    hand_out(given, edit proposed, kind)
  }
}

// Gives one type to each new lot that it would be larger for, until it reaches its cap.
fn hand_out(given: Site, edit proposed: Plan, kind: Int) {
  require 0 <= kind < given.houses.size
  claim if given.houses[kind].cap is none { is_full(given, proposed, kind) }
  claim if given.houses[kind].share > 0 { only_grows(given, old proposed, proposed) }

  var count = proposed.count_of(kind)
  for i, block in given.blocks {
    invariant every j, done in given.blocks[..i] {
      j < proposed.blocks.size and is_block_full(given, done, proposed.blocks[j].lots, kind)
    }

    for k in block.kept.size..proposed.blocks[i].lots.size {
      invariant every j, lot in proposed.blocks[i].lots {
        if block.kept.size <= j < k { has_no_room(given, block, lot, kind) }
      }

      if given.houses[kind].cap is some(cap) and count >= cap { return }
      edit lot = proposed.blocks[i].lots[k]
      lot.house = larger_house(given, block, lot, kind) else continue
      count += 1
    }
  }
}

// Returns a house of this type for the lot, if it's larger than the lot's own, and fits.
fn larger_house(given: Site, block: Block, lot: Lot, kind: Int) -> House? {
  claim (result is none) == has_no_room(given, block, lot, kind)
  claim if result is some(house) { house.kind == kind }

  if given.houses[lot.house.kind].area() >= given.houses[kind].area() { return none }
  siting.make_lot(given, block, lot.parcel, lot.street, kind)?.house
}

// Returns the types that have a share. Those of the same area stay in the site's order.
fn largest_first(houses: [HouseType]) -> List<Int> {
  List
    .filled_by(houses.size, kind => kind)
    .filter(kind => houses[kind].share > 0)
    .sorted_by(kind => -houses[kind].area())
}
