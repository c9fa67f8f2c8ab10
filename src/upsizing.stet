// Gives each new lot of a finished plan the largest house that it can have.
import ./plan { Plan }
import ./site { HouseType, Site }
import ./siting

// The types are handed out from the largest down, each to the first lots that it fits. A lot only
// gives up a type for a larger one, so every house that will be freed is free by its type's turn.
pub fn upsize(given: Site, edit proposed: Plan) {
  for kind in largest_first(given.houses) {
    house = given.houses[kind]
    var count = proposed.count_of(kind)
    for i, block in given.blocks {
      for edit lot in proposed.blocks[i].lots[block.kept.size..] {
        if house.cap is some(cap) and count >= cap { break }
        if given.houses[lot.house.kind].area() >= house.area() { continue }
        larger = siting.make_lot(given, block, lot.parcel, lot.street, kind) else continue
        lot.house = larger.house
        count += 1
      }
    }
  }
}

// Returns the types that have a share. Those of the same area stay in the site's order.
fn largest_first(houses: [HouseType]) -> List<Int> {
  List
    .filled_by(houses.size, kind => kind)
    .filter(kind => houses[kind].share > 0)
    .sorted_by(kind => -houses[kind].area())
}
