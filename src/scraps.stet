// Makes the best of the land that's left once a block's rows have their lots.
import ./cutting
import ./draft
import ./frontage { frontages_of }
import ./geometry
import ./mix { Tally }
import ./parcel { Parcel }
import ./plat { Piece, Plat, Purpose }
import ./site { Block, Site }
import ./siting { Search }

// `tally` counts the houses on the whole site, and is kept up to date. `search` is for a piece
// that's taken whole as a lot.
pub fn tidy(
  edit drawn: Plat,
  given: Site,
  block: Block,
  edit tally: Tally,
  search: Search = :full,
) {
  // Each step can make work for the others.
  loop {
    before = (drawn.pieces.size, copy tally)
    add_odd_lots(edit drawn, given, block, edit tally, search)
    while absorb_a_scrap(edit drawn, given, block) {}
    while join_two_leftovers(edit drawn, block) {}
    replace_last_resorts(edit drawn, given, block, edit tally, search)
    if (drawn.pieces.size, copy tally) == before { return }
  }
}

// A piece that's the wrong shape for a row may still hold one house.
fn add_odd_lots(edit drawn: Plat, given: Site, block: Block, edit tally: Tally, search: Search) {
  for index in 0..drawn.pieces.size {
    if drawn.pieces[index].purpose is not none { continue }
    kinds = tally.wanted(given.houses)
    purpose = purpose_for(given, block, drawn.pieces[index].parcel, kinds, search) else continue
    drawn.assign(index, purpose)
    tally.add(purpose.kind)
  }
}

// A type with no share gives way if its lot has since grown enough for a type that has one.
fn replace_last_resorts(
  edit drawn: Plat,
  given: Site,
  block: Block,
  edit tally: Tally,
  search: Search,
) {
  for index in 0..drawn.pieces.size {
    current = drawn.pieces[index].purpose else continue
    if given.houses[current.kind].share > 0 { continue }
    kinds = tally.wanted(given.houses).filter(kind => given.houses[kind].share > 0)
    better = purpose_for(given, block, drawn.pieces[index].parcel, kinds, search) else continue
    tally.remove(current.kind)
    tally.add(better.kind)
    drawn.assign(index, better)
  }
}

// Returns the first of these kinds of house that fits on the land, and a street for it to face.
pub fn purpose_for(
  given: Site,
  block: Block,
  land: Parcel,
  kinds: [Int],
  search: Search = :full,
) -> Purpose? {
  frontages = frontages_of(block, land, given.rules.min_frontage)
  for kind in kinds {
    for frontage in frontages {
      if siting.make_lot(given, block, land, frontage.street(), kind, search) is not none {
        return Purpose { kind, street: frontage.street() }
      }
    }
  }

  none
}

// Land is a scrap if it's smaller than two of the smallest lots.
fn is_scrap(given: Site, land: Parcel) -> Bool {
  smallest = given.houses.map(house => given.rules.area_for(house)).min()
    else panic("a site has a house type")
  land.double_area() / 2 < 2 * i128(smallest)
}

// Adds one scrap to the lot that it has the most boundary with, if that lot stays lawful.
fn absorb_a_scrap(edit drawn: Plat, given: Site, block: Block) -> Bool {
  for index in 0..drawn.pieces.size {
    scrap = drawn.pieces[index]
    if scrap.purpose is not none or not is_scrap(given, scrap.parcel) { continue }

    perimeter = geometry.edges(scrap.parcel.ring()).sum(line => line.length())
    for (other, shared) in drawn.neighbors(index) {
      // A scrap that only meets a lot at one end would give that lot a long tail.
      if shared < perimeter / 6 { break }
      lot = drawn.pieces[other]
      parcel = cutting.join(lot.parcel, scrap.parcel) else continue
      if draft.lot_of(given, block, Piece { parcel, purpose: lot.purpose }) is not none {
        return drawn.absorb(other, index)
      }
    }
  }

  false
}

// Land that's on a street isn't joined to land that isn't, so each keeps its own reason.
fn join_two_leftovers(edit drawn: Plat, block: Block) -> Bool {
  for index in 0..drawn.pieces.size {
    if drawn.pieces[index].purpose is not none { continue }
    is_on_street = drawn.pieces[index].parcel.touches_a_street(block)
    for (other, _) in drawn.neighbors(index) {
      if drawn.pieces[other].purpose is none
          and drawn.pieces[other].parcel.touches_a_street(block) == is_on_street
          and drawn.absorb(index, other) {
        return true
      }
    }
  }

  false
}
