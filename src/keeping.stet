// Judges one kept lot by the rules for lots, and finds what its file doesn't say: the street that
// it faces, and perhaps where its house stands.
import ./footprint { Corners }
import ./frontage { Frontage, frontage_on, frontages_of }
import ./geometry { Point }
import ./parcel { Parcel }
import ./plan { House, Lot }
import ./site { Block, Site }
import ./siting
import ./zoning { Breach }

// A lot as it's written in the file. `frontage` is never trusted, and only settles a tie
// between two lawful ways to read the lot.
pub data Request {
  id: Text,
  block: Text,
  house: Text,
  outline: List<Point>,
  footprint: Corners? = none,
  frontage: Int? = none,
}

pub fn Request.label(self) -> Text { "lot {@id}" }

pub type Verdict = lawful(Lot) | breaks(Breach) | no_room

pub fn judge(given: Site, block: Block, land: Parcel, kind: Int, request: Request) -> Verdict {
  // A lot is only accepted with the land and the type that it was given, and any footprint.
  claim if result is :lawful(lot) {
    lot.parcel == land
      and lot.house.kind == kind
      and (if request.footprint is some(corners) { lot.house.corners == corners })
  }

  // As in a new plan, the longest street has the first claim on a corner lot.
  min_frontage = given.rules.min_frontage
  frontages = frontages_of(block, land, min_frontage)
    .filter(frontage => frontage_on(block, land, frontage.street(), min_frontage) == frontage)
    .sorted_by(frontage => (-block.street_length(frontage.street()), frontage.street()))

  if request.footprint is some(corners) {
    return with_house(given, block, land, frontages, House { kind, corners }, request.frontage)
  }

  for frontage in frontages {
    if siting.make_lot(given, block, land, frontage.street(), kind) is some(lot) {
      return :lawful(lot)
    }
  }

  least = zoning.least_frontage(given.rules, block, land)
  if frontages.all(frontage => frontage.length() < least) { return :breaks(:short_frontage) }
  if zoning.is_large_enough(given.rules, land) { :no_room } else { :breaks(:too_small) }
}

fn with_house(
  given: Site,
  block: Block,
  land: Parcel,
  frontages: [Frontage],
  house: House,
  printed_frontage: Int?,
) -> Verdict {
  claim if result is :lawful(lot) { lot.parcel == land and lot.house == house }

  wall = geometry.edge(house.corners, 0).vector()
  lots = frontages
    .sorted_by(frontage => geometry.turn(frontage.chord().vector(), wall).abs())
    .map(frontage => Lot { parcel: copy land, street: frontage.street(), house })

  lawful = lots.filter(lot => zoning.find_breach(given, block, lot) is none)
  if lawful.is_empty() {
    best = lots.first() else return :breaks(:short_frontage)
    return :breaks(zoning.find_breach(given, block, best) else panic("no street is lawful"))
  }

  // A printed lot has to come back on the street that it was printed for, which is one that the
  // program would put its house just there for.
  placed = lawful.filter(lot => siting.make_lot(given, block, land, lot.street, house.kind) == lot)
  as_printed = placed.filter(lot => has_frontage(given, block, lot, printed_frontage))
  :lawful(as_printed.first() else placed.first() else lawful[0])
}

pub fn has_frontage(given: Site, block: Block, lot: Lot, length: Int?) -> Bool {
  frontage_on(block, lot.parcel, lot.street, given.rules.min_frontage)?.length() == length
}

pub fn Verdict.fault(self) -> Str? {
  match self {
    :lawful(_) => none
    :breaks(breach) => breach.text
    :no_room => "has no room for its house"
  }
}
