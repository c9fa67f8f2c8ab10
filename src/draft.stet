// Divides one block, a row at a time.
import ./front { Front }
import ./frontage { Stretch, stretches_of }
import ./geometry { Segment }
import ./ground { Ground }
import ./mix { Tally }
import ./parcel { Parcel }
import ./plan { Lot }
import ./plat { Piece, Plat, Purpose }
import ./rear { Depths }
import ./rows
import ./site { Block, Site }
import ./siting
import ./slicing { Row, Span }
import ./waists

// One way to go about a block. The streets that get their rows first also get the corners. A row is
// tried at each of the depths in turn, until lots take up half of its front.
pub data Approach {
  depths: List<Depths>,
  is_shortest_first: Bool = false,
  joint: rows.Joint = :run_on,
  most_turn: F64 = front.usual_turn,
}

// How many times its usual depth a row may be, as when a strip along the street pushes houses back.
const deepenings = [1.0, 1.25, 1.5, 2.0, 3.0]

// How many degrees a mitered row may curve. Which is best depends on where that makes the rows
// meet. The first gives each straight stretch a row of its own.
const mitered_turns = [2.0, 50.0, 100.0, 150.0, 200.0]

// Returns an approach for each depth of house, deepest first, in each order of streets.
pub fn approaches(given: Site, block: Block) -> List<Approach> {
  var all_depths = List<Depths>()
  for design in given.houses.sorted_by(house => -house.depth) {
    all_depths.push_unique(Depths(given.rules, given.houses, design))
  }

  // A deeper row can take land that another street would use better, so it's tried both ways.
  var found = List<Approach>()
  for factors in [deepenings[..1], deepenings[..]] {
    for is_shortest_first in [false, true] {
      for usual in all_depths {
        depths = factors.map(factor => usual.times(factor))
        found.push(Approach { depths, is_shortest_first })
      }
    }
  }

  if front.is_inside_a_curve(block) {
    for most_turn in mitered_turns {
      for usual in all_depths {
        depths = deepenings.map(factor => usual.times(factor))
        found.push(Approach { depths, joint: :mitered, most_turn })
      }
    }
  }

  found
}

// Divides some or all of the block's land. `others` counts the houses on the rest of the site.
pub fn divide(
  given: Site,
  ground: Ground,
  land: Parcel,
  others: Tally,
  approach: Approach,
) -> Plat {
  block = ground.block
  var drawn = Plat.of(land), stretches = List<Stretch>(), tried = Set<Segment>()
  if ground.meets_fixed_land() {
    drawn = waists.parted(given.rules, ground, land)
    stretches = stretches_of(block, land)
  }

  loop {
    tally = tally_with(copy others, drawn)
    if tally.wanted(given.houses).is_empty() { break }
    (index, next) = next_front(block, stretches, drawn, tried, approach) else break
    tried.add(next.chord())
    drawn = with_row(drawn, given, ground, index, next, approach, tally) else continue
  }

  // A later cut may have moved a lot's line by a grid step, so each lot is judged once more.
  for index in 0..drawn.pieces.size {
    if lot_of(given, block, drawn.pieces[index]) is none { drawn.assign(index, none) }
  }

  drawn
}

pub fn tally_with(take tally: Tally, drawn: Plat) -> Tally {
  for piece in drawn.pieces {
    if piece.purpose is some(purpose) { tally.add(purpose.kind) }
  }

  tally
}

// Returns the piece as a lot, if it's meant to be one and a quick search finds room for it.
pub fn lot_of(given: Site, block: Block, piece: Piece) -> Lot? {
  purpose = try piece.purpose
  siting.make_lot(given, block, piece.parcel, purpose.street, purpose.kind, :quick)
}

// Returns the next front that hasn't been tried, with the index of its piece.
fn next_front(
  block: Block,
  stretches: [Stretch],
  drawn: Plat,
  tried: Set<Segment>,
  approach: Approach,
) -> (Int, Front)? {
  var found = List<(Int, Front)>()
  for index, piece in drawn.pieces {
    if piece.purpose is not none { continue }
    for each_front in front.fronts_of(block, piece.parcel, approach.most_turn) {
      if not tried.has(each_front.chord()) { found.push((index, each_front)) }
    }
  }

  sign = if approach.is_shortest_first { 1 } else { -1 }
  best = try found.find_min_by(((_, candidate)) => {
    (sign * street_length(block, stretches, candidate), -candidate.length)
  })

  found[best]
}

// Where fixed land breaks up a street, each of its stretches counts by itself, as if that land had
// been cut out of the block.
fn street_length(block: Block, stretches: [Stretch], along: Front) -> Int {
  place = along.place(along.length / 2.0)
  stretch = stretches.first_where(stretch => {
    stretch.street == along.street and stretch.passes(place)
  }) else return block.street_length(along.street)

  stretch.length()
}

// Returns the plat with a row of lots along this front, or none if the row gets no lots, since
// another street may have a use for its land.
fn with_row(
  drawn: Plat,
  given: Site,
  ground: Ground,
  index: Int,
  along: Front,
  approach: Approach,
  tally: Tally,
) -> Plat? {
  var best: Plat? = none, most_lots = 0, tried = List<Parcel>()
  for depths in approach.depths {
    var attempt = copy drawn
    rows.carve(edit attempt, ground, index, along, depths, given.rules.min_frontage, approach.joint)
    if tried.has(attempt.pieces[index].parcel) { continue }
    tried.push(attempt.pieces[index].parcel)

    lots = add_lots(edit attempt, given, ground, index, along, tally)
    if lots.size > most_lots {
      best = attempt
      most_lots = lots.size
    }

    if F64(lots.sum(span => span.to - span.from)) >= along.length / 2.0 { break }
  }

  best
}

// Slices the row at `index` into lots, and returns their spans.
fn add_lots(
  edit drawn: Plat,
  given: Site,
  ground: Ground,
  index: Int,
  along: Front,
  tally: Tally,
) -> List<Span> {
  land = copy drawn.pieces[index].parcel
  row = Row(given, ground, land, along) else return []
  var added = List<Span>(), reached: Int? = none
  for span in row.slice(tally) {
    if reached != span.from and not row.is_end(span.from) {
      _ = cut_off(edit drawn, index, row, span.from)
    }

    lot = if row.is_end(span.to) {
      index
    } else {
      cut_off(edit drawn, index, row, span.to) else continue
    }

    reached = span.to

    purpose = Purpose { kind: span.kind, street: along.street }
    if lot_of(given, ground.block, Piece { parcel: drawn.pieces[lot].parcel, purpose })
        is not none {
      drawn.assign(lot, purpose)
      added.push(span)
    }
  }

  added
}

// Cuts off the row's land before a station, and returns its index.
fn cut_off(edit drawn: Plat, index: Int, row: Row, station: Int) -> Int? {
  drawn.split(index, try row.cut(drawn.pieces[index].parcel, station))
}
