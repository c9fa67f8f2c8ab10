// A block, or a part of one, while it's being divided. Its pieces always cover it, since they only
// change by cuts and joins, and neighbors always have the same pins along the lines they share.
import ./cutting { Cut }
import ./geometry { Segment }
import ./parcel { Parcel, Pin }
import ./site { Block }

// What a piece is meant for: a house of one kind, facing one street.
pub data Purpose { kind: Int, street: Int }

pub data Piece { parcel: Parcel, purpose: Purpose? = none }

pub type Plat { pub readonly pieces: List<Piece> }

pub fn Plat.new(block: Block) -> Plat { Plat.of(Parcel.whole(block)) }
pub fn Plat.of(land: Parcel) -> Plat { Plat { pieces: [Piece { parcel: land }] } }

pub fn Plat.assign(edit self, index: Int, purpose: Purpose?) { @pieces[index].purpose = purpose }

// Returns the index of the piece that has this line on its boundary, walked the other way. There's
// none if the line is on the plat's own boundary.
fn Plat.across(self, line: Segment) -> Int? {
  @pieces.find_last_where(piece => cutting.find_twin(piece.parcel, line) is not none)
}

// Returns each neighbor's index and the length that it shares with this piece, longest first.
pub fn Plat.neighbors(self, index: Int) -> List<(Int, Int)> {
  land = @pieces[index].parcel
  var shared = Map<Int, Int>()
  for position, pin in land.pins {
    line = land.line(position)
    if pin.edge is none and @across(line) is some(other) {
      shared.get_or_insert(other, 0) += line.length()
    }
  }

  shared.map((other, length) => (other, length)).sorted_by(((_, length)) => -length)
}

// Cuts a piece in two. The right part keeps the index, and the left part's index is returned. If
// either part or a neighbor would be left without a true outline, nothing changes.
pub fn Plat.split(edit self, index: Int, cut: Cut) -> Int? {
  land = @pieces[index].parcel
  var changed = @neighbors_after(land, cut)
  changed[index] = cut.right_part(land)
  left = cut.left_part(land)
  if not geometry.is_outline(left.ring()) { return none }
  if changed.any((_, part) => not geometry.is_outline(part.ring())) { return none }

  for other, part in changed { @pieces[other].parcel = part }
  @pieces.push(Piece { parcel: left })
  @pieces.size - 1
}

// Returns the neighbors that a cut ends on, by index, with the new pins that it gives them.
fn Plat.neighbors_after(self, land: Parcel, cut: Cut) -> Map<Int, Parcel> {
  // If both ends are on one line, the one nearer its start has to be pinned first.
  ends = [cut.from, cut.to].sorted_by(spot => {
    Segment { from: land.pin(spot.position).at, to: spot.at }.length_squared()
  })

  var changed = Map<Int, Parcel>()
  for spot in ends {
    line = land.line(spot.position)
    if land.pin(spot.position).edge is not none or spot.at == line.from { continue }
    other = @across(line) else continue
    edit neighbor = changed.get_or_insert(other, @pieces[other].parcel)
    twin = neighbor.pins.find_where(pin => pin.at == line.to) else panic("it shares the line")
    neighbor.pins.insert(twin + 1, Pin { at: spot.at, edge: none })
  }

  changed
}

// Adds one piece to another, unless they can't be joined. The last piece moves to the freed index.
pub fn Plat.absorb(edit self, keeper: Int, absorbed: Int) -> Bool {
  require keeper != absorbed

  @pieces[keeper].parcel =
    cutting.join(@pieces[keeper].parcel, @pieces[absorbed].parcel) else return false
  _ = @pieces.swap_remove(absorbed)
  true
}
