// A front is a stretch of street that one row of lots faces. A station is a distance along it.
import ./cutting { Cut }
import ./geometry { Segment, Vector }
import ./ground { Ground }
import ./parcel { Parcel }
import ./site { Block }

// How many degrees a front usually curves around the block, at most.
pub const usual_turn = 100.0

// One straight piece of a front, which lies on that edge of the block's outline.
pub data Leg { line: Segment, edge: Int, station: F64 }

// A front leaves out rounded corners, since no lot line should start from one.
pub data Front { street: Int, legs: List<Leg>, length: F64 }

// A street that curves around the block by more than `most_turn` degrees starts a new front.
pub fn fronts_of(block: Block, land: Parcel, most_turn: F64 = usual_turn) -> List<Front> {
  size = land.size()
  edges = land.pins.map(pin => if pin.edge is some(edge) and is_usable(block, edge) {
    edge
  } else {
    none
  })

  begins = List.filled_by(
    size,
    i => edges[(i + size - 1) % size] is none or land.pin(i).is_block_corner(block),
  )
  first = begins.find(true) else 0

  var found = List<Front>(), turned = 0.0
  for i in first..first + size {
    edge = edges[i % size] else continue
    line = land.line(i)
    turned = max(turned + land.turn_at(i), 0.0)
    if i == first or begins[i % size] or turned > most_turn {
      street = block.edges[edge].street else panic("a usable edge is on a street")
      found.push(Front { street, legs: [], length: 0.0 })
      turned = 0.0
    }

    edit current = found[found.size - 1]
    current.legs.push(Leg { line, edge, station: current.length })
    current.length += line.vector().length()
  }

  found
}

// Returns true if streets bend farther around the block than one front usually does, as a loop road
// does. The bends of a coarsely drawn curve may be corners, but each rounded corner is a curve of
// its own.
pub fn is_inside_a_curve(block: Block) -> Bool {
  land = Parcel.whole(block)
  var turned = 0.0

  // The second lap is for a curve that the outline starts in the middle of.
  for i in 0..2 * land.size() {
    if land.pin(i - 1).is_rounding(block) != land.pin(i).is_rounding(block) { turned = 0.0 }
    turned = if land.is_street_bend(block, i) { max(turned + land.turn_at(i), 0.0) } else { 0.0 }
    if turned > usual_turn { return true }
  }

  false
}

fn is_usable(block: Block, edge: Int) -> Bool {
  block.edges[edge].street is not none and not block.edges[edge].is_rounding
}

pub fn Front.chord(self) -> Segment {
  Segment { from: @legs[0].line.from, to: @legs[@legs.size - 1].line.to }
}

fn Front.leg_at(self, station: F64) -> Leg {
  @legs[max(@legs.partition_point(leg => leg.station <= station) - 1, 0)]
}

// A station beyond either end stands for that end.
pub fn Front.place(self, station: F64) -> Vector {
  leg = @leg_at(station)
  leg.line.from.vector() + leg.line.direction() * (station.clamp(0.0, @length) - leg.station)
}

// Returns the direction of a lot line at this station. It's square to the street as seen over
// `reach` each way, so lot lines fan out around a bend.
pub fn Front.inward(self, station: F64, reach: Int) -> Vector {
  local = @leg_at(station).line.direction()
  smooth = (@place(station + F64(reach)) - @place(station - F64(reach))).normalize_or_zero()
  geometry.left_of(if smooth.dot(local) > 0.5 { smooth } else { local })
}

// Returns the lot line at this station, or none if the land doesn't reach the street there.
pub fn Front.cut(self, ground: Ground, land: Parcel, station: F64, reach: Int) -> Cut? {
  edge = @leg_at(station).edge
  place = @place(station)
  for position, pin in land.pins {
    if pin.edge == edge and land.line(position).passes(place) {
      from = cutting.spot_near(ground, land, position, place)
      return cutting.cut_across(ground, land, from, @inward(station, reach))
    }
  }

  none
}

// Returns the positions of the land's pins where the front starts and ends.
pub fn Front.ends_in(self, land: Parcel) -> (Int, Int)? {
  chord = @chord()
  first = try land.pins.find_where(pin => pin.at == chord.from and pin.edge == @legs[0].edge)
  last = try land.pins.find_where(pin => pin.at == chord.to)
  (first, last)
}

pub fn Front.distance_to(self, place: Vector) -> F64 {
  @legs.map(leg => leg.line.distance_to(place)).min() else panic("a front has a leg")
}
