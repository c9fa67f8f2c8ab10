// A piece of a block, and which of its lines are on the streets.
import ./figures
import ./geometry { Bounds, Point, Segment }
import ./rulebook
import ./site { Block, Length }

// A corner of a parcel. If the line to the next pin is on the block's outline, `edge` says where.
// If it's along a tract or a kept lot, `guide` is a position in `Ground.guides`.
pub data Pin { at: Point, edge: Int?, guide: u32? = none }

// The pins go counterclockwise.
pub data Parcel { pins: List<Pin> }

pub fn Parcel.whole(block: Block) -> Parcel {
  Parcel { pins: List.filled_by(block.outline.size, i => Pin { at: block.outline[i], edge: i }) }
}

// None of this parcel's lines is said to be on the block's outline.
pub fn Parcel.inland(ring: [Point]) -> Parcel {
  Parcel { pins: ring.map(at => Pin { at, edge: none }) }
}

pub fn Parcel.size(self) -> Int { @pins.size }

// Positions wrap around, here and in `line`, so -1 is the last.
pub fn Parcel.pin(self, position: Int) -> Pin {
  claim if position == -1 { result == @pins[@pins.size - 1] }
  claim if 0 <= position < 2 * @pins.size { result == @pins[rulebook.around(self, position)] }

  @pins[if 0 <= position < @size() { position } else { position.floor_mod(@size()) }]
}

pub fn Parcel.line(self, position: Int) -> Segment {
  Segment { from: @pin(position).at, to: @pin(position + 1).at }
}

// Returns how many degrees the boundary turns to the left at a pin.
pub fn Parcel.turn_at(self, position: Int) -> F64 {
  geometry.turn(@line(position - 1).vector(), @line(position).vector())
}

// Returns true if both lines at a pin are on streets, and they turn by well under a right angle.
pub fn Parcel.is_street_bend(self, block: Block, position: Int) -> Bool {
  [position - 1, position].all(line => @pin(line).street(block) is not none)
    and @turn_at(position) < 75.0
}

pub fn Parcel.ring(self) -> List<Point> {
  claim result.size == @pins.size and every i, pin in @pins { result[i] == pin.at }

  @pins.map(pin => pin.at)
}

pub fn Parcel.lines_on_outline(self) -> List<Segment> {
  var lines = List<Segment>()
  for i, pin in @pins {
    if pin.edge is not none { lines.push(@line(i)) }
  }

  lines
}

pub fn Parcel.double_area(self) -> i128 { geometry.double_area(@ring()) }

pub fn Pin.street(self, block: Block) -> Int? { block.edges[try @edge].street }

pub fn Pin.is_rounding(self, block: Block) -> Bool {
  @edge is some(edge) and block.edges[edge].is_rounding
}

pub fn Pin.is_block_corner(self, block: Block) -> Bool {
  @edge is some(edge) and block.edges[edge].starts_at_corner and block.outline[edge] == @at
}

// Returns true if the parcel comes nearer to a corner of its block than a quarter of
// `min_frontage`, whatever lies between.
pub fn Parcel.is_corner(self, block: Block, min_frontage: Length) -> Bool {
  claim result == rulebook.is_near_a_corner(block, self, min_frontage)

  reach = figures.least_breadth_rounded_up(min_frontage)
  bounds = Bounds.of(@ring())
  for i, edge in block.edges {
    if not edge.starts_at_corner or not bounds.is_within(reach, Bounds.of([block.outline[i]])) {
      continue
    }

    for position in 0..@size() {
      if not @line(position).keeps_from(block.outline[i], reach) { return true }
    }
  }

  false
}

pub fn Parcel.touches_a_street(self, block: Block) -> Bool {
  @pins.any(pin => pin.street(block) is not none)
}
