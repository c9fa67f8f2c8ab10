// A piece of a block, and how it meets the streets.
import ./geometry { Point, Segment }
import ./rulebook
import ./site { Block }

// A corner of a parcel. If the line to the next pin is on the block's outline, `edge` says where.
// If it's along a tract or a kept lot, `fixed_line` does.
pub data Pin { at: Point, edge: Int?, fixed_line: u32? = none }

// The pins go counterclockwise.
pub data Parcel { pins: List<Pin> }

// An unbroken stretch of a parcel's boundary along one street.
pub data Frontage { street: Int, lines: List<Segment> }

pub fn Parcel.whole(block: Block) -> Parcel {
  Parcel { pins: List.filled_by(block.outline.size, i => Pin { at: block.outline[i], edge: i }) }
}

// None of this parcel's lines is said to be on the block's outline.
pub fn Parcel.inland(ring: [Point]) -> Parcel {
  Parcel { pins: ring.map(at => Pin { at, edge: none }) }
}

pub fn Parcel.size(self) -> Int { @pins.size }

// Positions wrap around, here and in `line`, so -1 is the last.
pub fn Parcel.pin(self, position: Int) -> Pin {
  claim if position == -1 { result == @pins[@pins.size - 1] }
  claim if 0 <= position < 2 * @pins.size { result == @pins[rulebook.around(self, position)] }

  @pins[if 0 <= position < @size() { position } else { position.floor_mod(@size()) }]
}

pub fn Parcel.line(self, position: Int) -> Segment {
  Segment { from: @pin(position).at, to: @pin(position + 1).at }
}

// Returns how many degrees the boundary turns to the left at a pin.
pub fn Parcel.turn_at(self, position: Int) -> F64 {
  geometry.turn(@line(position - 1).vector(), @line(position).vector())
}

// Returns true if both lines at a pin are on streets, and they turn by well under a right angle.
pub fn Parcel.is_street_bend(self, block: Block, position: Int) -> Bool {
  [position - 1, position].all(line => @pin(line).street(block) is not none)
    and @turn_at(position) < 75.0
}

pub fn Parcel.ring(self) -> List<Point> {
  claim result.size == @pins.size and every i, pin in @pins { result[i] == pin.at }

  @pins.map(pin => pin.at)
}

pub fn Parcel.double_area(self) -> i128 { geometry.double_area(@ring()) }

pub fn Pin.street(self, block: Block) -> Int? { block.edges[try @edge].street }

pub fn Pin.is_rounding(self, block: Block) -> Bool {
  @edge is some(edge) and block.edges[edge].is_rounding
}

pub fn Pin.is_block_corner(self, block: Block) -> Bool {
  @edge is some(edge) and block.edges[edge].starts_at_corner and block.outline[edge] == @at
}

// Returns true if the parcel wraps around a corner where two streets meet.
pub fn Parcel.is_corner(self, block: Block) -> Bool {
  claim result == rulebook.wraps_a_corner(block, self)

  for i, pin in @pins {
    if pin.is_block_corner(block) and @pin(i - 1).street(block) is not none { return true }
  }

  false
}

pub fn Parcel.frontages(self, block: Block) -> List<Frontage> {
  claim every frontage in result { rulebook.is_unbroken(block, self, frontage) }

  begins = List.filled_by(@size(), i => {
    @pin(i).is_block_corner(block) or @pin(i).street(block) != @pin(i - 1).street(block)
  })

  first = begins.find(true) else 0
  var found = List<Frontage>()
  for i in first..first + @size() {
    // Every frontage so far is unbroken, and the last may still grow.
    invariant every frontage in found { rulebook.is_unbroken(block, self, frontage) }
    invariant if i > first
        and rulebook.street_at(block, @pins[rulebook.around(self, i - 1)].edge) is not none {
      found.last() is some(last)
        and last.lines.size <= i - first
        and rulebook.is_unbroken_from(block, self, last, i - last.lines.size)
    }

    street = @pin(i).street(block) else continue
    if i == first or begins[i % @size()] { found.push(Frontage { street, lines: [] }) }
    found[found.size - 1].lines.push(@line(i))
    spec growing = found[found.size - 1]
    proof rulebook.unbroken_from(block, self, growing, i + 1 - growing.lines.size)
  }

  found
}

// Returns the parcel's longest frontage on that street.
pub fn Parcel.frontage_on(self, block: Block, street: Int) -> Frontage? {
  claim if result is some(frontage) {
    frontage.street == street and rulebook.is_unbroken(block, self, frontage)
  }

  on_street = @frontages(block).filter(frontage => frontage.street == street)
  on_street[try on_street.find_max_by(frontage => frontage.length())]
}

pub fn Frontage.length(self) -> Int {
  // The claims on `find_breach` measure with this, so it mustn't count more than the lines.
  claim result <= @lines.sum(line => line.length())

  @lines.sum(line => line.length())
}

// Pins are rounded to the grid, so a place on the street may be a step or so from the lines.
pub fn Frontage.passes(self, place: geometry.Vector) -> Bool {
  @lines.any(line => line.distance_to(place) < 2.0)
}

// The straight line from one end of the frontage to the other.
pub fn Frontage.chord(self) -> Segment {
  Segment { from: @lines[0].from, to: @lines[@lines.size - 1].to }
}
