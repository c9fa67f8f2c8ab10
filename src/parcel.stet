// A piece of a block, and how it meets the streets.
import ./figures
import ./geometry { Bounds, Interval, Point, Segment }
import ./rulebook
import ./site { Block, Length }

// A corner of a parcel. If the line to the next pin is on the block's outline, `edge` says where.
// If it's along a tract or a kept lot, `fixed_line` does.
pub data Pin { at: Point, edge: Int?, fixed_line: u32? = none }

// The pins go counterclockwise.
pub data Parcel { pins: List<Pin> }

// An unbroken stretch of a parcel's boundary along one street. It may `start` part of the way along
// its first line, and `end` part of the way along its last.
pub data Frontage { street: Int, lines: List<Segment>, start: Trim? = none, end: Trim? = none }

// Where a frontage stops, to the nearest grid point, and how much of the line that leaves out.
pub data Trim { at: Point, length: F64 }

// A line runs behind a street if it's within 20 degrees of parallel to it.
const behind_slope = F64(20).to_radians().tan()

// Room for the errors of floats, in steps.
const hair = 0.000_001

pub fn Parcel.whole(block: Block) -> Parcel {
  Parcel { pins: List.filled_by(block.outline.size, i => Pin { at: block.outline[i], edge: i }) }
}

// None of this parcel's lines is said to be on the block's outline.
pub fn Parcel.inland(ring: [Point]) -> Parcel {
  Parcel { pins: ring.map(at => Pin { at, edge: none }) }
}

pub fn Parcel.size(self) -> Int { @pins.size }

// Positions wrap around, here and in `line`, so -1 is the last.
pub fn Parcel.pin(self, position: Int) -> Pin {
  claim if position == -1 { result == @pins[@pins.size - 1] }
  claim if 0 <= position < 2 * @pins.size { result == @pins[rulebook.around(self, position)] }

  @pins[if 0 <= position < @size() { position } else { position.floor_mod(@size()) }]
}

pub fn Parcel.line(self, position: Int) -> Segment {
  Segment { from: @pin(position).at, to: @pin(position + 1).at }
}

// Returns how many degrees the boundary turns to the left at a pin.
pub fn Parcel.turn_at(self, position: Int) -> F64 {
  geometry.turn(@line(position - 1).vector(), @line(position).vector())
}

// Returns true if both lines at a pin are on streets, and they turn by well under a right angle.
pub fn Parcel.is_street_bend(self, block: Block, position: Int) -> Bool {
  [position - 1, position].all(line => @pin(line).street(block) is not none)
    and @turn_at(position) < 75.0
}

pub fn Parcel.ring(self) -> List<Point> {
  claim result.size == @pins.size and every i, pin in @pins { result[i] == pin.at }

  @pins.map(pin => pin.at)
}

pub fn Parcel.double_area(self) -> i128 { geometry.double_area(@ring()) }

pub fn Pin.street(self, block: Block) -> Int? { block.edges[try @edge].street }

pub fn Pin.is_rounding(self, block: Block) -> Bool {
  @edge is some(edge) and block.edges[edge].is_rounding
}

pub fn Pin.is_block_corner(self, block: Block) -> Bool {
  @edge is some(edge) and block.edges[edge].starts_at_corner and block.outline[edge] == @at
}

// Returns true if the parcel comes nearer to a corner of its block than a quarter of
// `min_frontage`, whatever lies between.
pub fn Parcel.is_corner(self, block: Block, min_frontage: Length) -> Bool {
  claim result == rulebook.is_near_a_corner(block, self, min_frontage)

  reach = figures.least_breadth_rounded_up(min_frontage)
  bounds = Bounds.of(@ring())
  for i, edge in block.edges {
    if not edge.starts_at_corner or not bounds.is_within(reach, Bounds.of([block.outline[i]])) {
      continue
    }

    for position in 0..@size() {
      if not @line(position).keeps_from(block.outline[i], reach) { return true }
    }
  }

  false
}

pub fn Parcel.touches_a_street(self, block: Block) -> Bool {
  @pins.any(pin => pin.street(block) is not none)
}

// Returns the parcel's stretches of street, however little land is behind them.
pub fn Parcel.stretches(self, block: Block) -> List<Frontage> { @frontages(block, 0) }

// Street isn't frontage where one of the parcel's own lines runs behind it, less than a quarter of
// `min_frontage` away.
pub fn Parcel.frontages(self, block: Block, min_frontage: Length) -> List<Frontage> {
  claim every frontage in result { rulebook.is_unbroken(block, self, frontage) }

  runs = @runs()
  parts = List.filled_by(@size(), i => @deep_parts(block, i, runs, min_frontage))
  goes_on = List.filled_by(@size(), i => {
    not @pin(i).is_block_corner(block)
      and @pin(i).street(block) == @pin(i - 1).street(block)
      and parts[(i + @size() - 1) % @size()].last() is some(before)
      and before.end is none
      and parts[i].first() is some(after)
      and after.start is none
  })

  // A street that goes all the way around, and is unbroken at every pin, starts at the first.
  first = goes_on.find(false) else 0
  var found = List<Frontage>()
  for i in first..first + @size() {
    // Every frontage so far is unbroken, and the last may still grow.
    invariant every frontage in found { rulebook.is_unbroken(block, self, frontage) }
    invariant if i > first and not parts[rulebook.around(self, i - 1)].is_empty() {
      found.last() is some(last)
        and last.lines.size <= i - first
        and rulebook.is_unbroken_from(block, self, last, i - last.lines.size)
    }

    street = @pin(i).street(block) else continue
    for k, part in parts[i % @size()] {
      invariant every frontage in found { rulebook.is_unbroken(block, self, frontage) }
      invariant if k > 0 {
        found.last() is some(last)
          and last.lines.size <= i + 1 - first
          and rulebook.is_unbroken_from(block, self, last, i + 1 - last.lines.size)
      } else if i > first and not parts[rulebook.around(self, i - 1)].is_empty() {
        found.last() is some(last)
          and last.lines.size <= i - first
          and rulebook.is_unbroken_from(block, self, last, i - last.lines.size)
      }

      if k > 0 or i == first or not goes_on[i % @size()] {
        found.push(Frontage { street, lines: [], start: part.start })
      }

      found[found.size - 1].lines.push(@line(i))
      found[found.size - 1].end = part.end
      spec growing = found[found.size - 1]
      proof rulebook.unbroken_from(block, self, growing, i + 1 - growing.lines.size)
    }
  }

  found
}

// Some or all of one line.
data Part { start: Trim? = none, end: Trim? = none }

// Some of a parcel's lines in a row. On a finely drawn curve, most runs are too far from a line to
// be behind it, so it needn't be compared with every other.
data Run { first: Int, end: Int, bounds: Bounds }

const lines_per_run = 16

fn Parcel.runs(self) -> List<Run> {
  List.filled_by(@size().ceil_div(lines_per_run), i => {
    (first, end) = (i * lines_per_run, min((i + 1) * lines_per_run, @size()))
    Run { first, end, bounds: Bounds.of(List.filled_by(end - first + 1, k => @pin(first + k).at)) }
  })
}

// Returns the parts of one line that count as frontage, in order.
fn Parcel.deep_parts(
  self,
  block: Block,
  position: Int,
  runs: [Run],
  min_frontage: Length,
) -> List<Part> {
  claim if @pin(position).street(block) is none { result.is_empty() }

  if @pin(position).street(block) is none { return [] }
  (line, depth) = (@line(position), figures.least_breadth(min_frontage))
  reach = figures.least_breadth_rounded_up(min_frontage)
  var shallows = List<Interval>()
  for run in runs {
    if not run.bounds.is_within(reach, line.bounds()) { continue }
    for other in run.first..run.end {
      if other == position { continue }
      shallows.push(line.alongside(@line(other), depth, behind_slope) else continue)
    }
  }

  if shallows.is_empty() { return [Part {}] }

  length = line.vector().length()
  var parts = List<Part>(), reached = 0.0
  for shallow in shallows.sorted_by(each => each.low) + [Interval { low: length, high: length }] {
    if shallow.low > reached + hair {
      (start, end) = (trim(line, reached), trim(line.reversed(), length - shallow.low))
      parts.push(Part { start, end })
    }

    reached = max(reached, shallow.high)
  }

  parts
}

// Takes a length off the start of a line. Less than a step is only rounding, as where a slanted
// notch has sides that should be square to the street.
fn trim(line: Segment, length: F64) -> Trim? {
  if length < 1.0 - hair { return none }
  Trim { at: Point.nearest(line.from.vector() + line.direction() * length), length }
}

// Returns the parcel's longest frontage on that street.
pub fn Parcel.frontage_on(self, block: Block, street: Int, min_frontage: Length) -> Frontage? {
  claim if result is some(frontage) {
    frontage.street == street and rulebook.is_unbroken(block, self, frontage)
  }

  on_street = @frontages(block, min_frontage).filter(frontage => frontage.street == street)
  on_street[try on_street.find_max_by(frontage => frontage.length())]
}

pub fn Frontage.length(self) -> Int {
  // The claims on `find_breach` measure with this, so it mustn't count more than the lines.
  claim result <= @lines.sum(line => line.length())

  whole = @lines.sum(line => line.length())
  if @start is none and @end is none { return whole }
  trimmed = (@start?.length else 0.0) + (@end?.length else 0.0)
  rest = @lines.sum(line => line.vector().length()) - trimmed
  min(whole, (rest + hair).floor().to_int() else panic("a length is finite"))
}

pub fn Frontage.passes(self, place: geometry.Vector) -> Bool {
  @lines.any(line => line.passes(place))
}

// The straight line from one end of the frontage to the other.
pub fn Frontage.chord(self) -> Segment {
  (first, last) = (@lines[0], @lines[@lines.size - 1])
  Segment { from: @start?.at else first.from, to: @end?.at else last.to }
}

// Returns the lines without the parts that are trimmed off.
pub fn Frontage.path(self) -> List<Segment> {
  var path = copy @lines
  path[0].from = @chord().from
  path[path.size - 1].to = @chord().to
  path
}
