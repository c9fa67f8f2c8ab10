// Where a parcel meets its streets, and how much of that counts as frontage.
import ./geometry { Segment }
import ./parcel { Parcel }
import ./rulebook
import ./shallows { DeepParts, Trim, hair }
import ./site { Block, Length }

// Some of a parcel's whole lines in a row, on one street and with no corner between them. It may
// have any amount of land behind it.
pub data Stretch { street: Int, lines: List<Segment> }

// Street that has enough land behind it all the way. It may `start` part of the way along its
// stretch's first line, and `end` part of the way along the last. Its methods allow for that.
pub data Frontage { stretch: Stretch, start: Trim? = none, end: Trim? = none }

// Returns the parcel's stretches of street, each as long as it can be.
pub fn stretches_of(block: Block, land: Parcel) -> List<Stretch> {
  chains(block, land, _ => true).map(chain => chain.stretch(block, land))
}

pub fn frontages_of(block: Block, land: Parcel, min_frontage: Length) -> List<Frontage> {
  claim every frontage in result { rulebook.is_unbroken(block, land, frontage.stretch) }

  parts = DeepParts(block, land, min_frontage)
  chains(block, land, position => parts.meet_at(position))
    .flat_map(chain => chain.frontages(block, land, parts))
}

// Returns true if the lines on both sides of a pin are on one street, with no corner between them.
fn street_goes_on(block: Block, land: Parcel, position: Int) -> Bool {
  street = land.pin(position).street(block) else return false
  land.pin(position - 1).street(block) == street and not land.pin(position).is_block_corner(block)
}

// The positions of some lines that are joined along one street. They wrap around, as in a parcel.
data Chain { street: Int, first: Int, last: Int }

spec fn Chain.is_unbroken(self, block: Block, land: Parcel) -> Bool {
  0 <= @first <= @last < 2 * land.pins.size
    and @last - @first < land.pins.size
    and every position in @first..@last + 1 {
      pin = land.pins[rulebook.around(land, position)]
      rulebook.street_at(block, pin.edge) == @street
        and (position == @first or not rulebook.starts_at_corner(block, pin))
    }
}

// Groups the lines that are on streets. Two are joined at a pin if the street goes on there, and
// `may_join` allows it.
fn chains(block: Block, land: Parcel, may_join: fn(Int) -> Bool) -> List<Chain> {
  claim every chain in result { chain.is_unbroken(block, land) }

  is_joined = List.filled_by(land.size(), i => street_goes_on(block, land, i) and may_join(i))

  // A street that goes all the way around, and is joined at every pin, starts at the first.
  start = is_joined.find(false) else 0
  var found = List<Chain>()
  for position in start..start + land.size() {
    invariant every chain in found { chain.is_unbroken(block, land) and chain.first >= start }
    invariant if position > start and land.pin(position - 1).street(block) is not none {
      found.last()?.last == position - 1
    }

    street = land.pin(position).street(block) else continue
    if position > start and is_joined[position % land.size()] {
      found[found.size - 1].last = position
    } else {
      found.push(Chain { street, first: position, last: position })
    }
  }

  found
}

fn Chain.stretch(self, block: Block, land: Parcel) -> Stretch {
  claim if @is_unbroken(block, land) { rulebook.is_unbroken(block, land, result) } by {
    rulebook.unbroken_from(block, land, result, @first)
  }

  Stretch { street: @street, lines: List.filled_by(@last - @first + 1, i => land.line(@first + i)) }
}

// A chain is one frontage, unless shallow land in the middle of a line parts it into several.
fn Chain.frontages(self, block: Block, land: Parcel, parts: DeepParts) -> List<Frontage> {
  proved require @is_unbroken(block, land)
  claim every frontage in result { rulebook.is_unbroken(block, land, frontage.stretch) }

  var found = List<Frontage>(), first = @first, start: Trim? = none
  for position in @first..=@last {
    on_line = parts.of_line(position)
    for i, part in on_line {
      invariant @first <= first <= position

      is_opening = position == @first or i > 0
      if is_opening {
        first = position
        start = part.start
      }

      is_closing = position == @last or i < on_line.size - 1
      if is_closing {
        stretch = Chain { street: @street, first, last: position }.stretch(block, land)
        found.push(Frontage { stretch, start, end: part.end })
      }
    }
  }

  found
}

// Returns the parcel's longest frontage on that street.
pub fn frontage_on(block: Block, land: Parcel, street: Int, min_frontage: Length) -> Frontage? {
  claim if result is some(frontage) {
    frontage.stretch.street == street and rulebook.is_unbroken(block, land, frontage.stretch)
  }

  var on_street = frontages_of(block, land, min_frontage)
  on_street.retain(frontage => frontage.street() == street)
  on_street[try on_street.find_max_by(frontage => frontage.length())]
}

pub fn Stretch.length(self) -> Int { @lines.sum(line => line.length()) }

pub fn Stretch.passes(self, place: geometry.Vector) -> Bool {
  @lines.any(line => line.passes(place))
}

// Returns true if this frontage, on the same parcel, starts along the stretch.
pub fn Stretch.has(self, frontage: Frontage) -> Bool { @lines.has(frontage.stretch.lines[0]) }

fn Stretch.chord(self) -> Segment {
  Segment { from: @lines[0].from, to: @lines[@lines.size - 1].to }
}

pub fn Frontage.street(self) -> Int { @stretch.street }

pub fn Frontage.length(self) -> Int {
  // The claims on `find_breach` measure with this, so it mustn't count more than the lines.
  claim result <= @stretch.lines.sum(line => line.length())

  whole = @stretch.length()
  if @start is none and @end is none { return whole }
  trimmed = (@start?.length else 0.0) + (@end?.length else 0.0)
  rest = @stretch.lines.sum(line => line.vector().length()) - trimmed
  min(whole, (rest + hair).floor().to_int() else panic("a length is finite"))
}

// The straight line from one end of the frontage to the other.
pub fn Frontage.chord(self) -> Segment {
  whole = @stretch.chord()
  Segment { from: @start?.at else whole.from, to: @end?.at else whole.to }
}

// Returns the lines from one end of the frontage to the other.
pub fn Frontage.path(self) -> List<Segment> {
  var path = copy @stretch.lines
  path[0].from = @chord().from
  path[path.size - 1].to = @chord().to
  path
}

// Returns the rest of the land's boundary, from the frontage's end around to its start.
pub fn Frontage.fence(self, land: Parcel) -> List<Segment> {
  (own, whole) = (@chord(), @stretch.chord())
  next = land.pins.find_where(pin => pin.at == whole.to) else panic("the frontage is on this land")
  var fence = [Segment { from: own.to, to: whole.to }]
    + List.filled_by(land.size() - @stretch.lines.size, i => land.line(next + i))
    + [Segment { from: whole.from, to: own.from }]
  fence.retain(line => line.from != line.to)
  fence
}
