// Where a parcel meets its streets, and how much of that counts as frontage.
import ./figures
import ./geometry { Bounds, Interval, Point, Segment }
import ./parcel { Parcel }
import ./rulebook
import ./site { Block, Length }

// An unbroken stretch of a parcel's boundary along one street. It may `start` part of the way along
// its first line, and `end` part of the way along its last.
pub data Frontage { street: Int, lines: List<Segment>, start: Trim? = none, end: Trim? = none }

// Where a frontage stops, to the nearest grid point, and how much of the line that leaves out.
pub data Trim { at: Point, length: F64 }

// A line runs behind a street if it's within 20 degrees of parallel to it.
const behind_slope = F64(20).to_radians().tan()

// Room for the errors of floats, in steps.
const hair = 0.000_001

// Returns the parcel's stretches of street, however little land is behind them.
pub fn stretches_of(block: Block, land: Parcel) -> List<Frontage> { frontages_of(block, land, 0) }

// Street isn't frontage where one of the parcel's own lines runs behind it, less than a quarter of
// `min_frontage` away.
pub fn frontages_of(block: Block, land: Parcel, min_frontage: Length) -> List<Frontage> {
  claim every frontage in result { rulebook.is_unbroken(block, land, frontage) }

  runs = runs_of(land)
  parts = List.filled_by(land.size(), i => deep_parts(block, land, i, runs, min_frontage))
  goes_on = List.filled_by(land.size(), i => {
    not land.pin(i).is_block_corner(block)
      and land.pin(i).street(block) == land.pin(i - 1).street(block)
      and parts[(i + land.size() - 1) % land.size()].last() is some(before)
      and before.end is none
      and parts[i].first() is some(after)
      and after.start is none
  })

  // A street that goes all the way around, and is unbroken at every pin, starts at the first.
  first = goes_on.find(false) else 0
  var found = List<Frontage>()
  for i in first..first + land.size() {
    // Every frontage so far is unbroken, and the last may still grow.
    invariant every frontage in found { rulebook.is_unbroken(block, land, frontage) }
    invariant if i > first and not parts[rulebook.around(land, i - 1)].is_empty() {
      found.last() is some(last)
        and last.lines.size <= i - first
        and rulebook.is_unbroken_from(block, land, last, i - last.lines.size)
    }

    street = land.pin(i).street(block) else continue
    for k, part in parts[i % land.size()] {
      invariant every frontage in found { rulebook.is_unbroken(block, land, frontage) }
      invariant if k > 0 {
        found.last() is some(last)
          and last.lines.size <= i + 1 - first
          and rulebook.is_unbroken_from(block, land, last, i + 1 - last.lines.size)
      } else if i > first and not parts[rulebook.around(land, i - 1)].is_empty() {
        found.last() is some(last)
          and last.lines.size <= i - first
          and rulebook.is_unbroken_from(block, land, last, i - last.lines.size)
      }

      if k > 0 or i == first or not goes_on[i % land.size()] {
        found.push(Frontage { street, lines: [], start: part.start })
      }

      found[found.size - 1].lines.push(land.line(i))
      found[found.size - 1].end = part.end
      spec growing = found[found.size - 1]
      proof rulebook.unbroken_from(block, land, growing, i + 1 - growing.lines.size)
    }
  }

  found
}

// Some or all of one line.
data Part { start: Trim? = none, end: Trim? = none }

// Some of a parcel's lines in a row. On a finely drawn curve, most runs are too far from a line to
// be behind it, so it needn't be compared with every other.
data Run { first: Int, end: Int, bounds: Bounds }

const lines_per_run = 16

fn runs_of(land: Parcel) -> List<Run> {
  List.filled_by(land.size().ceil_div(lines_per_run), i => {
    (first, end) = (i * lines_per_run, min((i + 1) * lines_per_run, land.size()))
    Run {
      first,
      end,
      bounds: Bounds.of(List.filled_by(end - first + 1, k => land.pin(first + k).at)),
    }
  })
}

// Returns the parts of one line that count as frontage, in order.
fn deep_parts(
  block: Block,
  land: Parcel,
  position: Int,
  runs: [Run],
  min_frontage: Length,
) -> List<Part> {
  claim if land.pin(position).street(block) is none { result.is_empty() }

  if land.pin(position).street(block) is none { return [] }
  (line, depth) = (land.line(position), figures.least_breadth(min_frontage))
  reach = figures.least_breadth_rounded_up(min_frontage)
  var shallows = List<Interval>()
  for run in runs {
    if not run.bounds.is_within(reach, line.bounds()) { continue }
    for other in run.first..run.end {
      if other == position { continue }
      shallows.push(line.alongside(land.line(other), depth, behind_slope) else continue)
    }
  }

  if shallows.is_empty() { return [Part {}] }

  length = line.vector().length()
  var parts = List<Part>(), reached = 0.0
  for shallow in shallows.sorted_by(each => each.low) + [Interval { low: length, high: length }] {
    if shallow.low > reached + hair {
      (start, end) = (trim(line, reached), trim(line.reversed(), length - shallow.low))
      parts.push(Part { start, end })
    }

    reached = max(reached, shallow.high)
  }

  parts
}

// Takes a length off the start of a line. Less than a step is only rounding, as where a slanted
// notch has sides that should be square to the street.
fn trim(line: Segment, length: F64) -> Trim? {
  if length < 1.0 - hair { return none }
  Trim { at: Point.nearest(line.from.vector() + line.direction() * length), length }
}

// Returns the parcel's longest frontage on that street.
pub fn frontage_on(block: Block, land: Parcel, street: Int, min_frontage: Length) -> Frontage? {
  claim if result is some(frontage) {
    frontage.street == street and rulebook.is_unbroken(block, land, frontage)
  }

  on_street = frontages_of(block, land, min_frontage).filter(frontage => frontage.street == street)
  on_street[try on_street.find_max_by(frontage => frontage.length())]
}

pub fn Frontage.length(self) -> Int {
  // The claims on `find_breach` measure with this, so it mustn't count more than the lines.
  claim result <= @lines.sum(line => line.length())

  whole = @lines.sum(line => line.length())
  if @start is none and @end is none { return whole }
  trimmed = (@start?.length else 0.0) + (@end?.length else 0.0)
  rest = @lines.sum(line => line.vector().length()) - trimmed
  min(whole, (rest + hair).floor().to_int() else panic("a length is finite"))
}

pub fn Frontage.passes(self, place: geometry.Vector) -> Bool {
  @lines.any(line => line.passes(place))
}

// The straight line from one end of the frontage to the other.
pub fn Frontage.chord(self) -> Segment {
  (first, last) = (@lines[0], @lines[@lines.size - 1])
  Segment { from: @start?.at else first.from, to: @end?.at else last.to }
}

// Returns the lines without the parts that are trimmed off.
pub fn Frontage.path(self) -> List<Segment> {
  var path = copy @lines
  path[0].from = @chord().from
  path[path.size - 1].to = @chord().to
  path
}
