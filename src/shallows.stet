// Finds the street that has too little of a parcel behind it to count as frontage. That's where one
// of the parcel's own lines runs behind it, less than a quarter of `min_frontage` away.
import ./figures
import ./geometry { Bounds, Interval, Point, Segment }
import ./parcel { Parcel }
import ./site { Block, Length }

// Some or all of one line.
pub data Part { start: Trim? = none, end: Trim? = none }

// Where a part stops, to the nearest grid point, and how much of the line that leaves out.
pub data Trim { at: Point, length: F64 }

// The parts of each of a parcel's lines that count as frontage.
pub type DeepParts { by_line: List<List<Part>> }

// A line runs behind a street if it's within 20 degrees of parallel to it.
const behind_slope = F64(20).to_radians().tan()

// Room for the errors of floats, in steps.
pub const hair = 0.000_001

pub fn DeepParts.new(block: Block, land: Parcel, min_frontage: Length) -> DeepParts {
  claim every i, parts in result.by_line {
    if land.pin(i).street(block) is none { parts.is_empty() }
  }

  runs = runs_of(land)
  by_line = List.filled_by(land.size(), position => {
    if land.pin(position).street(block) is none { return [] }
    parts_between(land.line(position), shallows_of(land, position, runs, min_frontage))
  })

  DeepParts { by_line }
}

// Returns one line's parts, in order. Positions wrap around, as they do in a parcel.
pub fn DeepParts.of_line(self, position: Int) -> [Part] {
  @by_line[if 0 <= position < @by_line.size { position } else { position.floor_mod(@by_line.size) }]
}

// Returns true if the street counts right up to this pin, from both sides.
pub fn DeepParts.meet_at(self, position: Int) -> Bool {
  before = @of_line(position - 1).last() else return false
  after = @of_line(position).first() else return false
  before.end is none and after.start is none
}

// Some of a parcel's lines in a row. On a finely drawn curve, most runs are too far from a line to
// be behind it, so it needn't be compared with every other.
data Run { first: Int, end: Int, bounds: Bounds }

const lines_per_run = 16

fn runs_of(land: Parcel) -> List<Run> {
  List.filled_by(land.size().ceil_div(lines_per_run), i => {
    (first, end) = (i * lines_per_run, min((i + 1) * lines_per_run, land.size()))
    corners = List.filled_by(end - first + 1, k => land.pin(first + k).at)
    Run { first, end, bounds: Bounds.of(corners) }
  })
}

// Returns how far along one line each of the others runs too close behind it.
fn shallows_of(land: Parcel, position: Int, runs: [Run], min_frontage: Length) -> List<Interval> {
  (line, depth) = (land.line(position), figures.least_breadth(min_frontage))
  (bounds, reach) = (line.bounds(), figures.least_breadth_rounded_up(min_frontage))
  var found = List<Interval>()
  for run in runs {
    if not run.bounds.is_within(reach, bounds) { continue }
    for other in run.first..run.end {
      if other == position { continue }
      found.push(line.alongside(land.line(other), depth, behind_slope) else continue)
    }
  }

  found
}

// Returns the parts of the line that none of the shallows covers, in order.
fn parts_between(line: Segment, shallows: [Interval]) -> List<Part> {
  if shallows.is_empty() { return [Part {}] }

  length = line.vector().length()
  var parts = List<Part>(), reached = 0.0
  for shallow in shallows.sorted_by(each => each.low) + [Interval { low: length, high: length }] {
    if shallow.low > reached + hair {
      (start, end) = (trim(line, reached), trim(line.reversed(), length - shallow.low))
      parts.push(Part { start, end })
    }

    reached = max(reached, shallow.high)
  }

  parts
}

// Takes a length off the start of a line. Less than a step is only rounding, as where a slanted
// notch has sides that should be square to the street.
fn trim(line: Segment, length: F64) -> Trim? {
  if length < 1.0 - hair { return none }
  Trim { at: Point.nearest(line.from.vector() + line.direction() * length), length }
}
