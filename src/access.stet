// Looks for a neck that cuts a house off from its lot's frontage.
//
// The shortest line that parts them either goes from a corner of the lot to the nearest place on a
// lot line, or rests on a corner of the house or the frontage that keeps it from being any shorter.
// So only those lines are tried.
import ./figures
import ./footprint { Corners }
import ./frontage { Frontage }
import ./geometry { Point, Segment, Vector }
import ./parcel { Parcel }
import ./site { Length }

// A neck may end between the grid's points, so it's measured in floats. This is room for their
// errors, in steps, so that a neck that's exactly wide enough passes.
const hair = 0.000_001

data Line { from: Vector, to: Vector }

// A lot, measured from its house's first corner so that large coordinates cost no precision. The
// fence is the lot's lines from the end of its frontage around to the start.
data Yard { house: Corners, origin: Vector, frontage: List<Line>, fence: List<Line> }

// A line that's too short, and the outline of the land behind it, measured from `origin`.
pub type Neck { origin: Vector, line: Line, behind: List<Vector> }

// A line from the fence's line at `first` to its line at `last`, which isn't an earlier one.
data Crossing { line: Line, first: Int, last: Int }

fn Crossing.new(from: Vector, first: Int, to: Vector, last: Int) -> Crossing {
  Crossing { line: Line { from, to }, first, last }
}

// Returns a straight line across the lot that's shorter than a quarter of `min_frontage`, and
// parts the whole house from the whole frontage. The house has to be inside the lot.
pub fn find_neck(house: Corners, land: Parcel, frontage: Frontage, min_frontage: Length) -> Neck? {
  Yard(house, land, frontage).find_neck(figures.least_breadth(min_frontage))
}

// Returns the grid points that are nearest to the neck's ends.
pub fn Neck.ends(self) -> List<Point> {
  [@line.from, @line.to].map(end => Point.nearest(@origin + end))
}

// Returns true if all of this house, on the same lot, is behind the neck.
pub fn Neck.cuts_off(self, house: Corners) -> Bool {
  walls = measured_from(@origin, geometry.edges(house))
  enters_house = @line.separates(walls)
    and walls.all(wall => max(wall.offset_of(@line.from), wall.offset_of(@line.to)) > hair)
  not enters_house and encloses(@behind, walls[0].from.mix(walls[2].from, 0.5))
}

fn Yard.new(house: Corners, land: Parcel, frontage: Frontage) -> Yard {
  origin = house[0].vector()
  Yard {
    house,
    origin,
    frontage: measured_from(origin, frontage.path().filter(line => line.from != line.to)),
    fence: measured_from(origin, frontage.fence(land)),
  }
}

fn measured_from(origin: Vector, lines: [Segment]) -> List<Line> {
  lines.map(line => Line { from: line.from.vector() - origin, to: line.to.vector() - origin })
}

// Returns the shortest line that parts the house from the frontage, if it's shorter than `width`.
fn Yard.find_neck(self, width: F64) -> Neck? {
  var crossings = @from_corners(width)
  pivots = @pivots()
  for pivot in pivots { crossings.append(@resting_on(pivot, pivots, width)) }

  crossings.retain(crossing => hair < crossing.line.length() < width - hair)
  for crossing in crossings.sorted_by(crossing => crossing.line.length()) {
    if @neck_at(crossing) is some(neck) { return neck }
  }

  none
}

// Returns the line between the frontage's ends, and those from each of the fence's corners to the
// nearest place on another of its lines.
fn Yard.from_corners(self, width: F64) -> List<Crossing> {
  end = @fence.last()?.to else return []
  corners = @fence.map(line => line.from) + [end]
  var found: List<Crossing> = [Crossing(corners[0], 0, end, @fence.size - 1)]
  for i, corner in corners {
    for j, other in @fence {
      nearest = other.closest_to(corner)
      length = (nearest - corner).length()
      if length >= width { continue }

      // A line isn't the shortest if its end could slide nearer, as it can all along a curve.
      if 0 < i < @fence.size
          and @fence[i - 1..i + 1].any(side => side.distance_to(nearest) < length - hair) {
        continue
      }

      found.push(
        if i <= j { Crossing(corner, i, nearest, j) } else { Crossing(nearest, j, corner, i - 1) }
      )
    }
  }

  found
}

// Returns the corners that a neck may touch but not cross: the house's, and those where the street
// bulges into the lot.
fn Yard.pivots(self) -> List<Vector> {
  var found = @house.map(corner => corner.vector() - @origin)
  for i in 1..@frontage.size {
    if @frontage[i - 1].offset_of(@frontage[i].to) < 0.0 { found.push(@frontage[i].from) }
  }

  found
}

// Returns lines through a pivot. Between two fence lines, one can turn about the pivot until it's
// at its shortest, or meets the end of one of them, or another pivot.
fn Yard.resting_on(self, pivot: Vector, pivots: [Vector], width: F64) -> List<Crossing> {
  var found = List<Crossing>()
  for first, a in @fence {
    spare = width - a.distance_to(pivot)
    if spare <= 0.0 { continue }
    for last in first + 1..@fence.size {
      b = @fence[last]
      if b.distance_to(pivot) >= spare or not may_be_between(pivot, a, b) { continue }
      stops = pivots + [a.from, a.to, b.from, b.to, pivot + shortest_way(pivot, a, b) * width]
      for stop in stops {
        sight = Line { from: pivot, to: stop }
        from = a.meeting(sight) else continue
        to = b.meeting(sight) else continue
        found.push(Crossing(from, first, to, last))
      }
    }
  }

  found
}

fn may_be_between(pivot: Vector, a: Line, b: Line) -> Bool {
  [a.from, a.to].any(one => [b.from, b.to].any(other => (one - pivot).dot(other - pivot) <= 0.0))
}

// Returns the direction of the shortest way from `a` to `b` through the pivot, if both went on
// forever. It bisects between the way that's square to one and the way that's square to the other.
fn shortest_way(pivot: Vector, a: Line, b: Line) -> Vector {
  (from_a, to_b) = (a.inward(), b.inward() * -1.0)
  var low = from_a, high = to_b
  for _ in 0..50 {
    middle = (low + high).normalize_or_zero()
    if growth(a.offset_of(pivot), from_a, middle) > growth(b.offset_of(pivot), to_b, middle) {
      high = middle
    } else {
      low = middle
    }
  }

  low
}

// Returns how fast the way to a line grows as it turns farther from the one that's square to it.
fn growth(distance: F64, square: Vector, way: Vector) -> F64 {
  cosine = square.dot(way)
  if cosine > 0.0 { distance * square.cross(way).abs() / (cosine * cosine) } else { F64.infinity() }
}

// Returns the line as a neck, if it and the fence between its ends close in all of the house and
// none of the frontage. It may leave the lot on its way, and then some shorter piece of it is a
// neck.
fn Yard.neck_at(self, crossing: Crossing) -> Neck? {
  Crossing { line, first, last } = crossing
  behind = [line.from] + @fence[first..last].map(side => side.to) + [line.to]
  for side in @frontage {
    middle = side.from.mix(side.to, 0.5)
    if line.separates([side]) and side.separates([line]) { return none }
    if encloses(behind, middle) and line.distance_to(middle) > hair { return none }
  }

  neck = Neck { origin: @origin, line, behind }
  if neck.cuts_off(@house) { neck } else { none }
}

fn encloses(ring: [Vector], place: Vector) -> Bool {
  var is_odd = false
  for i, corner in ring {
    (from, to) = (corner - place, ring[(i + 1) % ring.size] - place)
    rises = to.y > 0.0
    if (from.y > 0.0) != rises and (from.cross(to) > 0.0) == rises { is_odd = not is_odd }
  }

  is_odd
}

fn Line.length(self) -> F64 { (@to - @from).length() }
fn Line.inward(self) -> Vector { geometry.left_of((@to - @from).normalize_or_zero()) }

// This is how far the place is to the line's left.
fn Line.offset_of(self, place: Vector) -> F64 { @inward().dot(place - @from) }

fn Line.closest_to(self, place: Vector) -> Vector {
  along = (place - @from).dot(@to - @from) / (@to - @from).length_squared()
  @from.mix(@to, along.clamp(0.0, 1.0))
}

fn Line.distance_to(self, place: Vector) -> F64 { (@closest_to(place) - place).length() }

// Returns true if these lines have ends on both sides of this one.
fn Line.separates(self, lines: [Line]) -> Bool {
  lines.any(line => max(@offset_of(line.from), @offset_of(line.to)) > hair)
    and lines.any(line => min(@offset_of(line.from), @offset_of(line.to)) < -hair)
}

// Returns where this line first meets another that goes on forever.
fn Line.meeting(self, endless: Line) -> Vector? {
  (start, end) = (endless.offset_of(@from), endless.offset_of(@to))
  if start.abs() <= hair and end.abs() <= hair { return @closest_to(endless.from) }
  if start.abs() <= hair { return @from }
  if end.abs() <= hair { return @to }
  if start * end < 0.0 { @from.mix(@to, start / (start - end)) } else { none }
}
