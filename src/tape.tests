// The survey's measuring tape: plain geometry in floats, which shares nothing with the program's.
import ./geometry { Point }
import ./report

pub type Place = (F64, F64)
pub type Line = (Place, Place)

// A grid step, for what's rounded to the grid, and an allowance for the errors of floats.
pub const step = 0.001
pub const hair = 0.000_001

pub fn units(steps: Int) -> F64 { F64(steps) / 1000.0 }

// Places are measured from a benchmark nearby, so that large coordinates cost no precision.
pub fn given_places(benchmark: Point, points: [Point]) -> List<Place> {
  points.map(point => (units(point.x - benchmark.x), units(point.y - benchmark.y)))
}

pub fn places(benchmark: Point, outline: report.Outline) -> List<Place> {
  outline.map(((x, y)) => (units(x.units - benchmark.x), units(y.units - benchmark.y)))
}

pub fn lines(ring: [Place]) -> List<Line> {
  List.filled_by(ring.size, i => (ring[i], ring[(i + 1) % ring.size]))
}

pub fn length(line: Line) -> F64 { (line.1.0 - line.0.0).hypot(line.1.1 - line.0.1) }

pub fn between(line: Line, part: F64) -> Place {
  (line.0.0 + (line.1.0 - line.0.0) * part, line.0.1 + (line.1.1 - line.0.1) * part)
}

// Returns the place that's so far along from the line's middle, and so far to its left.
pub fn offset(line: Line, along: F64, left: F64) -> Place {
  (x, y) = between(line, 0.5 + along / length(line))
  part = left / length(line)
  (x - (line.1.1 - line.0.1) * part, y + (line.1.0 - line.0.0) * part)
}

pub fn nearest(place: Place, line: Line) -> Place {
  (from, to) = line
  along = (place.0 - from.0) * (to.0 - from.0) + (place.1 - from.1) * (to.1 - from.1)
  between(line, (along / length(line).powi(2)).clamp(0.0, 1.0))
}

pub fn distance(place: Place, line: Line) -> F64 { length((place, nearest(place, line))) }

pub fn area(ring: [Place]) -> F64 { lines(ring).sum(((a, b)) => (a.0 - b.0) * (a.1 + b.1)) / 2.0 }

pub fn is_inside(place: Place, ring: [Place]) -> Bool {
  crossings = lines(ring).count(((a, b)) => {
    (a.1 > place.1) != (b.1 > place.1)
      and between((a, b), (place.1 - a.1) / (b.1 - a.1)).0 > place.0
  })

  crossings % 2 == 1
}

pub fn is_on(place: Place, ring: [Place]) -> Bool {
  lines(ring).any(line => distance(place, line) <= step)
}

// Returns how many degrees the second line is turned to the left of the first, from -180 to 180.
pub fn turn(before: Line, after: Line) -> F64 {
  degrees = heading(after) - heading(before)
  degrees - 360.0 * (degrees / 360.0).round()
}

fn heading(line: Line) -> F64 {
  (line.1.1 - line.0.1).atan2(line.1.0 - line.0.0).to_degrees()
}

// Returns the distance from a line to the nearest of a house's walls, which is 0 if it cuts one.
pub fn gap(house: [Place], line: Line) -> F64 {
  gaps = lines(house).map(wall => {
    if straddles(wall, line) and straddles(line, wall) { return 0.0 }
    from_ends = min(distance(line.0, wall), distance(line.1, wall))
    min(from_ends, min(distance(wall.0, line), distance(wall.1, line)))
  })

  gaps.min() else panic("a house has walls")
}

// Returns true if the line goes through a house, and doesn't just graze it.
pub fn cuts(house: [Place], line: Line) -> Bool {
  crosses(house, line)
    or [line.0, between(line, 0.5), line.1].any(
      place => is_inside(place, house) and not is_on(place, house)
    )
}

pub fn crosses(ring: [Place], line: Line) -> Bool {
  lines(ring).any(side => straddles(side, line) and straddles(line, side))
}

// Returns where two lines meet, even if it's at an end.
pub fn meeting(line: Line, other: Line) -> Place? {
  [along, along_other] = [(line, other), (other, line)].map(((own, across)) => {
    start = area([across.0, across.1, own.0])
    start / (start - area([across.0, across.1, own.1]))
  }) else panic("there are two")

  if 0.0 <= along <= 1.0 and 0.0 <= along_other <= 1.0 { between(line, along) } else { none }
}

fn straddles(line: Line, other: Line) -> Bool {
  offsets = [line.0, line.1].map(end => area([other.0, other.1, end]) * 2.0 / length(other))
  min(offsets[0], offsets[1]) < -hair and max(offsets[0], offsets[1]) > hair
}
