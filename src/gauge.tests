// The survey's gauges for necks and shallow land. They try lines from many places on a lot's
// boundary.
import ./tape { Line, Place, between, hair, is_inside, length, lines }

// Says that the line crosses the lot, with all of the house on one side and the frontage on the
// other. `fence` is the lot's lines from the end of its frontage around to the start.
pub fn parts(ring: [Place], fence: [Line], house: [Place], across: Line) -> Bool {
  first = fence.find_where(line => tape.distance(across.0, line) < hair) else return false
  last = fence.find_where(line => tape.distance(across.1, line) < hair) else return false
  if first > last { return parts(ring, fence, house, (across.1, across.0)) }

  beyond = [across.0] + fence[first..last].map(line => line.1) + [across.1]
  is_inside(between((house[0], house[2]), 0.5), beyond)
    and not has_some_on(across, house, :inside)
    and not has_some_on(across, ring, :outside)
}

type Side = inside | outside

// A line can get through at a corner without crossing a side, so it's tried between corners too.
fn has_some_on(line: Line, ring: [Place], side: Side) -> Bool {
  touched = ring.filter(corner => tape.distance(corner, line) < hair)
  stops = (touched + [line.0, line.1]).sorted_by(stop => length((line.0, stop)))
  tape.crosses(ring, line) or lines(stops).any(piece => {
    middle = between(piece, 0.5)
    is_inside(middle, ring) == (side == :inside)
      and lines(ring).all(edge => tape.distance(middle, edge) >= hair)
  })
}

// Returns such a line that's shorter than `width`, if there's one between places `spacing` apart.
pub fn find_neck(ring: [Place], fence: [Line], house: [Place], width: F64, spacing: F64) -> Line? {
  marks = fence.map(line => {
    count = (length(line) / spacing).ceil().to_int() else panic("a length is finite")
    List.filled_by(count + 1, i => between(line, F64(i) / F64(count)))
  })

  for i, own_marks in marks {
    for j, other in fence {
      for from in own_marks {
        if i == j or tape.distance(from, other) >= width { continue }
        for to in [tape.nearest(from, other)] + marks[j] {
          if length((from, to)) < width - hair and parts(ring, fence, house, (from, to)) {
            return (from, to)
          }
        }
      }
    }
  }

  none
}

// Returns the ring's lines that aren't in the frontage, starting from the frontage's end.
pub fn fence_of(ring: [Place], frontage: [Line]) -> List<Line> {
  around = lines(ring)
  start = around.find(frontage[0]) else panic("the frontage is on the ring")
  (around + around)[start + frontage.size..start + ring.size]
}

// Says that going straight in from this part of the way along a line, you'd meet another of the
// ring's lines in less than `depth`, and that it's within 20 degrees of parallel.
pub fn is_shallow(ring: [Place], line: Line, part: F64, depth: F64) -> Bool {
  rod = (between(line, part), tape.offset(line, (part - 0.5) * length(line), depth - hair))
  lines(ring).any(other => {
    other != line
      and tape.meeting(rod, other) is not none
      and not (20.0 < tape.turn(line, other).abs() < 160.0)
  })
}

// Returns the places in the middle of a line where shallow land starts or ends, in order. Each is
// opposite a corner of the ring, or a place where the ring is just `depth` away.
pub fn shallow_ends(ring: [Place], line: Line, depth: F64) -> List<Place> {
  size = length(line)
  behind = (tape.offset(line, -size / 2.0, depth), tape.offset(line, size / 2.0, depth))
  marks = ring + lines(ring).filter_map(other => tape.meeting(behind, other))
  var stops: List<F64> = [0.0]
  for along in marks.map(mark => length((line.0, tape.nearest(mark, line)))).sorted_by(at => at) {
    if along > stops[stops.size - 1] + hair { stops.push(along) }
  }

  verdicts = List.filled_by(stops.size - 1, i => {
    is_shallow(ring, line, (stops[i] + stops[i + 1]) / 2.0 / size, depth)
  })

  var ends = List<Place>()
  for i in 1..verdicts.size {
    // Shallow land that overhangs an end by less than a step is rounding.
    to_end = if verdicts[i] { size - stops[i] } else { stops[i] }
    if verdicts[i] != verdicts[i - 1] and to_end >= tape.step - 1e-9 {
      ends.push(between(line, stops[i] / size))
    }
  }

  ends
}
