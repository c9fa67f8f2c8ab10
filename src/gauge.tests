// The survey's gauge for necks. It tries lines between many places on a lot's boundary.
import ./tape { Line, Place, between, hair, is_inside, length, lines }

// Says that the line crosses the lot, with all of the house on one side and the frontage on the
// other. `fence` is the lot's lines from the end of its frontage around to the start.
pub fn parts(ring: [Place], fence: [Line], house: [Place], across: Line) -> Bool {
  first = fence.find_where(line => tape.distance(across.0, line) < hair) else return false
  last = fence.find_where(line => tape.distance(across.1, line) < hair) else return false
  if first > last { return parts(ring, fence, house, (across.1, across.0)) }

  beyond = [across.0] + fence[first..last].map(line => line.1) + [across.1]
  is_inside(between((house[0], house[2]), 0.5), beyond)
    and not has_some_on(across, house, :inside)
    and not has_some_on(across, ring, :outside)
}

type Side = inside | outside

// A line can get through at a corner without crossing a side, so it's tried between corners too.
fn has_some_on(line: Line, ring: [Place], side: Side) -> Bool {
  touched = ring.filter(corner => tape.distance(corner, line) < hair)
  stops = (touched + [line.0, line.1]).sorted_by(stop => length((line.0, stop)))
  tape.crosses(ring, line) or lines(stops).any(piece => {
    middle = between(piece, 0.5)
    is_inside(middle, ring) == (side == :inside)
      and lines(ring).all(edge => tape.distance(middle, edge) >= hair)
  })
}

// Returns such a line that's shorter than `width`, if there's one between places `spacing` apart.
pub fn find_neck(ring: [Place], fence: [Line], house: [Place], width: F64, spacing: F64) -> Line? {
  marks = fence.map(line => {
    count = (length(line) / spacing).ceil().to_int() else panic("a length is finite")
    List.filled_by(count + 1, i => between(line, F64(i) / F64(count)))
  })

  for i, own_marks in marks {
    for j, other in fence {
      for from in own_marks {
        if i == j or tape.distance(from, other) >= width { continue }
        for to in [tape.nearest(from, other)] + marks[j] {
          if length((from, to)) < width - hair and parts(ring, fence, house, (from, to)) {
            return (from, to)
          }
        }
      }
    }
  }

  none
}

// Returns the ring's lines that aren't in the frontage, starting from the frontage's end.
pub fn fence_of(ring: [Place], frontage: [Line]) -> List<Line> {
  around = lines(ring)
  start = around.find(frontage[0]) else panic("the frontage is on the ring")
  (around + around)[start + frontage.size..start + ring.size]
}
