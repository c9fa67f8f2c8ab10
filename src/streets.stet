// Finds the corners of a block, and so which of its edges lie along the same street.
import ./geometry { Point, Segment }

// Streets that meet at 135 degrees or less make a corner. The spare degree allows for rounding.
const corner_turn = 44.0

// A turn this sharp is a corner of its own, and never one step of a rounded corner.
const sharp_turn = 60.0

// A curve that goes on for longer than this is a round block, and not a rounded corner.
const longest_rounding = 200.0

// How many steps from a straight line a point may be and still be on it. The last allows for
// coordinates that were written to two decimal places.
const straightness = [2.0, 4.0, 8.0, 15.0]

// What lies along one edge of a block's outline.
pub data Edge {
  street: Int?,  // The edges from one corner to the next share a number.
  starts_at_corner: Bool = false,
  is_rounding: Bool = false,  // The edge is part of a rounded or clipped corner.
}

// The outline is counterclockwise. A curve that's tighter than `radius` counts as a corner.
pub fn classify(outline: [Point], is_street: [Bool], radius: Int) -> List<Edge> {
  require is_street.size == outline.size

  bends = find_bends(outline, is_street)
  sides = classify_sides(bends.map(i => outline[i]), bends.map(i => is_street[i]), radius)
  List.filled_by(outline.size, i => {
    // The edges before the first bend are the end of the last side.
    side = (bends.partition_point(bend => bend <= i) - 1).floor_mod(bends.size)
    Edge { ..sides[side], starts_at_corner: sides[side].starts_at_corner and bends[side] == i }
  })
}

// Returns the positions of the points where the outline really bends, or a street ends. At any
// other point the turn is only rounding, and may even go the wrong way in the middle of a curve.
fn find_bends(outline: [Point], is_street: [Bool]) -> List<Int> {
  var bends = List.filled_by(outline.size, i => i)

  // The straightest go first, and every other one at a time, so that a curve stays evenly spaced.
  for tolerance in straightness {
    loop {
      count = bends.size
      var position = 0
      while position < bends.size and bends.size > 3 {
        before = bends[(position + bends.size - 1) % bends.size]
        after = bends[(position + 1) % bends.size]
        if is_street[before] == is_street[bends[position]]
            and is_straight(outline, before, after, tolerance) {
          _ = bends.remove(position)
        }

        position += 1
      }

      if bends.size == count { break }
    }
  }

  bends
}

fn is_straight(outline: [Point], from: Int, to: Int, tolerance: F64) -> Bool {
  chord = Segment { from: outline[from], to: outline[to] }
  for step in 1..(to - from).floor_mod(outline.size) {
    if chord.distance_to(outline[(from + step) % outline.size].vector()) > tolerance {
      return false
    }
  }

  true
}

// This outline has only the bends.
fn classify_sides(outline: [Point], is_street: [Bool], radius: Int) -> List<Edge> {
  size = outline.size
  lines = geometry.edges(outline)
  turns = List.filled_by(size, i => {
    before = (i + size - 1) % size
    if is_street[before] and is_street[i] {
      geometry.turn(lines[before].vector(), lines[i].vector())
    } else {
      0.0
    }
  })

  is_tight = List.filled_by(size, i => {
    ends = [turns[i], turns[(i + 1) % size]]
    ends.all(turn => 0.0 < turn < sharp_turn)
      and F64(lines[i].length()) < F64(radius) * (ends.sum() / 2.0).to_radians()
  })

  var edges = turns.map(turn => Edge { street: none, starts_at_corner: turn >= corner_turn })
  for first in 0..size {
    if is_tight[first] and not is_tight[(first + size - 1) % size] {
      var curve: List<Int> = [first]
      while is_tight[curve[curve.size - 1]] { curve.push((first + curve.size) % size) }
      mark_rounding(edit edges, curve, turns)
    }
  }

  number_streets(edit edges, is_street)
  edges
}

// If the curve through these points turns enough, it becomes one corner, halfway around.
fn mark_rounding(edit edges: List<Edge>, curve: [Int], turns: [F64]) {
  total = curve.sum(i => turns[i])
  if total < corner_turn or total > longest_rounding { return }

  var turned = 0.0
  for position, i in curve {
    edges[i].starts_at_corner = turned < total / 2.0 <= turned + turns[i]
    edges[i].is_rounding = position < curve.size - 1
    turned += turns[i]
  }
}

fn number_streets(edit edges: List<Edge>, is_street: [Bool]) {
  size = edges.size
  begins = List.filled_by(
    size,
    i => is_street[i] and (edges[i].starts_at_corner or not is_street[(i + size - 1) % size]),
  )
  first = begins.find(true) else 0
  var street = 0
  for step in 0..size {
    i = (first + step) % size
    if step > 0 and begins[i] { street += 1 }
    if is_street[i] { edges[i].street = street }
  }
}
