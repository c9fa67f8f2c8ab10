// Finds the corners of a block, and so which of its edges lie along the same street.
import ./geometry { Point }

// Streets that meet at 135 degrees or less make a corner. The spare degree allows for rounding.
const corner_turn = 44.0

// A turn this sharp is a corner of its own, and never one step of a rounded corner.
const sharp_turn = 60.0

// A curve that goes on for longer than this is a round block, and not a rounded corner.
const longest_rounding = 200.0

// What lies along one edge of a block's outline.
pub data Edge {
  street: Int?,  // The edges from one corner to the next share a number.
  starts_at_corner: Bool = false,
  is_rounding: Bool = false,  // The edge is part of a rounded or clipped corner.
}

// The outline is counterclockwise. A curve that's tighter than `radius` counts as a corner.
pub fn classify(outline: [Point], is_street: [Bool], radius: Int) -> List<Edge> {
  require is_street.size == outline.size

  size = outline.size
  lines = geometry.edges(outline)
  turns = List.filled_by(size, i => {
    before = (i + size - 1) % size
    if is_street[before] and is_street[i] {
      geometry.turn(lines[before].vector(), lines[i].vector())
    } else {
      0.0
    }
  })

  is_tight = List.filled_by(size, i => {
    ends = [turns[i], turns[(i + 1) % size]]
    ends.all(turn => 0.0 < turn < sharp_turn)
      and F64(lines[i].length()) < F64(radius) * (ends.sum() / 2.0).to_radians()
  })

  var edges = turns.map(turn => Edge { street: none, starts_at_corner: turn >= corner_turn })
  for first in 0..size {
    if is_tight[first] and not is_tight[(first + size - 1) % size] {
      var curve: List<Int> = [first]
      while is_tight[curve[curve.size - 1]] { curve.push((first + curve.size) % size) }
      mark_rounding(edit edges, curve, turns)
    }
  }

  number_streets(edit edges, is_street)
  edges
}

// If the curve through these points turns enough, it becomes one corner, halfway around.
fn mark_rounding(edit edges: List<Edge>, curve: [Int], turns: [F64]) {
  total = curve.sum(i => turns[i])
  if total < corner_turn or total > longest_rounding { return }

  var turned = 0.0
  for position, i in curve {
    edges[i].starts_at_corner = turned < total / 2.0 <= turned + turns[i]
    edges[i].is_rounding = position < curve.size - 1
    turned += turns[i]
  }
}

fn number_streets(edit edges: List<Edge>, is_street: [Bool]) {
  size = edges.size
  begins = List.filled_by(
    size,
    i => is_street[i] and (edges[i].starts_at_corner or not is_street[(i + size - 1) % size]),
  )
  first = begins.find(true) else 0
  var street = 0
  for step in 0..size {
    i = (first + step) % size
    if step > 0 and begins[i] { street += 1 }
    if is_street[i] { edges[i].street = street }
  }
}
