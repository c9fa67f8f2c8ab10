import ./geometry { Bounds }
import ./samples { block }
import ./shapes { at, grid_boxes, grid_stops, rotated }

// Besides its corners, the outline has each grid point along it whose bit is set in `extra`.
fn drawn(box: Bounds, extra: u16, degrees: Int) -> Block {
  Bounds { left, bottom, right, top } = box
  around = List.filled_by(right - left, i => (left + i, bottom))
    + List.filled_by(top - bottom, i => (right, bottom + i))
    + List.filled_by(right - left, i => (right - i, top))
    + List.filled_by(top - bottom, i => (left, top - i))
  kept = around.filter(((x, y)) => {
    ([left, right].has(x) and [bottom, top].has(y)) or (extra >> (4 * y + x)) & 1 == 1
  })

  block(rotated(kept.map(((x, y)) => at(grid_stops[x], grid_stops[y])), degrees))
}

test "rectangles overlap just when they share land, whatever points they're drawn with" (
  extra: u16,
  degrees: u8,
) {
  // Each grid point is in the one outline or the other.
  all_boxes = grid_boxes()
  seconds = all_boxes.map(box => drawn(box, ~extra, degrees))
  for a in all_boxes {
    first = drawn(a, extra, degrees)
    for i, b in all_boxes {
      share_land = a.left < b.right and b.left < a.right and a.bottom < b.top and b.bottom < a.top
      expect (enters(first, seconds[i]) or enters(seconds[i], first)) == share_land
    }
  }
}
