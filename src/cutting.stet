// Cuts one parcel in two, and joins two into one.
import ./geometry { Point, Vector }
import ./ground { Ground }
import ./parcel { Parcel, Pin }

// A cut that ends this many grid steps from a pin goes to the pin, so that no line is tiny.
pub const snap_steps = 10
const snap_distance = F64(snap_steps)

// A point on the parcel's line at `position`. It may be the line's start, but never its end.
pub data Spot { position: Int, at: Point }

// A path across a parcel, from one spot on its boundary to another.
pub data Cut { from: Spot, via: List<Point> = [], to: Spot }

// Where a ray leaves a parcel.
pub data Hit { position: Int, distance: F64 }

// Returns the spot on one of the parcel's lines that's closest to a place.
pub fn spot_near(ground: Ground, land: Parcel, position: Int, place: Vector) -> Spot {
  on_line = land.line(position).closest_to(place)
  for end in [position, position + 1] {
    at = land.pin(end).at
    if (at.vector() - on_line).length() <= snap_distance {
      return Spot { position: end.floor_mod(land.size()), at }
    }
  }

  // Rounding starts from the block's own edge each time, or the fixed land's, so that errors can't
  // add up along it.
  exact = match (land.pin(position).edge, land.pin(position).guide) {
    (some(edge), _) => geometry.edge(ground.block.outline, edge).closest_to(on_line)
    (none, some(number)) => ground.guides[number].closest_to(on_line)
    (none, none) => on_line
  }

  Spot { position: position.floor_mod(land.size()), at: Point.nearest(exact) }
}

// Follows a ray from inside the parcel. The direction's length has to be 1.
pub fn cast(land: Parcel, origin: Vector, direction: Vector) -> Hit? {
  var nearest: Hit? = none
  for position in 0..land.size() {
    line = land.line(position)
    outward = direction.cross(line.vector())
    if outward <= 0.0 { continue }
    to_line = line.from.vector() - origin
    distance = to_line.cross(line.vector()) / outward
    is_on_line = -1e-9 <= to_line.cross(direction) / outward <= 1.0 + 1e-9
    if is_on_line and 0.0 < distance < (nearest?.distance else F64.infinity()) {
      nearest = Hit { position, distance }
    }
  }

  nearest
}

// Follows a ray from a place on the boundary, which may have been rounded to just outside it.
pub fn cast_inward(land: Parcel, origin: Vector, direction: Vector) -> Hit? {
  hit = try cast(land, origin + direction * snap_distance, direction)
  Hit { ..hit, distance: hit.distance + snap_distance }
}

// Returns the straight cut from a spot to the far side of the parcel.
pub fn cut_across(ground: Ground, land: Parcel, from: Spot, direction: Vector) -> Cut? {
  origin = from.at.vector()
  hit = try cast_inward(land, origin, direction)
  Cut { from, to: spot_near(ground, land, hit.position, origin + direction * hit.distance) }
}

// Returns the parcel on the cut's left. It's only a true outline if the cut stays inside the land.
pub fn Cut.left_part(self, land: Parcel) -> Parcel { close(land, @to, @from, @via) }

pub fn Cut.right_part(self, land: Parcel) -> Parcel { close(land, @from, @to, @via.reversed()) }

// Follows the boundary from one spot to another, and comes back through the given points.
fn close(land: Parcel, first: Spot, last: Spot, way_back: [Point]) -> Parcel {
  var passed = (last.position - first.position).floor_mod(land.size())
  is_behind = land.line(first.position).dot(geometry.Segment { from: first.at, to: last.at }) < 0
  if passed == 0 and is_behind { passed = land.size() }

  var pins: List<Pin> = [Pin { ..land.pin(first.position), at: first.at }]
  for step in 1..=passed { pins.push(land.pin(first.position + step)) }
  if pins[pins.size - 1].at == last.at { pins.truncate(pins.size - 1) }
  pins.push(Pin { at: last.at, edge: none })
  for at in way_back { pins.push(Pin { at, edge: none }) }
  Parcel { pins }
}

// Returns the position of the line in `land` that's this one, walked the other way.
pub fn find_twin(land: Parcel, line: geometry.Segment) -> Int? {
  for position, pin in land.pins {
    if pin.at == line.to and land.pin(position + 1).at == line.from { return position }
  }

  none
}

// Returns the two parcels as one, if they're neighbors and that leaves no hole or pinch.
pub fn join(a: Parcel, b: Parcel) -> Parcel? {
  pins = (try unshared_pins(a, b)) + (try unshared_pins(b, a))
  joined = Parcel { pins }
  if geometry.is_outline(joined.ring()) { joined } else { none }
}

// Returns the pins that start the lines which `other` doesn't share, if those are a single run.
fn unshared_pins(land: Parcel, other: Parcel) -> List<Pin>? {
  size = land.size()
  is_shared = List.filled_by(size, i => find_twin(other, land.line(i)) is not none)
  [start] = List
      .filled_by(size, i => i)
      .filter(i => is_shared[(i + size - 1) % size] and not is_shared[i])
    else return none
  List.filled_by(is_shared.count(shared => not shared), step => land.pin(start + step))
}
