// Cuts the land for one row of lots out of a larger piece.
import ./cutting { Cut, Spot }
import ./front { Front }
import ./geometry { Point, Vector }
import ./ground { Ground }
import ./parcel { Parcel }
import ./plat { Plat }
import ./rear { Depths, RearLine, Sample }
import ./site { Block }

// How a row ends where the street goes on around a bend. Its rear line may run on until it meets
// the street, which takes land from the next row, or be mitered, as at a picture frame's corner.
pub type Joint = run_on | mitered

// Cuts down the piece that has this front, and leaves the row at the same index. A cut that can't
// be made is left out, and then the row's lots are deeper or wider than they need to be.
pub fn carve(
  edit drawn: Plat,
  ground: Ground,
  index: Int,
  front: Front,
  depths: Depths,
  lot_width: Int,
  joint: Joint,
) {
  for line in rear.trace(ground.block, drawn.pieces[index].parcel, front, depths, lot_width) {
    cut = rear_cut(ground, drawn.pieces[index].parcel, front, line, joint, F64(lot_width) / 50.0)
      else continue
    _ = drawn.split(index, cut)
  }

  for end in End.all {
    cut = end_cut(ground, drawn.pieces[index].parcel, front, end, depths, lot_width) else continue
    _ = drawn.split(index, cut)
  }
}

// `way` is the direction around the parcel that leads away from the front at that end.
table End | way: Int {
  start   | -1
  finish  | 1
}

// Returns the positions of the pin at this end of the front, and of the line beyond it.
fn End.positions(self, land: Parcel, front: Front) -> (Int, Int)? {
  (first, last) = try front.ends_in(land)
  match self {
    :start => (first, first - 1)
    :finish => (last, last)
  }
}

// Extends a rear line to the boundary at both ends. The row is on the cut's right.
fn rear_cut(
  ground: Ground,
  land: Parcel,
  front: Front,
  line: RearLine,
  joint: Joint,
  tolerance: F64,
) -> Cut? {
  first = line.samples[0]
  last = line.samples[line.samples.size - 1]
  var opening: Miter? = none, closing: Miter? = none
  if joint == :mitered and line.is_at_start {
    opening = miter_at(ground.block, land, front, :start, first)
  }

  if joint == :mitered and line.is_at_end {
    closing = miter_at(ground.block, land, front, :finish, last)
  }

  var places = line.samples.map(sample => sample.at)
  if opening is some(miter) { places = miter.trim(places.reversed(), tolerance).reversed() }
  if closing is some(miter) { places = miter.trim(places, tolerance) }
  points = rear.straighten(places.map(place => Point.nearest(place)), tolerance)

  backward = first.at - points[min(1, points.size - 1)].vector()
  forward = last.at - points[max(points.size - 2, 0)].vector()
  from =
    opening?.corner else try tie_in(ground, land, front, :start, first, backward, line.is_at_start)
  to = closing?.corner else try tie_in(ground, land, front, :finish, last, forward, line.is_at_end)
  path = rear.straighten([from.at] + points + [to.at], tolerance)
  Cut { from, via: path[1..path.size - 1], to }
}

// A lot line that halves the bend at one end of a front, and meets the rear line at `back`.
data Miter { end: End, corner: Spot, back: Vector }

// `sample` is the rear line's nearest to that end.
fn miter_at(block: Block, land: Parcel, front: Front, end: End, sample: Sample) -> Miter? {
  (position, _) = try end.positions(land, front)
  if not land.is_street_bend(block, position) { return none }

  corner = Spot { position, at: land.pin(position).at }
  inward = inward_at(land, position)
  hit = try cutting.cast_inward(land, corner.at.vector(), inward)
  length = sample.depth / inward.dot(sample.inward)
  if not (0.0 < length < hit.distance) { return none }
  Miter { end, corner, back: corner.at.vector() + inward * length }
}

// Ends a rear line on the miter, without the places that overshoot it. Only those nearby do, since
// inside a loop the whole rear line may be on the miter's far side.
fn Miter.trim(self, places: [Vector], tolerance: F64) -> List<Vector> {
  line = @back - @corner.at.vector()
  onward = geometry.left_of(line.normalize_or_zero()) * F64(-@end.way)
  last = places.find_last_where(place => {
    (place - @back).dot(onward) < -tolerance or (place - @back).length() > line.length()
  }) else return [@back]

  places[..last + 1] + [@back]
}

// Returns the direction that halves the land's angle at a pin.
fn inward_at(land: Parcel, position: Int) -> Vector {
  along = land.line(position - 1).direction() + land.line(position).direction()
  geometry.left_of(along.normalize_or_zero())
}

// Returns where a rear line should meet the boundary, after its last sample toward one end. That's
// straight ahead, unless some other part of the boundary on that side is much nearer.
fn tie_in(
  ground: Ground,
  land: Parcel,
  front: Front,
  end: End,
  sample: Sample,
  heading: Vector,
  is_at_end: Bool,
) -> Spot? {
  (_, beyond) = try end.positions(land, front)
  behind = try cutting.cast(land, sample.at, sample.inward)

  // At the front's end, the line has to come back near that end, to close the row off.
  var candidates = List<Int>(), walked = 0.0
  for step in 0..=((behind.position - beyond) * end.way).floor_mod(land.size()) {
    if is_at_end and walked > 2.0 * sample.depth { break }
    position = (beyond + end.way * step).floor_mod(land.size())
    candidates.push(position)
    walked += land.line(position).vector().length()
  }

  nearest = try candidates.min_by(position => land.line(position).distance_to(sample.at))
  direction = heading.normalize_or_zero()
  if heading.length() > 1.0
      and cutting.cast(land, sample.at, direction) is some(ahead)
      and candidates.has(ahead.position)
      and ahead.distance < 1.5 * land.line(nearest).distance_to(sample.at) {
    return cutting.spot_near(ground, land, ahead.position, sample.at + direction * ahead.distance)
  }

  cutting.spot_near(ground, land, nearest, sample.at)
}

// Returns a cut that closes off a row whose land goes on past its front. The row is on its right.
fn end_cut(
  ground: Ground,
  land: Parcel,
  front: Front,
  end: End,
  depths: Depths,
  lot_width: Int,
) -> Cut? {
  (corner, beyond) = try end.positions(land, front)
  if land.turn_at(corner) >= 60.0 { return none }

  from = Spot { position: corner, at: land.pin(corner).at }
  across = try cutting.cut_across(ground, land, from, inward_at(land, corner))
  cut = match end {
    :start => across
    :finish => Cut { from: across.to, to: across.from }
  }

  // A corner lot keeps the land that's around its corner.
  is_corner =
    land.pin(corner).is_block_corner(ground.block) or land.pin(beyond).is_rounding(ground.block)
  worth_keeping = depths.full * if is_corner { 2.0 * depths.full } else { F64(lot_width) }
  if F64(cut.left_part(land).double_area()) / 2.0 > worth_keeping { cut } else { none }
}
