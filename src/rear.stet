// Traces the line at the back of a row of lots.
import ./cutting
import ./front { Front }
import ./geometry { Point, Segment, Vector }
import ./parcel { Parcel }
import ./site { Block, HouseType, Rules }

// The depths that rows are designed to, in grid steps.
pub data Depths {
  least: F64,   // No house fits in a shallower row.
  needed: F64,  // A row gets this much, even if the row behind it then gets less than half.
  full: F64,    // A row is this deep where there's land to spare.
}

// A lot on a curve needs a little more depth than a rectangular one.
const curve_allowance = 1.1

const samples_per_lot = 3

pub fn Depths.new(rules: Rules, houses: [HouseType], design: HouseType) -> Depths {
  Depths {
    least: F64(rules.least_depth(houses)),
    needed: F64(rules.depth_for(design)),
    full: F64(rules.area_for(design) / rules.width_for(design)) * curve_allowance,
  }
}

pub fn Depths.times(self, factor: F64) -> Depths {
  Depths { ..self, needed: @needed * factor, full: @full * factor }
}

// A point on a rear line, `depth` from the street in the direction `inward`.
pub data Sample { at: Vector, inward: Vector, depth: F64 }

// One unbroken piece of a rear line. Between pieces, the row goes right across the land.
pub data RearLine { samples: List<Sample>, is_at_start: Bool, is_at_end: Bool }

pub fn trace(
  block: Block,
  land: Parcel,
  front: Front,
  depths: Depths,
  lot_width: Int,
) -> List<RearLine> {
  count = (F64(samples_per_lot) * front.length / F64(lot_width)).ceil().to_int()
    else panic("a length is finite")
  spacing = front.length / F64(count)

  probes = stations(block, land, front, spacing, count)
    .map(station => sample_at(block, land, front, depths, station, lot_width))

  var lines = List<RearLine>(), position = 0
  for run in probes.chunks_by(probe => probe is none) {
    samples = run.filter_map(probe => probe)
    if not samples.is_empty() {
      lines.push(RearLine {
        samples: without_loops(without_spikes(samples), spacing),
        is_at_start: position == 0,
        is_at_end: position + run.size == probes.size,
      })
    }

    position += run.size
  }

  lines
}

// An end is only sampled where the row will be closed off by a lot line, and not by a corner.
fn stations(block: Block, land: Parcel, front: Front, spacing: F64, count: Int) -> List<F64> {
  (first, last) = front.ends_in(land) else panic("the front is on this land")
  var found = List.filled_by(count, i => (F64(i) + 0.5) * spacing)
  if land.turn_at(first) < 45.0 and not land.pin(first - 1).is_rounding(block) {
    found.insert(0, 0.0)
  }

  if land.turn_at(last) < 45.0 and not land.pin(last).is_rounding(block) {
    found.push(front.length)
  }

  found
}

// Trims each part of the row that's deeper than its surroundings and under two lots wide.
fn without_spikes(samples: [Sample]) -> List<Sample> {
  width = 2 * samples_per_lot
  List.filled_by(samples.size, i => {
    Sample { at, inward, depth } = samples[i]

    // The sample keeps the depth that's reached all across some window that it's in.
    var trimmed = 0.0
    for first in i - width..=i {
      window = samples[max(first, 0)..min(first + width + 1, samples.size)]
      trimmed = max(trimmed, window.map(other => other.depth).min() else panic("it has the sample"))
    }

    Sample { at: at - inward * (depth - trimmed), inward, depth: trimmed }
  })
}

// Inside a bend, the line would otherwise double back and cross itself.
fn without_loops(samples: [Sample], spacing: F64) -> List<Sample> {
  var kept = List<Sample>()
  for sample in samples {
    if kept.last() is some(last) and (sample.at - last.at).cross(sample.inward) < spacing / 5.0 {
      continue
    }

    kept.push(sample)
  }

  kept
}

// Returns none where the row should take all the land that's behind this station.
fn sample_at(
  block: Block,
  land: Parcel,
  front: Front,
  depths: Depths,
  station: F64,
  lot_width: Int,
) -> Sample? {
  place = front.place(station)
  inward = front.inward(station, lot_width)
  hit = try cutting.cast_inward(land, place, inward)
  facing = inward.cross(land.line(hit.position).direction())
  var depth = if land.pin(hit.position).street(block) is not none and facing > 0.5 {
    try depths.between_streets(hit.distance, facing)
  } else {
    try depths.before_boundary(hit.distance)
  }

  // Past the middle of a tight curve, land is nearer to another part of the same street.
  while depth > depths.least / 2.0 and front.distance_to(place + inward * depth) < 0.85 * depth {
    depth *= 0.9
  }

  Sample { at: place + inward * depth, inward, depth }
}

// `facing` is the cosine of the angle between the two streets. They share the land evenly, unless
// it's too shallow for two rows, or deep enough to leave a third.
fn Depths.between_streets(self, distance: F64, facing: F64) -> F64? {
  spare = distance - @needed - @least / facing
  if spare < -1.0 { return none }

  halfway = distance * facing / (1.0 + facing)
  if halfway > 1.5 * @full { return @full }
  max(halfway, min(@needed + spare / 2.0, @needed * curve_allowance))
}

// Land that's shallower than a row is of no use as leftover, so it goes to the lots.
fn Depths.before_boundary(self, distance: F64) -> F64? {
  if distance < 2.0 * @full { none } else { @full }
}

// Drops the points that are within `tolerance` of a straighter line (Douglas and Peucker).
pub fn straighten(points: [Point], tolerance: F64) -> List<Point> {
  if points.size <= 2 { return points }

  chord = Segment { from: points[0], to: points[points.size - 1] }
  offsets = points[1..points.size - 1].map(point => chord.distance_to(point.vector()))
  farthest = offsets.find_max_by(offset => offset) else panic("there's a point between the ends")
  if offsets[farthest] <= tolerance { return [chord.from, chord.to] }
  before = straighten(points[..farthest + 2], tolerance)
  before + straighten(points[farthest + 1..], tolerance)[1..]
}
