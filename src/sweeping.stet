// Moves a house back from the street, to find each place where a gap opens for it.
//
// Trying every 0.1 would take too long on a deep lot. But an obstacle is convex, so if a house is
// too wide to pass between two of them at two distances from the street, it's too wide all the way
// from one to the other. That rules out most stretches at a glance, and the others are halved.
part of siting

// How far past its opening a gap may be tried, and how much room is left for rounding, in steps.
// A gap is only tried once, so a house that's in it mustn't be lost to rounding. With
// `slant_margin`, the two have to add up to less than the 0.1 that a house has to spare.
const sweep_step = 80.0
const sweep_margin = 10.0

// Returns a value of y for the front wall in every gap that's wide enough for the house, in order.
// `necks` has the values of y that each known neck spans.
fn swept_walls(
  obstacles: [Obstacle],
  necks: [Interval],
  range: Interval,
  house: HouseType,
) -> List<F64> {
  if range.low > range.high { [] } else { [range.low] + openings(obstacles, necks, range, house) }
}

// Returns a value of y just past each place in the range where a new gap may open. Beside a neck
// that's every step, since a house can come out from behind one without leaving its gap.
fn openings(
  obstacles: [Obstacle],
  necks: [Interval],
  range: Interval,
  house: HouseType,
) -> List<F64> {
  swept = Interval { low: range.low, high: range.high + F64(house.depth) }
  near = obstacles.filter(obstacle => obstacle.shadow(swept) is not none)
  is_beside_a_neck = necks.any(neck => neck.low <= swept.high and swept.low <= neck.high)
  if not is_beside_a_neck and has_no_new_gap(near, range, house) { return [] }
  if range.high - range.low <= sweep_step { return [range.high] }

  middle = (range.low + range.high) / 2.0
  openings(near, necks, Interval { ..range, high: middle }, house)
    + openings(near, necks, Interval { ..range, low: middle }, house)
}

// An obstacle's shadows, with the front wall at each end of a range.
data Shadows { before: Interval, after: Interval }

// Returns true if every gap in the range has the same obstacles on each side as one at its start.
fn has_no_new_gap(obstacles: [Obstacle], range: Interval, house: HouseType) -> Bool {
  var shadows = List<Shadows>()
  for obstacle in obstacles {
    before = obstacle.shadow(band_at(range.low, house)) else return false
    after = obstacle.shadow(band_at(range.high, house)) else return false
    shadows.push(Shadows { before, after })
  }

  // Each is compared with the one that reaches farthest of those on its left.
  shadows.sort_by(shadow => shadow.before.low)
  var left = shadows.first() else return true
  for right in shadows[1..] {
    have_crossed = fits_between(right.after, left.after, house)
    have_parted = fits_between(left.after, right.after, house)
      and not fits_between(left.before, right.before, house)
    if have_crossed or have_parted { return false }
    if right.before.high > left.before.high { left = right }
  }

  true
}

fn fits_between(left: Interval, right: Interval, house: HouseType) -> Bool {
  right.low - left.high >= F64(house.width)
}
