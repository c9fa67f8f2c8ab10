// Chooses where the lot lines of one row go, and which house each lot is for.
part spreading

import ./cutting { Cut }
import ./front { Front }
import ./frontage { frontage_on }
import ./ground { Ground }
import ./mix { Tally }
import ./parcel { Parcel }
import ./site { Block, Site }
import ./siting

// No lot line is closer than this to a row's end, since it could snap onto that end.
const least_margin = 100

// The range of stations whose lot lines all snap to the same pin.
const snap_reach = 2 * cutting.snap_steps

// A lot for a house of this kind, between two stations.
pub data Span { kind: Int, from: Int, to: Int }

// The land behind a front. It goes from `start` to `end`, which take in any rounded corners, and a
// lot line may only be from `first_cut` to `last_cut`.
pub type Row {
  given: read Site,
  ground: read Ground,
  land: read Parcel,
  front: read Front,
  start: Int,
  end: Int,
  first_cut: Int,
  last_cut: Int,
}

pub fn Row.new(given: Site, ground: Ground, land: Parcel, front: Front) -> Row? {
  block = ground.block
  (first, last) = try front.ends_in(land)
  length = front.length.round().to_int() else panic("a front's length is finite")
  start = -rounding_length(block, land, front.street, first - 1, -1)
  end = length + rounding_length(block, land, front.street, last, 1)

  // A sliver left beside a side street would take the corner from its neighbor.
  margins = [first - 1, last].map(position => {
    if land.pin(position).street(block) is none { least_margin } else { given.rules.min_frontage }
  })

  first_cut = max(start + margins[0], 0)
  last_cut = min(end - margins[1], length)
  Row { given, ground, land, front, start, end, first_cut, last_cut }
}

// Measures the street's part of a rounded corner, going one way from a line of the parcel.
fn rounding_length(block: Block, land: Parcel, street: Int, position: Int, way: Int) -> Int {
  var length = 0
  for step in 0..land.size() {
    pin = land.pin(position + way * step)
    if not pin.is_rounding(block) or pin.street(block) != street { break }
    length += land.line(position + way * step).length()
  }

  length
}

// Returns the row's lots in order. There may be gaps between them, where no house fits.
pub fn Row.slice(self, take tally: Tally) -> List<Span> {
  var spans = List<Span>(), from = @start, has_skipped = false
  loop {
    kinds = tally.wanted(@given.houses)
    if kinds.is_empty() or from >= @end { break }

    if @first_fit(kinds, from) is some(span) {
      spans.push(if has_skipped { Span { ..span, from: @latest_start(span) } } else { span })
      tally.add(span.kind)
      from = span.to
      has_skipped = false
    } else {
      from = @allowed(from + @given.rules.least_width(@given.houses) / 4)
      has_skipped = true
    }
  }

  @close_gaps(edit spans)
  @spread(edit spans)
  spans
}

// Returns the lot line at a station, through what's still undivided of the row.
pub fn Row.cut(self, rest: Parcel, station: Int) -> Cut? {
  @front.cut(@ground, rest, F64(station), @given.rules.min_frontage)
}

pub fn Row.is_end(self, station: Int) -> Bool { station == @start or station == @end }

// Returns the first station from this one on where a lot may end.
fn Row.allowed(self, station: Int) -> Int {
  if max(station, @first_cut) > @last_cut { @end } else { max(station, @first_cut) }
}

fn Row.fits(self, span: Span) -> Bool {
  if not [span.from, span.to].all(at => @is_end(at) or @first_cut <= at <= @last_cut) {
    return false
  }

  var land = copy @land
  if span.from != @start {
    land = (@cut(land, span.from) else return false).right_part(land)
  }

  if span.to != @end {
    land = (@cut(land, span.to) else return false).left_part(land)
  }

  land.size() >= 3
    and @is_frontage(span, land)
    and siting.make_lot(@given, @ground.block, land, @front.street, span.kind, :quick) is not none
}

// Land that reaches around a tract or a kept lot may have its frontage on the street's far stretch.
// As one of this row's lots, it would use up the land of that stretch's own row.
fn Row.is_frontage(self, span: Span, land: Parcel) -> Bool {
  if not @ground.meets_fixed_land() { return true }
  frontage =
    frontage_on(@ground.block, land, @front.street, @given.rules.min_frontage) else return false
  frontage.stretch.passes(@front.place(F64(span.from + span.to) / 2.0))
}

fn Row.usual_width(self, kind: Int) -> Int { @given.rules.width_for(@given.houses[kind]) }

// The most that being on a corner adds to a rectangular lot.
fn Row.corner_width(self) -> Int {
  rules = @given.rules
  max(rules.min_corner_frontage - rules.min_frontage, rules.setbacks.street_side)
}

// A house that needs a lot any wider than this is better off elsewhere.
fn Row.greatest_width(self, kind: Int) -> Int {
  for_area = @given.rules.min_area / @given.rules.depth_for(@given.houses[kind])
  @usual_width(kind) + max(@usual_width(kind), for_area) + @corner_width()
}

fn Row.first_fit(self, kinds: [Int], from: Int) -> Span? {
  for kind in kinds {
    if @narrowest(kind, from) is some(span) { return span }
  }

  none
}

fn Row.narrowest(self, kind: Int, from: Int) -> Span? {
  limit = from + @greatest_width(kind)
  longest_step = @greatest_width(kind) / 12

  // A lot that widens toward the back may need less frontage than a rectangle would.
  var too_narrow = from + @given.rules.min_frontage - 1
  var to = from + @usual_width(kind), step = 8
  while not @fits(Span { kind, from, to: @allowed(to) }) {
    if to >= limit or @allowed(to) == @end { return none }
    too_narrow = to
    to += step
    step = min(step * 8, longest_step)
  }

  to = boundary(to, too_narrow, at => @fits(Span { kind, from, to: @allowed(at) }))
  if @is_near_pin(to) {
    // Lines that snap to the pin are tilted, so bisecting may have missed the one that's square.
    for earlier in to - snap_reach..to {
      if @fits(Span { kind, from, to: earlier }) { return Span { kind, from, to: earlier } }
    }
  }

  Span { kind, from, to: @allowed(to) }
}

fn Row.is_near_pin(self, station: Int) -> Bool {
  far_end = (@cut(@land, station) else return false).to.at.vector()
  @land.pins.any(pin => (pin.at.vector() - far_end).length() <= F64(snap_reach))
}

// Returns how far along the street a lot could start, and still end where it does.
fn Row.latest_start(self, span: Span) -> Int {
  too_late = span.to - @given.rules.min_frontage + 1
  boundary(span.from, too_late, from => @fits(Span { ..span, from }))
}

// Bisects between a station that passes and one that doesn't, and returns one that just passes.
fn boundary(passing: Int, failing: Int, passes: fn(Int) -> Bool) -> Int {
  var good = passing, bad = failing

  // The answer is most often the one at hand, which a single try can show.
  var next = good + (bad - good).sign()
  while (bad - good).abs() > 1 {
    if passes(next) { good = next } else { bad = next }
    next = (good + bad) / 2
  }

  good
}
