// Checks the land that's fixed by hand, and fits it into its blocks.
import ./figures { tolerance }
import ./geometry { Bounds, Point, Segment }
import ./keeping { Request, Verdict }
import ./meeting { Sketch }
import ./overlaps
import ./parcel { Parcel }
import ./remainder
import ./site { Block, KeptLot, Site, Tract }
import ./zoning

// What's wrong with each faulty lot or tract, by a label such as "tract Park".
pub type Faults { by_label: Map<Text, List<Text>> = Map() }

fn Faults.add(edit self, label: Str, fault: Str) {
  @by_label.get_or_insert(label, []).push_unique(fault)
}

pub fn Faults.lines(self) -> List<Text> {
  @by_label.map((label, faults) => "{label} {faults.join(", and ")}")
}

// The land of a tract or a kept lot, counterclockwise.
data Plot { label: Text, ring: List<Point>, bounds: Bounds }

// A block's fixed land so far. `taken` is the stretches of its outline that tracts have.
type Fitting { sketch: Sketch, plots: List<Plot> = [], taken: List<Segment> = [] }

// Returns the site with its tracts and these lots in place, or fails with every fault.
pub fn fix(given: Site, requests: [Request] = []) -> Site {
  var faults = Faults {}
  for name in repeated(given.blocks.flat_map(block => block.tracts.map(tract => copy tract.name))) {
    faults.add("tract {name}", "is listed more than once")
  }

  check_names(given, requests, edit faults)
  var blocks = List<Block>()
  for block in given.blocks {
    on_block = requests.filter(request => request.block == block.name)
    blocks.push(fix_block(given, block, on_block, edit faults))
  }

  check_caps(given, requests, edit faults)
  if not faults.by_label.is_empty() { fail faults }
  Site { ..given, blocks }
}

fn check_names(given: Site, requests: [Request], edit faults: Faults) {
  for id in repeated(requests.map(request => copy request.id)) {
    faults.add("lot {id}", "is listed more than once")
  }

  for request in requests {
    if not given.blocks.any(block => block.name == request.block) {
      faults.add("lot {request.id}", "is in an unknown block, {request.block}")
    }

    if not given.houses.any(house => house.name == request.house) {
      faults.add("lot {request.id}", "has an unknown house type, {request.house}")
    }
  }
}

fn check_caps(given: Site, requests: [Request], edit faults: Faults) {
  for house in given.houses {
    count = requests.count(request => request.house == house.name)
    if house.cap is some(cap) and count > cap {
      lots = count.with_noun("kept lot", "kept lots")
      faults.add("house type {house.name}", "is on {lots}, and its cap is {cap}")
    }
  }
}

fn repeated(names: [Text]) -> List<Text> {
  var counts = Map<Text, Int>()
  for name in names { counts.increment(name) }
  counts.keys().filter(name => counts[name] > 1)
}

fn fix_block(given: Site, block: Block, requests: [Request], edit faults: Faults) -> Block {
  var fitting = Fitting { sketch: Sketch(block) }, fixed = Block { ..block, tracts: [] }
  for tract in block.tracts {
    fixed.tracts.push(fitting.add_tract(block, tract, edit faults) else continue)
  }

  // Tracts that are tangled are reported below.
  fitting.taken = remainder.taken_by_tracts(fixed) catch _ { [] }
  fixed.kept = fitting.add_lots(given, block, requests, edit faults)
  fitting.check_overlaps(edit faults)
  if fitting.plots.all(plot => not faults.by_label.has(plot.label)) {
    fitting.check_remainder(fixed, edit faults)
  }

  fixed
}

fn Fitting.add_tract(edit self, block: Block, tract: Tract, edit faults: Faults) -> Tract? {
  label = "tract {tract.name}"
  drawn = try @ring_in(block, label, tract.outline, edit faults)
  (alone, moved) = (met(Sketch(block), drawn), met(@sketch, drawn))
  ring = if @overlaps_any(moved) and not @overlaps_any(alone) { alone } else { moved }
  if meeting.length_on_outline(meeting.pinned(block, ring, tolerance)) <= 2 * tolerance {
    faults.add(label, "has no access, since it shares no stretch of its block's outline")
  }

  // The lot behind such a tract would be off the street when it's new, and on it when it's kept.
  if meeting.backward_lines(block, Sketch(block).meet(drawn))
      .any(line => line.length() >= least_run) {
    faults.add(label, "touches itself, where it's less than 0.003 wide along its block's outline")
  }

  @add(label, ring)
  Tract { name: tract.name, outline: in_direction_of(tract.outline, ring) }
}

// One way to take a kept lot's outline. `ring` is its own points, counterclockwise.
data Reading { ring: List<Point>, verdict: Verdict }

// Returns the lawful lots, in the order given.
fn Fitting.add_lots(
  edit self,
  given: Site,
  block: Block,
  requests: [Request],
  edit faults: Faults,
) -> List<KeptLot> {
  var readings = Map<Int, Reading>()
  for i, request in requests {
    ring = @ring_in(block, "lot {request.id}", request.outline, edit faults) else continue
    if given.houses.any(house => house.name == request.house) {
      readings[i] = @read_lot(given, block, ring, request)
    } else {
      @add("lot {request.id}", ring)
    }
  }

  // A lot that's lawful as it's drawn goes first, so that the others can gain by coming to meet it.
  for i in readings.keys()
      .sorted_by(i => (not readings[i].is_lawful(), requests[i].footprint is none)) {
    readings[i] = @settle(given, block, readings[i], requests[i])
    @add("lot {requests[i].id}", readings[i].ring)
  }

  var kept = List<KeptLot>()
  for i, reading in readings {
    Request { id, outline, .. } = requests[i]
    if reading.verdict.fault() is some(fault) { faults.add("lot {id}", fault) }
    if reading.verdict is :lawful(lot) {
      kept.push(KeptLot { id, outline: in_direction_of(outline, reading.ring), lot })
    }
  }

  kept
}

fn Reading.is_lawful(self) -> Bool { @verdict is :lawful(_) }

// A lot isn't moved if that would make it unlawful, or swing one of its lines over other land. Nor
// is one that's lawful as it stands and has a footprint. That may be from a printed plan, and has
// to come back exactly, however near its corners are to other land.
fn Fitting.settle(self, given: Site, block: Block, alone: Reading, request: Request) -> Reading {
  drawn = geometry.counterclockwise(request.outline)
  if alone.is_lawful() and alone.ring == drawn and request.footprint is not none { return alone }

  ring = met(@sketch, drawn)
  if ring == alone.ring { return alone }
  if @overlaps_any(ring) and not @overlaps_any(alone.ring) { return alone }
  moved = @read_lot(given, block, ring, request)
  if moved.is_lawful() and moved.ring == ring { moved } else { alone }
}

// A line that runs just off the block's outline is moved onto it, or a lot could miss its
// street by rounding. One that only grazes the outline, for less than this many steps, isn't.
const least_run = 100

fn gains_a_run(before: Parcel, after: Parcel) -> Bool {
  meeting.length_on_outline(after) >= meeting.length_on_outline(before) + least_run
}

fn Fitting.parcel_of(self, block: Block, ring: [Point]) -> Parcel {
  (close, loose) =
    (meeting.pinned(block, ring, 1, @taken), meeting.pinned(block, ring, tolerance, @taken))
  if gains_a_run(close, loose) { loose } else { close }
}

fn Fitting.read_lot(self, given: Site, block: Block, drawn: [Point], request: Request) -> Reading {
  moved = met(Sketch(block), drawn)
  ring = if gains_a_run(@parcel_of(block, drawn), @parcel_of(block, moved)) { moved } else { drawn }
  (land, unmoved) = (@parcel_of(block, ring), meeting.pinned(block, drawn, 1, @taken))

  // A lot may have been printed just off the outline, behind a neighbor's hairline.
  if land != unmoved and request.footprint is not none {
    reading = Reading(given, block, drawn, unmoved, request)
    if reading.verdict is :lawful(lot)
        and keeping.has_frontage(given, block, lot, request.frontage) {
      return reading
    }
  }

  Reading(given, block, ring, land, request)
}

fn Reading.new(
  given: Site,
  block: Block,
  ring: [Point],
  land: Parcel,
  request: Request,
) -> Reading {
  kind = given.houses.find_where(house => house.name == request.house) else panic("it's known")
  var verdict = keeping.judge(given, block, land, kind, request)

  // The block's points can add a sliver to the parcel that isn't in the printed area.
  if verdict is :lawful(_) and not zoning.is_large_enough(given.rules, Parcel.inland(ring)) {
    verdict = :breaks(:too_small)
  }

  Reading { ring, verdict }
}

// Returns the outline counterclockwise, unless it can't be any land of this block.
fn Fitting.ring_in(
  edit self,
  block: Block,
  label: Str,
  outline: [Point],
  edit faults: Faults,
) -> List<Point>? {
  if not geometry.is_simple(outline) {
    faults.add(label, "needs an outline of 3 or more points that doesn't touch or cross itself")
    return none
  }

  ring = geometry.counterclockwise(outline)
  if not overlaps.leaves(ring, block.outline) { return ring }

  // It may overlap others as well.
  faults.add(label, "leaves block {block.name}")
  @add(label, ring)
  none
}

// Returns the ring with its corners moved to meet what's there, unless it's too fine for that.
fn met(sketch: Sketch, ring: [Point]) -> List<Point> {
  moved = geometry.without_repeats(sketch.meet(ring))
  if geometry.is_outline(moved) { moved } else { ring }
}

fn Fitting.add(edit self, label: Str, ring: [Point]) {
  @sketch.add(ring)
  @plots.push(Plot { label, ring, bounds: Bounds.of(ring) })
}

fn Fitting.overlaps_any(self, ring: [Point]) -> Bool {
  not @overlapped_by(ring, @plots.size).is_empty()
}

// Returns the labels of the plots that the ring overlaps, among the first so many.
fn Fitting.overlapped_by(self, ring: [Point], count: Int) -> List<Text> {
  bounds = Bounds.of(ring)
  @plots[..count]
    .filter(plot => bounds.is_within(0, plot.bounds) and overlaps.overlap(ring, plot.ring))
    .map(plot => copy plot.label)
}

fn in_direction_of(given: [Point], ring: [Point]) -> List<Point> {
  if geometry.double_area(given) < 0 { ring.reversed() } else { ring }
}

fn Fitting.check_overlaps(self, edit faults: Faults) {
  for i, plot in @plots {
    for other in @overlapped_by(plot.ring, i) {
      faults.add(other, "overlaps {plot.label}")
      faults.add(plot.label, "overlaps {other}")
    }
  }
}

// An overlap that's barely more than rounding may only show when the rest of the land is traced.
fn Fitting.check_remainder(self, fixed: Block, edit faults: Faults) {
  _ = remainder.of(fixed) catch tangle {
    near = @plots.filter(plot => comes_near(plot.ring, tangle.points))
    labels = (if near.is_empty() { @plots[..] } else { near[..] }).map(plot => copy plot.label)
    for label in labels {
      others = labels.filter(other => other != label) + ["the outline of block {fixed.name}"]
      faults.add(label, "overlaps {others.join(" or ")} by a little more than rounding")
    }

    return
  }
}

// A corner is moved once to meet others, and may be again while the land is traced.
fn comes_near(ring: [Point], points: [Point]) -> Bool {
  geometry.edges(ring).any(line => points.any(point => not line.keeps_from(point, 2 * tolerance)))
}
