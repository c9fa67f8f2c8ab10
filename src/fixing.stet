// Checks the land that's fixed by hand, and fits it into its blocks.
import ./faults { Faults }
import ./figures { least_run, tolerance }
import ./geometry { Point, Segment }
import ./keeping { Request, Verdict }
import ./listing
import ./meeting { Sketch }
import ./parcel { Parcel }
import ./plots { Plots }
import ./remainder
import ./site { Block, KeptLot, Site }
import ./tracts
import ./zoning

// Returns the site with its tracts and these lots in place, or fails with every fault.
pub fn fix(given: Site, requests: [Request] = []) -> Site {
  var faults = Faults()
  listing.check_names(given, requests, edit faults)
  var blocks = List<Block>()
  for block in given.blocks {
    on_block = requests.filter(request => request.block == block.name)
    blocks.push(fix_block(given, block, on_block, edit faults))
  }

  listing.check_caps(given, requests, edit faults)
  if not faults.is_empty() { fail faults }
  Site { ..given, blocks }
}

fn fix_block(given: Site, block: Block, requests: [Request], edit faults: Faults) -> Block {
  var plots = Plots(block), fixed = Block { ..block, tracts: [] }
  for tract in block.tracts {
    fixed.tracts.push(tracts.fit(block, tract, edit plots, edit faults) else continue)
  }

  // Tracts that are tangled are reported below.
  taken = remainder.taken_by_tracts(fixed) catch _ { List<Segment>() }
  fixed.kept = Fitting { taken }.add_lots(given, block, requests, edit plots, edit faults)
  plots.check_overlaps(fixed, edit faults)
  fixed
}

// `taken` is the parts of the block's outline that tracts have.
type Fitting { taken: List<Segment> }

// One way to take a kept lot's outline. `ring` is its own points, counterclockwise.
data Reading { ring: List<Point>, verdict: Verdict }

// Returns the lawful lots, in the order given.
fn Fitting.add_lots(
  self,
  given: Site,
  block: Block,
  requests: [Request],
  edit plots: Plots,
  edit faults: Faults,
) -> List<KeptLot> {
  var readings = Map<Int, Reading>()
  for i, request in requests {
    ring = plots.admit("lot {request.id}", request.outline, edit faults) else continue
    if given.houses.any(house => house.name == request.house) {
      readings[i] = @read_lot(given, block, ring, request)
    } else {
      plots.add("lot {request.id}", ring)
    }
  }

  // A lot that's lawful as it's drawn goes first, so that the others can gain by coming to meet it.
  for i in readings.keys()
      .sorted_by(i => (not readings[i].is_lawful(), requests[i].footprint is none)) {
    readings[i] = @settle(given, block, plots, readings[i], requests[i])
    plots.add("lot {requests[i].id}", readings[i].ring)
  }

  var kept = List<KeptLot>()
  for i, reading in readings {
    Request { id, outline, .. } = requests[i]
    if reading.verdict.fault() is some(fault) { faults.add("lot {id}", fault) }
    if reading.verdict is :lawful(lot) {
      kept.push(KeptLot { id, outline: geometry.in_direction_of(outline, reading.ring), lot })
    }
  }

  kept
}

fn Reading.is_lawful(self) -> Bool { @verdict is :lawful(_) }

// A lot isn't moved if that would make it unlawful, or swing one of its lines over other land. Nor
// is one that's lawful as it stands and has a footprint. That may be from a printed plan, and has
// to come back exactly, however near its corners are to other land.
fn Fitting.settle(
  self,
  given: Site,
  block: Block,
  plots: Plots,
  alone: Reading,
  request: Request,
) -> Reading {
  drawn = geometry.counterclockwise(request.outline)
  if alone.is_lawful() and alone.ring == drawn and request.footprint is not none { return alone }

  ring = plots.moved_to_meet(drawn)
  if ring == alone.ring { return alone }
  if plots.would_swing(alone.ring, ring) { return alone }
  moved = @read_lot(given, block, ring, request)
  if moved.is_lawful() and moved.ring == ring { moved } else { alone }
}

fn gains_a_run(before: Parcel, after: Parcel) -> Bool {
  meeting.length_on_outline(after) >= meeting.length_on_outline(before) + least_run
}

fn Fitting.parcel_of(self, block: Block, ring: [Point]) -> Parcel {
  (close, loose) =
    (meeting.pinned(block, ring, 1, @taken), meeting.pinned(block, ring, tolerance, @taken))
  if gains_a_run(close, loose) { loose } else { close }
}

fn Fitting.read_lot(self, given: Site, block: Block, drawn: [Point], request: Request) -> Reading {
  moved = Sketch(block).moved_to_meet(drawn)
  ring = if gains_a_run(@parcel_of(block, drawn), @parcel_of(block, moved)) { moved } else { drawn }
  (land, unmoved) = (@parcel_of(block, ring), meeting.pinned(block, drawn, 1, @taken))

  // A lot may have been printed just off the outline, behind a neighbor's hairline.
  if land != unmoved and request.footprint is not none {
    reading = Reading(given, block, drawn, unmoved, request)
    if reading.verdict is :lawful(lot)
        and keeping.has_frontage(given, block, lot, request.frontage) {
      return reading
    }
  }

  Reading(given, block, ring, land, request)
}

fn Reading.new(
  given: Site,
  block: Block,
  ring: [Point],
  land: Parcel,
  request: Request,
) -> Reading {
  kind = given.houses.find_where(house => house.name == request.house) else panic("it's known")
  var verdict = keeping.judge(given, block, land, kind, request)

  // The block's points can add a sliver to the parcel that isn't in the printed area.
  if verdict is :lawful(_) and not zoning.is_large_enough(given.rules, Parcel.inland(ring)) {
    verdict = :breaks(:too_small)
  }

  Reading { ring, verdict }
}
