// Checks the land that's fixed by hand, and fits it into its blocks.
import ./faults { Faults }
import ./geometry { Segment }
import ./keeping { Request }
import ./listing
import ./plots { Plots }
import ./remainder
import ./settling { Candidate }
import ./site { Block, KeptLot, Site }
import ./tracts

// Returns the site with its tracts and these lots in place, or fails with every fault.
pub fn fix(given: Site, requests: [Request] = []) -> Site {
  var faults = Faults()
  listing.check_names(given, requests, edit faults)
  var blocks = List<Block>()
  for block in given.blocks {
    on_block = requests.filter(request => request.block == block.name)
    blocks.push(fix_block(given, block, on_block, edit faults))
  }

  listing.check_caps(given, requests, edit faults)
  if not faults.is_empty() { fail faults }
  Site { ..given, blocks }
}

fn fix_block(given: Site, block: Block, requests: [Request], edit faults: Faults) -> Block {
  var plots = Plots(block), fixed = Block { ..block, tracts: [] }
  for tract in block.tracts {
    fixed.tracts.push(tracts.fit(block, tract, edit plots, edit faults) else continue)
  }

  // Tracts that are tangled are reported below.
  taken = remainder.taken_by_tracts(fixed) catch _ { List<Segment>() }
  fixed.kept = fit_lots(given, block, taken, requests, edit plots, edit faults)
  plots.check_overlaps(fixed, edit faults)
  fixed
}

// Adds the lots to the plots, and returns the lawful ones in the order given.
fn fit_lots(
  given: Site,
  block: Block,
  taken: [Segment],
  requests: [Request],
  edit plots: Plots,
  edit faults: Faults,
) -> List<KeptLot> {
  var candidates = List<Candidate>()
  for request in requests {
    drawn = plots.admit(request.label(), request.outline, edit faults) else continue
    match given.houses.find_where(house => house.name == request.house) {
      some(kind) => candidates.push(Candidate { given, block, taken, request, kind, drawn })
      none => plots.add(request.label(), drawn)  // It can't be judged, but may overlap others.
    }
  }

  var kept = List<KeptLot>()
  for i, outcome in settling.settle(candidates, edit plots) {
    request = candidates[i].request
    if outcome.verdict.fault() is some(fault) { faults.add(request.label(), fault) }
    if outcome.verdict is :lawful(lot) {
      outline = geometry.in_direction_of(request.outline, outcome.ring)
      kept.push(KeptLot { id: request.id, outline, lot })
    }
  }

  kept
}
