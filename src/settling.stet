// Decides which outline each kept lot gets, where its corners miss other lines by rounding.
//
// These ways are tried in order, and the first that works wins:
// 1. `as_printed`: It stays just where it's drawn.
// 2. `with_neighbors`: Its corners move to meet the block's outline and the fixed land so far.
// 3. `onto_outline`: It only moves to get onto the block's outline. A lot that's still unlawful is
//    refused, for the fault that it has there.
import ./figures { least_run, tolerance }
import ./geometry { Distance, Point, Segment }
import ./keeping { Request, Verdict }
import ./meeting { Sketch }
import ./parcel { Parcel }
import ./plots { Plots }
import ./site { Block, Site }
import ./zoning

// A kept lot that's in its block and has a known `kind` of house. `drawn` is its outline, which
// like every ring here is counterclockwise. `taken` is the parts of the outline that tracts have.
pub data Candidate {
  given: read Site,
  block: read Block,
  taken: [Segment],
  request: read Request,
  kind: Int,
  drawn: List<Point>,
}

// One way to take a lot: its own points, and the parcel that says which lines are on the outline.
data Reading { ring: List<Point>, land: Parcel }

pub data Outcome { ring: List<Point>, verdict: Verdict, is_as_printed: Bool = false }

fn Outcome.is_lawful(self) -> Bool { @verdict is :lawful(_) }

// Adds each lot to the plots, and returns their outcomes in the order given.
pub fn settle(lots: [Candidate], edit plots: Plots) -> List<Outcome> {
  var outcomes = lots.map(lot => lot.alone(lot.drawn))

  // A lot that's lawful alone goes first, so that the others can gain by coming to meet it.
  turns = List
    .filled_by(lots.size, i => i)
    .sorted_by(i => (not outcomes[i].is_lawful(), lots[i].request.footprint is none))
  for i in turns {
    if not outcomes[i].is_as_printed and lots[i].with_neighbors(outcomes[i], plots) is some(moved) {
      outcomes[i] = moved
    }

    plots.add(lots[i].request.label(), outcomes[i].ring)
  }

  outcomes
}

// Takes the ring by the first way or the third, which don't depend on the other lots.
fn Candidate.alone(self, ring: [Point]) -> Outcome {
  fitted = @onto_outline(ring)
  @as_printed(ring, fitted) else @judge(fitted)
}

// A lot that's lawful where it's drawn, with its footprint, may be from a printed plan. So it has
// to come back exactly, however near its corners are to other land.
//
// It may even have been printed just off the outline, behind a neighbor's hairline. But then it has
// to have the frontage that it gives, or a lot that was drawn by hand would miss its street.
fn Candidate.as_printed(self, ring: [Point], fitted: Reading) -> Outcome? {
  if @request.footprint is none { return none }

  exact = @reading(ring, 1)
  if exact != fitted {
    off_outline = @judge(exact)
    if off_outline.verdict is :lawful(lot)
        and keeping.has_frontage(@given, @block, lot, @request.frontage) {
      return Outcome { ..off_outline, is_as_printed: true }
    }
  }

  if fitted.ring != ring { return none }
  in_place = @judge(fitted)
  if in_place.is_lawful() { Outcome { ..in_place, is_as_printed: true } } else { none }
}

// Returns none if the lot has no need to move, or if moving would swing one of its lines over other
// land, break a rule, or leave it needing to move again.
fn Candidate.with_neighbors(self, alone: Outcome, plots: Plots) -> Outcome? {
  ring = plots.moved_to_meet(@drawn)
  if ring == alone.ring or plots.would_swing(alone.ring, ring) { return none }
  moved = @alone(ring)
  if moved.is_lawful() and moved.ring == ring { moved } else { none }
}

// A line that runs just off the block's outline is put on it, or a lot could miss its street by
// rounding. Its parcel may reach out for the block's points, and its own corners may move.
fn Candidate.onto_outline(self, drawn: [Point]) -> Reading {
  (unmoved, moved) = (@best_reading(drawn), Sketch(@block).moved_to_meet(drawn))
  if moved == drawn { unmoved } else { changed_if_it_gains(unmoved, @best_reading(moved)) }
}

fn Candidate.best_reading(self, ring: [Point]) -> Reading {
  changed_if_it_gains(@reading(ring, 1), @reading(ring, tolerance))
}

// A change is only made if it puts a further run of the lot's boundary on the outline.
fn changed_if_it_gains(take before: Reading, take after: Reading) -> Reading {
  gain = meeting.length_on_outline(after.land) - meeting.length_on_outline(before.land)
  if gain >= least_run { after } else { before }
}

// The parcel gains the block's points that are less than `reach` from the ring's lines.
fn Candidate.reading(self, ring: [Point], reach: Distance) -> Reading {
  Reading { ring, land: meeting.pinned(@block, ring, reach, @taken) }
}

fn Candidate.judge(self, reading: Reading) -> Outcome {
  Reading { ring, land } = reading
  var verdict = keeping.judge(@given, @block, land, @kind, @request)

  // The block's points can add a sliver to the parcel that isn't in the printed area.
  if verdict is :lawful(_) and not zoning.is_large_enough(@given.rules, Parcel.inland(ring)) {
    verdict = :breaks(:too_small)
  }

  Outcome { ring, verdict }
}
