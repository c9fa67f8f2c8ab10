// Takes a site from its drawing to its printed plan, as the command does.
import random
import ./fixing
import ./input
import ./keeping { Request }
import ./layout
import ./report { LotEntry, Report }
import ./site { Site }
import ./survey

pub fn planned(drawn: Site, requests: [Request] = [], should_upsize: Bool = false) -> Report {
  given = fixing.fix(drawn, requests)
  Report(given, layout.subdivide(given, should_upsize))
}

// This also expects the plan to pass a survey. That's no use beside a hairline, since the survey
// can't tell which of two lines is on the street if both are within a step of it.
pub fn surveyed(drawn: Site, requests: [Request] = []) -> Report {
  given = fixing.fix(drawn, requests)
  printed = Report(given, layout.subdivide(given))
  survey.inspect(given, printed)
  printed
}

pub fn faults_of(drawn: Site, requests: [Request] = []) -> List<Text> {
  _ = fixing.fix(drawn, requests) catch faults { return faults.lines() }
  []
}

// The lots go through the printed JSON, as they do for a user.
pub fn requests_for(printed: Report, lots: [LotEntry]) -> List<Request> {
  input.read_kept(Report { ..copy printed, lots: copy lots }.json())
}

pub fn some_lots(edit rng: random.Rng, printed: Report) -> List<LotEntry> {
  chance = [0.2, 0.5, 0.9, 1.0][rng.below(4)]
  var lots = printed.lots.filter(_ => rng.chance(chance))
  rng.shuffle(edit lots)
  lots
}

pub fn expect_given_back(given: Site, kept: [LotEntry], printed: Report) {
  for block in given.blocks {
    wanted = kept.filter(lot => lot.block == block.name)
    expect printed.lots.filter(lot => lot.block == block.name).first_items(wanted.size) == wanted
  }
}
