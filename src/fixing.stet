// Checks the land that's fixed by hand, and fits it into its blocks.
import ./borders { tolerance }
import ./geometry { Bounds, Point }
import ./meeting { Sketch }
import ./overlaps
import ./remainder
import ./site { Block, Site, Tract }

// What's wrong with each faulty lot or tract, by a label such as "tract Park".
pub type Faults { by_label: Map<Text, List<Text>> = Map() }

fn Faults.add(edit self, label: Str, fault: Str) {
  @by_label.get_or_insert(label, []).push_unique(fault)
}

pub fn Faults.lines(self) -> List<Text> {
  @by_label.map((label, faults) => "{label} {faults.join(", and ")}")
}

// The land of a tract or a kept lot, counterclockwise.
data Plot { label: Text, ring: List<Point> }

// A block's fixed land so far.
type Fitting { sketch: Sketch, plots: List<Plot> = [] }

// Returns the site with its tracts in place, or fails with every fault.
pub fn fix(given: Site) -> Site {
  var faults = Faults {}
  for name in repeated(given.blocks.flat_map(block => block.tracts.map(tract => copy tract.name))) {
    faults.add("tract {name}", "is listed more than once")
  }

  var blocks = List<Block>()
  for block in given.blocks { blocks.push(fix_block(block, edit faults)) }
  if not faults.by_label.is_empty() { fail faults }
  Site { ..given, blocks }
}

fn repeated(names: [Text]) -> List<Text> {
  var counts = Map<Text, Int>()
  for name in names { counts.increment(name) }
  counts.keys().filter(name => counts[name] > 1)
}

fn fix_block(block: Block, edit faults: Faults) -> Block {
  var fitting = Fitting { sketch: Sketch(block) }, fixed = Block { ..block, tracts: [] }
  for tract in block.tracts {
    fixed.tracts.push(fitting.add_tract(block, tract, edit faults) else continue)
  }

  fitting.check_overlaps(edit faults)
  if fitting.plots.all(plot => not faults.by_label.has(plot.label)) {
    fitting.check_remainder(fixed, edit faults)
  }

  fixed
}

fn Fitting.add_tract(edit self, block: Block, tract: Tract, edit faults: Faults) -> Tract? {
  label = "tract {tract.name}"
  drawn = try @ring_in(block, label, tract.outline, edit faults)
  ring = @met(drawn)
  if meeting.length_on_outline(meeting.pinned(block, ring, tolerance)) <= 2 * tolerance {
    faults.add(label, "has no access, since it shares no stretch of its block's outline")
  }

  @add(label, ring)
  Tract { name: tract.name, outline: in_direction_of(tract.outline, ring) }
}

// Returns the outline counterclockwise, unless it can't be any land of this block.
fn Fitting.ring_in(
  edit self,
  block: Block,
  label: Str,
  outline: [Point],
  edit faults: Faults,
) -> List<Point>? {
  if not geometry.is_simple(outline) {
    faults.add(label, "needs an outline of 3 or more points that doesn't touch or cross itself")
    return none
  }

  ring = geometry.counterclockwise(outline)
  if not overlaps.leaves(ring, block.outline) { return ring }

  // It may overlap others as well.
  faults.add(label, "leaves block {block.name}")
  @plots.push(Plot { label, ring })
  none
}

// Returns the ring with its corners moved to meet what's there, unless it's too fine for that.
fn Fitting.met(self, ring: [Point]) -> List<Point> {
  moved = geometry.without_repeats(@sketch.meet(ring))
  if geometry.is_outline(moved) { moved } else { ring }
}

fn Fitting.add(edit self, label: Str, ring: [Point]) {
  @sketch.add(ring)
  @plots.push(Plot { label, ring })
}

fn in_direction_of(given: [Point], ring: [Point]) -> List<Point> {
  if geometry.double_area(given) < 0 { ring.reversed() } else { ring }
}

fn Fitting.check_overlaps(self, edit faults: Faults) {
  bounds = @plots.map(plot => Bounds.of(plot.ring))
  for i, plot in @plots {
    for j, other in @plots[..i] {
      if bounds[i].is_within(0, bounds[j]) and overlaps.overlap(plot.ring, other.ring) {
        faults.add(other.label, "overlaps {plot.label}")
        faults.add(plot.label, "overlaps {other.label}")
      }
    }
  }
}

// An overlap that's barely more than rounding may only show when the rest of the land is traced.
fn Fitting.check_remainder(self, fixed: Block, edit faults: Faults) {
  _ = remainder.of(fixed) catch tangle {
    labels =
      @plots.filter(plot => comes_near(plot.ring, tangle.points)).map(plot => copy plot.label)
    if labels.is_empty() { panic("only fixed land can make a tangle") }
    for label in labels {
      others = labels.filter(other => other != label) + ["the outline of block {fixed.name}"]
      faults.add(label, "overlaps {others.join(" or ")} by a little more than rounding")
    }

    return
  }
}

// A corner is moved once to meet others, and may be again while the land is traced.
fn comes_near(ring: [Point], points: [Point]) -> Bool {
  geometry.edges(ring).any(line => points.any(point => not line.keeps_from(point, 2 * tolerance)))
}
