// The land of one block's tracts and kept lots, as it's added, and the faults in where it lies.
import ./faults { Faults }
import ./figures { tolerance }
import ./geometry { Bounds, Point }
import ./meeting { Sketch }
import ./overlaps
import ./remainder
import ./site { Block }

// The land of a tract or a kept lot, counterclockwise.
data Plot { label: Text, ring: List<Point>, bounds: Bounds }

pub type Plots { block: read Block, sketch: Sketch, added: List<Plot> }

pub fn Plots.new(block: Block) -> Plots { Plots { block, sketch: Sketch(block), added: [] } }

pub fn Plots.add(edit self, label: Str, ring: [Point]) {
  @sketch.add(ring)
  @added.push(Plot { label, ring, bounds: Bounds.of(ring) })
}

// Returns the outline counterclockwise, unless it can't be any land of this block.
pub fn Plots.admit(edit self, label: Str, outline: [Point], edit faults: Faults) -> List<Point>? {
  if not geometry.is_simple(outline) {
    faults.add(label, "needs an outline of 3 or more points that doesn't touch or cross itself")
    return none
  }

  ring = geometry.counterclockwise(outline)
  if not overlaps.leaves(ring, @block.outline) { return ring }

  // It may overlap others as well.
  faults.add(label, "leaves block {@block.name}")
  @add(label, ring)
  none
}

// Returns the ring with its corners moved to meet the block's outline and the plots so far.
pub fn Plots.moved_to_meet(self, ring: [Point]) -> List<Point> { @sketch.moved_to_meet(ring) }

// Returns true if moving a ring's corners would swing one of its lines over a plot.
pub fn Plots.would_swing(self, before: [Point], after: [Point]) -> Bool {
  not overlapped(@added, after).is_empty() and overlapped(@added, before).is_empty()
}

// `fixed` is the block with these plots as its tracts and kept lots.
pub fn Plots.check_overlaps(self, fixed: Block, edit faults: Faults) {
  for i, plot in @added {
    for other in overlapped(@added[..i], plot.ring) {
      faults.add(other, "overlaps {plot.label}")
      faults.add(plot.label, "overlaps {other}")
    }
  }

  if @added.all(plot => not faults.has(plot.label)) { @check_remainder(fixed, edit faults) }
}

// Returns the labels of the plots that the ring overlaps.
fn overlapped(plots: [Plot], ring: [Point]) -> List<Text> {
  bounds = Bounds.of(ring)
  plots
    .filter(plot => bounds.is_within(0, plot.bounds) and overlaps.overlap(ring, plot.ring))
    .map(plot => copy plot.label)
}

// An overlap that's barely more than rounding may only show when the rest of the land is traced.
fn Plots.check_remainder(self, fixed: Block, edit faults: Faults) {
  _ = remainder.of(fixed) catch tangle {
    near = @added.filter(plot => comes_near(plot.ring, tangle.points))
    labels = (if near.is_empty() { @added[..] } else { near[..] }).map(plot => copy plot.label)
    for label in labels {
      others = labels.filter(other => other != label) + ["the outline of block {fixed.name}"]
      faults.add(label, "overlaps {others.join(" or ")} by a little more than rounding")
    }

    return
  }
}

// A corner is moved once to meet others, and may be again while the land is traced.
fn comes_near(ring: [Point], points: [Point]) -> Bool {
  geometry.edges(ring).any(line => points.any(point => not line.keeps_from(point, 2 * tolerance)))
}
