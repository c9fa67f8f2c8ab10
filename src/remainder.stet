// Finds the land that a block's tracts and kept lots leave to be laid out.
//
// The block's outline is walked one way, and the fixed land's the other. Wherever two lines run
// together they cancel, and the lines that remain go around the pieces.
import ./figures { sliver_width, tolerance }
import ./geometry { Point, Segment }
import ./meeting { Sketch, path_through }
import ./parcel { Parcel, Pin }
import ./plan { EdgePart, Seam }
import ./site { Block }

// The pieces, the seams and the fixed land cover the block. `held` is the parts of its outline that
// belong to the fixed land, and `guides` is for the block's Ground.
pub data Remainder {
  pieces: List<Parcel>,
  guides: List<Segment> = [],
  seams: List<Seam> = [],
  held: List<EdgePart> = [],
}

// Some fixed land crosses other land near these points.
pub data Tangle { points: List<Point> }

// A line of a piece, and the block's edge that it's on, if any.
data Side { line: Segment, edge: Int? }

// How many times each line is walked, after those that are walked both ways have canceled.
// `owners` says which of the rings a line was first part of.
type Walk {
  counts: Map<Segment, Int> = Map(),
  rings: List<Set<Point>> = [],
  owners: Map<Segment, Int> = Map(),
  seams: List<Seam> = [],
  held: List<EdgePart> = [],
}

pub fn of(block: Block) -> Remainder {
  if block.kept.is_empty() { return find_rest(block, []) }

  // A kept lot can pinch the thin tip of a tract flat, and the street there is still the tract's.
  find_rest(block, taken_by_tracts(block))
}

// Returns the parts of the block's outline that no lot can have. A tract takes what it holds, and
// any that's across a seam from it.
pub fn taken_by_tracts(block: Block) -> List<Segment> {
  rest = find_rest(Block { ..block, kept: [] }, [])
  rest.held.map(part => part.line) + rest.seams.flat_map(seam => seam.land.lines_on_outline())
}

// No piece gets the parts of the outline that are `taken`.
fn find_rest(block: Block, taken: [Segment]) -> Remainder {
  rings = block.fixed_rings()
  if rings.is_empty() { return Remainder { pieces: [Parcel.whole(block)] } }

  var walk = Walk {}, sketch = Sketch(block), corners = Set<Point>()
  for ring in rings {
    met = sketch.meet(ring)
    sketch.add(met)
    corners.extend(met)
    walk.add_ring(ring, met)
  }

  outline = outline_through(block, corners.keys())
  for part in outline { walk.add(part.line) }

  // The closest lines cancel first, so that they aren't bent toward others that are only near.
  for reach in [1, tolerance, tolerance] { walk.join_up(outline, reach) }

  var rest = (copy walk).close(outline, taken) catch _ {
    for _ in 0..3 { walk.untangle(outline) }
    walk.close(outline, taken)
  }

  rest.guides = assign_guides(edit rest.pieces, block.fixed_edges())
  rest
}

// Returns the block's outline, with a stop at each of these corners that's on it.
fn outline_through(block: Block, corners: [Point]) -> List<EdgePart> {
  var parts = List<EdgePart>()
  for edge, line in geometry.edges(block.outline) {
    var path = path_through(line, corners, 1)
    path.dedup_by(point => line.dot(Segment { from: line.from, to: point }))
    for i in 0..path.size - 1 { parts.push(EdgePart { line: geometry.edge(path, i), edge }) }
  }

  parts
}

// `met` is where each of the ring's corners has gone.
fn Walk.add_ring(edit self, ring: [Point], met: [Point]) {
  for i, line in geometry.edges(ring) {
    @add(line.reversed())
    @owners[line.reversed()] = @rings.size
    @reroute(line.reversed(), [line.to, geometry.edge(met, i).to, met[i], line.from])
  }

  @rings.push(Set.of(met))
}

fn Walk.add(edit self, line: Segment) {
  if line.from != line.to and not @remove(line.reversed()) { @counts.increment(line) }
}

// Returns false if the line isn't walked.
fn Walk.remove(edit self, line: Segment) -> Bool {
  count = @counts.get(line) else return false
  if count > 1 { @counts[line] = count - 1 } else { _ = @counts.swap_remove(line) }
  true
}

fn Walk.lines(self) -> List<Segment> {
  @counts.entry_list().flat_map(entry => List.filled(entry.value, entry.key))
}

// Walks a path in place of a line that has the same ends, and records the seam between them.
fn Walk.reroute(edit self, line: Segment, path: [Point]) {
  if path.all(point => point == line.from or point == line.to) { return }
  owner = @owners[line]
  for i, step in geometry.edges(path) {
    @add(step)
    if i < path.size - 1 { @owners[step] = owner }
  }

  @seams.push(Seam { along: line, land: Parcel.inland(path.reversed()) })
}

// Has each of the fixed land's lines stop at the corners that are along it. A ring's own corners
// are left out, since one that's across a fine neck would cut off the land beyond it.
fn Walk.join_up(edit self, outline: [EdgePart], reach: geometry.Distance) {
  ends = @ends()
  for line in @inner_lines(outline) {
    own = @rings[@owners[line]]
    stops = path_through(line, ends, reach)
    path = stops.filter(stop => stop == line.from or stop == line.to or not own.has(stop))
    @reroute(line, path)
  }
}

// This is for lines that still cross, as when two corners have moved apart, or a spike that's
// thinner than rounding has been built over. It adds a stop at each crossing.
fn Walk.untangle(edit self, outline: [EdgePart]) {
  lines = @inner_lines(outline)
  var stops = Set.of(@ends())
  for i, line in lines {
    for other in lines[..i] {
      if line.crosses(other) {
        stops.add(Point.nearest(line.place_at(line.crossing(other))))
      }
    }
  }

  points = stops.keys()
  for line in lines { @reroute(line, path_through(line, points, tolerance)) }
}

fn Walk.ends(self) -> List<Point> { Set.of(@lines().map(line => line.from)).keys() }

fn Walk.inner_lines(self, outline: [EdgePart]) -> List<Segment> {
  on_outline = Set.of(outline.map(part => part.line))
  @lines().filter(line => not on_outline.has(line))
}

// Returns the pieces that the lines go around.
fn Walk.close(take self, outline: [EdgePart], taken: [Segment]) -> Remainder {
  var pieces = List<Parcel>()
  for ring in trace(@take_sides(outline, taken)) {
    if geometry.is_outline(ring.ring()) {
      pieces.push(ring)
    } else {
      @seams.push(as_seam(ring) else fail Tangle { points: find_knot(ring.ring()) })
    }
  }

  Remainder { pieces, seams: @seams, held: @held }
}

// Returns the lines that remain. The fixed land holds each part of the outline that has canceled,
// and each that's `taken`, whose line then remains as a line inside the block.
fn Walk.take_sides(edit self, outline: [EdgePart], taken: [Segment]) -> List<Side> {
  var sides = List<Side>()
  for part in outline {
    if not meeting.is_taken(part.line, taken) and @remove(part.line) {
      sides.push(Side { line: part.line, edge: part.edge })
    } else {
      @held.push(part)
    }
  }

  sides + @lines().map(line => Side { line, edge: none })
}

// Joins the sides into rings. Where pieces touch at a point, the sharpest left turn parts them.
fn trace(sides: [Side]) -> List<Parcel> {
  var ways = Map<Point, List<Side>>()
  for side in sides { ways.get_or_insert(side.line.from, []).push(side) }

  var rings = List<Parcel>()
  for start in sides {
    var path = List<Pin>(), last = start.line
    var at = start.line.from
    while edit ways.get(at) is some(onward)
        and onward.find_max_by(side => geometry.turn(last.vector(), side.line.vector()))
          is some(best) {
      next = onward.remove(best)
      path.push(Pin { at, edge: next.edge })
      last = next.line
      at = last.to
      if path.find_where(pin => pin.at == at) is some(first) {
        rings.push(Parcel { pins: path.split_off(first) })
      }
    }
  }

  rings
}

// Lines that should have canceled can leave a ring that's inside out, but no wider than rounding.
fn as_seam(land: Parcel) -> Seam? {
  ring = land.ring()
  from = farthest(ring, ring[0])
  along = Segment { from, to: farthest(ring, from) }
  if ring.any(point => along.keeps_from(point, sliver_width)) { return none }
  Seam { along, land }
}

fn farthest(points: [Point], from: Point) -> Point {
  points.max_by(to => Segment { from, to }.length_squared()) else panic("a ring has points")
}

// Returns the ends of the ring's lines that cross, or all its points if it's just inside out.
fn find_knot(ring: [Point]) -> List<Point> {
  lines = geometry.edges(ring)
  crossed = lines.filter(line => lines.any(other => line.crosses(other)))
  if crossed.is_empty() { ring } else { crossed.flat_map(line => [line.from, line.to]) }
}

// Numbers the pieces' lines that are along fixed land, and returns the guide for each one.
fn assign_guides(edit pieces: [Parcel], drawn: [Segment]) -> List<Segment> {
  var guides = List<Segment>()
  for edit land in pieces {
    for i in 0..land.size() {
      if land.pins[i].edge is not none { continue }
      line = land.line(i)
      land.pins[i].guide = u32(guides.size)
      original = drawn.first_where(other => {
        other.dot(line) < 0
          and [line.from, line.to].all(end => not other.keeps_from(end, tolerance))
      })

      guides.push(original else line)
    }
  }

  guides
}

// Returns the seams that were made by dividing a piece into these parts. A new corner on slanted
// fixed land is rounded to the grid, and the fixed land keeps just its own points.
pub fn seams_around(piece: Parcel, parts: [Parcel]) -> List<Seam> {
  var stops = Map<u32, List<Point>>()
  for part in parts {
    for pin in part.pins {
      if pin.guide is some(number) { stops.get_or_insert(number, []).push(pin.at) }
    }
  }

  var seams = List<Seam>()
  for i, pin in piece.pins {
    along = piece.line(i)
    on_line = stops.get(pin.guide else continue) else panic("the parts cover the piece")
    path = on_line.sorted_by(to => along.dot(Segment { from: along.from, to })) + [along.to]
    if path.size > 2 {
      seams.push(Seam { along, land: Parcel.inland(path.reversed()) })
    }
  }

  seams
}
