import random { Rng }
import ./frontage { Stretch }
import ./gauge
import ./geometry { Point }
import ./shapes { as_corners, at, box, ring, shifted }
import ./tape

// The frontage is the outline's first lines.
data Sketch { outline: List<Point>, house: List<Point>, street_lines: Int = 1 }

fn Sketch.land(self) -> Parcel { Parcel.inland(@outline) }

fn Sketch.frontage(self) -> Frontage {
  Frontage { stretch: Stretch { street: 0, lines: geometry.edges(@outline)[..@street_lines] } }
}

// Says that this is the greatest minimum frontage that the lot's neck is wide enough for.
fn Sketch.just_passes(self, min_frontage: Int) -> Bool {
  find_neck(as_corners(@house), @land(), @frontage(), min_frontage) is none
    and find_neck(as_corners(@house), @land(), @frontage(), min_frontage + 1) is not none
}

test "a slanted neck may be exactly wide enough, however far it is from the origin" {
  shift = each(0, 99_999_900)
  corners = [(0, 0), (30, 0), (14, 5), (44, 30), (0, 30), (10, 8)]
  outline = ring(corners.map(((x, y)) => (x + shift, y - shift)))
  house = box(10 + shift, 20 - shift, 18 + shift, 28 - shift)
  expect Sketch { outline, house }.just_passes(4 * 5000)
}

test "a neck may start at the end of the frontage" {
  outline = ring([(0, 0), (20, 0), (40, -9), (40, 30), (22, 30), (20, 2), (0, 9)])
  expect Sketch { outline, house: box(28, 10, 36, 20) }.just_passes(4 * 2000)
}

test "a neck may go between the frontage's ends, with a lot line doubling back behind one" {
  outline = ring([(11, 9), (0, 9), (7, 6), (0, 5), (12, 0), (12, 12), (0, 12)])
  expect Sketch { outline, house: box(9, 3, 11, 5), street_lines: 2 }.just_passes(4 * 5000)
}

test "a narrow place along the frontage isn't a neck" {
  outline = ring([(0, 0), (30, 0), (30, 30), (10, 30), (10, 1), (0, 1)])
  expect Sketch { outline, house: box(15, 10, 23, 20) }.just_passes(4 * 20_000)
}

test "a house that reaches through a neck isn't behind it" {
  outline = ring([(0, 0), (40, 0), (22, 18), (40, 36), (0, 36), (18, 18)])
  expect Sketch { outline, house: box(19, 18, 21, 25) }.just_passes(4 * 4000)
  expect Sketch { outline, house: box(19, 15, 21, 25) }.just_passes(4 * 10_000)
}

test "a neck may rest on one corner of a house, or of the street" {
  diamond = ring([(20, 20), (22, 22), (20, 24), (18, 22)])
  wedge = ring([(0, 0), (40, 0), (20, 40)])
  expect Sketch { outline: wedge, house: diamond }.just_passes(4 * 20_000)

  outline = ring([(-5, 0), (0, 4), (5, 0), (25, 40), (-25, 40)])
  expect Sketch { outline, house: box(-4, 20, 4, 30), street_lines: 2 }.just_passes(4 * 14_000)
}

test "a neck may run along the frontage" {
  outline = ring([(-5, 0), (-1, 4), (1, 4), (5, 0), (25, 40), (-25, 40)])
  expect Sketch { outline, house: box(-4, 20, 4, 30), street_lines: 3 }.just_passes(4 * 14_000)

  mouth = ring([(0, 0), (2, 0), (6, 6), (12, 0), (3, 11), (12, 12), (0, 12)])
  expect Sketch { outline: mouth, house: box(2, 5, 3, 6) }.just_passes(4 * 2000)
}

test "a neck may be in line with the lot line that it ends on" {
  outline = ring([(7, 5), (11, 1), (0, 8), (4, 3), (5, 2), (12, 0), (11, 11), (10, 4), (0, 12)])
  expect Sketch { outline, house: box(9, 3, 10, 4), street_lines: 2 }.just_passes(28_284)
}

test "a lot that's all frontage has no neck" {
  sketch = Sketch { outline: shapes.rectangle(9, 9), house: box(3, 3, 6, 6), street_lines: 4 }
  expect find_neck(as_corners(sketch.house), sketch.land(), sketch.frontage(), 10_000_000) is none
}

// The lot winds about on a coarse grid, so that lines often touch corners or run along each other.
fn random_sketch(edit rng: Rng) -> Sketch {
  loop {
    var outline = shapes.rectangle(12, 12)
    for _ in 0..rng.below(40) {
      var changed = copy outline
      if changed.size > 3 and rng.chance(0.3) { _ = changed.remove(rng.below(changed.size)) }
      changed.insert(rng.below(changed.size), at(rng.below(13), rng.below(13)))
      if geometry.is_outline(changed) { outline = changed }
    }

    corner = at(rng.below(12), rng.below(12))
    turned = shapes.rotated(
      shapes.rectangle(rng.between(1, 3), rng.between(1, 3)),
      rng.below(2) * rng.below(90),
    )
    house = as_corners(shifted(turned, corner.x, corner.y))
    if footprint.is_centered_in(house, outline)
        and geometry.edges(outline).all(line => footprint.is_clear(house, line, 0)) {
      return Sketch { outline, house, street_lines: rng.between(1, min(3, outline.size - 2)) }
    }
  }
}

test "the neck that's found is real, and the survey finds none that's narrower" (seed: u32) {
  var rng = random.new(seed)
  sketch = random_sketch(edit rng)
  outline = tape.given_places(sketch.house[0], sketch.outline)
  house = tape.given_places(sketch.house[0], sketch.house)
  fence = gauge.fence_of(outline, tape.lines(outline)[..sketch.street_lines])

  var width = 8.0
  if Yard(as_corners(sketch.house), sketch.land(), sketch.frontage()).find_neck(width / tape.step)
      is some(neck) {
    (from, to) = (neck.line.from * tape.step, neck.line.to * tape.step)
    expect gauge.parts(outline, fence, house, ((from.x, from.y), (to.x, to.y)))
    width = neck.line.length() * tape.step
  }

  expect gauge.find_neck(outline, fence, house, width, 0.25) is none
}
