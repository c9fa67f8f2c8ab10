// Draws whole sites at random, as the files that a user would write.
import random { Rng }
import ./geometry { Point }
import ./shapes { arc, at, ring, rotated }

pub type Shape =
  | star
  | notched
  | rounded
  | crescent
  | cul_de_sac
  | teardrop
  | loop_road
  | hourglass
  | dogleg

// Near the origin, in survey coordinates, and at the limit of the range.
const origins: List<Point> = ring([(0, 0), (512_345, 4_198_765), (-99_999_000, 99_999_000)])

// No shape reaches half this far from its own origin.
const block_spacing = 300_000

// The first block has this shape, and up to two more have any.
pub fn random_file(shape: Shape, seed: u32) -> Text {
  var rng = random.new(seed)
  origin = origins[rng.below(origins.size)]
  var blocks = List<Text>(), strips = List<Text>()
  for i in 0..[1, 1, 2, 3][rng.below(4)] {
    center = Point { ..origin, x: origin.x + i * block_spacing }
    own_shape = if i == 0 { shape } else { Shape.all[rng.below(Shape.all.size)] }
    blocks.push(block(edit rng, i, own_shape, center))
    for _ in 0..rng.below(3) { strips.push(strip(edit rng, center)) }
  }

  """
    \{"rules": {rules(edit rng)},
    "houses": [{houses(edit rng).join(", ")}],
    "blocks": [{blocks.join(", ")}],
    "drainage": [{strips.join(", ")}]}
    """
}

// Half of these are whole numbers, so that exact fits and ties come up.
fn length(edit rng: Rng, low: Int, high: Int) -> F64 {
  if rng.chance(0.5) {
    F64(rng.between(low, high))
  } else {
    F64(rng.between(low * 1000, high * 1000)) / 1000.0
  }
}

fn setback(edit rng: Rng, most: Int) -> F64 {
  if rng.chance(0.2) { 0.0 } else { length(edit rng, 0, most) }
}

fn rules(edit rng: Rng) -> Text {
  frontage = length(edit rng, 5, 16)
  corner = if rng.chance(0.5) { "null" } else { "{frontage + length(edit rng, 0, 8)}" }
  setbacks = [("front", 8), ("side", 3), ("rear", 10), ("street_side", 9), ("drainage", 2)].map(
    ((name, most)) => "\"{name}\": {setback(edit rng, most)}"
  )
  """
    \{"min_area": {length(edit rng, 0, 400)}, "min_frontage": {frontage},
    "min_corner_frontage": {corner}, "setbacks": \{{setbacks.join(", ")}}}
    """
}

// Caps are small enough to run out in any of the blocks.
fn houses(edit rng: Rng) -> List<Text> {
  List.filled_by(rng.between(1, 3), i => {
    share = rng.below(4) + if i == 0 { 1 } else { 0 }
    cap = if rng.chance(0.4) { "null" } else { "{rng.below(15)}" }
    size = "\"width\": {length(edit rng, 6, 14)}, \"depth\": {length(edit rng, 8, 16)}"
    "\{\"name\": \"H{i}\", {size}, \"share\": {share}, \"cap\": {cap}}"
  })
}

fn block(edit rng: Rng, number: Int, shape: Shape, center: Point) -> Text {
  var outline = rotated(corners(edit rng, shape), rng.below(2) * rng.below(360))
  var not_street = List.filled_by(rng.below(2) * rng.below(4), _ => rng.below(outline.size))
  if shape == :loop_road { not_street.push(outline.size - 1) }
  if shape == :dogleg { not_street = [3, 4, 5, 6] }
  if shape == :hourglass { not_street = List.filled_by(outline.size - 1, i => i + 1) }
  if rng.chance(0.5) {
    outline.reverse()
    not_street = not_street.map(edge => (outline.size - 2 - edge).floor_mod(outline.size))
  }

  "\{\"name\": \"B{number}\", \"outline\": {pairs(outline, center)}, \"not_street\": {not_street}}"
}

fn corners(edit rng: Rng, shape: Shape) -> List<Point> {
  (width, depth) = (30 + rng.below(60), 30 + rng.below(50))
  radius = 10 + rng.below(20)
  match shape {
    :star => {
      count = 5 + rng.below(6)
      List.filled_by(count, i => rotated([at(12 + rng.below(45), 0)], i * 360 / count)[0])
    }
    :notched => {
      (x, y) = (1 + rng.below(width - 1), 1 + rng.below(depth - 1))
      ring([(0, 0), (width, 0), (width, y), (x, y), (x, depth), (0, depth)])
    }
    :rounded => shapes.rounded_rectangle(width, depth, 2 + rng.below(12))
    :crescent => arc(at(0, 0), width + 10, 0, 70) + arc(at(0, 0), width / 3, 70, 0)
    :cul_de_sac => {
      (side, neck) = (20 + width / 3, depth / 2)
      bulb = arc(at(0, neck), 8 + radius / 3, 240, -60)
      mouth = bulb[0].x
      [at(-side, 0), Point { x: mouth, y: 0 }]
        + bulb
        + [Point { x: -mouth, y: 0 }]
        + ring([(side, 0), (side, neck + side), (-side, neck + side)])
    }
    // One street goes all the way around, from the tip and back to it.
    :teardrop => {
      tangent = 100 + 10 * rng.below(3)
      [at(-3 * radius, 0)] + arc(at(0, 0), radius, -tangent, tangent)
    }
    :loop_road => [at(-depth, -radius)] + arc(at(0, 0), radius, -90, 90) + [at(-depth, radius)]
    // The street bends away along a tail that's too thin for a house.
    :dogleg => {
      back = radius + 8
      ring([(-width, 0), (0, 0), (40, -30), (80, -80), (82, -78), (0, back), (-width, back)])
    }
    // The only street is along the bottom, and most of the land is behind a waist.
    :hourglass => {
      (left, y) = (1 + rng.below(20), 1 + rng.below(15))
      right = left + 1 + rng.below(5)
      ring([
        (0, 0),
        (30, 0),
        (right, y),
        (width, depth),
        (-radius, depth),
        (left, y + rng.below(3)),
      ])
    }
  }
}

fn strip(edit rng: Rng, center: Point) -> Text {
  (x, y) = (rng.below(80) - 30, rng.below(80) - 30)
  if rng.chance(0.5) {
    outline = ring([(x, y), (x + 25, y + 3), (x + 10, y + 30), (x + rng.below(12), y + 14)])
    return "\{\"outline\": {pairs(outline, center)}}"
  }

  line = ring([(x, y), (x + 1 + rng.below(40), y + rng.below(80)), (x + 50, y - rng.below(40))])
  points = pairs(line[..rng.between(2, 3)], center)
  "\{\"line\": {points}, \"width\": {length(edit rng, 1, 5)}}"
}

fn pairs(points: [Point], center: Point) -> Text {
  shapes.written(shapes.shifted(points, center.x, center.y))
}
