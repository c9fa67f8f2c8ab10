import random
import ./shapes { at, in_pieces, in_steps, rectangle, rotated, shifted, written }
import ./towns

const sample = """
  \{
    "rules": \{
      "min_area": 300.5,
      "min_frontage": 10,
      "setbacks": \{"front": 5, "side": 1.5, "rear": 6}
    },
    "houses": [\{"name": "Ash", "width": 7.0004, "depth": 11, "share": 1, "cap": 4}],
    "blocks": [\{"name": "A", "outline": [[0, 0], [100, 0], [100, 60], [0, 60]]}],
    "drainage": [\{"line": [[50, 0], [50, 60]], "width": 3}]
  }
  """

const outline = "[[0, 0], [100, 0], [100, 60], [0, 60]]"

fn complaint(before: Str, after: Str) -> Text {
  _ = read_site(sample.replace(before, after)) catch e { return e.message }
  "accepted"
}

test "a site is read onto the grid, with its defaults" {
  given = read_site(sample)
  expect given.rules == Rules {
    min_area: 300_500_000,
    min_frontage: 10_000,
    min_corner_frontage: 13_500,
    setbacks: Setbacks { front: 5000, side: 1500, rear: 6000, street_side: 5000, drainage: 0 },
  }

  expect given.houses
    == [HouseType { name: "Ash", width: 7000, depth: 11_000, share: 1000, cap: 4 }]
  expect given.blocks[0].outline == rectangle(100, 60)
  expect given.strips == [Strip { points: [at(50, 0), at(50, 60)], is_outline: false, width: 3000 }]
}

test "the default corner frontage is never below the usual one" {
  given = read_site(sample.replace(`"rear": 6`, `"rear": 6, "street_side": 1`))
  expect given.rules.min_corner_frontage == 10_000
}

test "a number goes to the nearest step" {
  expect read_site(sample.replace("7.0004", "7.0006")).houses[0].width == 7001
}

fn is_same(steps: Int, written: F64) -> Bool { (F64(steps) - written * 1000.0).abs() < 0.01 }

fn is_same_point(point: Point, written: Pair) -> Bool {
  is_same(point.x, written.0) and is_same(point.y, written.1)
}

// The audit and the survey both start from the Site, so neither can see what the reader loses.
test "all that a file says is in the site" (shape: towns.Shape, seed: u32) {
  source = towns.random_file(shape, seed)
  (file, given) = (json.decode_strict<SiteFile>(source), read_site(source))
  (rules, setbacks) = (given.rules, given.rules.setbacks)
  expect rules.min_area % 1000 == 0 and is_same(rules.min_area / 1000, file.rules.min_area)
  expect is_same(rules.min_frontage, file.rules.min_frontage)
  if file.rules.min_corner_frontage is some(corner) {
    expect is_same(rules.min_corner_frontage, corner)
  }

  SetbacksEntry { front, side, rear, street_side, drainage } = file.rules.setbacks
  expect is_same(setbacks.front, front) and is_same(setbacks.side, side)
  expect is_same(setbacks.rear, rear) and is_same(setbacks.drainage, drainage)
  expect is_same(setbacks.street_side, street_side else front)

  expect given.houses.size == file.houses.size
  for i, entry in file.houses {
    house = given.houses[i]
    expect house.name == entry.name and house.cap == entry.cap and is_same(house.share, entry.share)
    expect is_same(house.width, entry.width) and is_same(house.depth, entry.depth)
  }

  expect given.blocks.size == file.blocks.size
  for i, entry in file.blocks { expect_same_block(given.blocks[i], entry) }

  expect given.strips.size == file.drainage.size
  for i, entry in file.drainage {
    strip = given.strips[i]
    points = entry.outline else (entry.line else [])
    expect strip.is_outline == (entry.outline is not none) and strip.points.size == points.size
    expect is_same(strip.width, entry.width else 0.0)
    for j, pair in points { expect is_same_point(strip.points[j], pair) }
  }
}

// Each edge that was written is there, in one direction or the other, and on a street or not.
fn expect_same_block(block: Block, entry: BlockEntry) {
  size = entry.outline.size
  expect block.name == entry.name and block.outline.size == size and block.edges.size == size
  expect geometry.is_outline(block.outline)
  for i, from in entry.outline {
    to = entry.outline[(i + 1) % size]
    found = geometry.edges(block.outline).find_where(line => {
      [line, line.reversed()].any(
        way => is_same_point(way.from, from) and is_same_point(way.to, to)
      )
    }) else panic("an edge was lost")

    expect (block.edges[found].street is none) == entry.not_street.has(i)
  }
}

test "a clockwise, closed outline keeps its streets where they were" {
  clockwise = `[[0, 0], [0, 60], [100, 60], [100, 0], [0, 0]], "not_street": [1]`
  block = read_site(sample.replace(outline, clockwise)).blocks[0]
  expect block.outline == rectangle(100, 60)
  expect block.edges.map(edge => edge.street is none) == [false, false, true, false]
}

test "a number out of range or a misspelled name is refused" {
  expect complaint("7.0004", "0") == `"houses[0].width": must be 1 to 10,000`
  expect complaint(`"cap": 4`, `"cap": -1`) == `"houses[0].cap": can't be negative`
  expect complaint("[100, 0]", "[1e30, 0]").contains("must be -100,000,000 to 100,000,000")
  expect complaint("[100, 0]", `["NaN", 0]`).contains("blocks[0].outline[1]")
  expect complaint(`"cap"`, `"cpa"`).contains("cpa")
}

test "a site that makes no sense is refused" {
  expect complaint(`"share": 1`, `"share": 0`) == "at least one house type needs a share above 0"
  expect complaint(`"min_area"`, `"min_corner_frontage": 9, "min_area"`)
    == "min_corner_frontage is less than min_frontage"
  expect complaint(outline, outline + `, "not_street": [4]`) == "block A has no edge 4"
  expect complaint(outline, outline + `}, {"name": "A", "outline": []`) == "two blocks are named A"
  expect complaint(outline, each("[]", "[[0, 0], [1, 1]]", "[[0, 0], [9, 9], [9, 0], [0, 9]]"))
    == "block A needs an outline of 3 or more points that doesn't touch or cross itself"
}

// Adds a block B beside A, whose right edge isn't on a street.
fn complaint_with(second: Str) -> Text {
  complaint(outline, outline + `, "not_street": [1]}, {"name": "B", "outline": ` + second)
}

test "blocks can't overlap" {
  second = each(
    outline,
    "[[90, 0], [190, 0], [190, 60], [90, 60]]",
    "[[10, 10], [20, 10], [20, 20]]",
    "[[-10, -10], [200, -10], [200, 200], [-10, 200]]",
    "[[10, -500], [20, -500], [20, 70], [10, 70]]",
  )
  expect complaint_with(second) == "blocks A and B overlap"
}

test "blocks overlap even if their outlines only cross at each other's points" {
  across = "[[-200, 0], [60, 0], [260, 0], [260, 60], [0, 60], [-200, 60]]"
  upright = "[[0, 260], [0, 0], [0, -200], [60, -200], [60, 60], [60, 260]]"
  expect complaint(outline, across + `}, {"name": "B", "outline": ` + upright)
    == "blocks A and B overlap"
}

test "blocks may overlap by rounding, and no more" {
  expect complaint_with(`[[99.998, 30], [200, 0], [200, 60]]`) == "accepted"
  expect complaint_with(`[[99.996, 30], [200, 0], [200, 60]]`) == "blocks A and B overlap"

  // A bulge crosses no edge, and is only deep enough at its tip.
  bulge = `[[99.996, 15], [100, 10], [200, 10], [200, 50], [100, 50]], "not_street": [0, 4]`
  expect complaint_with(bulge) == "blocks A and B overlap"
  expect complaint_with(bulge.replace("99.996", "99.998")) == "accepted"
}

test "blocks may share a border, but it isn't a street" {
  beside = "[[100, 40], [200, 40], [200, 200], [100, 200]]"
  expect complaint_with(beside + `, "not_street": [3]`) == "accepted"
  expect complaint_with(beside)
    == "block B borders A between [100, 200] and [100, 40], so list that edge in not_street"
  expect complaint_with("[[100, 60], [200, 60], [200, 200]]") == "accepted"
}

// All of both blocks' edges are said to be on streets.
fn is_false_street(first: [Point], second: [Point]) -> Bool {
  message = complaint(outline, written(first) + `}, {"name": "B", "outline": ` + written(second))
  expect message == "accepted" or message.ends_with("so list that edge in not_street")
  message != "accepted"
}

test "a street is refused just where another block runs along it, less than 0.1 away" (seed: u32) {
  // The second block is above the first, and may be off to one side. The gap may be a wedge.
  var rng = random.new(seed)
  (shift, degrees) = (rng.between(-120, 120), rng.below(2) * rng.below(360))
  narrow = [rng.between(0, 97), rng.between(103, 300)][rng.below(2)]
  wide = narrow + rng.below(2) * rng.below(5000)
  corners = [(0, 60_000 + narrow), (100_000, 60_000 + wide), (100_000, 99_000), (0, 99_000)]
  above = shifted(in_steps(corners), 1000 * shift, 0)
  [first, second] = [rectangle(100, 60), above].map(ring => {
    in_pieces(rotated(ring, degrees), [1, 1, 3, 60][rng.below(4)])
  }) else panic("there are two")

  // A gap that's within rounding of the limit could go either way.
  least = narrow + (wide - narrow) * max(-shift, 0) / 100
  if 97 < least < 103 { return }
  expect is_false_street(first, second) == (shift.abs() < 100 and least < 100)
}

test "a gap of 0.1 is a street, and so is one that a block only points at" {
  gap = each(0, 5, 99, 100)
  raised = shapes.ring([(0, 60), (100, 60), (100, 99), (0, 99)])
  pointed = shapes.ring([(50, 60), (100, 70), (0, 70)])
  for (second, is_false) in [(raised, gap < 100), (pointed, false)] {
    moved = shifted(second, 0, gap)
    expect is_false_street(rectangle(100, 60), moved) == is_false
  }
}

test "a strip is a line with a width, or an outline" {
  expect complaint(`, "width": 3`, "")
    == "drainage[0] needs either a line and a width, or an outline"
  expect complaint(`"width": 3`, `"width": 0`) == "drainage[0] needs a width above 0"
  expect complaint("[50, 60]", "[50, 0]") == "drainage[0] needs 2 or more points"
  expect complaint(
    `"line": [[50, 0], [50, 60]], "width": 3`,
    `"outline": [[0, 0], [9, 9], [9, 0], [0, 9]]`,
  ) == "drainage[0] needs an outline of 3 or more points that doesn't touch or cross itself"
  pond = sample.replace(`"line": [[50, 0], [50, 60]], "width": 3`, `"outline": ` + outline)
  expect read_site(pond).strips[0].lines().size == 4
}

test "a damaged file is read or refused, without a panic" (position: u16, new_byte: u8?) {
  var source = copy sample.bytes
  index = Int(position) % source.size
  if new_byte is some(byte) { source[index] = byte } else { source.truncate(index) }
  _ = read_site(source) catch e {
    expect not e.message.is_empty()
    return
  }
}

fn kept_complaint(source: Str) -> Text {
  _ = read_kept(source) catch e { return e.message }
  "accepted"
}

test "only a plan's lots are read, and only their known fields" {
  lot = `{"id": "K", "block": "A", "house": "Ash", "outline": [[0, 0], [9, 0], [9, 9], [0, 0]]`
  expect read_kept(
    `{"note": [1], "lots": [` + lot + `, "is_corner": 7, "area": "?", "frontage": {}}]}`
  ) == [Request { id: "K", block: "A", house: "Ash", outline: [at(0, 0), at(9, 0), at(9, 9)] }]
  expect read_kept(`{"lots": []}`).is_empty()

  expect kept_complaint(`{"lots": [` + lot + `, "owner": "me"}]}`).contains("owner")
  expect kept_complaint(`{"lots": [` + lot + `, "footprint": [[0, 0]]}]}`)
    .contains("lots[0].footprint")
  expect kept_complaint(`{"lots": [` + lot.replace(`"K"`, `" "`) + `}]}`).contains("lots[0].id")
  expect kept_complaint(`{"lots": [{"id": "K"}]}`).contains("lots[0]")
  expect kept_complaint(each("", "[]", `{}`, `{"lots": null}`, `{"lots": [], "lots": []}`))
    != "accepted"
}
