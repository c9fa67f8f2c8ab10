import random
import ./ground { Ground }
import ./samples { site_of, square_cut }
import ./shapes { at, rectangle, ring }

// Cuts a piece from a place on one of its lines, square to that line.
fn cut(edit drawn: Plat, block: Block, index: Int, position: Int, x: Int, y: Int) {
  land = copy drawn.pieces[index].parcel
  line = square_cut(Ground { block }, land, position, at(x, y).vector())
    else panic("the cut goes inward")
  expect drawn.split(index, line) is not none
}

// Tidies the pieces, and gives the area of each lot and of each leftover, in square units.
fn tidied(given: Site, take drawn: Plat) -> (List<Int>, List<Int>) {
  var tally = draft.tally_with(Tally(given.houses), drawn)
  tidy(edit drawn, given, given.blocks[0], edit tally)
  expect tally == draft.tally_with(Tally(given.houses), drawn)
  areas = [false, true].map(is_free => {
    drawn.pieces
      .filter(piece => (piece.purpose is none) == is_free)
      .map(piece => Int(piece.parcel.double_area() / 2_000_000))
  })

  (areas[0], areas[1])
}

test "a whole piece becomes a lot, and absorbs the tip beside it" {
  given = site_of(ring([(0, 0), (50, 0), (20, 30), (0, 30)]), [2, 3])
  var drawn = Plat(given.blocks[0])
  cut(edit drawn, given.blocks[0], 0, 0, 30, 0)
  expect tidied(given, drawn) == ([1050], [])
}

test "a lot doesn't absorb a thin tail" {
  given = site_of(ring([(0, 0), (60, 0), (60, 2), (10, 2), (10, 25), (0, 25)]), [1, 2, 3, 4, 5])
  var drawn = Plat(given.blocks[0])
  cut(edit drawn, given.blocks[0], 0, 0, 10, 0)
  expect tidied(given, drawn) == ([250], [100])
}

test "a lot absorbs a scrap that shares a sixth of its boundary" {
  end = each(20, 21)
  outline = ring([(0, 0), (end, 0), (end, 5), (10, 5), (10, 25), (0, 25)])
  var given = site_of(outline, [1, 2, 3, 4, 5])
  given.rules.setbacks.rear = 1000  // The scrap's back line becomes a rear line beside the house.
  var drawn = Plat(given.blocks[0])
  cut(edit drawn, given.blocks[0], 0, 0, 10, 0)
  (lots, leftovers) = tidied(given, drawn)
  if end == 20 {
    expect lots == [300] and leftovers == []
  } else {
    expect lots == [250] and leftovers == [55]
  }
}

test "pieces that are too narrow alone make a lot together, unless the caps are reached" {
  var given = site_of(rectangle(12, 25), [1, 2, 3])
  var drawn = Plat(given.blocks[0])
  cut(edit drawn, given.blocks[0], 0, 0, 6, 0)
  expect tidied(given, drawn) == ([300], [])
  given.houses[0].cap = 0
  expect tidied(given, drawn) == ([], [300])
}

test "a lot that's made of joined pieces absorbs a scrap too" {
  given = site_of(rectangle(12, 30), [1, 2, 3])
  var drawn = Plat(given.blocks[0])
  cut(edit drawn, given.blocks[0], 0, 1, 12, 25)
  cut(edit drawn, given.blocks[0], 1, 1, 6, 0)
  expect drawn.pieces.size == 3 and tidied(given, drawn) == ([360], [])
}

test "pieces aren't joined into a lot whose house is behind a neck" {
  neck = each(2, 3)
  outline = ring([(0, 0), (12, 0), (12, 4), (neck, 4), (neck, 8), (12, 8), (12, 32), (0, 32)])
  given = site_of(outline, [1, 2, 3, 4, 5, 6, 7])
  var drawn = Plat(given.blocks[0])
  cut(edit drawn, given.blocks[0], 0, 0, 6, 0)
  (lots, leftovers) = tidied(given, drawn)
  if neck == 3 {
    expect lots == [348] and leftovers == []
  } else {
    expect lots == [] and leftovers == [344]
  }
}

test "a sliver beside a side street doesn't make room for a house on a narrow corner" {
  given = site_of(rectangle(11, 25), [1, 2])
  var drawn = Plat(given.blocks[0])
  cut(edit drawn, given.blocks[0], 0, 0, 1, 0)
  expect tidied(given, drawn) == ([], [275])
}

// Cuts the block at random, square to its sides.
fn shattered(block: Block, edit rng: random.Rng) -> Plat {
  var drawn = Plat(block)
  for _ in 0..rng.between(2, 9) {
    index = rng.below(drawn.pieces.size)
    land = copy drawn.pieces[index].parcel
    position = rng.below(land.size())
    place = land.line(position).place_at(rng.float())
    across = square_cut(Ground { block }, land, position, place) else continue
    _ = drawn.split(index, across)
  }

  drawn
}

test "however a block was cut, tidying leaves nothing more to tidy" (seed: u32) {
  var rng = random.new(seed)
  given = site_of(rectangle(rng.between(10, 30), rng.between(25, 45)), [1, 2, 3])
  var drawn = shattered(given.blocks[0], edit rng), tally = Tally(given.houses)
  tidy(edit drawn, given, given.blocks[0], edit tally)
  once = copy drawn.pieces
  tidy(edit drawn, given, given.blocks[0], edit tally)
  expect drawn.pieces == once
}
