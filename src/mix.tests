import ./samples { house }

fn build(houses: [HouseType], most: Int) -> List<Int> {
  var tally = Tally(houses)
  for _ in 0..most { tally.add(tally.wanted(houses).first() else break) }
  tally.counts
}

test "houses follow their shares" {
  houses = [house("A", 8, 9, 50), house("B", 8, 9, 30), house("C", 8, 9, 20)]
  expect build(houses, 10) == [5, 3, 2] and build(houses, 100) == [50, 30, 20]
}

test "the other types take over from one that's at its cap" {
  expect build([house("A", 8, 9, 8, 2), house("B", 8, 9, 1), house("C", 8, 9, 1)], 10) == [2, 4, 4]
  expect build([house("A", 8, 9, 1, 2), house("B", 8, 9, 1, 0)], 10) == [2, 0]
}

test "a type with no share is the last resort" {
  expect build([house("A", 8, 9, 0), house("B", 8, 9, 1, 7)], 10) == [3, 7]
}

test "a few more homes don't make up for a missing type" {
  houses = [house("A", 8, 9, 1), house("B", 8, 9, 1)]
  expect Tally { counts: [5, 5] }.score(houses) > Tally { counts: [12, 0] }.score(houses)
  expect Tally { counts: [6, 5] }.score(houses) > Tally { counts: [5, 5] }.score(houses)
  expect Tally { counts: [12, 0] }.score(houses) > Tally { counts: [11, 0] }.score(houses)
}
