import ./front
import ./samples { cottage, ditch, house, pond, site_of }
import ./shapes { rectangle, ring }

// Slices the whole block as one row on its first street, and gives each lot's kind and stations.
fn sliced(given: Site) -> List<(Int, Int, Int)> {
  land = Parcel.whole(given.blocks[0])
  fronts = front.fronts_of(given.blocks[0], land)
  ground = Ground { block: given.blocks[0] }
  row = Row(given, ground, land, fronts[0]) else panic("the front is on this land")
  row.slice(Tally(given.houses)).map(span => (span.kind, span.from, span.to))
}

fn strip_of(width: Int, depth: Int) -> Site { site_of(rectangle(width, depth), [1, 2, 3]) }

test "lots may fill a row exactly" {
  expect sliced(strip_of(30, 25)) == [(0, 0, 10_000), (0, 10_000, 20_000), (0, 20_000, 30_000)]
}

test "a shallow row's lots are widened to the minimum area" {
  given = strip_of(25, 22)
  expect sliced(Site { ..given, rules: site.Rules { ..given.rules, min_area: 275_000_000 } })
    == [(0, 0, 12_500), (0, 12_500, 25_000)]
}

test "corner lots are wider" {
  expect sliced(site_of(rectangle(36, 25), [2]))
    == [(0, 0, 13_000), (0, 13_000, 23_000), (0, 23_000, 36_000)]
}

test "types alternate by share, and one that's too deep gives way" {
  houses = [house("Villa", 13, 12, 1), cottage(), house("Manor", 8, 30, 9)]
  expect sliced(Site { ..strip_of(50, 25), houses })
    == [(0, 0, 15_000), (1, 15_000, 25_000), (0, 25_000, 40_000), (1, 40_000, 50_000)]
}

test "a lot stretches over a ditch, and the row skips a pond" {
  expect sliced(Site { ..strip_of(24, 25), strips: [ditch([(12, 0), (12, 25)], 4)] })
    == [(0, 0, 12_000), (0, 12_000, 24_000)]
  expect sliced(Site { ..strip_of(80, 25), strips: [pond([(10, 0), (70, 0), (70, 25), (10, 25)])] })
    == [(0, 0, 10_000), (0, 70_000, 80_000)]
}

test "a row stops at the caps" {
  expect sliced(Site { ..strip_of(80, 25), houses: [house("Cottage", 8, 10, 1, 1)] })
    == [(0, 0, 10_000)]
}

test "spare frontage is shared evenly, and corner lots stay wider" {
  expect sliced(strip_of(36, 25)) == [(0, 0, 12_000), (0, 12_000, 24_000), (0, 24_000, 36_000)]
  expect sliced(site_of(rectangle(42, 25), [2]))
    == [(0, 0, 15_000), (0, 15_000, 27_000), (0, 27_000, 42_000)]
}

test "the lots before a pond share the land up to it" {
  water = pond([(26, 0), (70, 0), (70, 25), (26, 25)])
  expect sliced(Site { ..strip_of(26, 25), strips: [water] })
    == [(0, 0, 13_000), (0, 13_000, 26_000)]
}

test "sharing doesn't move a house onto a ditch" {
  lots = sliced(Site { ..strip_of(51, 25), strips: [ditch([(22, 0), (22, 25)], 4)] })
  expect lots.size == 4 and lots[3].2 == 51_000
}
