// Counts houses, and says which type the wanted mix needs next.
import ./site { HouseType }

// How many houses there are of each type, in the site's order.
pub data Tally { counts: List<Int> }

pub fn Tally.new(houses: [HouseType]) -> Tally { Tally { counts: List.filled(houses.size, 0) } }

pub fn Tally.add(edit self, kind: Int) { @counts[kind] += 1 }
pub fn Tally.remove(edit self, kind: Int) { @counts[kind] -= 1 }

pub fn Tally.without(self, part: Tally) -> Tally {
  Tally { counts: List.filled_by(@counts.size, kind => @counts[kind] - part.counts[kind]) }
}

pub fn Tally.total(self) -> Int { @counts.sum() }

// A higher score is better. It counts first the homes that are within their type's share of the
// total, and then all homes. The first count is multiplied by the sum of the shares.
pub fn Tally.score(self, houses: [HouseType]) -> (Int, Int) {
  shares = houses.sum(house => Int(house.share))
  var within_mix = 0
  for kind, house in houses {
    within_mix += min(@counts[kind] * shares, house.share * @total())
  }

  (within_mix, @total())
}

// Returns the types that are below their caps, with the one that's most behind its share first.
pub fn Tally.wanted(self, houses: [HouseType]) -> List<Int> {
  claim every kind in result {
    0 <= kind < houses.size and (if houses[kind].cap is some(cap) { @counts[kind] < cap })
  }

  var open = List<Int>()
  for kind, house in houses {
    if house.cap is some(cap) and @counts[kind] >= cap { continue }
    open.push(kind)
  }

  // This is Webster's rule for sharing out seats. A share of 0 gives infinity, and so comes last.
  open.sorted_by(kind => (F64(@counts[kind]) + 0.5) / F64(houses[kind].share))
}
