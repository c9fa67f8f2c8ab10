// Parts land at the narrow waists that fixed land leaves, as where two gaps between kept lots meet
// corner to corner. A row can't see through one, and would make one lot of the land on both sides.
import ./cutting { Cut, Spot }
import ./frontage { frontages_of }
import ./ground { Ground }
import ./parcel { Parcel }
import ./plat { Plat }
import ./site { Block, Rules }

pub fn parted(rules: Rules, ground: Ground, land: Parcel) -> Plat {
  var drawn = Plat.of(land), index = 0
  while index < drawn.pieces.size {
    if not cut_a_waist(edit drawn, index, rules, ground) { index += 1 }
  }

  drawn
}

// A waist is narrower than the minimum frontage, and has land for a lot on each side.
fn cut_a_waist(edit drawn: Plat, index: Int, rules: Rules, ground: Ground) -> Bool {
  land = copy drawn.pieces[index].parcel
  for corner, pin in land.pins {
    if land.turn_at(corner) >= 0.0 { continue }
    place = pin.at.vector()
    across = List
      .filled_by(land.size() - 2, step => corner + 1 + step)
      .filter(position => land.line(position).distance_to(place) < F64(rules.min_frontage))
      .sorted_by(position => land.line(position).distance_to(place))

    for position in across {
      cut = Cut {
        from: Spot { position: corner, at: pin.at },
        to: cutting.spot_near(ground, land, position, place),
      }

      parts = [cut.left_part(land), cut.right_part(land)]
      if parts.all(part => may_be_a_lot(rules, ground.block, part))
          and drawn.split(index, cut) is not none {
        return true
      }
    }
  }

  false
}

fn may_be_a_lot(rules: Rules, block: Block, land: Parcel) -> Bool {
  land.double_area() >= 2 * i128(rules.min_area)
    and frontages_of(block, land, rules.min_frontage)
      .any(frontage => frontage.length() >= rules.min_frontage)
}
