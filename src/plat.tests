import vectors { vec2 }
import ./audit
import ./cutting { Spot }
import ./ground { Ground }
import ./samples { block, square_cut }
import ./shapes { at, rectangle, ring, rotated }

fn is_covered(within: Block, drawn: Plat) -> Bool {
  audit.covers(within, drawn.pieces.map(piece => copy piece.parcel))
}

fn cut_from(within: Block, land: Parcel, position: Int, x: Int, y: Int) -> Cut {
  square_cut(Ground { block: within }, land, position, at(x, y).vector())
    else panic("the cut goes inward")
}

test "a cut pins the neighbor that it ends on, and its parts join up again" {
  yard = block(rectangle(40, 20))
  var drawn = Plat(yard)
  expect drawn.split(0, cut_from(yard, drawn.pieces[0].parcel, 3, 0, 10)) == 1
  expect drawn.pieces[0].parcel.ring() == ring([(0, 10), (0, 0), (40, 0), (40, 10)])
  expect drawn.split(0, cut_from(yard, drawn.pieces[0].parcel, 1, 15, 0)) == 2
  expect drawn.pieces[1].parcel.ring().has(at(15, 10)) and is_covered(yard, drawn)

  expect drawn.absorb(0, 2) and drawn.absorb(0, 1)
  expect drawn.pieces.size == 1 and is_covered(yard, drawn)
}

test "a cut that leaves the piece or runs along it is refused" {
  yard = block(rectangle(40, 20))
  var drawn = Plat(yard)
  cut = Cut {
    from: Spot { position: 0, at: at(10, 0) },
    via: each(ring([]), ring([(15, -5)]), ring([(15, 25)])),
    to: Spot { position: 0, at: at(20, 0) },
  }

  expect drawn.split(0, cut) is none and drawn.pieces == Plat(yard).pieces
}

test "a cut may start and end on one shared line, in either order" {
  yard = block(rectangle(40, 20))
  var drawn = Plat(yard)
  _ = drawn.split(0, cut_from(yard, drawn.pieces[0].parcel, 3, 0, 10))
  (first, last) = each((10, 20), (20, 10))
  cut = Cut {
    from: Spot { position: 3, at: at(first, 10) },
    via: [at(15, 5)],
    to: Spot { position: 3, at: at(last, 10) },
  }

  expect drawn.split(0, cut) == 2 and is_covered(yard, drawn)
}

type Step = cut(piece: u8, line: u8, part: u8, angle: u8) | join(keeper: u8, absorbed: u8)

test "any cuts and joins leave the block covered" (steps: List<Step>, degrees: u8) {
  yard = block(rotated(ring([(0, 0), (9, 0), (9, 4), (4, 3), (5, 9), (0, 8)]), degrees))
  ground = Ground { block: yard }
  var drawn = Plat(yard)
  for step in steps {
    count = drawn.pieces.size
    match step {
      :cut(piece, position, part, angle) => {
        land = copy drawn.pieces[piece % count].parcel
        line = land.line(position)
        place = line.from.vector() + line.vector() * (F64(part) / 255.0)
        from = cutting.spot_near(ground, land, position, place)
        direction = vec2(F64(angle).cos(), F64(angle).sin())
        _ = drawn.split(
          piece % count,
          cutting.cut_across(ground, land, from, direction) else continue,
        )
      }
      :join(keeper, absorbed) => if keeper % count != absorbed % count {
        _ = drawn.absorb(keeper % count, absorbed % count)
      }
    }

    expect is_covered(yard, drawn)
  }
}
