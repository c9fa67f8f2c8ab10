import ./fixing
import ./keeping
import ./layout
import ./samples { cottage, ditch, house, pond, site_of }
import ./shapes { rectangle }
import ./site { HouseType }

// The block is 70 by 35, so a unit is 20 pixels, and the street is at y = 730 in the picture.
fn picture() -> Text {
  given = Site {
    ..site_of(rectangle(70, 35), [1, 2, 3]),
    houses: [HouseType { ..cottage(), cap: 1 }, house("Villa", 12, 10, 1, 1)],
    strips: [ditch([(40, 0), (45, 35)], 3), pond([(50, 10), (60, 10), (55, 20)])],
  }

  draw(given, layout.subdivide(given))
}

test "each house is drawn where it stands, with north up, in its type's color and with its number" {
  for (points, color, number) in [
    ("50.00,630.00 210.00,630.00 210.00,430.00 50.00,430.00", colors[0], 1),
    ("250.00,630.00 490.00,630.00 490.00,430.00 250.00,430.00", colors[1], 2),
  ] {
    drawn = picture()
    (_, some(rest)) =
      drawn.cut_text("<polygon points='{points}' fill='{color}'") else panic("no house")
    expect rest.cut_text("</text>").0.ends_with(">{number}")
  }
}

test "each strip is drawn where it lies, at its full width" {
  expect picture().contains("<polyline points='830.00,730.00 930.00,30.00'")
  expect picture().contains("stroke-width='60.00' stroke-linecap='round'")
  expect picture().contains("<polygon points='1030.00,530.00 1230.00,530.00 1130.00,330.00'")
}

test "a name can't make the picture unreadable as XML" {
  given = Site { ..site_of(rectangle(70, 35)), houses: [house("Ash\u{b}Oak", 8, 10, 1)] }
  expect draw(given, layout.subdivide(given)).contains(">Ash\u{fffd}Oak: ")
}

test "a tract has its own color, and its name on its own land" {
  var given = site_of(rectangle(70, 35))
  bent = shapes.ring([(0, 0), (70, 0), (70, 7), (7, 7), (7, 35), (0, 35)])
  given.blocks[0].tracts = [Tract { name: "Duck & Dell", outline: bent }]
  drawn = draw(given, layout.subdivide(given))
  expect drawn.contains("170.00,30.00 30.00,30.00' fill='{tract_color}'")
  (_, some(rest)) = drawn.cut_text("<text x='730.00' y='665.00'") else panic("no name")
  expect rest.cut_text("</text>").0.ends_with(">Duck &amp; Dell")
  expect drawn.contains(">Tracts<") and not picture().contains(tract_color)
}

test "a kept lot has its own color and its id, and new lots are numbered around it" {
  outline = shapes.ring([(0, 0), (20, 0), (20, 35), (0, 35)])
  request = keeping.Request { id: "A-2", block: "A", house: "Cottage", outline }
  given = fixing.fix(site_of(rectangle(70, 35), [1, 2, 3]), [request])
  drawn = draw(given, layout.subdivide(given))
  expect drawn.contains("'30.00,730.00 430.00,730.00 430.00,30.00 30.00,30.00' fill='{kept_color}'")
  labels = drawn.split_text("fill='white'>").list()[1..].map(rest => copy rest.cut('<').0)
  expect labels == ["A-2", "1", "3", "4", "5", "6"]
  expect drawn.count(kept_color) == 2 and drawn.contains(">Kept lots<")
  expect not picture().contains(kept_color)
}
