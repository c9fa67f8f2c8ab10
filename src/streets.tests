import ./shapes { arc, at, rectangle, ring, rounded_rectangle }

fn all_streets(outline: [Point]) -> List<Edge> {
  classify(outline, List.filled(outline.size, true), 25_000)
}

fn corner_count(edges: [Edge]) -> Int { edges.count(edge => edge.starts_at_corner) }

test "a narrow rectangle has four streets and four corners" {
  edges = all_streets(rectangle(100, 10))
  expect edges.filter_map(edge => edge.street) == [0, 1, 2, 3]
  expect corner_count(edges) == 4
}

test "a street that ends at other land makes no corner" {
  edges = classify(rectangle(100, 30), [true, false, false, true], 25_000)
  expect edges.map(edge => edge.street else -1) == [0, -1, -1, 1]
  expect edges.map(edge => edge.starts_at_corner) == [true, false, false, false]
}

test "a gentle bend and an inside corner stay on one street" {
  bent = all_streets(ring([(0, 0), (60, -10), (120, 0), (120, 60), (0, 60)]))
  expect bent[0].street == bent[1].street
  elbow = all_streets(ring([(0, 0), (100, 0), (100, 50), (50, 50), (50, 100), (0, 100)]))
  expect elbow[2].street == elbow[3].street and corner_count(elbow) == 5
}

test "a rounded or a clipped corner is one corner" {
  rounded = all_streets(rounded_rectangle(100, 60, 8))
  expect corner_count(rounded) == 4
  expect rounded.count(edge => not edge.is_rounding) == 4
  expect corner_count(all_streets(ring([(0, 0), (95, 0), (100, 5), (100, 60), (0, 60)]))) == 4
}

test "a round block has one street and no corner" {
  edges = all_streets(arc(at(0, 0), each(20, 80), 0, 350))
  expect edges.all(edge => edge == Edge { street: 0 })
}
