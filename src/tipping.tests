import ./testing/samples { layer_of, rect }

fn found_in(layers: [List<Rect>]) -> Size? { find(layers.map(cartons => layer_of(cartons))) }

test "a centre on any of the four edges tips, and one a millimetre inside doesn't" {
  (x, y) = each((1, 0), (-1, 0), (0, 1), (0, -1))
  expect found_in([[rect(400, 300)], [rect(400 + 200 * x, 300 + 150 * y)]]) == 0
  expect found_in([[rect(400, 300)], [rect(400 + 199 * x, 300 + 149 * y)]]) is none
}

test "a centre that's a third of a millimetre inside doesn't tip" {
  expect found_in([[rect(400, 0)], [rect(200, 0)], [rect(200, 0)], [rect(201, 0)]]) is none
}

test "the lowest layer is named, and an empty one never is" {
  expect found_in([[], [rect(0, 0)], [], [rect(400, 0)], [rect(800, 0)], []]) == 1
  expect found_in([[], [rect(0, 0)], []]) is none
}

test "a base counts the gaps between its cartons, and a layer's own weight doesn't steady it" {
  expect found_in([[rect(0, 0), rect(800, 700)], [rect(800, 0)]]) is none
  expect found_in([[rect(0, 0), rect(0, 300), rect(0, 600)], [rect(200, 300)]]) == 0
}
