import ./testing/samples { pallet, rect }

test "rectangles that touch along an edge or at a corner share nothing" {
  other = each(rect(400, 0), rect(0, 300), rect(400, 300))
  expect not rect(0, 0).overlaps(other) and not other.overlaps(rect(0, 0))
  expect rect(0, 0).shared_area(other) == 0
}

test "the shared area is measured in square millimetres" {
  expect rect(0, 0).shared_area(rect(399, 299)) == 1
  expect rect(0, 0).shared_area(rect(0, 0)) == 120_000
  expect rect(0, 50).shared_area(rect(50, 0, 300, 400)) == 90_000
}

test "a rectangle may reach the pallet's edge, but not pass it" {
  expect rect(800, 700).is_within(pallet)
  expect not each(rect(801, 700), rect(800, 701)).is_within(pallet)
}
