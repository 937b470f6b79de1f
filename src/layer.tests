import ./testing/samples { layer_of, pair, pallet, rect }

test "a layer can't be made of cartons that overlap or hang over the edge" {
  expect Layer.of(pallet, [rect(0, 0), each(rect(399, 299), rect(0, 0), rect(801, 0))]) is none
}

test "a carton moves only to a free place, which may overlap where it was" {
  var layer = layer_of(pair)
  expect not layer.move(1, each(rect(399, 0), rect(801, 0))) and layer == layer_of(pair)
  expect layer.move(1, rect(401, 0)) and layer.cartons == [rect(0, 0), rect(401, 0)]
}

test "removing a carton frees its place" {
  var layer = layer_of(pair)
  expect not layer.add(rect(0, 0))
  layer.remove(0)
  expect layer.add(rect(0, 0)) and layer.cartons == [rect(400, 0), rect(0, 0)]
}
