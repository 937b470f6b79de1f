import ./samples { Spot, layer_of, pallet, rect, scattered }

const carton = Extent { width: 400, depth: 300 }

test "a mirror swaps left with right, or back with front" {
  layer = layer_of([rect(100, 50)])
  expect mirrored(layer, :x).cartons == [rect(700, 50)]
  expect mirrored(layer, :y).cartons == [rect(100, 650)]
  expect half_turned(layer).cartons == [rect(700, 650)]
}

test "mirroring twice changes nothing" (spots: List<Spot>, axis: Axis) {
  expect mirrored(mirrored(scattered(spots), axis), axis) == scattered(spots)
}

test "a quarter turn takes the back left corner to the back right" {
  layer = layer_of([rect(100, 0), rect(500, 0)])
  expect quarter_turned(layer)?.cartons == [rect(800, 0, 300, 400), rect(800, 400, 300, 400)]
}

test "a quarter turn is shifted on to the pallet, or refused if it's too long" {
  expect quarter_turned(layer_of([rect(0, 0)]))?.cartons == [rect(800, 0, 300, 400)]
  expect quarter_turned(layer_of([rect(0, 0), rect(601, 0)])) is none
}

test "on a square pallet, two quarter turns make a half turn" (spots: List<Spot>) {
  square = Extent { width: 1200, depth: 1200 }
  layer = Layer.of(square, scattered(spots).cartons) else panic("the pallet is larger")
  once = quarter_turned(layer) else panic("a square has room")
  expect quarter_turned(once) == half_turned(layer)
}

test "centring keeps the cartons together" {
  expect centred(layer_of([rect(0, 0), rect(400, 100)])).cartons == [rect(200, 300), rect(600, 400)]
}

test "the fullest fill comes first, and none is repeated" {
  expect fills(pallet, carton).map(fill => fill.layer().cartons.size) == [10, 9, 8, 8, 7, 7]
  expect fills(pallet, Extent { width: 500, depth: 500 }).size == 1
}

test "there is a fill whenever a carton fits either way" (deck: Extent, size: Extent) {
  fits = [size, size.turned()].any(facing => Rect { x: 0, y: 0, size: facing }.is_within(deck))
  expect fills(deck, size).is_empty() == not fits
}
