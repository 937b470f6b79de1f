import ./testing/generators { Spot, scattered }
import ./testing/samples { layer_of, rect }

test "a mirror swaps left with right, or back with front" {
  layer = layer_of([rect(100, 50)])
  expect mirrored(layer, :x).cartons == [rect(700, 50)]
  expect mirrored(layer, :y).cartons == [rect(100, 650)]
  expect half_turned(layer).cartons == [rect(700, 650)]
}

test "mirroring twice changes nothing" (spots: List<Spot>, axis: Axis) {
  expect mirrored(mirrored(scattered(spots), axis), axis) == scattered(spots)
}

test "a quarter turn takes the back left corner to the back right" {
  layer = layer_of([rect(100, 0), rect(500, 0)])
  expect quarter_turned(layer)?.cartons == [rect(800, 0, 300, 400), rect(800, 400, 300, 400)]
}

test "a quarter turn is shifted on to the pallet, or refused if it's too long" {
  expect quarter_turned(layer_of([rect(0, 0)]))?.cartons == [rect(800, 0, 300, 400)]
  expect quarter_turned(layer_of([rect(0, 0), rect(601, 0)])) is none
}

test "on a square pallet, two quarter turns make a half turn" (spots: List<Spot>) {
  square = Extent { width: 1200, depth: 1200 }
  layer = layer_of(scattered(spots).cartons, square)
  once = quarter_turned(layer) else panic("a square has room")
  expect quarter_turned(once) == half_turned(layer)
}

test "centring keeps the cartons together" {
  expect centred(layer_of([rect(0, 0), rect(400, 100)])).cartons == [rect(200, 300), rect(600, 400)]
}
