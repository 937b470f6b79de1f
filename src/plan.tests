import ./testing/samples { layer_of, pair, plan_of, rect }

const a: List<Rect> = pair
const b: List<Rect> = [rect(200, 0, 300, 400)]

test "new layers alternate the two below them" {
  var plan = plan_of([a])
  plan.add_layer()
  expect plan == plan_of([a, a])
  plan.set_layer(1, layer_of(b))
  for _ in 0..3 { plan.add_layer() }
  expect plan == plan_of([a, b, a, b, a])
}

test "a layer is copied to every second layer, above and below" {
  var plan = plan_of([a, a, b, a, a, a])
  plan.copy_to_alternate_layers(2)
  expect plan == plan_of([b, a, b, a, b, a])
}

test "removing layers lowers the rest, and leaves at least an empty one" {
  var plan = plan_of([a, b])
  plan.remove_layer(0)
  expect plan == plan_of([b])
  plan.remove_layer(0)
  expect plan == Plan.new(Setup {})
}

test "the totals include the pallet, and not the empty layers on top" {
  plan = plan_of([a, [], b, []])
  expect plan.carton_count() == 3 and plan.total_height() == 900
  expect plan.cargo_grams() == 25_500 and plan.total_grams() == 50_500
  expect Plan.new(Setup {}).total_height() == 150
}

test "new measurements keep the arrangement if it still fits" {
  resized = plan_of([a, b]).with_setup(Setup { carton: Extent { width: 390, depth: 310 } })
    else panic("they fit")
  expect resized.layers[0].cartons == [rect(0, 0, 390, 310), rect(400, 0, 390, 310)]
  expect resized.layers[1].cartons == [rect(200, 0, 310, 390)]
}

test "new measurements are refused if cartons would overlap or hang over" {
  expect plan_of([a]).with_setup(Setup { carton: Extent { width: 401, depth: 300 } }) is none
  expect plan_of([a]).with_setup(Setup { pallet: Extent { width: 799, depth: 1000 } }) is none
}

test "a layer that's a millimetre out, or turned, is no repeat, but an empty one can be" {
  (plain, slid, turned) = (rect(0, 0), rect(1, 0), rect(0, 0, 300, 400))
  plan = plan_of([[plain], [slid], [turned], [], [plain], [], [plain], [slid]])
  expect List.filled_by(8, level => plan.original_of(level)) == [none, none, none, none, 0, 3, 0, 1]
}
