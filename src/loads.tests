import ./geometry { Rect }
import ./samples { Pile, plan_of, rect, scattered_plan }
import ./support { stack_up }

fn loads_of(layers: [List<Rect>], grams: Grams) -> Loads {
  pass_down(stack_up(plan_of(layers).layers), grams)
}

test "each carton in a column carries all of those above it" {
  expect loads_of([[rect(0, 0)], [rect(0, 0)], [rect(0, 0)]], 1000)
    == Loads { carried: [2000, 1000, 0], on_pallet: 3000 }
}

test "a bridging carton shares its weight and its load by area" {
  expect loads_of([[rect(0, 0), rect(400, 0)], [rect(100, 0)], [rect(100, 0)]], 1000).carried
    == [1500, 500, 1000, 0]
}

test "an overhanging carton puts all of its weight on what it does rest on" {
  expect loads_of([[rect(0, 0)], [rect(399, 299)]], 1000).carried == [1000, 0]
}

test "a gram that can't be shared isn't lost" {
  expect loads_of([[rect(0, 0), rect(400, 0)], [rect(200, 0)]], 1)
    == Loads { carried: [0, 1, 0], on_pallet: 3 }
}

test "a carton in mid-air still weighs on the pallet" {
  expect loads_of([[rect(0, 0)], [rect(400, 0)], [rect(400, 0)]], 1000)
    == Loads { carried: [0, 1000, 0], on_pallet: 3000 }
}

fn exact_load(stack: [Stacked], id: Int, grams: F64) -> F64 {
  var load = 0.0
  for above, carton in stack {
    contact = carton.contacts.first_where(each => each.below == id) else continue
    load += (grams + exact_load(stack, above, grams)) * F64(contact.area)
      / F64(carton.supported_area())
  }

  load
}

test "loads are within a gram for each carton of exact shares" (pile: Pile) {
  stack = stack_up(scattered_plan(pile).layers)
  for id, grams in pass_down(stack, 7919).carried {
    expect (F64(grams) - exact_load(stack, id, 7919.0)).abs() <= F64(stack.size)
  }
}
