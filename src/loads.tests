import ./geometry { Rect }
import ./plan { Plan, Setup }
import ./support { stack_up }
import ./testing/generators { Draft, Pile, scattered_plan }
import ./testing/models { model_loads }
import ./testing/samples { pair, plan_of, rect }

fn loads_of(layers: [List<Rect>], grams: Grams) -> Loads {
  pass_down(stack_up(plan_of(layers).layers), grams)
}

test "each carton in a column carries all of those above it" {
  expect loads_of([[rect(0, 0)], [rect(0, 0)], [rect(0, 0)]], 1000)
    == Loads { carried: [2000, 1000, 0], on_pallet: 3000 }
}

test "a bridging carton shares its weight and its load by area" {
  expect loads_of([pair, [rect(100, 0)], [rect(100, 0)]], 1000).carried == [1500, 500, 1000, 0]
}

test "an overhanging carton puts all of its weight on what it does rest on" {
  expect loads_of([[rect(0, 0)], [rect(399, 299)]], 1000).carried == [1000, 0]
}

test "a gram that can't be shared isn't lost" {
  halves = loads_of([pair, [rect(200, 0)]], 1)
  expect halves.on_pallet == 3 and halves.carried[2] == 0
  expect halves.carried[..2].all(grams => grams is 0 | 1)

  // The shares are rounded to 1 and 0, but the carton under both gets the whole gram.
  expect loads_of([[rect(200, 0)], pair, [rect(100, 0)]], 1)
    == Loads { carried: [3, 1, 0, 0], on_pallet: 4 }
}

test "a carton in mid-air still weighs on the pallet" {
  expect loads_of([[rect(0, 0)], [rect(400, 0)], [rect(400, 0)]], 1000)
    == Loads { carried: [0, 1000, 0], on_pallet: 3000 }
}

// A load within a tenth of a gram of halfway may go either way.
fn expect_nearest_grams(plan: Plan) {
  found = pass_down(stack_up(plan.layers), plan.setup.carton_grams)
  for id, load in model_loads(plan) { expect (F64(found.carried[id]) - load).abs() <= 0.6 }
  expect found.on_pallet == plan.carton_count() * plan.setup.carton_grams
}

fn piled_up(plan: Plan, times: Size) -> Plan {
  Plan.of(plan.setup, List.filled(times, plan.layers).flat_map(layers => layers))
}

type Times = Int where 1 <= it <= 40

test "every load is the true share to the nearest gram" (draft: Draft, pile: Pile, times: Times) {
  expect_nearest_grams(piled_up(each(draft.plan(), scattered_plan(pile)), times))
}

test "loads don't drift under 20,000 layers" {
  setup = Setup { carton_grams: each(1, 7919, 1_000_000) }
  uneven =
    plan_of([[rect(0, 0), rect(401, 7), rect(13, 311)], [rect(97, 53), rect(503, 101)]], setup)
  expect_nearest_grams(piled_up(uneven, 10_000))
}
