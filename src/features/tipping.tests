// Stacks that would topple, as the screen and both sheets warn of them.
import ../geometry { Extent }
import ../plan { Limits, Plan, Setup }
import ../testing/driver { outputs_for }
import ../testing/generators { Draft, Pile, scattered_plan }
import ../testing/models { model_tipping_warning }
import ../testing/readers { expect_warnings }
import ../testing/samples { plan_of, rect }

// Two patterns that tie each other, with each layer 50 mm to the right of the one below.
fn leaning(layer_count: Size) -> Plan {
  layers = List.filled_by(layer_count, level => {
    (plain_y, turned_y) = if level % 2 == 0 { (0, 200) } else { (300, 0) }
    [0, 300].map(x => rect(x + 50 * level, plain_y, 300, 200))
      + [0, 200, 400].map(x => rect(x + 50 * level, turned_y, 200, 300))
  })

  plan_of(layers, Setup { carton: Extent { width: 300, depth: 200 }, carton_height: 100 })
}

test "a tied stack tips over once its weight is centred on the edge of its base" {
  expect_warnings(leaning(each(13, 12)), ["Tips over above layer 1"])
  expect_warnings(leaning(11), [])
}

test "a stack may tip over higher up, which comes after the limits and before support" {
  others: List<Text> = ["1 under 75% support", "3 in loose columns"]
  expect_warnings(plan_of([0, 0, 149].map(y => [rect(0, y)])), others)

  plan = plan_of([0, 0, 150].map(y => [rect(0, y)]))
  expect_warnings(plan, ["Tips over above layer 2"] + others)
  limited =
    Plan.of(Setup { limits: Limits { height: 899, weight: 50_000, load: 8500 } }, plan.layers)
  expect_warnings(
    limited,
    ["1 mm too high", "0.5 kg too heavy", "1 overloaded", "Tips over above layer 2"] + others,
  )
}

// Scattered cartons lie on a grid, so their centre is often exactly on an edge.
test "the lowest layer that any plan tips over is named on the screen and both sheets" (
  draft: Draft,
  pile: Pile,
) {
  plan = each(draft.plan(), scattered_plan(pile))
  warning = model_tipping_warning(plan)
  for output in outputs_for(plan).all() {
    expect output.count("Tips over") == if warning is none { 0 } else { 1 }
    if warning is some(line) {
      expect output.contains(line) and not output.contains("Tied into")
    }
  }
}
