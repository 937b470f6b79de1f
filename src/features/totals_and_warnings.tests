// The totals, the limits on them, and the list of warnings, on the screen and both sheets.
import ../analysis
import ../plan { Plan }
import ../testing/driver { limiting, outputs_for, plan_after }
import ../testing/generators { Draft }
import ../testing/models {
  model_excess, model_is_overloaded, model_tipping_warning, model_tower_warning,
}
import ../testing/readers { expect_warnings, grams_before, number_before, sidebar_text }
import ../testing/samples { layer_of }

test "the totals of any plan are read back from the screen and both sheets" (draft: Draft) {
  plan = draft.plan()
  var cartons = 0, grams = 0, layers = 0
  for level, layer in plan.layers {
    for _ in layer.cartons {
      (cartons, grams, layers) = (cartons + 1, grams + plan.setup.carton_grams, level + 1)
    }
  }

  outputs = outputs_for(plan)
  expect grams_before(sidebar_text(outputs.screen), " kg reaches the pallet") == grams
  for output in outputs.all() {
    expect number_before(output, if cartons == 1 { " carton in " } else { " cartons in " })
      == cartons
    expect output.contains(" in {layers} layer")
    expect number_before(output, " mm high with pallet")
      == plan.setup.pallet_height + layers * plan.setup.carton_height
    expect grams_before(output, " kg with pallet") == plan.setup.pallet_grams + grams
  }
}

test "a stack that's exactly at its limits is within them, and beyond them it's warned of" {
  expect_warnings(plan_after("fnmnn{limiting("1150", "365", "30")}"), [])
  expect_warnings(plan_after("fnmnn{limiting("1149")}"), ["1 mm too high"])
  expect_warnings(plan_after("fnmnn{limiting("", "364.999")}"), ["0.001 kg too heavy"])
  over = "fnmnn{limiting("1100", "352.5", "20")}"
  expect_warnings(plan_after(over), ["50 mm too high", "12.5 kg too heavy", "10 overloaded"])
  expect_warnings(plan_after(over + limiting("")), [])
}

test "the pallet alone can be over a limit, and empty layers on top add no height" {
  expect_warnings(plan_after(limiting("100", "20")), ["50 mm too high", "5 kg too heavy"])
  tied = plan_after("fnm{limiting("650")}")
  expect_warnings(Plan.of(tied.setup, tied.layers + [layer_of([])]), [])
}

test "the limits' warnings come after towers, and before the others" {
  expect_warnings(plan_after("fn{limiting("600", "100", "8")}"), [
    "10 unconnected towers",
    "50 mm too high",
    "95 kg too heavy",
    "10 overloaded",
    "2 unbridged splits",
    "20 in loose columns",
  ])
}

test "the other warnings of any plan are read back from the screen and both sheets" (draft: Draft) {
  plan = draft.plan()
  found = analysis.analyse(plan)
  counts: List<(Text, Int)> = [
    (" under {plan.setup.min_support}% support", found.findings.count(each => each.lacks_support)),
    (" overloaded", found.findings.count(each => model_is_overloaded(plan, each))),
    (" unbridged split", found.splits.size),
    (" in loose columns", found.findings.count(each => each.role is :loose)),
  ]

  limits = plan.setup.limits
  too_high = model_excess(limits.height, plan.total_height())
  too_heavy = model_excess(limits.weight, plan.total_grams())
  is_sound = found.tower_count == 1
    and too_high is none
    and too_heavy is none
    and model_tower_warning(found.stack) is none
    and model_tipping_warning(plan) is none
    and counts.all(((_, count)) => count == 0)
  outputs = outputs_for(plan)
  for output in outputs.all() {
    for (words, count) in counts {
      expect number_before(output, words) == if count > 0 { count } else { none }
    }

    expect number_before(output, " mm too high") == too_high
    expect grams_before(output, " kg too heavy") == too_heavy
    expect output.contains("Tied into one stack") == is_sound
  }

  for printed in outputs.sheets() { expect printed.count("Split ") == found.splits.size }
}
