// The load that each carton is shown to carry, and which cartons get a ! or a #.
import ../geometry { Extent }
import ../plan { Grams, Limits, Setup }
import ../testing/driver {
  after_keys_on, limiting, outputs_for, plan_after, right, screen_after, weighing,
}
import ../testing/readers { expect_warnings, loads_shown, marks_by_layer, selection_on }
import ../testing/samples { pair, plan_of, rect }

test "two cartons under one each show their own load" {
  plan = plan_of([pair, [rect(100, 0)]])
  for (typed, load) in [("", "6.375"), ("\t", "2.125")] {
    expect selection_on(after_keys_on(plan, typed).screen).ends_with("carries {load} kg.")
  }
}

test "three cartons under one each carry a third of it, to the nearest gram" {
  (carton_grams, load, warnings, total) = each<(Grams, Int, List<Text>, Text)>(
    (8500, 2833, [], "34"),
    (8501, 2834, ["3 overloaded"], "34.004"),
  )

  setup = Setup {
    carton: Extent { width: 600, depth: 200 },
    carton_grams,
    limits: Limits { load: 2833 },
  }

  plan = plan_of([[0, 200, 400].map(x => rect(x, 0, 200, 600)), [rect(0, 0, 600, 200)]], setup)
  expect loads_shown(plan, 0) == List<Int?>.filled(3, load)
  expect_warnings(plan, warnings)
  expect outputs_for(plan).screen.contains(" {total} kg reaches the pallet")
}

test "every carton of five full layers carries just the cartons' weight above it" {
  (weight, grams) = each(("8.5", 8500), ("0.001", 1), ("1000", 1_000_000))
  plan = plan_after("{weighing(250, weight)}fnmnnn")
  expect loads_shown(plan, 0) == List<Int?>.filled(10, 4 * grams)
  expect loads_shown(plan, 1) == List<Int?>.filled(10, 3 * grams)
}

test "five full layers are within a load limit of four cartons, and not of a gram less" {
  (load, warnings, marked) =
    each<(Text, List<Text>, Int)>(("34", [], 0), ("33.999", ["10 overloaded"], 10))
  plan = plan_after("fnmnnn{limiting("", "", load)}")
  expect_warnings(plan, warnings)
  for counts in marks_by_layer(plan, "#") { expect counts == [marked, 0, 0, 0, 0] }
}

test "a carton is overloaded by one gram, and stays selected" {
  plan = plan_of([pair, [rect(100, 0)]])
  (load, overloaded) = each(("6.375", [false, false, false]), ("6.374", [true, false, false]))
  shown = after_keys_on(plan, "\t{limiting("", "", load)}")
  expect shown.app.editor.found.findings.map(finding => finding.is_overloaded) == overloaded
  expect shown.screen.contains("1 overloaded") == overloaded[0]
  expect shown.screen.starts_with("Layer 1 of 2") and shown.screen.contains("Carton 2 is")
}

test "only the bottom layer's cartons are marked, when only they are overloaded" {
  plan = plan_after("fnmnn{limiting("1100", "352.5", "20")}")
  for counts in marks_by_layer(plan, "#") { expect counts == [10, 0, 0, 0] }
  for counts in marks_by_layer(plan, "!") { expect counts == [0, 0, 0, 0] }
}

test "sliding a carton off its support marks it" {
  expect not screen_after("an{right}{right}").contains("under 75%")
  screen = screen_after("an{right}{right}{right}")
  expect screen.contains("1 under 75% support") and screen.contains("! 62%")
}

test "a carton may have either mark, both or neither" {
  plan =
    plan_of([[rect(0, 0)], [rect(200, 0)], [rect(200, 0)]], Setup { limits: Limits { load: 8000 } })
  expect_warnings(plan, [
    "2 overloaded",
    "Tips over above layer 1",
    "1 under 75% support",
    "3 in loose columns",
  ])
  for counts in marks_by_layer(plan, "#") { expect counts == [1, 1, 0] }
  for counts in marks_by_layer(plan, "!") { expect counts == [0, 1, 0] }
}
