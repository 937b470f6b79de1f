// What `b` builds and says, and when it leaves the plan alone.
import ../editor { Editor }
import ../geometry { Extent }
import ../plan { HeightLimit, Limits, Plan, Setup }
import ../testing/driver {
  after_keys, after_keys_on, limiting, plan_after, screen_after, sizing, weighing,
}
import ../testing/readers { expect_warnings, has_notice, loads_shown, marks_by_layer }
import ../testing/samples { plan_of, rect }

test "b says what it built, and what tying costs if that's anything" {
  euro = sizing((1200, 800), (400, 300))
  (typed, notice) = each<(Text, Text)>(
    (limiting("1650"), "Built 60 cartons in 6 layers."),
    (limiting("1650", "500"), "Built 51 cartons in 6 layers."),
    (limiting("1650", "400"), "Built 43 cartons in 5 layers."),
    (limiting("1650", "", "30"), "Built 40 cartons in 4 layers."),
    (sizing((1000, 1000), (600, 400)) + limiting("1150"), "Built 16 cartons in 4 layers."),
    (euro + limiting("1650"), "Built 45 cartons in 6 layers. Untied, 48 would fit."),
    (euro + limiting("1400"), "Built 37 cartons in 5 layers. Untied, 40 would fit."),
    (
      sizing((1200, 1000), (200, 150)) + limiting("1650"),
      "Built 216 cartons in 6 layers. Untied, 240 would fit.",
    ),
  )

  screen = screen_after("{typed}b")
  expect has_notice(screen, notice) and screen.contains("Tied into one stack")
}

test "b shows layer 1, and is one step to undo and redo" {
  before = "{sizing((1200, 800), (400, 300))}{limiting("1650")}{each("fnn", "b]")}\t"
  built = after_keys("{before}b").app.editor.now
  expect built.plan.carton_count() == 45 and built.level == 0 and built.selected == 0
  expect screen_after("{before}bu") == screen_after(before)
  expect after_keys("{before}buU").app.editor.now == built
}

test "b builds right up to the load limit" {
  square = sizing((1000, 1000), (600, 400))
  euro = sizing((1200, 800), (300, 200)) + weighing(250, "10")
  flat = weighing(20, "8.5")
  (typed, notice, grams) = each<(Text, Text, Int)>(
    (limiting("2000", "", "34"), "Built 50 cartons in 5 layers.", 34_000),
    (limiting("2000", "", "33.999"), "Built 40 cartons in 4 layers.", 25_500),
    (square + limiting("1150", "", "25.5"), "Built 16 cartons in 4 layers.", 25_500),
    (
      euro + limiting("2000", "", "40"),
      "Built 60 cartons in 5 layers. Untied, 80 would fit.",
      40_000,
    ),
    (flat + limiting("1150", "", "416.5"), "Built 500 cartons in 50 layers.", 416_500),
  )

  shown = after_keys("{typed}b")
  expect has_notice(shown.screen, notice) and shown.screen.contains("Tied into one stack")
  expect loads_shown(shown.app.editor.now.plan.value, 0).all(load => load == grams)
}

test "b ties cartons that are about twice as long as wide, along a closed path" {
  (pallet, carton, count) = each(
    ((1200, 1000), (400, 200), 90),
    ((1200, 1000), (396, 196), 90),
    ((1200, 1000), (380, 200), 90),
    ((1200, 1000), (300, 150), 144),
    ((1200, 1000), (600, 300), 36),
    ((1000, 1000), (395, 200), 72),
  )

  screen = screen_after("{sizing(pallet, carton)}{limiting("1650")}b")
  expect has_notice(screen, "Built {count} cartons in 6 layers.")
  expect screen.contains("Tied into one stack")
}

test "a closed path through an odd number of squares leaves out the front left one" {
  typed = "{sizing((1000, 1000), (200, 395))}{limiting("1650")}b"
  expect has_notice(screen_after(typed), "Built 72 cartons in 6 layers.")
  for layer in plan_after(typed).layers {
    expect layer.cartons.size == 12
    expect not layer.cartons.any(carton => carton.overlaps(rect(0, 800, 200, 200)))
  }
}

test "b passes over a closed path that holds fewer cartons" {
  expect plan_after("{sizing((1200, 800), (490, 240))}{limiting("1650")}b").carton_count() == 42
}

test "b builds along a closed path right up to the load limit" {
  shown = after_keys("{sizing((1200, 1000), (400, 200))}{limiting("1650", "", "25.5")}b")
  expect has_notice(shown.screen, "Built 60 cartons in 4 layers.")
  plan = shown.app.editor.now.plan.value
  expect loads_shown(plan, 0) == List<Int?>.filled(15, 25_500)
  for counts in marks_by_layer(plan, "#") { expect counts == [0, 0, 0, 0] }
}

test "if b builds nothing, it changes nothing and adds no step to undo" {
  none_found = "Found no tied stack within the limits."
  (typed, notice) = each<(Text, Text)>(
    ("fn", "Set a height limit first."),
    ("fn{limiting("", "500", "30")}", "Set a height limit first."),
    ("fn{limiting("649")}", "{none_found} Untied, 10 would fit."),
    ("fn{limiting("399")}", none_found),
    (sizing((1200, 800), (400, 400)) + limiting("1650"), "{none_found} Untied, 36 would fit."),
  )

  shown = after_keys("{typed}b")
  expect has_notice(shown.screen, notice) and shown.app.editor == after_keys(typed).app.editor
  expect screen_after("{typed}bu") == screen_after("{typed}u")
}

test "if b finds nothing, it says so even of a stack that has no warning" {
  setup = Setup { carton: Extent { width: 400, depth: 400 }, limits: Limits { height: 650 } }
  plan = plan_of([[rect(0, 0, 400, 400), rect(400, 0, 400, 400)], [rect(200, 0, 400, 400)]], setup)
  expect_warnings(plan, [])
  shown = after_keys_on(plan, "b")
  expect has_notice(shown.screen, "Found no tied stack within the limits. Untied, 12 would fit.")
  expect shown.app.editor == Editor.new(plan)
}

// 99 cartons that are tied by hand, where `b` finds only 58.
fn hand_tied(height: HeightLimit) -> Plan {
  layers = [(0, 25), (20, 25), (0, 25), (20, 24)].map(((start, count)) => {
    List.filled_by(count, at => rect(start + at % 5 * 200, start + at / 5 * 190, 200, 190))
  })

  plan_of(layers, Setup { carton: Extent { width: 200, depth: 190 }, limits: Limits { height } })
}

test "b keeps a fuller stack that has no warning, with its selection and its history" {
  typed = "{each("", "xu")}]]\t"
  before = after_keys_on(hand_tied(1150), typed)
  shown = after_keys_on(hand_tied(1150), "{typed}b")
  expect has_notice(shown.screen, "Kept your 99 cartons. The fullest stack found has 58.")
  expect shown.app.editor == before.app.editor
}

test "b replaces a fuller stack that has a warning, and undo brings it back" {
  plan = hand_tied(900)
  expect_warnings(plan, ["250 mm too high"])
  screen = after_keys_on(plan, "b").screen
  expect has_notice(screen, "Built 58 cartons in 2 layers. Untied, 90 would fit.")
  expect after_keys_on(plan, "bu").app.editor.now.plan.value == plan
}

test "b replaces a stack with no warning unless that has more cartons" {
  before = "{limiting("1650")}{each("fnmnnn", "fnmnnnn")}"
  expect_warnings(plan_after(before), [])
  expect has_notice(screen_after("{before}b"), "Built 60 cartons in 6 layers.")
  expect screen_after("{before}bu") == screen_after(before)
}
