import ./geometry { Extent, Rect, Side }
import ./plan { Grams, HeightLimit, Limits, Setup }
import ./testing/driver {
  after_keys, after_keys_on, entering, escape, limiting, outputs_for, plan_after, right,
  screen_after, shift_right, shift_tab, weighing,
}
import ./testing/generators { Draft }
import ./testing/models {
  model_excess, model_ids, model_is_overloaded, model_tipping_warning, model_tower_warning,
}
import ./testing/readers {
  expect_warnings, grams_before, loads_shown, number_before, selection_on, sidebar_text,
  signs_by_layer,
}
import ./testing/samples { layer_of, pair, plan_of, rect }

test "an empty pallet says how to start" { expect screen_after("").contains("Press f to fill") }

test "sliding a carton off its support marks it" {
  expect not screen_after("an{right}{right}").contains("under 75%")
  screen = screen_after("an{right}{right}{right}")
  expect screen.contains("1 under 75% support") and screen.contains("! 62%")
}

test "Shift pushes a carton, and picks the one before" {
  expect screen_after("a{shift_right}").contains("Carton 1 is 800 mm from the left")
  expect screen_after("f{shift_tab}").contains("Carton 10 is")
}

test "a refusal is shown until the next key" {
  expect screen_after("fa").contains("There's no room for another carton.")
  expect not screen_after("fa\t").contains("There's no room")
}

test "the table of layers follows the current one" {
  tall = "fnm" + "n".repeat(38)
  expect screen_after(tall).contains("►    40    10     -     -    -")
  expect screen_after(tall + "[".repeat(39)).contains("►     1     -    10     -    -")
}

test "going past the top or the bottom layer keeps the selection" {
  expect screen_after("f\t\t{each("]", "[")}").contains("Carton 3 is")
}

test "redo shows the layer that it changes" {
  typed = "fnmnn[[[x]]u{each("", "]")}U"
  expect screen_after(typed).starts_with("Layer 1 of 4")
  expect after_keys(typed).app.editor.now.layer().cartons.size == 9
}

test "the help fits on the screen, and takes the keys until it's closed" {
  expect screen_after("?").contains("the layer below") and not screen_after("?").contains("…")
  expect screen_after("?f{escape}").contains("The pallet is empty")
  expect not after_keys("?q").has_quit and after_keys("?qq").has_quit
}

test "the help gives b and #, and all of it fits in 80 by 24" {
  rows = screen_after("?").lines()
  expect rows.any(row => row.contains("│ b  ")) and rows.any(row => row.contains("│ #  "))
  expect rows[0].contains("╭") and rows[22].contains("the layer below") and rows[23].contains("╰")
}

test "the other warnings of any plan are read back from the screen and both sheets" (draft: Draft) {
  plan = draft.plan()
  found = analysis.analyse(plan)
  counts: List<(Text, Int)> = [
    (" under {plan.setup.min_support}% support", found.findings.count(each => each.is_marked)),
    (" overloaded", found.findings.count(each => model_is_overloaded(plan, each))),
    (" unbridged split", found.splits.size),
    (" in loose columns", found.findings.count(each => each.role is :loose)),
  ]

  limits = plan.setup.limits
  too_high = model_excess(limits.height, plan.total_height())
  too_heavy = model_excess(limits.weight, plan.total_grams())
  is_sound = found.tower_count == 1
    and too_high is none
    and too_heavy is none
    and model_tower_warning(found.stack) is none
    and model_tipping_warning(plan) is none
    and counts.all(((_, count)) => count == 0)
  outputs = outputs_for(plan)
  for output in outputs.all() {
    for (words, count) in counts {
      expect number_before(output, words) == if count > 0 { count } else { none }
    }

    expect number_before(output, " mm too high") == too_high
    expect grams_before(output, " kg too heavy") == too_heavy
    expect output.contains("Tied into one stack") == is_sound
  }

  for printed in outputs.sheets() { expect printed.count("Split ") == found.splits.size }
}

test "the screen's table gives each layer's roles and marks" (draft: Draft) {
  expect_table(draft.plan())
}

test "with every warning at once, the table still reaches each layer" {
  plan = Draft {
    setup: Setup {
      pallet: Extent { width: 50, depth: 50 },
      pallet_height: 1,
      pallet_grams: 1,
      carton_height: 1,
      carton_grams: 55_581,
      min_support: 1,
    },
    seed: 10297089898049847281,
  }.plan()

  expect wording.warnings(plan, analysis.analyse(plan)).size == 8 and plan.layers.size == 5
  expect_table(plan)
}

fn expect_table(plan: Plan) {
  found = analysis.analyse(plan)

  // All eight warnings may leave room for only four layers, so the table has to scroll to the
  // fifth.
  views: List<Text> = if wording.warnings(plan, found).size == 8 { ["", "]]]]"] } else { [""] }
  screen = views.map(typed => after_keys_on(plan, typed).screen).join("\n")
  titles = if plan.setup.limits.load is none {
    "layer tie held loose !"
  } else {
    "layer tie held loose ! #"
  }

  columns = titles.words().count()
  rows = screen.lines().map(line => line.words().list().last_items(columns).join(" "))
  expect rows.has(titles)
  for level in 0..plan.layers.size {
    ids = model_ids(found, level)
    var counts = [Role.tie, :held, :loose].map(
      role => ids.count(id => found.findings[id].role == role)
    ) + [ids.count(id => found.findings[id].is_marked)]
    if plan.setup.limits.load is not none {
      counts.push(ids.count(id => model_is_overloaded(plan, found.findings[id])))
    }

    expect rows.has(
      "{level + 1} " + counts.map(count => if count == 0 { "-" } else { "{count}" }).join(" ")
    )
  }
}

test "the table has room for counts of four digits" {
  setup = Setup {
    pallet: Extent { width: 1700, depth: 1700 },
    carton: Extent { width: 50, depth: 50 },
    limits: Limits { load: 1 },
  }

  layers = [0, 25, 0].map(start => {
    List.filled_by(33 * 33, at => rect(start + at % 33 * 50, start + at / 33 * 50, 50, 50))
  })

  screen = after_keys_on(plan_of(layers, setup), "").screen
  expect screen.contains("layer tie held loose    !    #\n")
  expect screen.contains("    2 1088   1     -   65 1089\n")
}

test "the totals of any plan are read back from the screen and both sheets" (draft: Draft) {
  plan = draft.plan()
  var cartons = 0, grams = 0, layers = 0
  for level, layer in plan.layers {
    for _ in layer.cartons {
      (cartons, grams, layers) = (cartons + 1, grams + plan.setup.carton_grams, level + 1)
    }
  }

  outputs = outputs_for(plan)
  expect grams_before(sidebar_text(outputs.screen), " kg reaches the pallet") == grams
  for output in outputs.all() {
    expect number_before(output, if cartons == 1 { " carton in " } else { " cartons in " })
      == cartons
    expect output.contains(" in {layers} layer")
    expect number_before(output, " mm high with pallet")
      == plan.setup.pallet_height + layers * plan.setup.carton_height
    expect grams_before(output, " kg with pallet") == plan.setup.pallet_grams + grams
  }
}

test "a long weight doesn't cut its line short" {
  screen = screen_after("fnm{"n".repeat(10)}x{entering(:carton_weight, "9.125")}\r")
  expect sidebar_text(screen).contains("1,085.875 kg reaches the pallet")
}

const key_choices: List<Text> = [right, shift_right, "\x1b[B", "\t", escape]
  + "staxhjkl[]fmMrRcnXAbuU?".chars.map(char => "{char}")

test "any keys can be pressed on a terminal of any size" (
  choices: List<u8>,
  columns: u8,
  rows: u8,
) {
  typed = choices.map(choice => key_choices[choice % key_choices.size]).join("")
  editor = after_keys(typed, (columns / 2, rows / 8)).app.editor
  expect editor.found.grams_on_pallet == editor.now.plan.carton_count() * 8500
}

test "a stack that's exactly at its limits is within them, and beyond them it's warned of" {
  expect_warnings(plan_after("fnmnn{limiting("1150", "365", "30")}"), [])
  expect_warnings(plan_after("fnmnn{limiting("1149")}"), ["1 mm too high"])
  expect_warnings(plan_after("fnmnn{limiting("", "364.999")}"), ["0.001 kg too heavy"])
  over = "fnmnn{limiting("1100", "352.5", "20")}"
  expect_warnings(plan_after(over), ["50 mm too high", "12.5 kg too heavy", "10 overloaded"])
  expect_warnings(plan_after(over + limiting("")), [])
}

test "the limits' warnings come after towers, and before the others" {
  expect_warnings(plan_after("fn{limiting("600", "100", "8")}"), [
    "10 unconnected towers",
    "50 mm too high",
    "95 kg too heavy",
    "10 overloaded",
    "2 unbridged splits",
    "20 in loose columns",
  ])
}

test "a carton is overloaded by one gram, and stays selected" {
  plan = plan_of([pair, [rect(100, 0)]])
  (load, overloaded) = each(("6.375", [false, false, false]), ("6.374", [true, false, false]))
  shown = after_keys_on(plan, "\t{limiting("", "", load)}")
  expect shown.app.editor.found.findings.map(finding => finding.is_overloaded) == overloaded
  expect shown.screen.contains("1 overloaded") == overloaded[0]
  expect shown.screen.starts_with("Layer 1 of 2") and shown.screen.contains("Carton 2 is")
}

test "only the bottom layer's cartons are marked, when only they are overloaded" {
  plan = plan_after("fnmnn{limiting("1100", "352.5", "20")}")
  for counts in signs_by_layer(plan, "#") { expect counts == [10, 0, 0, 0] }
  for counts in signs_by_layer(plan, "!") { expect counts == [0, 0, 0, 0] }
}

test "a carton may have either mark, both or neither" {
  plan =
    plan_of([[rect(0, 0)], [rect(200, 0)], [rect(200, 0)]], Setup { limits: Limits { load: 8000 } })
  expect_warnings(plan, [
    "2 overloaded",
    "Tips over above layer 1",
    "1 under 75% support",
    "3 in loose columns",
  ])
  for counts in signs_by_layer(plan, "#") { expect counts == [1, 1, 0] }
  for counts in signs_by_layer(plan, "!") { expect counts == [0, 1, 0] }
}

test "the pallet alone can be over a limit, and empty layers on top add no height" {
  expect_warnings(plan_after(limiting("100", "20")), ["50 mm too high", "5 kg too heavy"])
  tied = plan_after("fnm{limiting("650")}")
  expect_warnings(Plan.of(tied.setup, tied.layers + [layer_of([])]), [])
}

// Three layers of cartons 50 mm wide, each of which lies across every carton of the layer below.
fn lattice(length: Side, carton_grams: Grams) -> Plan {
  setup = Setup {
    pallet: Extent { width: length, depth: length },
    carton: Extent { width: length, depth: 50 },
    carton_grams,
  }

  along = List.filled_by(length / 50, at => rect(0, at * 50, length, 50))
  across = List.filled_by(length / 50, at => rect(at * 50, 0, 50, length))
  plan_of([along, across, along], setup)
}

test "a carton that rests on 24 others still shows its load" {
  plan = lattice(1200, 8500)
  narrow = selection_on(after_keys_on(plan, "]").screen)
  expect narrow.ends_with("It rests on 24 cartons, is 100% supported, and carries 8.5 kg.")
  wide = selection_on(after_keys_on(plan, "]", (200, 24)).screen)
  expect wide.contains("22, 23, 24, is 100% supported, and carries 8.5 kg.")
}

type Beams = Int where 1 <= it <= 50

test "support and load show at 80 columns, however many cartons are underneath" (
  beams: Beams,
  grams: Grams,
) {
  shown = after_keys_on(lattice(beams * 50, grams), "]{shift_tab}")
  load = wording.kilograms(shown.app.editor.found.in_layer(1)[beams - 1].carried_grams)
  list = List.filled_by(beams, at => "{at + 1}").join(", ")
  bases: List<Text> = if beams <= 10 { [list] } else { [list, "{beams} cartons"] }
  expect bases.any(base => {
    selection_on(shown.screen).ends_with("on {base}, is 100% supported, and carries {load} kg.")
  })
}

test "two cartons under one each show their own load" {
  plan = plan_of([pair, [rect(100, 0)]])
  for (typed, load) in [("", "6.375"), ("\t", "2.125")] {
    expect selection_on(after_keys_on(plan, typed).screen).ends_with("carries {load} kg.")
  }
}

test "the place, support and load on the screen are the selected carton's own" (draft: Draft) {
  plan = draft.plan()
  found = analysis.analyse(plan)
  if found.stack.is_empty() { return }
  id = Int(draft.seed % u64(found.stack.size))
  carton = found.stack[id]
  typed = "]".repeat(carton.level) + "\t".repeat(carton.index)
  shown = selection_on(after_keys_on(plan, typed).screen)
  expect shown.starts_with("Carton {carton.index + 1} is {carton.rect.x} mm from the left")
  expect number_before(shown, " from the back") == carton.rect.y
  expect number_before(shown, "% supported") == carton.supported_percent()
  expect grams_before(shown, " kg.") == found.findings[id].carried_grams
}

test "every carton of five full layers carries just the cartons' weight above it" {
  (weight, grams) = each(("8.5", 8500), ("0.001", 1), ("1000", 1_000_000))
  plan = plan_after("{weighing(250, weight)}fnmnnn")
  expect loads_shown(plan, 0) == List<Int?>.filled(10, 4 * grams)
  expect loads_shown(plan, 1) == List<Int?>.filled(10, 3 * grams)
}

test "five full layers are within a load limit of four cartons, and not of a gram less" {
  (load, warnings, marked) =
    each<(Text, List<Text>, Int)>(("34", [], 0), ("33.999", ["10 overloaded"], 10))
  plan = plan_after("fnmnnn{limiting("", "", load)}")
  expect_warnings(plan, warnings)
  for counts in signs_by_layer(plan, "#") { expect counts == [marked, 0, 0, 0, 0] }
}

test "three cartons under one each carry a third of it, to the nearest gram" {
  (carton_grams, load, warnings, total) = each<(Grams, Int, List<Text>, Text)>(
    (8500, 2833, [], "34"),
    (8501, 2834, ["3 overloaded"], "34.004"),
  )

  setup = Setup {
    carton: Extent { width: 600, depth: 200 },
    carton_grams,
    limits: Limits { load: 2833 },
  }

  plan = plan_of([[0, 200, 400].map(x => rect(x, 0, 200, 600)), [rect(0, 0, 600, 200)]], setup)
  expect loads_shown(plan, 0) == List<Int?>.filled(3, load)
  expect_warnings(plan, warnings)
  expect outputs_for(plan).screen.contains(" {total} kg reaches the pallet")
}
