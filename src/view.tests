// The screen's own parts: its keys, the help, the sidebar and the lines about the selected carton.
// The form, `b` and whatever the sheets show too are tested in features/.
import ./geometry { Extent, Side }
import ./plan { Grams, Limits }
import ./testing/driver {
  after_keys, after_keys_on, delete, entering, escape, outputs_for, page_down, page_up, plan_after,
  right, screen_after, shift_right, shift_tab,
}
import ./testing/generators { Draft }
import ./testing/models { model_ids, model_is_overloaded }
import ./testing/readers {
  expect_warnings, grams_before, has_notice, number_before, selection_on, sidebar_text,
  text_sections,
}
import ./testing/samples { plan_of, rect }

test "an empty pallet says how to start" { expect screen_after("").contains("Press f to fill") }

test "Shift pushes a carton, and picks the one before" {
  expect screen_after("a{shift_right}").contains("Carton 1 is 800 mm from the left")
  expect screen_after("f{shift_tab}").contains("Carton 10 is")
}

test "s goes round the steps, and the heading gives the one in use" {
  screen = screen_after("ass{right}s{right}s{right}")
  expect screen.contains("Carton 1 is 151 mm from the left")
  expect screen.lines()[0].ends_with("step 50 mm")
}

test "Page Down, Page Up and Delete go between layers and remove a carton" {
  typed = "fnmnn{page_down.repeat(3)}{page_up}\t\t{delete}"
  (screen, plan) = (screen_after(typed), plan_after(typed))
  expect screen.starts_with("Layer 2 of 4") and screen.contains("Carton 2 is")
  expect screen.contains("39 cartons in 4 layers")
  expect_warnings(plan, ["1 under 75% support"])
  expect text_sections(outputs_for(plan).text)[2].lines()[1..] == [
    "  Only these cartons of layer 3 are marked.",
    "  Numbers are layer 1's. Places are in mm from the left and the back:",
    "  10 at 900, 600, 300 × 400, ! 25%",
  ]
}

test "A copies the layer to every second one, and is refused if they already match" {
  outputs = outputs_for(plan_after("fnmnnxA"))
  expect outputs.all().all(output => output.contains("38 cartons in 4 layers"))
  expect outputs.sheets().all(printed => printed.contains("Layer 4: 9 cartons, same as layer 2"))
  expect has_notice(screen_after("fnmnnxAA"), "That would change nothing.")
}

test "X removes the layer, and shows the one below it" {
  typed = "fnmnn[X"
  expect screen_after(typed).starts_with("Layer 2 of 3") and plan_after(typed).carton_count() == 30
  expect_warnings(plan_after(typed), [
    "10 towers from layer 2 up",
    "2 unbridged splits",
    "10 in loose columns",
  ])
}

test "turning a square carton changes nothing, and adds no step to undo" {
  plan = plan_of([[]], Setup { carton: Extent { width: 300, depth: 300 } })
  expect has_notice(after_keys_on(plan, "at").screen, "That would change nothing.")
  expect after_keys_on(plan, "atu").screen.contains("The pallet is empty")
}

test "a refusal is shown until the next key" {
  expect screen_after("fa").contains("There's no room for another carton.")
  expect not screen_after("fa\t").contains("There's no room")
}

test "going past the top or the bottom layer keeps the selection" {
  expect screen_after("f\t\t{each("]", "[")}").contains("Carton 3 is")
}

test "redo shows the layer that it changes" {
  typed = "fnmnn[[[x]]u{each("", "]")}U"
  expect screen_after(typed).starts_with("Layer 1 of 4")
  expect after_keys(typed).app.editor.now.layer().cartons.size == 9
}

const key_choices: List<Text> = [right, shift_right, "\x1b[B", "\t", escape]
  + "staxhjkl[]fmMrRcnXAbuU?".chars.map(char => "{char}")

test "any keys can be pressed on a terminal of any size" (
  choices: List<u8>,
  columns: u8,
  rows: u8,
) {
  typed = choices.map(choice => key_choices[choice % key_choices.size]).join("")
  editor = after_keys(typed, (columns / 2, rows / 8)).app.editor
  expect editor.found.grams_on_pallet == editor.now.plan.carton_count() * 8500
}

test "the help fits on the screen, and takes the keys until it's closed" {
  expect screen_after("?").contains("the layer below") and not screen_after("?").contains("…")
  expect screen_after("?f{escape}").contains("The pallet is empty")
  expect not after_keys("?q").has_quit and after_keys("?qq").has_quit
}

test "the help gives b and #, and all of it fits in 80 by 24" {
  rows = screen_after("?").lines()
  expect rows.any(row => row.contains("│ b  ")) and rows.any(row => row.contains("│ #  "))
  expect rows[0].contains("╭") and rows[22].contains("the layer below") and rows[23].contains("╰")
}

test "a long weight doesn't cut its line short" {
  screen = screen_after("fnm{"n".repeat(10)}x{entering(:carton_weight, "9.125")}\r")
  expect sidebar_text(screen).contains("1,085.875 kg reaches the pallet")
}

test "the table of layers follows the current one" {
  tall = "fnm" + "n".repeat(38)
  expect screen_after(tall).contains("►    40    10     -     -    -")
  expect screen_after(tall + "[".repeat(39)).contains("►     1     -    10     -    -")
}

fn expect_table(plan: Plan) {
  found = analysis.analyse(plan)

  // All eight warnings may leave room for only four layers, so the table has to scroll to the
  // fifth.
  views: List<Text> = if wording.warnings(plan, found).size == 8 { ["", "]]]]"] } else { [""] }
  screen = views.map(typed => after_keys_on(plan, typed).screen).join("\n")
  titles = if plan.setup.limits.load is none {
    "layer tie held loose !"
  } else {
    "layer tie held loose ! #"
  }

  columns = titles.words().count()
  rows = screen.lines().map(line => line.words().list().last_items(columns).join(" "))
  expect rows.has(titles)
  for level in 0..plan.layers.size {
    ids = model_ids(found, level)
    var counts = [Role.tie, :held, :loose].map(
      role => ids.count(id => found.findings[id].role == role)
    ) + [ids.count(id => found.findings[id].lacks_support)]
    if plan.setup.limits.load is not none {
      counts.push(ids.count(id => model_is_overloaded(plan, found.findings[id])))
    }

    expect rows.has(
      "{level + 1} " + counts.map(count => if count == 0 { "-" } else { "{count}" }).join(" ")
    )
  }
}

test "the screen's table gives each layer's roles and marks" (draft: Draft) {
  expect_table(draft.plan())
}

test "with every warning at once, the table still reaches each layer" {
  plan = Draft {
    setup: Setup {
      pallet: Extent { width: 50, depth: 50 },
      pallet_height: 1,
      pallet_grams: 1,
      carton_height: 1,
      carton_grams: 55_581,
      min_support: 1,
    },
    seed: 10297089898049847281,
  }.plan()

  expect wording.warnings(plan, analysis.analyse(plan)).size == 8 and plan.layers.size == 5
  expect_table(plan)
}

test "the table has room for counts of four digits" {
  setup = Setup {
    pallet: Extent { width: 1700, depth: 1700 },
    carton: Extent { width: 50, depth: 50 },
    limits: Limits { load: 1 },
  }

  layers = [0, 25, 0].map(start => {
    List.filled_by(33 * 33, at => rect(start + at % 33 * 50, start + at / 33 * 50, 50, 50))
  })

  screen = after_keys_on(plan_of(layers, setup), "").screen
  expect screen.contains("layer tie held loose    !    #\n")
  expect screen.contains("    2 1088   1     -   65 1089\n")
}

// Three layers of cartons 50 mm wide, each of which lies across every carton of the layer below.
fn lattice(length: Side, carton_grams: Grams) -> Plan {
  setup = Setup {
    pallet: Extent { width: length, depth: length },
    carton: Extent { width: length, depth: 50 },
    carton_grams,
  }

  along = List.filled_by(length / 50, at => rect(0, at * 50, length, 50))
  across = List.filled_by(length / 50, at => rect(at * 50, 0, 50, length))
  plan_of([along, across, along], setup)
}

test "a carton that rests on 24 others still shows its load" {
  plan = lattice(1200, 8500)
  narrow = selection_on(after_keys_on(plan, "]").screen)
  expect narrow.ends_with("It rests on 24 cartons, is 100% supported, and carries 8.5 kg.")
  wide = selection_on(after_keys_on(plan, "]", (200, 24)).screen)
  expect wide.contains("22, 23, 24, is 100% supported, and carries 8.5 kg.")
}

type Beams = Int where 1 <= it <= 50

test "support and load show at 80 columns, however many cartons are underneath" (
  beams: Beams,
  grams: Grams,
) {
  shown = after_keys_on(lattice(beams * 50, grams), "]{shift_tab}")
  load = wording.kilograms(shown.app.editor.found.findings_in(1)[beams - 1].carried_grams)
  list = List.filled_by(beams, at => "{at + 1}").join(", ")
  bases: List<Text> = if beams <= 10 { [list] } else { [list, "{beams} cartons"] }
  expect bases.any(base => {
    selection_on(shown.screen).ends_with("on {base}, is 100% supported, and carries {load} kg.")
  })
}

test "the place, support and load on the screen are the selected carton's own" (draft: Draft) {
  plan = draft.plan()
  found = analysis.analyse(plan)
  if found.stack.is_empty() { return }
  id = Int(draft.seed % u64(found.stack.size))
  carton = found.stack[id]
  typed = "]".repeat(carton.level) + "\t".repeat(carton.index)
  shown = selection_on(after_keys_on(plan, typed).screen)
  expect shown.starts_with("Carton {carton.index + 1} is {carton.rect.x} mm from the left")
  expect number_before(shown, " from the back") == carton.rect.y
  expect number_before(shown, "% supported") == carton.supported_percent()
  expect grams_before(shown, " kg.") == found.findings[id].carried_grams
}
