import ./analysis { analyse }
import ./plan { GramsLimit, Limits, Setup }
import ./testing/generators { Pile, scattered_plan }
import ./testing/samples { pair, plan_of, rect }

fn drawn(plan: Plan, level: Size, size: (Int, Int) = (37, 16), selected: Size? = none) -> Frame {
  var frame = Frame.new(size)
  _ = draw(edit frame, plan, analyse(plan), level, selected)
  frame
}

test "the layer below shows through, and a carton that lacks support is marked" {
  plan = plan_of([pair + [rect(0, 300), rect(400, 300)], [rect(200, 0), rect(600, 300, 300, 400)]])
  expect drawn(plan, 1, selected: 0).text().trim_end() == """
    ┌─────╔═══════════╗─────────────────┐
    │░░░░░║     ┊     ║░░░░░┊░░░░░░░░░░░│
    │░░░░░║   1 tie   ║░░░░░┊░░░░░░░░░░░│
    │░░░░░║  tower 1  ║░░░░░┊░░░░░░░░░░░│
    │░░░░░║     ┊     ║░░░░░┊░░░░░░░░░░░│
    ►╌╌╌╌╌╚═══════════╝────────┐╌╌╌╌╌╌╌╌◄
    │░░░░░░░░░░░┊░░░░░│     ┊  │░░░░░░░░│
    │░░░░░░░░░░░┊░░░░░│ ! 50%  │░░░░░░░░│
    │░░░░░░░░░░░┊░░░░░│2 loose │░░░░░░░░│
    │┈┈┈┈┈┈┈┈┈┈┈·┈┈┈┈┈│tower 3 │░░░░░░░░│
    │░░░░░░░░░░░░░░░░░│        │░░░░░░░░│
    │░░░░░░░░░░░░░░░░░└────────┘░░░░░░░░│
    │░░░░░░░░░░░░░░░░░░░░░░░░░░░░░░░░░░░│
    │░░░░░░░░░░░░░░░░░░░░░░░░░░░░░░░░░░░│
    │░░░░░░░░░░░░░░░░░░░░░░░░░░░░░░░░░░░│
    └───────────────────────────────────┘
    """
}

test "a split is drawn only in the layers that it parts" {
  plan = plan_of([[rect(200, 0)], pair, pair])
  expect not drawn(plan, 0).text().contains("▼")
  expect drawn(plan, each(1, 2)).text().starts_with("┌───────────▼───")
}

test "a carton that's smaller than a cell is still marked" {
  plan = plan_of([[], [rect(500, 500, 50, 50)]], Setup { carton: Extent { width: 50, depth: 50 } })
  expect drawn(plan, 1, (12, 6), selected: 0).text().contains("!")
}

test "the picture has one ! for each carton that lacks support" (pile: Pile) {
  plan = scattered_plan(pile)
  level = plan.layers.size - 1
  expect drawn(plan, level, (49, 19)).text().count("!")
    == analyse(plan).findings_in(level).count(finding => finding.lacks_support)
}

test "a carton that's smaller than a cell has both marks, even at the pallet's edge" {
  setup = Setup { carton: Extent { width: 50, depth: 50 }, limits: Limits { load: 1 } }
  place = each(rect(0, 0, 50, 50), rect(500, 500, 50, 50), rect(1150, 950, 50, 50))
  plan = plan_of([[], [place], [place]], setup)
  expect drawn(plan, 1, (12, 6), selected: 0).text().contains("!#")
}

test "the picture has one # for each overloaded carton" (pile: Pile, cartons: u8) {
  unlimited = scattered_plan(pile)
  load: GramsLimit = max(Int(cartons % 4) * unlimited.setup.carton_grams, 1)
  plan = Plan.of(Setup { ..unlimited.setup, limits: Limits { load } }, unlimited.layers)
  for level in 0..plan.layers.size {
    (text, findings) = (drawn(plan, level, (49, 19)).text(), copy analyse(plan).findings_in(level))
    expect text.count("#") == findings.count(finding => finding.carried_grams > load)
    expect text.count("!") == findings.count(finding => finding.lacks_support)
  }
}

test "the whole pallet is drawn, whatever its shape" (pallet: Extent) {
  text = drawn(Plan.new(Setup { pallet }), 0, (60, 31)).text()
  expect ["┌", "┐", "└", "┘"].all(corner => text.count(corner) == 1)
}

test "a frame may be of any size" (pile: Pile, columns: u8, rows: u8) {
  expect drawn(scattered_plan(pile), 0, (columns / 4, rows / 8)).rows == rows / 8
}
