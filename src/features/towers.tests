// Separate towers, as the screen and both sheets warn of them.
import ../geometry { Extent, Rect }
import ../plan { Plan, Setup }
import ../support
import ../testing/driver { after_keys, outputs_for, screen_after }
import ../testing/generators { Draft, branching_plan, largest_tower }
import ../testing/models { model_tower_warning, model_towers }
import ../testing/readers { expect_warnings, number_before }
import ../testing/samples { plan_of, rect }

test "columns are reported until a mirrored layer ties them" {
  expect ["10 unconnected towers", "2 unbridged splits", "20 in loose columns"].all(
    line => screen_after("fn").contains(line)
  )
  expect ["Tied into one stack", "40 cartons in 4 layers", "340 kg reaches the pallet"].all(
    line => screen_after("fnmnn").contains(line)
  )
}

test "towers are reported even on a small terminal" {
  expect after_keys("fn", (40, 8)).screen.contains("10 unconnected towers")
}

// The warning is 21 characters, after a gap of one and before the … that says there is more below.
type Columns = Int where 23 <= it <= 200
type Rows = Int where 2 <= it <= 60

test "towers are on the screen at any size from 23 by 2" (columns: Columns, rows: Rows) {
  expect after_keys("fn", (columns, rows)).screen.contains("10 unconnected towers")
}

type ColumnSide = Int where 50 <= it <= 330
type Slip = Int where 0 <= it <= 10
type LayerSlips = List<(Slip, Slip)> where 2 <= it.size <= 5

test "columns up to 10 mm out of line are towers on the screen and both sheets" (
  width: ColumnSide,
  depth: ColumnSide,
  slips: LayerSlips,
) {
  layers = slips.map(((x, y)) => {
    List.filled_by(9, at => rect(x + at % 3 * width, y + at / 3 * depth, width, depth))
  })

  plan = plan_of(layers, Setup { carton: Extent { width, depth } })
  for output in outputs_for(plan).all() {
    expect output.contains("9 unconnected towers") and output.contains("4 unbridged splits")
    expect output.contains("{9 * slips.size} in loose columns")
  }
}

test "the towers of any plan are read back from the screen and both sheets" (draft: Draft) {
  plan = draft.plan()
  stack = support.stack_up(plan.layers)
  count = model_towers(stack).count
  for output in outputs_for(plan).all() {
    if count > 1 {
      expect number_before(output, " unconnected towers") == count
      expect not output.contains("Tied into one stack")
    } else if model_tower_warning(stack) is some(warning) {
      expect output.contains(warning) and output.count("tower") == 1
    } else {
      expect not output.contains("tower")
    }
  }
}

// Two blocks that meet along a crooked joint, and a layer that can join them from below.
const joining: List<Rect> = [rect(100, 0), rect(500, 0), rect(900, 0, 300, 400), rect(500, 300)]
const blocks: List<Rect> = [rect(0, 0), rect(400, 0), rect(800, 0), rect(600, 300)]
const block_tops: List<Rect> = [rect(200, 0), rect(800, 150)]

test "blocks that only a lower layer joins are towers from the layer above it" {
  expect_warnings(plan_of([joining, blocks, block_tops]), ["2 towers from layer 2 up"])
  expect_warnings(plan_of([joining, joining, blocks, block_tops]), ["2 towers from layer 3 up"])
}

test "a tower higher up counts only if it's two layers high, and the whole stack is one" {
  expect_warnings(plan_of([joining, blocks, [rect(200, 0)]]), [])
  expect_warnings(plan_of([blocks, block_tops]), ["2 unconnected towers"])
}

test "towers higher up come before a straight split" {
  tied = after_keys("fnmnn").app.editor.now.plan.value
  expect_warnings(tied, [])
  expect_warnings(Plan.of(tied.setup, tied.layers + [tied.layers[3]]), [
    "10 towers from layer 4 up",
    "2 unbridged splits",
    "10 in loose columns",
  ])
}

test "towers at any height are the first warning on the screen and both sheets" (draft: Draft) {
  plan = each(largest_tower(draft.plan()), branching_plan(draft.seed))
  outputs = outputs_for(plan)
  warning = model_tower_warning(support.stack_up(plan.layers)) else {
    expect not outputs.all().any(output => output.contains("tower"))
    return
  }

  expect outputs.screen.lines()[1].trim_end().ends_with(" {warning}")
  expect outputs.html.contains("<ul class='warnings'><li>{warning}</li>")
  expect outputs.text.lines().first_where(line => line.starts_with("WARNING"))
    == "WARNING: {warning}"
  expect outputs
    .all()
    .all(output => output.count("tower") == 1 and not output.contains("Tied into"))
}
