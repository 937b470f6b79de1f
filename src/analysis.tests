import ./geometry { Rect }
import ./patterns
import ./plan { Setup }
import ./testing/generators { RoughPile, rough_plan }
import ./testing/models { model_grips }
import ./testing/samples { bridge, pair, plan_of, rect }
import ./transforms

fn roles(layers: [List<Rect>]) -> List<Role> {
  analyse(plan_of(layers)).findings.map(finding => finding.role)
}

test "columns are loose until a tie holds them from above" {
  expect roles([pair, pair]) == [:loose, :loose, :loose, :loose]
  expect roles([pair, pair, bridge]) == [:held, :held, :held, :held, :tie]
}

test "a column that stands on a tie is still loose" {
  expect roles([pair, bridge, bridge, bridge]) == [:held, :held, :tie, :loose, :loose]
}

test "a tie stays a tie when another holds it" {
  expect roles([pair + [rect(800, 0)], [rect(200, 0), rect(600, 0)], [rect(400, 0)]])
    == [:held, :held, :held, :tie, :tie, :tie]
}

fn model_role(stack: [Stacked], carton: Stacked) -> Role {
  if stack.count(lower => model_grips(carton, lower)) >= 2 { return :tie }
  is_held = stack.any(upper => model_grips(upper, carton) and model_role(stack, upper) != :loose)
  if is_held { :held } else { :loose }
}

test "roles agree with following the grips upward from each carton" (pile: RoughPile) {
  found = analyse(rough_plan(pile))
  expect found.findings.map(finding => finding.role)
    == found.stack.map(carton => model_role(found.stack, carton))
}

test "each layer's cartons and findings are its own, even around an empty layer" {
  found = analyse(plan_of([pair, [], bridge, []]))
  expect [0, 1, 2, 3].map(level => found.findings_in(level).size) == [2, 0, 1, 0]
  expect [0, 1, 2, 3].map(level => found.cartons_in(level).map(((carton, _)) => carton.rect))
    == [pair, [], bridge, []]
  expect found.findings_in(2)[0].lacks_support
    and not found.findings_in(0).any(each => each.lacks_support)
}

test "a full pallet stands in ten columns, until every second layer is mirrored" {
  setup = Setup {}
  pattern = patterns.fills(setup.pallet, setup.carton)[0].layer()
  columns = analyse(Plan.of(setup, [pattern, pattern, pattern, pattern]))
  expect columns.tower_count == 10 and columns.findings.all(each => each.role is :loose)
  expect columns.splits.map(split => (split.axis, split.gap.near)) == [(:y, 300), (:y, 600)]

  mirror = transforms.mirrored(pattern, :y)
  tied = analyse(Plan.of(setup, [pattern, mirror, pattern, mirror]))
  expect tied.tower_count == 1 and tied.splits.is_empty()
  expect not tied.findings.any(each => each.lacks_support or each.role is :loose)
  expect tied.grams_on_pallet == 340_000
  expect tied.findings_in(0).sum(each => each.carried_grams) == 255_000
}
