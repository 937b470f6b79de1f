import ./analysis { Role, analyse }
import ./testing/generators { Pile, renumbered, scattered_plan }
import ./testing/models { model_original }
import ./testing/samples { pair, plan_of, rect }

fn warnings_for(plan: Plan) -> List<Text> { warnings(plan, analyse(plan)) }

expect [0, 1, 8500, 10_000, 1_020_250].map(grams => kilograms(grams))
  == ["0", "0.001", "8.5", "10", "1,020.25"]

test "kilograms read back as the same grams" (grams: u32) {
  (whole, places) = kilograms(grams).replace(",", "").cut('.')
  expect "{whole}{(places else "").pad_end(3, '0')}".to_int() == Int(grams)
}

test "the totals give the count, the height and the weight" {
  expect totals(plan_of([pair, pair, pair, pair, []]))
    == ["8 cartons in 4 layers", "1,150 mm high with pallet", "93 kg with pallet"]
}

test "each kind of trouble has a line, and a sound stack has none" {
  expect warnings_for(plan_of([pair, [rect(0, 200)]])) == [
    "2 unconnected towers",
    "Tips over above layer 1",
    "1 under 75% support",
    "1 unbridged split",
    "3 in loose columns",
  ]
  expect warnings_for(plan_of([pair, [rect(200, 0)]])).is_empty()
}

test "towers are always the first warning" (pile: Pile) {
  plan = scattered_plan(pile)
  count = analyse(plan).tower_count
  expect (warnings_for(plan).first() == "{count} unconnected towers") == (count > 1)
}

test "a split says where it is and how deep it goes" {
  expect analyse(plan_of([[rect(0, 0), rect(0, 350)]])).splits.map(split => split_text(split))
    == ["Split 300 to 350 mm from the back, top to bottom"]
  expect analyse(plan_of([[rect(200, 0)], pair, pair])).splits.map(split => split_text(split))
    == ["Split 400 mm from the left, from layer 2 up"]
}

fn problems_for(plan: Plan) -> List<Text> { problems(plan, analyse(plan)) }

fn roles_in(plan: Plan) -> List<Role> { analyse(plan).findings.map(finding => finding.role) }

test "a strip of 10 mm gives support, but ties nothing" {
  plan = plan_of([pair, [rect(10, 0)]])
  expect problems_for(plan) == [
    "2 unconnected towers",
    "1 unbridged split",
    "3 in loose columns",
    "Split 400 to 410 mm from the left, top to bottom",
  ]
  expect carton_text(analyse(plan), 2).contains("rests on 1, 2, is 100% supported")
}

test "a strip of 11 mm ties two cartons" {
  plan = plan_of([pair, [rect(11, 0)]])
  expect problems_for(plan).is_empty() and all_clear(analyse(plan)) == "Tied into one stack"
  expect roles_in(plan) == [:held, :held, :tie]
}

test "a tie holds only the cartons that it grips" {
  plan = plan_of([pair + [rect(0, 300), rect(400, 300)], [rect(200, 5)]])
  expect roles_in(plan) == [:held, :held, :loose, :loose, :tie]
  expect problems_for(plan) == [
    "3 unconnected towers",
    "1 unbridged split",
    "2 in loose columns",
    "Split 300 to 305 mm from the back, top to bottom",
  ]
}

test "a narrow strip doesn't close a split that stops part of the way down" {
  expect problems_for(plan_of([[rect(200, 0)], pair, [rect(3, 0), rect(403, 0)]])) == [
    "2 towers from layer 2 up",
    "2 under 75% support",
    "1 unbridged split",
    "5 in loose columns",
    "Split 400 to 403 mm from the left, from layer 2 up",
  ]
}

test "a split's sides are measured over all the layers that it parts" {
  leaning = plan_of([pair, [rect(6, 0), rect(406, 0)], [rect(12, 0), rect(412, 0)]])
  expect problems_for(leaning) == [
    "2 unconnected towers",
    "1 unbridged split",
    "6 in loose columns",
    "Split 406 to 412 mm from the left, from layer 2 up",
  ]
}

test "a carton that grips nothing still weighs on what it rests on" {
  plan = plan_of([[rect(0, 0)], [rect(395, 0)]])
  expect problems_for(plan) == [
    "2 unconnected towers",
    "Tips over above layer 1",
    "1 under 75% support",
    "1 unbridged split",
    "2 in loose columns",
    "Split 395 to 400 mm from the left, top to bottom",
  ]

  found = analyse(plan)
  expect found.findings[1].lacks_support and carton_text(found, 1).contains("is 1% supported")
  expect carton_text(found, 0).ends_with("carries 8.5 kg.") and found.grams_on_pallet == 17_000
}

test "a carton says what it rests on" {
  found = analyse(plan_of([pair, [rect(100, 30), rect(800, 700)]]))
  expect carton_text(found, 0).ends_with("on the pallet, is 100% supported, and carries 6.375 kg.")
  expect carton_text(found, 2)
    == "Carton 1 is 100 mm from the left and 30 from the back. "
      + "It rests on 1, 2, is 90% supported, and carries 0 kg."
  expect carton_text(found, 3).contains("rests on nothing, is 0% supported")
}

fn title_of(plan: Plan, level: Size) -> Text { layer_title(plan, level, plan.original_of(level)) }

test "a layer's title says which layer it repeats" {
  plan = plan_of([pair, [rect(200, 0)], pair])
  expect [0, 1, 2].map(level => title_of(plan, level))
    == ["Layer 1: 2 cartons", "Layer 2: 1 carton", "Layer 3: 2 cartons, same as layer 1"]
}

test "a layer that a mirror leaves as it was is still a repeat" {
  plan = plan_of([[rect(0, 0), rect(800, 0)], [rect(800, 0), rect(0, 0)]])
  expect title_of(plan, 1) == "Layer 2: 2 cartons, same as layer 1"
}

test "a title names the first layer with cartons in the same places" (pile: Pile, seed: u64) {
  lower = scattered_plan(pile)
  plan = Plan.of(lower.setup, lower.layers + lower.layers.map(layer => renumbered(layer, seed)))
  for level in 0..plan.layers.size {
    named = title_of(plan, level).cut_text(", same as layer ").1?.to_int()
    expect named == model_original(plan, level).map(at => at + 1)
  }
}
