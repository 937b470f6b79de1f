import ./analysis { analyse }
import ./geometry { Rect }
import ./samples { Pile, plan_of, rect, scattered_plan }

const pair: List<Rect> = [rect(0, 0), rect(400, 0)]

fn warnings_for(plan: Plan) -> List<Text> { warnings(plan, analyse(plan)) }

expect [0, 1, 8500, 10_000, 1_020_250].map(grams => kilograms(grams))
  == ["0", "0.001", "8.5", "10", "1,020.25"]

test "the totals give the count, the height and the weight" {
  expect totals(plan_of([pair, pair, pair, pair, []]))
    == ["8 cartons in 4 layers", "1,150 mm high with pallet", "93 kg with pallet"]
}

test "each kind of trouble has a line, and a sound stack has none" {
  expect warnings_for(plan_of([pair, [rect(0, 200)]]))
    == ["2 unconnected towers", "1 under 75% support", "1 unbridged split", "3 in loose columns"]
  expect warnings_for(plan_of([pair, [rect(200, 0)]])).is_empty()
}

test "towers are always the first warning" (pile: Pile) {
  plan = scattered_plan(pile)
  count = analyse(plan).tower_count
  expect (warnings_for(plan).first() == "{count} unconnected towers") == (count > 1)
}

test "a split says where it is and how deep it goes" {
  expect analyse(plan_of([[rect(0, 0), rect(0, 350)]])).splits.map(split => split_text(split))
    == ["Split 300 to 350 mm from the back, top to bottom"]
  expect analyse(plan_of([[rect(200, 0)], pair, pair])).splits.map(split => split_text(split))
    == ["Split 400 mm from the left, from layer 2 up"]
}

test "a carton says what it rests on" {
  found = analyse(plan_of([pair, [rect(100, 30), rect(800, 700)]]))
  expect carton_text(found, 0).ends_with("on the pallet, is 100% supported, and carries 6.375 kg.")
  expect carton_text(found, 2)
    == "Carton 1 is 100 mm from the left and 30 from the back. "
      + "It rests on 1, 2, is 90% supported, and carries 0 kg."
  expect carton_text(found, 3).contains("rests on nothing, is 0% supported")
}

test "a layer's title says which layer it repeats" {
  plan = plan_of([pair, [rect(200, 0)], pair])
  expect [0, 1, 2].map(level => layer_title(plan, level))
    == ["Layer 1: 2 cartons", "Layer 2: 1 carton", "Layer 3: 2 cartons, same as layer 1"]
}
