import ./geometry { Rect }
import ./support { stack_up }
import ./testing/generators { Pile, RoughPile, rough_plan, scattered_plan }
import ./testing/models { model_towers }
import ./testing/samples { bridge, pair, plan_of, rect }

fn towers_of(layers: [List<Rect>]) -> Towers { find(stack_up(plan_of(layers).layers)) }

test "an empty pallet has no towers" { expect towers_of([[]]).count == 0 }

test "columns that touch are still separate towers" {
  expect towers_of([pair, pair]) == Towers { count: 2, of: [0, 1, 0, 1] }
}

test "one carton across the joint ties them, at any height" {
  expect towers_of(each([bridge, pair, pair], [pair, bridge, pair], [pair, pair, bridge])).count
    == 1
}

test "a carton in mid-air is a tower of its own" {
  expect towers_of([[rect(0, 0)], [], [rect(0, 0)]]).count == 2
}

test "a column is found when tied cartons run along two sides of it" {
  under: List<Rect> = [rect(0, 0), rect(400, 0), rect(800, 0, 300, 400), rect(0, 300, 300, 400)]
  over: List<Rect> = [rect(0, 100, 300, 400), rect(300, 0), rect(700, 0)]
  middle: List<Rect> = [rect(350, 350)]
  expect towers_of([under + middle, over + middle]).of == [0, 0, 0, 0, 1, 0, 0, 0, 1]
}

test "towers agree with spreading from carton to carton" (pile: Pile, rough: RoughPile) {
  stack = stack_up(each(scattered_plan(pile), rough_plan(rough)).layers)
  expect find(stack) == model_towers(stack)
}
