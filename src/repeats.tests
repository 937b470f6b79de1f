import ./analysis { analyse }
import ./plan { GramsLimit, Limits, Setup }
import ./testing/generators { Draft }
import ./testing/models { model_original }
import ./testing/readers { expect_repeat_marks }
import ./testing/samples { plan_of, rect }

const row: List<Rect> = [rect(0, 0), rect(400, 0), rect(800, 0)]

// What's said of the third layer, which repeats the first.
fn said_of(layers: [List<Rect>], load: GramsLimit? = none) -> List<Text> {
  plan = plan_of(layers, Setup { limits: Limits { load } })
  said = marks(plan, analyse(plan), 2, 0)
  said.sentences + said.cartons
}

test "nothing is said if neither the repeat nor its original has a mark" {
  expect said_of([row, row, row]).is_empty() and said_of([[], row, [], row]).is_empty()
}

test "a repeat's marked cartons are listed by the numbers in its original's picture" {
  expect said_of([row, [rect(0, 0), rect(600, 0)], row.reversed()]) == [
    "Only these cartons of layer 3 are marked.",
    "Numbers are layer 1's. Places are in mm from the left and the back:",
    "2 at 400, 0, 400 × 300, ! 50%",
    "3 at 800, 0, 400 × 300, ! 50%",
  ]
}

test "a repeat says that it lacks its original's marks" {
  expect said_of([row, row, row], 8500) == ["No carton of layer 3 is marked."]
}

test "a mark that every carton has is said once" {
  expect said_of([row, row, row, row], 8499) == ["Every carton of layer 3 is marked #."]
  expect said_of([row, [], row]) == ["Every carton of layer 3 is marked ! 0%."]
}

test "if every carton is marked, only those without the commonest mark are listed" {
  expect said_of([row, row[1..], row, row], 8499) == [
    "Every carton of layer 3 is marked #, except as listed.",
    "Numbers are layer 1's. Places are in mm from the left and the back:",
    "1 at 0, 0, 400 × 300, ! 0% #",
  ]
}

test "each carton's marks are read back from what's said of any repeat" (draft: Draft) {
  plan = draft.repeating_plan()
  found = analyse(plan)
  for level in 0..plan.layers.size {
    said = marks(plan, found, level, model_original(plan, level) else continue)
    expect_repeat_marks(plan, found, level, said.sentences.join(" "), said.cartons)
  }
}
