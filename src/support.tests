import ./testing/generators { Pile, scattered_plan }
import ./testing/models { squares }
import ./testing/samples { plan_of, rect }

fn stack_of(layers: [List<Rect>]) -> List<Stacked> { stack_up(plan_of(layers).layers) }

test "a carton rests on what it overlaps, and not on what it only touches" {
  stack = stack_of([[rect(0, 0), rect(400, 0), rect(0, 300)], [rect(100, 0)]])
  expect stack[3].contacts == [
    Contact { below: 0, area: 90_000, is_grip: true },
    Contact { below: 1, area: 30_000, is_grip: true },
  ]
  expect stack[3].supported_percent() == 100
}

test "a grip takes more than 10 mm both ways, and a narrower overlap is still a contact" {
  (width, depth) = (each(1, 10, 11, 400), each(1, 10, 11, 300))
  expect stack_of([[rect(0, 0)], [rect(400 - width, 300 - depth)]])[1].contacts
    == [Contact { below: 0, area: width * depth, is_grip: width >= 11 and depth >= 11 }]
}

test "the bottom layer is fully supported by the pallet" {
  expect not stack_of([[rect(800, 700)]])[0].lacks_support(100)
}

test "exactly the chosen share is enough, and a millimetre less isn't" {
  expect not stack_of([[rect(0, 0)], [rect(100, 0)]])[1].lacks_support(75)
  short = stack_of([[rect(0, 0)], [rect(101, 0)]])[1]
  expect short.lacks_support(75) and short.supported_percent() == 74
}

test "a carton two layers down gives no support" {
  top = stack_of([[rect(0, 0)], [], [rect(0, 0)]])[1]
  expect top.contacts.is_empty() and top.lacks_support(1)
}

test "lack of support agrees with counting the squares under each carton" (
  pile: Pile,
  minimum: Percent,
) {
  layers = scattered_plan(pile).layers
  for carton in stack_up(layers) {
    if carton.level == 0 { continue }
    floor = layers[carton.level - 1].cartons.flat_map(other => squares(other))
    base = squares(carton.rect)
    held = base.count(square => floor.has(square))
    expect carton.lacks_support(minimum) == (held * 100 < minimum * base.size)
  }
}
