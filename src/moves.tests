import ./testing/generators { Spot, grid, scattered }
import ./testing/samples { layer_of, rect }

test "a carton slides by the distance, and stops at a neighbour" {
  var layer = layer_of([rect(0, 0), rect(470, 299)])
  expect slide(edit layer, 0, :right, 50) and layer.cartons[0] == rect(50, 0)
  expect slide(edit layer, 0, :right, 50) and layer.cartons[0] == rect(70, 0)
  expect not slide(edit layer, 0, :right, 50)
}

test "a carton slides along a neighbour's side to the pallet's edge" {
  var layer = layer_of([rect(0, 0), rect(400, 300)])
  expect slide(edit layer, 0, :right, 2500) and layer.cartons[0] == rect(800, 0)
  expect slide(edit layer, 0, :front, 2500) and layer.cartons[0] == rect(800, 700)
  expect slide(edit layer, 0, :left, 2500) and layer.cartons[0] == rect(0, 700)
  expect slide(edit layer, 0, :back, 2500) and layer.cartons[0] == rect(0, 0)
}

test "a long slide ends where many small steps would" (spots: List<Spot>, direction: Direction) {
  var slid = scattered(spots), stepped = scattered(spots)
  if slid.cartons.is_empty() { return }
  _ = slide(edit slid, 0, direction, 2500)
  loop {
    carton = stepped.cartons[0]
    step = direction.sign * grid
    (x, y) = if direction.axis is :x {
      (carton.x + step, carton.y)
    } else {
      (carton.x, carton.y + step)
    }

    if x < 0 or y < 0 or not stepped.move(0, Rect { x, y, size: carton.size }) { break }
  }

  expect slid == stepped
}

test "a carton turns about its middle, and back again" {
  var layer = layer_of([rect(400, 300)])
  expect turn(edit layer, 0) and layer.cartons == [rect(450, 250, 300, 400)]
  expect turn(edit layer, 0) and layer.cartons == [rect(400, 300)]
}

test "a carton shifts to make room for its turn, but doesn't jump away" {
  var at_edge = layer_of([rect(0, 0)])
  expect turn(edit at_edge, 0) and at_edge.cartons == [rect(50, 0, 300, 400)]

  var boxed_in = layer_of([rect(0, 0), rect(400, 0), rect(0, 300)])
  expect not turn(edit boxed_in, 0) and boxed_in.cartons[0] == rect(0, 0)
}

test "a carton is added in the nearest free place, turned if it has to be" {
  size = Extent { width: 400, depth: 300 }
  var layer = layer_of([rect(400, 300)])
  expect add_near(edit layer, size, 700, 300) and layer.cartons[1] == rect(800, 300)

  var narrow = layer_of([rect(0, 0, 900, 1000)])
  expect add_near(edit narrow, size, 0, 0) and narrow.cartons[1] == rect(900, 0, 300, 400)
}

test "a carton is refused only when it fits nowhere" (spots: List<Spot>) {
  var layer = scattered(spots)
  while add_near(edit layer, Extent { width: 300, depth: 200 }, 130, 270) {}
  for x in 0..1200 by 10 {
    for y in 0..1000 by 10 {
      expect not layer.has_room_for(rect(x, y, 300, 200))
      expect not layer.has_room_for(rect(x, y, 200, 300))
    }
  }
}
