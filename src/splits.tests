import ./geometry { Rect }
import ./testing/generators { Pile, RoughPile, grid, rough_plan, scattered_plan }
import ./testing/samples { bridge, pair, plan_of, rect }

fn splits_of(layers: [List<Rect>], axis: Axis = :x) -> List<Split> {
  along(plan_of(layers).layers, axis)
}

fn split(near: Int, far: Int, level: Size, axis: Axis = :x) -> Split {
  Split { axis, gap: Gap { near, far }, level }
}

test "a joint that every layer repeats is a split" {
  expect splits_of([pair, pair, pair]) == [split(400, 400, 0)]
  expect splits_of([pair, pair, pair], :y).is_empty()
  expect splits_of([[rect(0, 0), rect(0, 300)]], :y) == [split(300, 300, 0, :y)]
}

test "a gap is one split, as wide as its narrowest part" {
  expect splits_of([
    [rect(0, 0), rect(450, 0)],
    [rect(20, 0), rect(500, 0)],
    [rect(0, 0), rect(500, 0)],
  ]) == [split(420, 450, 0)]
}

test "a carton bridges the joint only if it crosses by more than 10 mm" {
  expect splits_of([pair, pair, [rect(1, 0)]]) == [split(401, 400, 0)]
  expect splits_of([pair, pair, [rect(10, 0)]]) == [split(410, 400, 0)]
  expect splits_of([pair, pair, [rect(390, 0)]]) == [split(400, 390, 0)]
  expect splits_of([pair, pair, [rect(each(11, 389), 0)]]).is_empty()
}

test "what the two sides reach past a joint is added up" {
  expect splits_of([[rect(5, 0)], pair, [rect(395, 0)]]) == [split(405, 395, 0)]
  expect splits_of([[rect(6, 0)], pair, [rect(395, 0)]]).is_empty()
}

test "a split may stop at a tie lower down, if it parts two layers or more" {
  expect splits_of([bridge, pair, pair, pair]) == [split(400, 400, 1)]
  expect splits_of([pair, bridge, pair]).is_empty()
  expect splits_of([bridge, pair, [rect(0, 0)]]).is_empty()
}

test "a split under cartons in mid-air goes down through the layers that leave it open" {
  middle: List<Rect> = each([], [rect(0, 0)])
  expect splits_of([bridge, middle, pair]) == [split(400, 400, 1)]
}

test "a lower layer may narrow a wide gap to one side, or into two splits" {
  wide: List<Rect> = [rect(0, 0), rect(800, 0)]
  expect splits_of([[rect(300, 0)], wide, wide]) == [split(700, 800, 0)]
  expect splits_of([[rect(450, 0, 300, 400)], wide, wide])
    == [split(400, 450, 0), split(750, 800, 0)]
}

test "the stack's outer sides aren't splits" {
  expect splits_of(each([[rect(400, 300)]], [List<Rect>()]), each(Axis.all)).is_empty()
}

test "splits through the stack agree with trying each line" (pile: Pile, axis: Axis) {
  layers = scattered_plan(pile).layers
  cartons = layers.flat_map(layer => layer.cartons)
  through = along(layers, axis).filter(each => each.level == 0)
  for at in 0..=1200 by grid / 2 {
    before = cartons.count(carton => carton.end(axis) <= at)
    after = cartons.count(carton => carton.start(axis) >= at)
    is_split = before > 0 and after > 0 and before + after == cartons.size
    expect through.count(each => each.gap.near <= at <= each.gap.far)
      == if is_split { 1 } else { 0 }
  }
}

// Deals the cartons to two sides by where they start. Returns each side's furthest edge, or none if
// a side is empty or the two reach more than 10 mm past each other.
fn model_edges(layers: [Layer], axis: Axis, at: Int) -> (Int, Int)? {
  cartons = layers.flat_map(layer => layer.cartons)
  near = try cartons.filter(each => each.start(axis) < at).map(each => each.end(axis)).max()
  far: Int = try cartons.map(each => each.start(axis)).filter(start => start >= at).min()
  if near - far <= 10 { (near, far) } else { none }
}

test "splits agree with trying each way to part the cartons" (pile: RoughPile, axis: Axis) {
  layers = rough_plan(pile).layers
  var expected = List<Split>()
  for level in 0..layers.size {
    var partings = Map<(Int, Int), List<Int>>()
    for at in 0..400 {
      if model_edges(layers[level..], axis, at) is some(edges) {
        partings.get_or_insert(edges, []).push(at)
      }
    }

    for (near, far), offsets in partings {
      parts_two = offsets.any(at => model_edges(layers[level + 1..], axis, at) is not none)
      goes_deeper =
        level > 0 and offsets.any(at => model_edges(layers[level - 1..], axis, at) is not none)
      if level == 0 or (parts_two and not goes_deeper) {
        expected.push(split(near, far, level, axis))
      }
    }
  }

  expect along(layers, axis) == expected
}
