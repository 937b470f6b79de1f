// Whether the cartons above a layer would tip over it, taken as one rigid block. Cartons all weigh
// the same, so their centre of weight is the mean of their middles.
import ./geometry { Axis, Rect, bounds }
import ./layer { Layer }

// The lowest layer that the cartons above it tip over. It works from the top down, so that it adds
// up each carton only once.
pub fn find(layers: [Layer]) -> Size? {
  claim is_lowest_tipping(layers, result)

  var lowest: Size? = none, count = 0, x_total = 0, y_total = 0
  for level, layer in reverse layers {
    invariant count == carton_count(layers[level..])
    invariant x_total == edge_total(layers[level..], :x)
    invariant y_total == edge_total(layers[level..], :y)
    invariant if lowest is some(found) { tips_above(layers, found) }
    invariant every lower in level..(lowest else layers.size) { not tips_above(layers, lower) }

    base = layer.cartons
    if hangs_over(base, :x, x_total, count) or hangs_over(base, :y, y_total, count) {
      lowest = level
    }

    count += base.size
    x_total += base.sum(carton => carton.start(:x) + carton.end(:x))
    y_total += base.sum(carton => carton.start(:y) + carton.end(:y))
  }

  lowest
}

// Whether `count` cartons, whose edges add up to `total`, are centred on or beyond an edge of the
// base. It doesn't divide, since rounding could move a centre on to an edge.
fn hangs_over(base: [Rect], axis: Axis, total: Int, count: Size) -> Bool {
  claim result == (count > 0 and base.size > 0 and is_to_one_side(base, axis, total, count))

  outline = bounds(base) else return false
  count > 0 and not (2 * count * outline.start(axis) < total < 2 * count * outline.end(axis))
}

// The stack tips above that layer and no lower one. If there's none, it doesn't tip at all.
pub spec fn is_lowest_tipping(layers: [Layer], lowest: Size?) -> Bool {
  (if lowest is some(level) { tips_above(layers, level) } else { true })
    and every lower in 0..(lowest else layers.size) { not tips_above(layers, lower) }
}

// The cartons above this layer have their centre of weight on its outline, or outside it.
pub spec fn tips_above(layers: [Layer], level: Int) -> Bool {
  if not (0 <= level < layers.size) { return false }
  base = layers[level].cartons
  above = layers[level + 1..]
  count = carton_count(above)
  count > 0
    and base.size > 0
    and (is_to_one_side(base, :x, edge_total(above, :x), count)
      or is_to_one_side(base, :y, edge_total(above, :y), count))
}

// No carton of the base starts before the centre, or else none ends after it.
spec fn is_to_one_side(base: [Rect], axis: Axis, total: Int, count: Int) -> Bool {
  (every carton in base { total <= 2 * count * carton.start(axis) })
    or every carton in base { total >= 2 * count * carton.end(axis) }
}

spec fn carton_count(layers: [Layer]) -> Int { layers.sum(layer => layer.cartons.size) }

// The sum of both edges of every carton. The mean of those edges is the centre of weight.
spec fn edge_total(layers: [Layer], axis: Axis) -> Int {
  layers.sum(layer => layer.cartons.sum(carton => carton.start(axis) + carton.end(axis)))
}
