// Whether the cartons above a layer would tip over it, taken as one rigid block. Cartons all weigh
// the same, so their centre of weight is the mean of their middles.
import ./geometry { Axis }
import ./layer { Layer }

// The cartons above this layer have their centre of weight on its outline, or outside it.
pub spec fn tips_above(layers: [Layer], level: Int) -> Bool {
  0 <= level < layers.size
    and not layers[level].cartons.is_empty()
    and carton_count(layers[level + 1..]) > 0
    and (hangs_over(layers[level + 1..], layers[level], :x)
      or hangs_over(layers[level + 1..], layers[level], :y))
}

// No carton of the base reaches past the centre on one of its two sides.
spec fn hangs_over(above: [Layer], base: Layer, axis: Axis) -> Bool {
  edge_count = 2 * carton_count(above)
  (every carton in base.cartons { edge_total(above, axis) <= edge_count * carton.start(axis) })
    or every carton in base.cartons { edge_total(above, axis) >= edge_count * carton.end(axis) }
}

spec fn carton_count(layers: [Layer]) -> Int { layers.sum(layer => layer.cartons.size) }

// The sum of both edges of every carton. The mean of those edges is the centre of weight.
spec fn edge_total(layers: [Layer], axis: Axis) -> Int {
  layers.sum(layer => layer.cartons.sum(carton => carton.start(axis) + carton.end(axis)))
}
