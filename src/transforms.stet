// Moving a whole layer: mirroring, rotating and centring it.
import ./geometry { Axis, Extent, Rect, bounds }
import ./layer { Layer }

// Reflects a layer in the pallet's centre line. Along :x, left and right change places.
pub fn mirrored(layer: Layer, axis: Axis) -> Layer {
  cartons = layer.cartons.map(carton => reflected(carton, layer.pallet, axis))
  Layer.of(layer.pallet, cartons) else panic("a reflection fits wherever its original does")
}

pub fn reflected(carton: Rect, pallet: Extent, axis: Axis) -> Rect {
  carton.starting_at(axis, pallet.along(axis) - carton.end(axis))
}

pub fn half_turned(layer: Layer) -> Layer { mirrored(mirrored(layer, :x), :y) }

// Turns a layer clockwise about the pallet's middle, and shifts it back on to the pallet if it
// would hang over. Returns none if the pattern is too long to lie that way.
pub fn quarter_turned(layer: Layer) -> Layer? {
  outline = bounds(layer.cartons) else return layer
  pallet = layer.pallet
  size = outline.size.turned()
  if not size.fits_on(pallet) { return none }

  shift = (pallet.width - pallet.depth) / 2
  x = (pallet.depth - outline.front() + shift).clamp(0, pallet.width - size.width)
  y = (outline.x - shift).clamp(0, pallet.depth - size.depth)
  cartons = layer.cartons.map(carton => Rect {
    x: x + outline.front() - carton.front(),
    y: y + carton.x - outline.x,
    size: carton.size.turned(),
  })

  Layer.of(pallet, cartons) else panic("the turned outline is on the pallet")
}

// Moves the whole pattern to the middle of the pallet.
pub fn centred(layer: Layer) -> Layer {
  cartons = centred_on(layer.pallet, layer.cartons)
  Layer.of(layer.pallet, cartons) else panic("the centred outline is on the pallet")
}

pub fn centred_on(pallet: Extent, cartons: [Rect]) -> List<Rect> {
  outline = bounds(cartons) else return []
  x = (pallet.width - outline.size.width) / 2
  y = (pallet.depth - outline.size.depth) / 2
  cartons.map(carton => Rect { ..carton, x: carton.x - outline.x + x, y: carton.y - outline.y + y })
}
