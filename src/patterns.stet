// Whole patterns: mirroring, rotating and centring a layer, and filling an empty one.
import ./geometry { Axis, Extent, Rect, Side, bounds }
import ./layer { Layer, in_reading_order }

// Reflects a layer in the pallet's centre line. Along :x, left and right change places.
pub fn mirrored(layer: Layer, axis: Axis) -> Layer {
  cartons = layer.cartons.map(carton => reflected(carton, layer.pallet, axis))
  Layer.of(layer.pallet, cartons) else panic("a reflection fits wherever its original does")
}

pub fn reflected(carton: Rect, pallet: Extent, axis: Axis) -> Rect {
  carton.starting_at(axis, pallet.along(axis) - carton.end(axis))
}

pub fn half_turned(layer: Layer) -> Layer { mirrored(mirrored(layer, :x), :y) }

// Turns a layer clockwise about the pallet's middle, and shifts it back on to the pallet if it
// would hang over. Returns none if the pattern is too long to lie that way.
pub fn quarter_turned(layer: Layer) -> Layer? {
  outline = bounds(layer.cartons) else return layer
  pallet = layer.pallet
  size = outline.size.turned()
  if not size.fits_on(pallet) { return none }

  shift = (pallet.width - pallet.depth) / 2
  x = (pallet.depth - outline.front() + shift).clamp(0, pallet.width - size.width)
  y = (outline.x - shift).clamp(0, pallet.depth - size.depth)
  cartons = layer.cartons.map(carton => Rect {
    x: x + outline.front() - carton.front(),
    y: y + carton.x - outline.x,
    size: carton.size.turned(),
  })

  Layer.of(pallet, cartons) else panic("the turned outline is on the pallet")
}

// Moves the whole pattern to the middle of the pallet.
pub fn centred(layer: Layer) -> Layer {
  cartons = centred_on(layer.pallet, layer.cartons)
  Layer.of(layer.pallet, cartons) else panic("the centred outline is on the pallet")
}

fn centred_on(pallet: Extent, cartons: [Rect]) -> List<Rect> {
  outline = bounds(cartons) else return []
  x = (pallet.width - outline.size.width) / 2
  y = (pallet.depth - outline.size.depth) / 2
  cartons.map(carton => Rect { ..carton, x: carton.x - outline.x + x, y: carton.y - outline.y + y })
}

// A centred pattern, with its cartons in reading order. It isn't a Layer yet, since making one
// compares every two cartons, and most fills are never used.
pub type Fill { pallet: Extent, pub readonly cartons: List<Rect> }

fn Fill.of(pallet: Extent, cartons: [Rect]) -> Fill {
  Fill { pallet, cartons: in_reading_order(centred_on(pallet, cartons)) }
}

pub fn Fill.layer(self) -> Layer {
  Layer.of(@pallet, @cartons) else panic("the blocks are apart")
}

// Patterns to start from, the fullest first. Among equals, rows come before pinwheels.
pub fn fills(pallet: Extent, carton: Extent) -> List<Fill> {
  var found = row_fills(pallet, carton) + pinwheels(pallet, carton)
  found.sort_by(fill => -fill.cartons.size)
  found
}

// Some rows of cartons that lie one way, and then as many rows as fit that lie the other way.
fn row_fills(pallet: Extent, carton: Extent) -> List<Fill> {
  var found = List<Fill>()
  for axis in [Axis.y, Axis.x] {
    for row_count in 0..=pallet.along(axis) / carton.along(axis) {
      joint = row_count * carton.along(axis)
      cartons = block(pallet, carton, axis, 0, joint)
        + block(pallet, carton.turned(), axis, joint, pallet.along(axis))
      if not cartons.is_empty() { found.push_unique(Fill.of(pallet, cartons)) }
    }
  }

  found
}

// Rows of cartons from `from` to `to` along the axis, each centred across the pallet.
fn block(pallet: Extent, size: Extent, axis: Axis, from: Int, to: Int) -> List<Rect> {
  across = axis.other()
  margin = pallet.along(across) % size.along(across) / 2
  var cartons = List<Rect>()
  for row in 0..(to - from) / size.along(axis) {
    first = Rect { x: 0, y: 0, size }.starting_at(axis, from + row * size.along(axis))
    for place in 0..pallet.along(across) / size.along(across) {
      cartons.push(first.starting_at(across, margin + place * size.along(across)))
    }
  }

  cartons
}

// Four blocks, one in each corner, with perhaps a hole between them. Opposite blocks are alike, and
// those at the back right and the front left are turned.
fn pinwheels(pallet: Extent, carton: Extent) -> List<Fill> {
  if carton.width == carton.depth { return [] }
  var found = List<Fill>()
  for (width, turned_width) in edge_parts(pallet.width, carton.width, carton.depth) {
    for (depth, turned_depth) in edge_parts(pallet.depth, carton.depth, carton.width) {
      // If one block is both wider and deeper than its neighbour, it runs into the opposite one.
      if (width - turned_width) * (depth - turned_depth) > 0 { continue }
      (plain, turned) =
        (Extent { width, depth }, Extent { width: turned_width, depth: turned_depth })
      cartons = tiles(Rect { x: 0, y: 0, size: plain }, carton)
        + tiles(Rect { x: width, y: 0, size: turned }, carton.turned())
        + tiles(Rect { x: 0, y: depth, size: turned }, carton.turned())
        + tiles(Rect { x: turned_width, y: turned_depth, size: plain }, carton)
      found.push(Fill.of(pallet, cartons))
    }
  }

  found
}

// The lengths of two blocks, one of each of a carton's sides, that together fall short of an edge
// by less than the shorter side.
fn edge_parts(edge: Side, side: Side, other_side: Side) -> List<(Side, Side)> {
  var parts = List<(Side, Side)>()
  for length in side..=edge - other_side by side {
    spare = (edge - length) % other_side
    if spare < side { parts.push((length, edge - length - spare)) }
  }

  parts
}

fn tiles(area: Rect, size: Extent) -> List<Rect> {
  var cartons = List<Rect>()
  for y in area.y..area.front() by size.depth {
    for x in area.x..area.right() by size.width { cartons.push(Rect { x, y, size }) }
  }

  cartons
}
