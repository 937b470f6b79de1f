// The patterns that `f` fills a layer with: rows and pinwheels.
import ./geometry { Axis, Extent, Rect, Side }
import ./layer { Layer, in_reading_order }
import ./transforms

// A pattern for one layer, with its cartons in reading order. It isn't a Layer yet, since making
// one compares every two cartons, and most fills are never used.
pub type Fill { pallet: Extent, pub readonly cartons: List<Rect> }

// The cartons have to be on the pallet and apart, which `layer` checks.
pub fn Fill.of(pallet: Extent, cartons: [Rect]) -> Fill {
  Fill { pallet, cartons: in_reading_order(cartons) }
}

fn Fill.centred(pallet: Extent, cartons: [Rect]) -> Fill {
  Fill.of(pallet, transforms.centred_on(pallet, cartons))
}

pub fn Fill.layer(self) -> Layer {
  Layer.of(@pallet, @cartons) else panic("a fill's cartons are on the pallet and apart")
}

// Patterns to start from, the fullest first. Among equals, rows come before pinwheels.
pub fn fills(pallet: Extent, carton: Extent) -> List<Fill> {
  var found = row_fills(pallet, carton) + pinwheels(pallet, carton)
  found.sort_by(fill => -fill.cartons.size)
  found
}

// Some rows of cartons that lie one way, and then as many rows as fit that lie the other way.
fn row_fills(pallet: Extent, carton: Extent) -> List<Fill> {
  var found = List<Fill>()
  for axis in [Axis.y, Axis.x] {
    for row_count in 0..=pallet.along(axis) / carton.along(axis) {
      joint = row_count * carton.along(axis)
      cartons = rows_between(pallet, carton, axis, 0, joint)
        + rows_between(pallet, carton.turned(), axis, joint, pallet.along(axis))
      if not cartons.is_empty() { found.push_unique(Fill.centred(pallet, cartons)) }
    }
  }

  found
}

// As many rows as fit from `from` to `to` along the axis, each centred across the pallet.
fn rows_between(pallet: Extent, size: Extent, axis: Axis, from: Int, to: Int) -> List<Rect> {
  across = axis.other()
  margin = pallet.along(across) % size.along(across) / 2
  match axis {
    :x => block(size, (from, margin), (to, pallet.depth))
    :y => block(size, (margin, from), (pallet.width, to))
  }
}

// Four blocks, one in each corner, with perhaps a hole between them. Opposite blocks are alike, and
// those at the back right and the front left are turned.
fn pinwheels(pallet: Extent, carton: Extent) -> List<Fill> {
  if carton.width == carton.depth { return [] }
  var found = List<Fill>()
  for (width, turned_width) in edge_parts(pallet.width, carton.width, carton.depth) {
    for (depth, turned_depth) in edge_parts(pallet.depth, carton.depth, carton.width) {
      // If one block is both wider and deeper than its neighbour, it runs into the opposite one.
      if (width - turned_width) * (depth - turned_depth) > 0 { continue }
      (right, front) = (width + turned_width, depth + turned_depth)
      cartons = block(carton, (0, 0), (width, depth))
        + block(carton.turned(), (width, 0), (right, turned_depth))
        + block(carton.turned(), (0, depth), (turned_width, front))
        + block(carton, (turned_width, turned_depth), (right, front))
      found.push(Fill.centred(pallet, cartons))
    }
  }

  found
}

// The lengths of two blocks, one of each of a carton's sides, that together fall short of an edge
// by less than the shorter side.
fn edge_parts(edge: Side, side: Side, other_side: Side) -> List<(Side, Side)> {
  var parts = List<(Side, Side)>()
  for length in side..=edge - other_side by side {
    spare = (edge - length) % other_side
    if spare < side { parts.push((length, edge - length - spare)) }
  }

  parts
}

// As many cartons as fit between two corners, in a grid that starts at the back left one.
fn block(size: Extent, back_left: (Int, Int), front_right: (Int, Int)) -> List<Rect> {
  (left, back) = back_left
  (right, front) = front_right
  var cartons = List<Rect>()
  for y in back..=front - size.depth by size.depth {
    for x in left..=right - size.width by size.width { cartons.push(Rect { x, y, size }) }
  }

  cartons
}
