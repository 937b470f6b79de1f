// The patterns that fill a layer.
import ./geometry { Axis, Extent, Rect, Side }
import ./layer { Layer, in_reading_order }
import ./transforms

// A centred pattern, with its cartons in reading order. It isn't a Layer yet, since making one
// compares every two cartons, and most fills are never used.
pub type Fill { pallet: Extent, pub readonly cartons: List<Rect> }

fn Fill.of(pallet: Extent, cartons: [Rect]) -> Fill {
  Fill { pallet, cartons: in_reading_order(transforms.centred_on(pallet, cartons)) }
}

pub fn Fill.layer(self) -> Layer {
  Layer.of(@pallet, @cartons) else panic("the blocks are apart")
}

// Patterns to start from, the fullest first. Among equals, rows come before pinwheels.
pub fn fills(pallet: Extent, carton: Extent) -> List<Fill> {
  var found = row_fills(pallet, carton) + pinwheels(pallet, carton)
  found.sort_by(fill => -fill.cartons.size)
  found
}

// Some rows of cartons that lie one way, and then as many rows as fit that lie the other way.
fn row_fills(pallet: Extent, carton: Extent) -> List<Fill> {
  var found = List<Fill>()
  for axis in [Axis.y, Axis.x] {
    for row_count in 0..=pallet.along(axis) / carton.along(axis) {
      joint = row_count * carton.along(axis)
      cartons = block(pallet, carton, axis, 0, joint)
        + block(pallet, carton.turned(), axis, joint, pallet.along(axis))
      if not cartons.is_empty() { found.push_unique(Fill.of(pallet, cartons)) }
    }
  }

  found
}

// Rows of cartons from `from` to `to` along the axis, each centred across the pallet.
fn block(pallet: Extent, size: Extent, axis: Axis, from: Int, to: Int) -> List<Rect> {
  across = axis.other()
  margin = pallet.along(across) % size.along(across) / 2
  var cartons = List<Rect>()
  for row in 0..(to - from) / size.along(axis) {
    first = Rect { x: 0, y: 0, size }.starting_at(axis, from + row * size.along(axis))
    for place in 0..pallet.along(across) / size.along(across) {
      cartons.push(first.starting_at(across, margin + place * size.along(across)))
    }
  }

  cartons
}

// Four blocks, one in each corner, with perhaps a hole between them. Opposite blocks are alike, and
// those at the back right and the front left are turned.
fn pinwheels(pallet: Extent, carton: Extent) -> List<Fill> {
  if carton.width == carton.depth { return [] }
  var found = List<Fill>()
  for (width, turned_width) in edge_parts(pallet.width, carton.width, carton.depth) {
    for (depth, turned_depth) in edge_parts(pallet.depth, carton.depth, carton.width) {
      // If one block is both wider and deeper than its neighbour, it runs into the opposite one.
      if (width - turned_width) * (depth - turned_depth) > 0 { continue }
      (plain, turned) =
        (Extent { width, depth }, Extent { width: turned_width, depth: turned_depth })
      cartons = tiles(Rect { x: 0, y: 0, size: plain }, carton)
        + tiles(Rect { x: width, y: 0, size: turned }, carton.turned())
        + tiles(Rect { x: 0, y: depth, size: turned }, carton.turned())
        + tiles(Rect { x: turned_width, y: turned_depth, size: plain }, carton)
      found.push(Fill.of(pallet, cartons))
    }
  }

  found
}

// The lengths of two blocks, one of each of a carton's sides, that together fall short of an edge
// by less than the shorter side.
fn edge_parts(edge: Side, side: Side, other_side: Side) -> List<(Side, Side)> {
  var parts = List<(Side, Side)>()
  for length in side..=edge - other_side by side {
    spare = (edge - length) % other_side
    if spare < side { parts.push((length, edge - length - spare)) }
  }

  parts
}

fn tiles(area: Rect, size: Extent) -> List<Rect> {
  var cartons = List<Rect>()
  for y in area.y..area.front() by size.depth {
    for x in area.x..area.right() by size.width { cartons.push(Rect { x, y, size }) }
  }

  cartons
}

// A closed path is laid only with cartons whose length is this close to twice their width.
const path_tolerance = 20

// Two patterns that tie each other. They divide the pallet into squares, and pair those off along a
// closed path, the second starting one square later. There are none unless the carton suits that.
pub fn path_fills(pallet: Extent, carton: Extent) -> List<Fill> {
  (length, width) = (max(carton.width, carton.depth), min(carton.width, carton.depth))
  side = max(width, length.ceil_div(2))
  (columns, rows) = (pallet.width / side, pallet.depth / side)
  if (length - 2 * width).abs() > path_tolerance or columns < 2 or rows < 2 { return [] }

  (left, back) = (pallet.width % side / 2, pallet.depth % side / 2)
  squares = closed_path(columns, rows).map(((column, row)) => {
    Rect {
      x: left + column * side,
      y: back + row * side,
      size: Extent { width: side, depth: side },
    }
  })

  List.filled_by(2, start => {
    cartons = List.filled_by(squares.size / 2, pair => {
      at = start + 2 * pair
      carton_on(squares[at], squares[(at + 1) % squares.size], Extent {
        width: length,
        depth: width,
      })
    })

    // `Fill.of` would centre each outline, which could move the two patterns off the same squares.
    Fill { pallet, cartons: in_reading_order(cartons) }
  })
}

// A carton that's centred on two neighbouring squares. `lengthwise` has its longer side along x.
fn carton_on(square: Rect, next: Rect, lengthwise: Extent) -> Rect {
  size = if square.y == next.y { lengthwise } else { lengthwise.turned() }
  Rect {
    x: (square.x + next.right() - size.width) / 2,
    y: (square.y + next.front() - size.depth) / 2,
    size,
  }
}

// The squares of a grid as (column, row), each beside the next, and the last beside the first. It
// winds from the back to the front, and returns along the left column. If both counts are odd, it
// leaves out the front left square.
fn closed_path(columns: Size, rows: Size) -> List<(Int, Int)> {
  require columns >= 2, rows >= 2

  // It has to end up at the left, so if the rows are odd, it zigzags along the last two at once.
  single_rows = if rows % 2 == 0 { rows } else { rows - 2 }
  var path: List<(Int, Int)> = [(0, 0)]
  for row in 0..single_rows {
    for step in 1..columns {
      path.push((if row % 2 == 0 { step } else { columns - step }, row))
    }
  }

  if single_rows < rows {
    for step in 1..columns {
      (first, second) = if step % 2 == 1 { (rows - 2, rows - 1) } else { (rows - 1, rows - 2) }
      path.extend([(columns - step, first), (columns - step, second)])
    }
  }

  (_, last_row) = path[path.size - 1]
  for row in reverse 1..=last_row { path.push((0, row)) }
  path
}
