// The two patterns that `b` lays along a closed path, for cartons about twice as long as wide.
import ./geometry { Extent, Rect }
import ./patterns { Fill }

// A closed path is laid only with cartons whose length is this close to twice their width.
const tolerance = 20

// Two patterns that tie each other. They divide the pallet into squares, and pair those off along a
// closed path, the second starting one square later. There are none unless the carton suits that.
pub fn fills(pallet: Extent, carton: Extent) -> List<Fill> {
  (length, width) = (max(carton.width, carton.depth), min(carton.width, carton.depth))
  side = max(width, length.ceil_div(2))
  (columns, rows) = (pallet.width / side, pallet.depth / side)
  if (length - 2 * width).abs() > tolerance or columns < 2 or rows < 2 { return [] }

  (left, back) = (pallet.width % side / 2, pallet.depth % side / 2)
  squares = path_through(columns, rows).map(((column, row)) => {
    Rect {
      x: left + column * side,
      y: back + row * side,
      size: Extent { width: side, depth: side },
    }
  })

  List.filled_by(2, start => {
    cartons = List.filled_by(squares.size / 2, pair => {
      at = start + 2 * pair
      carton_on(squares[at], squares[(at + 1) % squares.size], Extent {
        width: length,
        depth: width,
      })
    })

    // Centring each outline could move the two patterns off the same squares.
    Fill.of(pallet, cartons)
  })
}

// A carton that's centred on two neighbouring squares. `lengthwise` has its longer side along x.
fn carton_on(square: Rect, next: Rect, lengthwise: Extent) -> Rect {
  size = if square.y == next.y { lengthwise } else { lengthwise.turned() }
  Rect {
    x: (square.x + next.right() - size.width) / 2,
    y: (square.y + next.front() - size.depth) / 2,
    size,
  }
}

// The squares of a grid as (column, row), each beside the next, and the last beside the first. It
// winds from the back to the front, and returns along the left column. If both counts are odd, it
// leaves out the front left square.
fn path_through(columns: Size, rows: Size) -> List<(Int, Int)> {
  require columns >= 2, rows >= 2

  // It has to end up at the left, so if the rows are odd, it zigzags along the last two at once.
  single_rows = if rows % 2 == 0 { rows } else { rows - 2 }
  var path: List<(Int, Int)> = [(0, 0)]
  for row in 0..single_rows {
    for step in 1..columns {
      path.push((if row % 2 == 0 { step } else { columns - step }, row))
    }
  }

  if single_rows < rows {
    for step in 1..columns {
      (first, second) = if step % 2 == 1 { (rows - 2, rows - 1) } else { (rows - 1, rows - 2) }
      path.extend([(columns - step, first), (columns - step, second)])
    }
  }

  (_, last_row) = path[path.size - 1]
  for row in reverse 1..=last_row { path.push((0, row)) }
  path
}
