import ./testing/samples { pallet, rect }

// No pallet has more than 50 squares either way.
test "a closed path goes from neighbour to neighbour through all the squares, or all but one" {
  for columns in 2..=50 {
    for rows in 2..=50 {
      path = path_through(columns, rows)
      expect path.size == columns * rows / 2 * 2 and Set.of(path).size == path.size
      for at, (column, row) in path {
        (next_column, next_row) = path[(at + 1) % path.size]
        expect 0 <= column < columns and 0 <= row < rows
        expect (column - next_column).abs() + (row - next_row).abs() == 1
      }
    }
  }
}

test "a closed path's squares are centred on the pallet, and each carton on its pair" {
  deck = Extent { width: 450, depth: 430 }
  (size, expected) = each<(Extent, List<List<Rect>>)>(
    (
      Extent { width: 380, depth: 200 },
      [
        [rect(35, 15, 380, 200), rect(35, 215, 380, 200)],
        [rect(25, 25, 200, 380), rect(225, 25, 200, 380)],
      ],
    ),
    (
      Extent { width: 190, depth: 399 },
      [
        [rect(25, 20, 399, 190), rect(25, 220, 399, 190)],
        [rect(30, 15, 190, 399), rect(230, 15, 190, 399)],
      ],
    ),
  )

  expect fills(deck, size).map(fill => fill.cartons) == expected
}

test "both patterns of a closed path keep to the same squares, even if their outlines differ" {
  for fill in fills(pallet, Extent { width: 380, depth: 200 }) {
    for each in fill.cartons {
      expect (each.x % 200, each.y % 200) == if each.size.width == 380 { (10, 0) } else { (0, 10) }
    }
  }
}
