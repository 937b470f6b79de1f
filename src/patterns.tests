import random
import ./testing/samples { pallet, rect }
import ./transforms

const carton = Extent { width: 400, depth: 300 }

test "the fullest fill comes first, and none is repeated" {
  expect fills(pallet, carton).map(fill => fill.layer().cartons.size) == [10, 9, 8, 8, 8, 7, 7]
  expect fills(pallet, Extent { width: 500, depth: 500 }).size == 1
}

test "there is a fill whenever a carton fits either way" (deck: Extent, size: Extent) {
  fits = [size, size.turned()].any(facing => Rect { x: 0, y: 0, size: facing }.is_within(deck))
  expect fills(deck, size).is_empty() == not fits
}

test "four cartons make a pinwheel round a hole" {
  expect fills(Extent { width: 1000, depth: 1000 }, Extent { width: 600, depth: 400 })[0].cartons
    == [
      rect(0, 0, 600, 400),
      rect(600, 0, 400, 600),
      rect(0, 400, 400, 600),
      rect(400, 600, 600, 400),
    ]
}

test "the usual pallet's fifth fill is its pinwheel, centred" {
  expect fills(pallet, carton)[4].cartons == [
    rect(100, 0),
    rect(500, 0, 300, 400),
    rect(800, 0, 300, 400),
    rect(100, 300),
    rect(700, 400),
    rect(100, 600, 300, 400),
    rect(400, 600, 300, 400),
    rect(700, 700),
  ]
}

// The model tries every size of the two back blocks, and gives them a half turn for the front ones.
fn model_pinwheels(deck: Extent, size: Extent) -> List<List<Rect>> {
  (a, b) = (size.width, size.depth)
  var found = List<List<Rect>>()
  for code in 0..6 * 6 * 6 * 6 {
    [columns, rows, turned_columns, turned_rows] =
      [1, 6, 36, 216].map(unit => code / unit % 6 + 1) else panic("there are four")
    (width, depth) = (columns * a + turned_columns * b, rows * b + turned_rows * a)
    shortfalls = [deck.width - width, deck.depth - depth]
    if a == b or not shortfalls.all(short => 0 <= short < min(a, b)) { continue }

    back = List.filled_by(columns * rows, at => rect(at % columns * a, at / columns * b, a, b))
      + List.filled_by(turned_columns * turned_rows, at => {
        rect(columns * a + at % turned_columns * b, at / turned_columns * a, b, a)
      })

    front = back.map(each => Rect { ..each, x: width - each.right(), y: depth - each.front() })
    found.push(
      in_reading_order(transforms.centred(Layer.of(deck, back + front) else continue).cartons)
    )
  }

  found
}

test "the fills are the rows and then every pinwheel, by how full they are" (seed: u64) {
  var rng = random.new(seed)

  // Round sizes often fall short by exactly a side, or leave no hole.
  unit = each(1, 50)
  size = Extent {
    width: rng.between(200 / unit, 500 / unit) * unit,
    depth: rng.between(200 / unit, 500 / unit) * unit,
  }

  deck = Extent {
    width: rng.between(400 / unit, 1400 / unit) * unit,
    depth: rng.between(400 / unit, 1400 / unit) * unit,
  }

  (found, rows, expected) = (fills(deck, size), row_fills(deck, size), model_pinwheels(deck, size))
  expect found.size == rows.size + expected.size
  expect expected.all(cartons => found.count(fill => fill.layer().cartons == cartons) == 1)
  expect found.map(fill => (-fill.cartons.size, not rows.has(fill))).is_sorted()
}
