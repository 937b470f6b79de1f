import ./analysis { analyse }
import ./samples { Pile, plan_of, rect, scattered_plan }

const pair: List<Rect> = [rect(0, 0), rect(400, 0)]

fn page_for(plan: Plan) -> Text { page(plan, analyse(plan)).text() }

test "the sheet gives the totals and the measurements" {
  printed = page_for(plan_of([pair, [rect(200, 0)], []]))
  expect printed.contains("3 cartons in 2 layers · 650 mm high with pallet · 50.5 kg with pallet")
  expect printed.contains("Pallet 1200 × 1000 × 150 mm, 25 kg. Carton 400 × 300 × 250 mm, 8.5 kg.")
  expect printed.contains("Tied into one stack") and not printed.contains("<line")
}

test "the sheet warns of towers and splits, and draws the splits" {
  printed = page_for(plan_of([pair, pair]))
  expect printed.contains("<li>2 unconnected towers</li>")
  expect printed.contains("<li>Split 400 mm from the left, top to bottom</li>")
  expect printed.count("<line x1='400' y1='0' x2='400' y2='1000'/>") == 2
}

test "each layer's picture has exactly its own cartons and marks" (pile: Pile) {
  plan = scattered_plan(pile)
  pictures = page_for(plan).split_text("<figure>").list()[1..]
  expect pictures.size == plan.loaded_layers().size
  for level, picture in pictures {
    cartons = plan.layers[level].cartons
    expect picture.count("class='carton'") == cartons.size
    for carton in cartons {
      (width, depth) = (carton.size.width, carton.size.depth)
      expect picture.contains(
        "'><rect x='{carton.x}' y='{carton.y}' width='{width}' height='{depth}'/></g>"
      )
      expect picture.contains(">{carton.x}, {carton.y}<")
    }

    expect picture.count(">! ") == analyse(plan).in_layer(level).count(finding => finding.is_marked)
  }
}
