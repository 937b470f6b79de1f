import ./analysis { analyse }
import ./samples { Draft, Pile, plan_of, rect, scattered_plan }

const pair: List<Rect> = [rect(0, 0), rect(400, 0)]

fn page_for(plan: Plan) -> Text { page(plan, analyse(plan)).text() }

test "the sheet gives the totals and the measurements" {
  printed = page_for(plan_of([pair, [rect(200, 0)], []]))
  expect printed.contains("3 cartons in 2 layers · 650 mm high with pallet · 50.5 kg with pallet")
  expect printed.contains("Pallet 1200 × 1000 × 150 mm, 25 kg. Carton 400 × 300 × 250 mm, 8.5 kg.")
  expect printed.contains("Tied into one stack") and not printed.contains("<line")
}

test "the sheet warns of towers and splits, and draws the splits" {
  printed = page_for(plan_of([pair, pair]))
  expect printed.contains("<li>2 unconnected towers</li>")
  expect printed.contains("<li>Split 400 mm from the left, top to bottom</li>")
  expect printed.count("<line x1='400' y1='0' x2='400' y2='1000'/>") == 2
}

test "each layer's picture has exactly its own cartons and marks" (pile: Pile) {
  plan = scattered_plan(pile)
  pictures = page_for(plan).split_text("<figure>").list()[1..]
  expect pictures.size == plan.loaded_layers().size
  for level, picture in pictures {
    cartons = plan.layers[level].cartons
    expect picture.count("class='carton'") == cartons.size
    for carton in cartons {
      (width, depth) = (carton.size.width, carton.size.depth)
      expect picture.contains(
        "'><rect x='{carton.x}' y='{carton.y}' width='{width}' height='{depth}'/></g>"
      )
      expect picture.contains(">{carton.x}, {carton.y}<")
    }

    expect picture.count(">! ") == analyse(plan).in_layer(level).count(finding => finding.is_marked)
  }
}

// The words of each <text> element in some markup.
fn texts_in(markup: Str) -> List<Text> {
  markup.split_text("<text ").list()[1..].map(element => {
    "{(element.cut('>').1 else panic("the tag isn't closed")).cut('<').0}"
  })
}

test "every carton of any plan is drawn, and labelled with its own role and mark" (draft: Draft) {
  plan = draft.plan()
  found = analyse(plan)
  pictures = page_for(plan).split_text("<figure>").list()[1..]
  expect pictures.size == plan.loaded_layers().size
  for level, picture in pictures {
    shapes = picture.split_text("class='carton'").list()[1..]
    expect shapes.size == plan.layers[level].cartons.size
    expect picture.contains("<figcaption>Layer {level + 1}: {shapes.size} carton")

    var labels = List<Text>()
    for id, carton in found.stack {
      if carton.level != level { continue }
      (place, size, finding) = (carton.rect, carton.rect.size, found.findings[id])
      expect shapes[carton.index].cut_text("</g>").0
        .ends_with("<rect x='{place.x}' y='{place.y}' width='{size.width}' height='{size.depth}'/>")

      labels.extend(["{carton.index + 1} {finding.role.name}", "{place.x}, {place.y}"])
      if finding.is_marked { labels.push("! {carton.supported_percent()}%") }
    }

    expect texts_in(picture) == labels
  }
}

test "the sheet of any plan is known again" (draft: Draft) {
  expect is_page(page_for(draft.plan()))
}
