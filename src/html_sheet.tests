import ./analysis { analyse }
import ./geometry { Extent }
import ./patterns
import ./plan { Limits, Setup }
import ./testing/generators { Draft, Pile, scattered_plan }
import ./testing/models { brief, model_marks, model_original }
import ./testing/readers { expect_repeat_marks, html_sections }
import ./testing/samples { pair, plan_of, rect }

fn page_for(plan: Plan) -> Text { page(plan, analyse(plan)).text() }

test "the sheet gives the totals and the measurements" {
  printed = page_for(plan_of([pair, [rect(200, 0)], []]))
  expect printed.contains("3 cartons in 2 layers · 650 mm high with pallet · 50.5 kg with pallet")
  expect printed.contains("Pallet 1200 × 1000 × 150 mm, 25 kg. Carton 400 × 300 × 250 mm, 8.5 kg.")
  expect printed.contains("Tied into one stack") and not printed.contains("<line")
}

test "the sheet warns of towers and splits, and draws the splits" {
  printed = page_for(plan_of([pair, [rect(0, 1), rect(400, 1)]]))
  expect printed.contains("<li>2 unconnected towers</li>")
  expect printed.contains("<li>Split 400 mm from the left, top to bottom</li>")
  expect printed.count("<line x1='400' y1='0' x2='400' y2='1000'/>") == 2
}

// Checks that a repeat's part of the sheet has its heading and its marks, and nothing else.
fn expect_repeat(plan: Plan, level: Size, part: Str) {
  original = model_original(plan, level) else panic("it's no repeat")
  expect model_original(plan, original) is none
  count = plan.layers[level].cartons.size.with_noun("carton", "cartons")
  var expected = "<h2>Layer {level + 1}: {count}, same as layer {original + 1}</h2>"
  said = if part.contains("<p>") { between(part, "<p>", "</p>") } else { "" }
  listed = items_in(part)
  if not said.is_empty() { expected.add("\n<p>{said}</p>") }
  if not listed.is_empty() {
    expected.add("\n<ul class='cartons'><li>{listed.join("</li><li>")}</li></ul>")
  }

  expect part == expected
  expect_repeat_marks(plan, analyse(plan), level, said.replace("&#39;", "'"), listed)
}

fn items_in(markup: Str) -> List<Text> {
  markup.split_text("<li>").list()[1..].map(item => "{item.cut('<').0}")
}

test "each layer's picture has exactly its own cartons and marks" (pile: Pile) {
  plan = scattered_plan(pile)
  pictures = html_sections(page_for(plan))
  expect pictures.size == plan.loaded_layers().size
  for level, picture in pictures {
    if model_original(plan, level) is not none {
      expect_repeat(plan, level, picture)
      continue
    }

    cartons = plan.layers[level].cartons
    expect picture.count("class='carton'") == cartons.size
    for carton in cartons {
      (width, depth) = (carton.size.width, carton.size.depth)
      expect picture.contains(
        "'><rect x='{carton.x}' y='{carton.y}' width='{width}' height='{depth}'/></g>"
      )
      expect picture.contains(">{carton.x}, {carton.y}<")
    }

    expect picture.count(">! ")
      == analyse(plan).findings_in(level).count(finding => finding.lacks_support)
  }
}

// The words of each <text> element in some markup.
fn texts_in(markup: Str) -> List<Text> {
  markup.split_text("<text ").list()[1..].map(element => {
    "{(element.cut('>').1 else panic("the tag isn't closed")).cut('<').0}"
  })
}

test "every carton of any plan is drawn, and labelled with its own role and mark" (draft: Draft) {
  plan = each(draft.plan(), draft.repeating_plan())
  found = analyse(plan)
  pictures = html_sections(page_for(plan))
  expect pictures.size == plan.loaded_layers().size
  for level, picture in pictures {
    if model_original(plan, level) is not none {
      expect_repeat(plan, level, picture)
      continue
    }

    shapes = picture.split_text("class='carton'").list()[1..]
    expect shapes.size == plan.layers[level].cartons.size
    expect picture.contains("<figcaption>Layer {level + 1}: {shapes.size} carton")

    var labels = List<Text>()
    for id, carton in found.stack {
      if carton.level != level { continue }
      (place, size, finding) = (carton.rect, carton.rect.size, found.findings[id])
      expect shapes[carton.index].cut_text("</g>").0
        .ends_with("<rect x='{place.x}' y='{place.y}' width='{size.width}' height='{size.depth}'/>")

      labels.extend(["{carton.index + 1} {finding.role.name}", "{place.x}, {place.y}"])
      labels.push("{size.width} × {size.depth}")
      marks = model_marks(plan, found, id)
      if not marks.is_empty() { labels.push(marks.join(" ")) }
    }

    // A list takes the place of these labels, and `expect_readable` reads that back.
    if not picture.contains("class='cartons'") { expect texts_in(picture) == labels }
  }
}

test "the sheet of any plan is known again" (draft: Draft) {
  expect is_page(page_for(each(draft.plan(), draft.repeating_plan())))
}

test "a sheet that's edited in the middle is still one, but not with another's start before it" {
  printed = page_for(plan_of([pair]))
  expect is_page(printed.replace("<figure", "<p>Keep upright.</p><figure"))
  expect not is_page("{opening}{each("", "my notes")}{printed}")
}

// The rest of this file reads a sheet as it prints on A4 with 10 mm margins, by its own sizes.
const paper_width = 190.0
const mm_per_point = 25.4 / 72.0

fn between(text: Str, before: Str, after: Str) -> Text {
  "{(text.cut_text(before).1 else panic("there's no {before}")).cut_text(after).0}"
}

fn numeric(text: Str) -> F64 { text.to_float() else panic("{text} isn't a number") }

// A length in the sheet's style, in mm. A percentage is of `whole`.
fn style_length(printed: Str, selector: Str, property: Str, whole: F64 = 0.0) -> F64 {
  value = between(between(printed, "\n  {selector} \{", "}"), " {property}: ", ";")
  for (unit, mm) in [
    ("%", whole / 100.0),
    ("cm", 10.0),
    ("pt", mm_per_point),
    ("em", 11.0 * mm_per_point),
  ] {
    if value.strip_suffix(unit) is some(number) { return numeric(number) * mm }
  }

  expect value == "0"
  0.0
}

// Some words in a picture. They're centred on x and stand on y, and all three are in its units.
data Label { x: F64, y: F64, size: F64, words: Text }

// One drawn layer's part of the sheet. Its picture is `scale` mm to the unit, in a figure `width`
// mm wide.
data PrintedLayer { width: F64, scale: F64, labels: List<Label>, listed: List<Text> }

fn printed_layers(plan: Plan) -> List<PrintedLayer> {
  printed = page_for(plan)
  room = paper_width - 2.0 * style_length(printed, "body", "margin")
  html_sections(printed).filter(part => part.starts_with("<figure")).map(part => {
    selector = if part.starts_with("<figure class='wide'>") { "figure.wide" } else { "figure" }
    width = style_length(printed, selector, "width", room)
    height =
      style_length(printed, if selector == "figure" { "svg" } else { ".wide svg" }, "max-height")
    view = between(part, `viewBox="`, `"`).words().map(word => numeric(word))
    scale = min(style_length(printed, "svg", "width", width) / view[2], height / view[3])
    labels = part.split_text("<text").list()[1..].map(element => Label {
      x: numeric(between(element, " x='", "'")),
      y: numeric(between(element, " y='", "'")),
      size: numeric(between(element, " font-size='", "'")),
      words: between(element, ">", "<"),
    })

    listed = items_in(part)

    // The picture leaves room on its page for the lines above and below it.
    expect width <= paper_width and view[3] * scale <= 277.0 - 20.0
    PrintedLayer { width, scale, labels, listed }
  })
}

// By the widths of DejaVu Sans, which is wider than most fonts. A mark is bold.
fn Label.is_inside(self, carton: Rect) -> Bool {
  ems = @words.char_list().sum(char => if char is ' ' | ',' | 'i' | 'l' {
    32
  } else if char is '!' {
    42
  } else if char is '#' | '×' {
    84
  } else if char is '%' {
    100
  } else {
    64
  })

  half = F64(ems) / 200.0 * @size * if @words[0] is '!' | '#' { 1.1 } else { 1.0 }
  F64(carton.x) <= @x - half
    and @x + half <= F64(carton.right())
    and F64(carton.y) <= @y - 0.76 * @size
    and @y <= F64(carton.front())
}

// Checks that each carton's number, role, place, size and mark are inside it or listed, at 7 pt or
// more. A repeat has just its heading and its marks.
fn expect_readable(plan: Plan) {
  found = analyse(plan)
  printed = page_for(plan)
  var drawn = List<Size>()
  for level, part in html_sections(printed) {
    if model_original(plan, level) is none {
      drawn.push(level)
    } else {
      expect_repeat(plan, level, part)
    }
  }

  for selector in ["h2", ".cartons"] {
    expect style_length(printed, selector, "font-size") >= 7.0 * mm_per_point
  }

  layers = printed_layers(plan)
  expect html_sections(printed).size == plan.loaded_layers().size and layers.size == drawn.size
  for layer in layers {
    for label in layer.labels { expect label.size * layer.scale / mm_per_point >= 7.0 }
  }

  for id, carton in found.stack {
    layer = layers[drawn.find(carton.level) else continue]
    (place, finding) = (carton.rect, found.findings[id])
    (name, corner) = ("{carton.index + 1} {finding.role.name}", "{place.x}, {place.y}")
    sides = "{place.size.width} × {place.size.depth}"
    words = model_marks(plan, found, id)
    marks: List<Text> = if words.is_empty() { [] } else { [words.join(" ")] }
    inside = layer.labels.filter(label => label.is_inside(place)).map(label => label.words)
    if layer.listed.is_empty() {
      expect inside == [name, corner, sides] + marks
    } else {
      expect layer.listed.size == plan.layers[carton.level].cartons.size
      expect layer.listed[carton.index] == (["{name} at {corner}", sides] + marks).join(", ")
      brief_marks: List<Text> = if words.is_empty() { [] } else { [brief(words)] }
      expect inside.filter(each => each != "{carton.index + 1}") == brief_marks
    }
  }
}

// The usual pallet, with one full layer.
fn filled_with(carton: Extent) -> Plan {
  setup = Setup { carton }
  Plan.of(setup, [patterns.fills(setup.pallet, carton)[0].layer()])
}

test "small cartons print at 7 pt or more, and are listed only if the page is too narrow" {
  (carton, count, listed) = each(
    (Extent { width: 300, depth: 200 }, 20, 0),
    (Extent { width: 200, depth: 100 }, 60, 0),
    (Extent { width: 50, depth: 50 }, 480, 480),
  )

  plan = filled_with(carton)
  expect_readable(plan)
  layer = printed_layers(plan)[0]
  expect plan.carton_count() == count and layer.listed.size == listed and layer.width == paper_width
}

test "the usual cartons still have two layers side by side, and no list" {
  plan = filled_with(Setup {}.carton)
  expect_readable(plan)
  layer = printed_layers(plan)[0]
  expect layer.width < 0.48 * paper_width and layer.listed.is_empty()
}

test "both marks fit in any carton, from the smallest that's listed to the smallest that's not" {
  side = each(50, 203, 204)
  setup = Setup {
    pallet: Extent { width: 2500, depth: 2500 },
    carton: Extent { width: side, depth: side },
    min_support: 100,
    limits: Limits { load: 1 },
  }

  plan = plan_of([0, 1, 1].map(x => [rect(x, 0, side, side)]), setup)
  expect_readable(plan)
  expect printed_layers(plan)[1].labels.last()?.words == if side == 204 { "! 99% #" } else { "!#" }
  expect page_for(plan).contains("A # marks one")
}

test "the longest sizes fit across a carton, whichever way it lies" {
  carton = Extent { width: each(204, 435, 436, 999, 1000), depth: 2500 }
  setup = Setup { pallet: Extent { width: 2500, depth: 2500 }, carton }
  expect_readable(
    plan_of([carton, carton.turned()].map(size => [Rect { x: 0, y: 0, size }]), setup)
  )
}

test "every carton of any plan can be read on the printed sheet" (draft: Draft) {
  expect_readable(each(draft.plan(), draft.repeating_plan()))
}

test "cartons are listed only if the largest picture is too small to label" (draft: Draft) {
  plan = draft.plan()
  side = F64(min(plan.setup.carton.width, plan.setup.carton.depth))
  for layer in printed_layers(plan) {
    if layer.listed.is_empty() { continue }

    // The longest label is nearly six times as wide as its print is high, which is in whole units.
    expect layer.width == paper_width and side < 6.0 * (7.0 * mm_per_point / layer.scale).ceil()
  }
}
