// What both sheets have to say alike. Each has tests of its own too, beside its module.
import ../analysis { Role }
import ../geometry { Rect }
import ../plan { Plan }
import ../testing/driver {
  Outputs, limiting, outputs_for, plan_after, screen_after, sizing, weighing,
}
import ../testing/generators { Draft }
import ../testing/readers {
  expect_warnings, grams_before, html_sections, number_before, text_sections,
}
import ../testing/samples { plan_of, rect }

test "both sheets give the limits that are set, and no others" (draft: Draft) {
  plan = draft.plan()
  limits = plan.setup.limits
  for printed in outputs_for(plan).sheets() {
    given =
      ["Height", "Weight", "Load"].map(name => "{printed.cut_text("{name} limit ").1 else ""}")
    expect number_before(given[0], " mm") == limits.height
    expect grams_before(given[1], " kg") == limits.weight
    expect grams_before(given[2], " kg") == limits.load
  }
}

// Checks that both sheets draw just these layers, and have only a heading for each of the others.
fn expect_sheets(plan: Plan, drawn: [Int], headings: [Text]) -> Outputs {
  outputs = outputs_for(plan)
  (html, text) = (html_sections(outputs.html), text_sections(outputs.text))
  expect html.size == headings.size and text.size == headings.size
  expect outputs.html.count("<svg ") == drawn.size
  for level, heading in headings {
    if drawn.has(level + 1) {
      expect html[level].contains("<figcaption>{heading}</figcaption>\n<svg ")
      expect text[level].starts_with("{heading}\n┌")
    } else {
      expect html[level] == "<h2>{heading}</h2>" and text[level] == heading
    }
  }

  outputs
}

const first_two: List<Text> = ["Layer 1: 10 cartons", "Layer 2: 10 cartons"]

// The whole text sheet after `f n m`. It has to change whenever the sheet's wording does.
const fnm_sheet: Str = embed "fnm_sheet.txt"

test "two layers that differ each get a picture and their cartons, word for word" {
  outputs = expect_sheets(plan_after("fnm"), [1, 2], first_two)
  expect outputs.text == fnm_sheet
  expect outputs.html.count(" held</text>") == 10 and outputs.html.count(" tie</text>") == 10
}

test "six layers of two patterns get two pictures, and the totals of all six" {
  rest: List<Text> = [
    "Layer 3: 10 cartons, same as layer 1",
    "Layer 4: 10 cartons, same as layer 2",
    "Layer 5: 10 cartons, same as layer 1",
    "Layer 6: 10 cartons, same as layer 2",
  ]

  outputs = expect_sheets(plan_after("{limiting("1650")}b"), [1, 2], first_two + rest)
  for total in ["60 cartons in 6 layers", "1,650 mm high with pallet", "535 kg with pallet"] {
    expect outputs.sheets().all(printed => printed.contains(total))
  }

  expect outputs.text.ends_with("\n\n{rest.join("\n")}\n")
}

test "fifty layers of two patterns take 135 lines of text, since a repeat needs only one" {
  rest = List.filled_by(48, at => "Layer {at + 3}: 10 cartons, same as layer {at % 2 + 1}")
  plan = plan_after("{weighing(20, "8.5")}{limiting("1150")}b")
  outputs = expect_sheets(plan, [1, 2], first_two + rest)
  expect outputs.sheets().all(printed => printed.contains("500 cartons in 50 layers"))
  expect outputs.text.ends_with("\nLayer 50: 10 cartons, same as layer 2\n")
  expect outputs.text.lines().size == 135
  expect outputs.text.count(" tie at ") + outputs.text.count(" held at ") == 20
}

test "a layer that's only numbered differently isn't drawn again" {
  plan = plan_after("fnM")
  expect plan.layers[0] != plan.layers[1]
  _ = expect_sheets(plan, [1], ["Layer 1: 10 cartons", "Layer 2: 10 cartons, same as layer 1"])
  expect_warnings(plan, ["10 unconnected towers", "2 unbridged splits", "20 in loose columns"])
}

test "a layer on a repeat is drawn with the repeat's outline under it" {
  plan = plan_after("fnmnnx")
  rest: List<Text> = ["Layer 3: 10 cartons, same as layer 1", "Layer 4: 9 cartons"]
  outputs = expect_sheets(plan, [1, 2, 4], first_two + rest)
  expect outputs.sheets().all(printed => printed.contains("39 cartons in 4 layers"))
  expect text_sections(outputs.text)[3].contains("┊")
  faint = html_sections(outputs.html)[3].cut_text("stroke-dasharray").1 else panic("no outline")
  expect faint.count("<rect ") == 10
  for carton in plan.layers[2].cartons {
    expect faint.contains("<rect x='{carton.x}' y='{carton.y}' width='{carton.size.width}'")
  }
}

test "patterns that are a millimetre apart are both drawn" {
  _ = expect_sheets(
    plan_of([0, 1, 0, 1].map(x => [rect(x, 0)])),
    [1, 2],
    [
      "Layer 1: 1 carton",
      "Layer 2: 1 carton",
      "Layer 3: 1 carton, same as layer 1",
      "Layer 4: 1 carton, same as layer 2",
    ],
  )
}

test "small cartons are listed only for the layer that's drawn" {
  outputs = expect_sheets(
    plan_after("{sizing((1200, 1000), (50, 50))}fnn"),
    [1],
    [
      "Layer 1: 480 cartons",
      "Layer 2: 480 cartons, same as layer 1",
      "Layer 3: 480 cartons, same as layer 1",
    ],
  )

  for printed in outputs.sheets() {
    expect printed.contains("1,440 cartons in 3 layers") and printed.count(" loose at ") == 480
  }
}

test "an empty layer is drawn only once" {
  _ = expect_sheets(
    plan_of([[], [], [rect(0, 0)]]),
    [1, 3],
    ["Layer 1: 0 cartons", "Layer 2: 0 cartons, same as layer 1", "Layer 3: 1 carton"],
  )
}

test "both sheets say which repeats are overloaded, though their original's picture can't" {
  for printed in outputs_for(plan_after("fnmnnn{limiting("", "", "16")}")).sheets() {
    expect printed.contains("30 overloaded")
    expect printed.contains("Every carton of layer 3 is marked #.")
    expect [4, 5].all(number => printed.contains("No carton of layer {number} is marked."))
  }
}

test "a split that parts only repeats is drawn on the screen, but the sheets just warn of it" {
  typed = "fnmnnm"
  rest: List<Text> = [3, 4].map(number => "Layer {number}: 10 cartons, same as layer 1")
  outputs = expect_sheets(plan_after(typed), [1, 2], first_two + rest)
  for printed in outputs.sheets() {
    expect printed.contains("Split 300 mm from the back, from layer 3 up")
    expect printed.contains("Split 600 mm from the back, from layer 3 up")
  }

  expect not outputs.html.contains("<line") and not outputs.text.contains("◄")
  expect screen_after(typed).starts_with("Layer 4 of 4") and screen_after(typed).count("◄") == 2
}

// The cartons that one layer's part of either sheet gives in words, in the order of their numbers.
// The shapes in a picture don't count, since no packer can measure those to the millimetre.
fn cartons_read(section: Str) -> List<Rect> {
  writing = section.split('<').map(part => "{part.cut('>').1 else part}").join(" ").replace(",", "")
  words = writing.words().filter(word => word != "at")
  var cartons = List<Rect>()
  for at in 0..words.size {
    [number, role, x, y, width, "×", depth, ..] = words[at..] else continue
    expect number.to_int() == cartons.size + 1 and Role.from_name(role) is not none
    mm = [x, y, width, depth].map(word => word.to_int() else panic("{word} isn't a length"))
    cartons.push(rect(mm[0], mm[1], mm[2], mm[3]))
  }

  cartons
}

// Each layer's part of the HTML sheet, and then of the text sheet.
fn sections_for(plan: Plan) -> List<List<Text>> {
  outputs = outputs_for(plan)
  [html_sections(outputs.html), text_sections(outputs.text)]
}

test "both sheets say which way a nearly square carton lies" {
  plan = plan_after("{sizing((1200, 1000), (200, 190))}{limiting("1150")}b")
  expect plan.carton_count() == 58 and plan.layers.size == 2
  layers = each(sections_for(plan)).map(section => cartons_read(section))
  expect layers == plan.layers.map(layer => layer.cartons)
  expect [0, 2, 3].map(index => layers[1][index])
    == [rect(20, 795, 200, 190), rect(420, 785, 190, 200), rect(610, 785, 190, 200)]
}

test "cartons that the picture numbers get their places and sizes too, but repeats don't" {
  plan = plan_after("fnmnn")
  expect each(sections_for(plan)).map(section => cartons_read(section).size) == [10, 10, 0, 0]
  rest: List<Text> = [
    "Layer 3: 10 cartons, same as layer 1",
    "Layer 4: 10 cartons, same as layer 2",
  ]

  text = expect_sheets(plan, [1, 2], first_two + rest).text
  expect text_sections(text)[0].cut_text("┘\n").1?.lines().has("7 held at 0, 600, 300 × 400")
    == true
  expect not text.contains("too small")
  for printed in outputs_for(plan).sheets() {
    expect printed.count("a size is left to right first") == 1
  }
}

test "from the words of either sheet alone, a packer builds any plan exactly" (draft: Draft) {
  plan = each(draft.plan(), draft.repeating_plan())
  for sections in sections_for(plan) {
    var built = List<Set<Rect>>()
    for section in sections {
      heading = section.lines()[0].trim_suffix("</h2>")
      original = heading.cut_text(", same as layer ").1?.to_int()
      built.push(
        if original is some(number) { built[number - 1] } else { Set.of(cartons_read(section)) }
      )
    }

    expect built == plan.loaded_layers().map(layer => Set.of(layer.cartons))
  }
}
