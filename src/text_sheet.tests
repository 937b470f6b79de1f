import ./analysis { Finding, analyse }
import ./geometry { Extent, Rect }
import ./plan { Limits, Setup }
import ./support { Stacked }
import ./testing/generators { Draft }
import ./testing/models { brief, model_ids, model_marks, model_original }
import ./testing/readers { expect_repeat_marks, text_sections }
import ./testing/samples { pair, plan_of, rect }

test "the text has the totals, the warnings and a picture of each layer" {
  plan = plan_of([pair, [rect(0, 100)], []])
  lines = text(plan, analyse(plan)).lines()
  expect lines[1] == "3 cartons in 2 layers, 650 mm high with pallet, 50.5 kg with pallet"
  expect lines.has("WARNING: 2 unconnected towers")
    and lines.count(line => line.contains("! 66%")) == 2
  expect lines.filter(line => line.ends_with(" cartons") or line.ends_with(" carton"))
    == ["Layer 1: 2 cartons", "Layer 2: 1 carton"]
  expect lines.all(line => line.char_count() <= 80)
}

test "cartons that are too small to number are listed, each with its mark" {
  setup = Setup {
    pallet: Extent { width: 2500, depth: 2500 },
    carton: Extent { width: 50, depth: 60 },
  }

  layers: List<List<Rect>> = [
    [rect(1000, 1050, 50, 60)],
    [rect(1000, 1080, 50, 60), rect(1000, 1140, 60, 50)],
  ]
  plan = plan_of(layers, setup)
  expect text(plan, analyse(plan)).lines().last_items(3) == [
    "Some are too small to number. Places are in mm from the left and the back:",
    "1 loose at 1000, 1080, 50 × 60, ! 50%",
    "2 loose at 1000, 1140, 60 × 50, ! 0%",
  ]
}

// From 10 to 60 mm, the picture has one cell inside the carton.
test "a carton with room for its number but not for both marks is too small" {
  setup = Setup { carton: Extent { width: 50, depth: 400 }, limits: Limits { load: 1 } }
  plan = plan_of([200, 0, 0].map(y => [rect(10, y, 50, 400)]), setup)
  sections = text_sections(text(plan, analyse(plan)))
  expect sections.map(section => section.contains("too small")) == [false, true, false]
  expect sections[1].ends_with("back:\n1 loose at 10, 0, 50 × 400, ! 50% #")
}

test "cartons that the picture numbers are listed too, and an empty layer has no list" {
  plan = plan_of([[], [rect(0, 100)]])
  under = text_sections(text(plan, analyse(plan))).map(part => "{part.cut_last('\n').1 else ""}")
  expect under[0].ends_with("┘") and under[1] == "1 loose at 0, 100, 400 × 300, ! 0%"
}

// A picture as it's read from the sheet, a row of characters for each line.
data Drawing { cells: List<List<Char>>, pallet: Extent }

// The cell that's nearest to a place on the pallet.
fn Drawing.cell_at(self, x: Int, y: Int) -> (Int, Int) {
  (columns, rows) = (@cells[0].size - 1, @cells.size - 1)
  (
    x.mul_div(columns, @pallet.width, :half_up) else panic("it's small"),
    y.mul_div(rows, @pallet.depth, :half_up) else panic("it's small"),
  )
}

// The lines of writing inside a carton. Returns none unless it has a whole outline, and nothing in
// it is shaded as bare.
fn Drawing.writing_in(self, carton: Rect) -> List<Text>? {
  (left, top) = @cell_at(carton.x, carton.y)
  (right, bottom) = @cell_at(carton.right(), carton.front())
  var lines = List<Text>()
  for row in top..=bottom {
    var line = ""
    for column in left..=right {
      glyph = "{@cells[row][column]}"
      is_edge = row == top or row == bottom or column == left or column == right
      if is_edge and not "─│┌┐└┘├┤┬┴┼▼▲►◄".contains(glyph) { return none }
      if glyph == "░" { return none }
      if glyph.bytes.is_ascii() { line.add(glyph) }
    }

    if not line.is_blank() { lines.push(line.trim()) }
  }

  lines
}

fn expect_drawn(drawing: Drawing, carton: Stacked, finding: Finding, words: [Text]) {
  writing = drawing.writing_in(carton.rect) else panic("{carton.rect} isn't drawn")
  (number, role) = (carton.index + 1, finding.role.name)
  names: List<Text> = ["{number} {role}", "{number}{role[..1]}", "{number}"]
  marks: List<Text> = [words.join(" "), brief(words)]
  towers: List<Text> = ["tower {finding.tower + 1}", "T{finding.tower + 1}"]
  expect writing.count(line => names.has(line)) == 1
  expect writing.count(line => marks.has(line)) == if words.is_empty() { 0 } else { 1 }
  expect writing.all(line => names.has(line) or marks.has(line) or towers.has(line))
}

fn expect_listed(line: Str, carton: Stacked, finding: Finding, marks: [Text]) {
  (place, size) = (carton.rect, carton.rect.size)
  var words: List<Text> = ["{carton.index + 1}", finding.role.name, "at", "{place.x}", "{place.y}"]
  words.extend(["{size.width}", "×", "{size.depth}"])
  words.extend(marks)
  expect line.replace(",", "") == words.join(" ")
}

test "every carton of any plan is read back, from its layer's list and its picture" (draft: Draft) {
  plan = each(draft.plan(), draft.repeating_plan())
  found = analyse(plan)
  sections = text_sections(text(plan, found))
  expect sections.size == plan.loaded_layers().size
  for level, section in sections {
    lines = section.lines()
    ids = model_ids(found, level)
    expect lines[0].starts_with("Layer {level + 1}: {ids.size} carton")
    expect lines.all(line => line.char_count() <= 80)

    if model_original(plan, level) is some(original) {
      expect lines[0].ends_with(", same as layer {original + 1}")
      expect model_original(plan, original) is none
      under = lines[1..].map(line => line.strip_prefix("  ") else panic("{line} isn't indented"))
      said = under.filter(line => not line[0].is_digit()).join(" ")
      listed: List<Text> = under.filter(line => line[0].is_digit()).map(line => "{line}")
      expect_repeat_marks(plan, found, level, said, listed)
      continue
    }

    var drawn = lines[1..]
    if not ids.is_empty() {
      key = lines.size - ids.size - 1
      expect lines[key].ends_with("Places are in mm from the left and the back:")
      for at, id in ids {
        marks = model_marks(plan, found, id)
        expect_listed(lines[key + 1 + at], found.stack[id], found.findings[id], marks)
      }

      if lines[key].starts_with("Some are too small") { continue }
      drawn = lines[1..key]
    }

    drawing = Drawing { cells: drawn.map(line => line.char_list()), pallet: plan.setup.pallet }
    for id in ids {
      expect_drawn(drawing, found.stack[id], found.findings[id], model_marks(plan, found, id))
    }

    // Nothing is written anywhere else, as it would be for a carton from another layer.
    inside = ids.flat_map(id => drawing.writing_in(found.stack[id].rect) else [])
    expect writing_size(inside.join("")) == writing_size(drawn.join(""))
  }
}

test "a blank line comes before each heading, but for a repeat that follows one" (draft: Draft) {
  plan = draft.repeating_plan()
  lines = text(plan, analyse(plan)).lines()
  var blanks = 0
  for level in 0..plan.loaded_layers().size {
    at = lines.find_where(line => line.starts_with("Layer {level + 1}: ")) else panic("no heading")
    is_run = model_original(plan, level) is not none and model_original(plan, level - 1) is not none
    expect lines[at - 1].is_empty() == not is_run
    if not is_run { blanks += 1 }
  }

  expect lines.count(line => line.is_blank()) == blanks
}

test "a repeat has its marks under its heading, and no picture" {
  plan = plan_of([[rect(0, 0)], [rect(200, 0)], [rect(0, 0)], [rect(0, 0)], [rect(200, 0)]])
  expect text(plan, analyse(plan)).cut_text("400 × 300, ! 50%\n\nLayer 3").1 == """
    : 1 carton, same as layer 1
      Every carton of layer 3 is marked ! 50%.
    Layer 4: 1 carton, same as layer 1
    Layer 5: 1 carton, same as layer 2
      Every carton of layer 5 is marked ! 50%.

    """
}

fn writing_size(text: Str) -> Int { text.bytes.count(byte => byte is '!'..='~') }
