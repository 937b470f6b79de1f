// Reads back what the screen and the sheets say.
import ../analysis { Analysis }
import ../plan { Plan }
import ./models { model_ids, model_marks, model_original }

// Each layer's part of the text sheet, from its heading on.
pub fn text_sections(sheet: Str) -> List<Text> {
  sheet.split_text("\nLayer ").list()[2..].map(part => "Layer {part.trim_end()}")
}

// The same for the HTML sheet, where a layer starts with its picture, or a repeat with its heading.
pub fn html_sections(sheet: Str) -> List<Text> {
  marked = sheet.replace("<figure", "\x00<figure").replace("<h2>", "\x00<h2>")
  marked.split('\x00').list()[1..].map(part => "{part.trim_suffix("</html>\n").trim_end()}")
}

// Reads what a sheet says under a repeat's heading as a packer would, with its original's picture
// at hand, and checks that this gives each carton just its own marks.
pub fn expect_repeat_marks(plan: Plan, found: Analysis, level: Size, said: Str, listed: [Text]) {
  original = model_original(plan, level) else panic("it's no repeat")
  places = plan.layers[original].cartons
  if said.is_empty() {
    expect listed.is_empty() and marks_in(plan, found, original).all(marks => marks.is_empty())
  }

  for_all = said.cut_text("Every carton of layer {level + 1} is marked ").1 else ""
  var read_back = List.filled(places.size, "{for_all.cut('.').0.cut(',').0}")
  for line in listed {
    expect said.contains("Numbers are layer {original + 1}'s.")
    (number, some(rest)) = line.cut_text(" at ") else panic("{line} has no place")
    index = (number.to_int() else panic("{line} has no number")) - 1
    (place, size) = (places[index], places[index].size)
    read_back[index] = rest.strip_prefix("{place.x}, {place.y}, {size.width} × {size.depth}, ")
      else panic("{line} isn't at {place}")
  }

  own = marks_in(plan, found, level)
  for index, place in plan.layers[level].cartons {
    expect read_back[places.find(place) else panic("it's a repeat")] == own[index]
  }

  // It's never the whole list, and names no carton that has no mark.
  expect listed.is_empty() or listed.size < places.size
  expect listed.size <= own.count(marks => not marks.is_empty())
}

fn marks_in(plan: Plan, found: Analysis, level: Size) -> List<Text> {
  model_ids(found, level).map(id => model_marks(plan, found, id).join(" "))
}
