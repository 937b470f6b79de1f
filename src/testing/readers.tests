// Reads back what the screen and the sheets say.
import ../analysis { Analysis }
import ../plan { Plan }
import ../wording
import ./driver { after_keys_on, outputs_for }
import ./models { model_ids, model_marks, model_original }

// The number that stands just before these words, without its commas or its decimal point.
fn digits_before(output: Str, words: Str) -> Text? {
  (before, some(_)) = output.cut_text(words) else return none
  start = before.bytes.find_last_where(byte => byte is not '0'..='9' | ',' | '.') else -1
  before[start + 1..].replace(",", "")
}

pub fn number_before(output: Str, words: Str) -> Int? {
  (try digits_before(output, words)).to_int()
}

pub fn grams_before(output: Str, words: Str) -> Int? {
  digits = try digits_before(output, words)
  (whole, places) = digits.cut('.')
  "{whole}{(places else "").pad_end(3, '0')}".to_int()
}

pub fn has_notice(screen: Str, notice: Str) -> Bool {
  screen.lines().any(line => line.trim() == notice)
}

// The column at which the sidebar starts, on a screen that has 80.
const sidebar_start = 50

// What the sidebar of a screen with 80 columns says, with its lines run together.
pub fn sidebar_text(screen: Str) -> Text {
  rows = screen.lines().map(line => line.char_list())
  rows
    .flat_map(row => row[min(row.size, sidebar_start)..] + [' '])
    .map(char => "{char}")
    .join("")
    .words()
    .list()
    .join(" ")
}

// The two rows about the selected carton, run together.
pub fn selection_on(screen: Str) -> Text {
  rows = screen.lines()
  first = rows.find_where(row => row.starts_with("Carton ")) else panic("no carton is selected")
  rows[first..first + 2].join(" ").words().list().join(" ")
}

// The load that the screen shows for each carton of a layer, in grams.
pub fn loads_shown(plan: Plan, level: Size) -> List<Int?> {
  List.filled_by(plan.layers[level].cartons.size, index => {
    screen = after_keys_on(plan, "]".repeat(level) + "\t".repeat(index)).screen
    grams_before(selection_on(screen), " kg.")
  })
}

// Each layer's part of the text sheet, from its heading on.
pub fn text_sections(sheet: Str) -> List<Text> {
  sheet.split_text("\nLayer ").list()[2..].map(part => "Layer {part.trim_end()}")
}

// The same for the HTML sheet, where a layer starts with its picture, or a repeat with its heading.
pub fn html_sections(sheet: Str) -> List<Text> {
  parted = sheet.replace("<figure", "\x00<figure").replace("<h2>", "\x00<h2>")
  parted.split('\x00').list()[1..].map(part => "{part.trim_suffix("</html>\n").trim_end()}")
}

// Reads what a sheet says under a repeat's heading as a packer would, with its original's picture
// at hand, and checks that this gives each carton just its own marks.
pub fn expect_repeat_marks(plan: Plan, found: Analysis, level: Size, said: Str, listed: [Text]) {
  original = model_original(plan, level) else panic("it's no repeat")
  places = plan.layers[original].cartons
  if said.is_empty() {
    expect listed.is_empty() and marks_in(plan, found, original).all(marks => marks.is_empty())
  }

  for_all = said.cut_text("Every carton of layer {level + 1} is marked ").1 else ""
  var read_back = List.filled(places.size, "{for_all.cut('.').0.cut(',').0}")
  for line in listed {
    expect said.contains("Numbers are layer {original + 1}'s.")
    (number, some(rest)) = line.cut_text(" at ") else panic("{line} has no place")
    index = (number.to_int() else panic("{line} has no number")) - 1
    (place, size) = (places[index], places[index].size)
    read_back[index] = rest.strip_prefix("{place.x}, {place.y}, {size.width} × {size.depth}, ")
      else panic("{line} isn't at {place}")
  }

  own = marks_in(plan, found, level)
  for index, place in plan.layers[level].cartons {
    expect read_back[places.find(place) else panic("it's a repeat")] == own[index]
  }

  // It's never the whole list, and names no carton that has no mark.
  expect listed.is_empty() or listed.size < places.size
  expect listed.size <= own.count(marks => not marks.is_empty())
}

fn marks_in(plan: Plan, found: Analysis, level: Size) -> List<Text> {
  model_ids(found, level).map(id => model_marks(plan, found, id).join(" "))
}

// Checks that the screen and both sheets give just these warnings, in this order.
pub fn expect_warnings(plan: Plan, expected: [Text]) {
  expect wording.warnings(plan, analysis.analyse(plan)) == expected
  for output in outputs_for(plan).all() {
    places = expected.filter_map(line => output.find_bytes(line))
    expect places.size == expected.size and places.is_sorted()
    expect output.contains("Tied into one stack") == expected.is_empty()
  }
}

// How many of a mark each layer has: on the screen, on the HTML sheet, and in the text sheet's
// picture and its list.
pub fn marks_by_layer(plan: Plan, mark: Str) -> List<List<Int>> {
  outputs = outputs_for(plan)
  on_screen = List.filled_by(plan.layers.size, level => {
    screen = after_keys_on(plan, "]".repeat(level)).screen
    screen.count(mark) - sidebar_text(screen).count(mark)
  })

  // A picture's colours are written with # too, and come before its labels.
  labels = html_sections(outputs.html).map(part => "{part.cut_text("text-anchor").1 else part}")
  [
    on_screen,
    labels.map(part => part.count(mark)),
    text_sections(outputs.text).map(part => part.cut_text("\nPlaces are").0.count(mark)),
    text_sections(outputs.text)
      .map(part => (part.cut_text("\nPlaces are").1 else part).count(mark)),
  ]
}
