// What the sheets say of a repeat's marks. A repeat has its original's places, but it stands on
// another layer and carries another load, so the original's picture doesn't give its marks.
import ./analysis { Analysis }
import ./geometry { Rect }
import ./plan { Plan }
import ./wording

// Some sentences, and then a line for each carton that they call for. Both are empty if neither the
// repeat nor its original has a mark.
pub data Marks { sentences: List<Text> = [], cartons: List<Text> = [] }

pub fn marks(plan: Plan, found: Analysis, level: Size, original: Size) -> Marks {
  by_place = marks_by_place(found, level)
  places = plan.layers[original].cartons
  layer = "layer {level + 1}"
  if by_place.is_empty() {
    if not found.findings_in(original).any(finding => finding.is_marked()) { return Marks {} }
    return Marks { sentences: ["No carton of {layer} is marked."] }
  }

  // If every carton is marked, listing them all would be the whole list again.
  usual = if by_place.size == places.size { commonest(by_place.values()) } else { none }
  var cartons = List<Text>()
  for index, place in places {
    mark = by_place.get(place) else continue
    if mark != usual {
      cartons.push("{index + 1} at {wording.place_text(place)}, {mark}")
    }
  }

  summary = match usual {
    none => "Only these cartons of {layer} are marked."
    some(mark) if cartons.is_empty() => {
      return Marks { sentences: ["Every carton of {layer} is marked {mark}."] }
    }
    some(mark) => "Every carton of {layer} is marked {mark}, except as listed."
  }

  key = "Numbers are layer {original + 1}'s. {wording.list_key}"
  Marks { sentences: [summary, key], cartons }
}

// Leaves out the cartons that have none.
fn marks_by_place(found: Analysis, level: Size) -> Map<Rect, Text> {
  var by_place = Map<Rect, Text>()
  for (carton, finding) in found.cartons_in(level) {
    if finding.is_marked() {
      by_place[carton.rect] = wording.marks_in_full(carton, finding)
    }
  }

  by_place
}

fn commonest(texts: [Text]) -> Text? {
  var counts = Map<Text, Int>()
  for text in texts { counts.increment(text) }
  counts.entry_list().max_by(entry => entry.value)?.key
}
