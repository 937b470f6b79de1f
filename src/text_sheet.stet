// The packers' sheet as plain text, for a terminal or a line printer.
import extra/tui { Frame }
import ./analysis { Analysis }
import ./picture
import ./plan { Plan }
import ./repeats
import ./wording

const picture_size = (79, 26)

pub fn text(plan: Plan, found: Analysis) -> Text {
  problems = wording.problems(plan, found)
  var lines: List<Text> = ["Packing sheet", wording.totals(plan).join(", ")]
  lines.append(wording.measurements(plan.setup))
  if problems.is_empty() { lines.push(wording.all_clear(found)) }
  for problem in problems { lines.push("WARNING: {problem}") }
  lines.push("Layer 1 goes on the pallet, front at the bottom. Dots show the layer below.")
  lines.push(wording.place_key)

  var follows_repeat = false
  for level in 0..plan.loaded_layers().size {
    original = plan.original_of(level)
    if original is none or not follows_repeat { lines.push("") }
    lines.push(wording.layer_title(plan, level, original))
    lines.append(match original {
      none => drawn_lines(plan, found, level)
      some(lower) => repeat_lines(repeats.marks(plan, found, level, lower))
    })

    follows_repeat = original is not none
  }

  lines.join("\n") + "\n"
}

fn drawn_lines(plan: Plan, found: Analysis, level: Size) -> List<Text> {
  var frame = Frame.new(picture_size)
  are_all_numbered = picture.draw(edit frame, plan, found, level)
  var lines: List<Text> = [frame.text().trim_end()]
  if not plan.layers[level].cartons.is_empty() {
    key = wording.list_key
    lines.push(if are_all_numbered { key } else { "Some are too small to number. {key}" })
    lines.append(wording.carton_lines(found, level))
  }

  lines
}

// They're indented, since no blank line sets off the next repeat's heading.
fn repeat_lines(marks: repeats.Marks) -> List<Text> {
  (marks.sentences + marks.cartons).map(line => "  {line}")
}
