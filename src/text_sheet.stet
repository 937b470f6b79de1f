// The packers' sheet as plain text, for a terminal or a line printer.
import extra/tui { Frame }
import ./analysis { Analysis }
import ./picture
import ./plan { Plan }
import ./wording

// Two of these fit on a page.
const picture_size = (79, 26)

pub fn text(plan: Plan, found: Analysis) -> Text {
  problems = wording.problems(plan, found)
  var lines: List<Text> = ["Packing sheet", wording.totals(plan).join(", ")]
  lines.append(wording.measurements(plan.setup))
  if problems.is_empty() { lines.push(wording.all_clear(found)) }
  for problem in problems { lines.push("WARNING: {problem}") }
  lines.push("Layer 1 goes on the pallet, front at the bottom. Dots show the layer below.")

  for level in 0..plan.loaded_layers().size {
    var frame = Frame.new(picture_size)
    are_all_numbered = picture.draw(edit frame, plan, found, level)
    lines.extend(["", wording.layer_title(plan, level), frame.text().trim_end()])
    if not are_all_numbered { lines.append(carton_list(found, level)) }
  }

  lines.join("\n") + "\n"
}

// Gives what the picture has no room for, so that no carton or mark is missing from the sheet.
fn carton_list(found: Analysis, level: Size) -> List<Text> {
  var lines: List<Text> = [
    "Some are too small to number. Places are in mm from the left and the back:",
  ]
  for id in found.first_id(level)..found.first_id(level + 1) {
    (carton, finding) = (found.stack[id], found.findings[id])
    (rect, size) = (carton.rect, carton.rect.size)
    var line =
      "{carton.index + 1} {finding.role.name} at {rect.x}, {rect.y}, {size.width} × {size.depth}"
    if finding.is_marked { line.add(", ! {carton.supported_percent()}%") }
    lines.push(line)
  }

  lines
}
