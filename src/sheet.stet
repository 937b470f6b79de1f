// The packers' sheet: the totals, the warnings and a picture of each layer, as a page to print.
import markup
import ./analysis { Analysis, Finding }
import ./geometry { Rect }
import ./plan { Plan }
import ./splits { Split }
import ./support { Stacked }
import ./wording

const style: Html = embed "sheet_style.html"

pub fn page(plan: Plan, found: Analysis) -> Html {
  problems = wording.problems(plan, found)
  items: List<Html> = problems.map(line => list_item(line))
  verdict: Html = if problems.is_empty() {
    "<p>{wording.all_clear(found)}.</p>"
  } else {
    "<ul class='warnings'>{items}</ul>"
  }

  figures = List.filled_by(plan.loaded_layers().size, level => figure(plan, found, level))
  """
    <!doctype html>
    <html lang="en">
    <meta charset="utf-8">
    <title>Packing sheet</title>
    {style}
    <h1>Packing sheet</h1>
    <p class="totals">{wording.totals(plan).join(" · ")}</p>
    <p>{wording.measurements(plan.setup).join(". ")}.</p>
    {verdict}
    <p>Layer 1 goes on the pallet. Dashes show the layer below. Each carton gives its distance in mm
    from the pallet's left and back edges, and a ! gives its support where that's too little.</p>
    {figures}
    </html>

    """
}

// Every version of the program has begun its sheets with this. If `page` changes what `is_page`
// looks for, `is_page` has to go on knowing the earlier sheets too.
pub const opening = """
  <!doctype html>
  <html lang="en">
  <meta charset="utf-8">
  <title>Packing sheet</title>
  <style>
  """

// Whether a file holds one whole sheet, from this version or an earlier one, and nothing else.
pub fn is_page(contents: [u8]) -> Bool {
  (body, some(rest)) = contents.cut_bytes("</html>") else return false
  body.starts_with(opening)
    and body.contains("<h1>Packing sheet</h1>\n<p class=\"totals\">")
    and body.contains("<p>Layer 1 goes on the pallet.")
    and rest == "\n"
}

fn list_item(line: Str) -> Html { "<li>{line}</li>" }

// The picture's units are millimetres.
fn figure(plan: Plan, found: Analysis, level: Size) -> Html {
  pallet = plan.setup.pallet
  pen = max(pallet.width, pallet.depth).ceil_div(400)
  var shapes = List<Html>(), labels = List<Html>()
  for id in found.first_id(level)..found.first_id(level + 1) {
    shapes.push(carton_shape(found.stack[id].rect, found.findings[id]))
    labels.push(carton_label(found.stack[id], found.findings[id]))
  }

  below: [Rect] = if level == 0 { [] } else { plan.layers[level - 1].cartons }
  faint = below.map(rect => outline(rect))
  lines = found.splits.filter(split => split.level <= level).map(split => split_line(plan, split))
  margin = 3 * pen
  """
    <figure>
    <figcaption>{wording.layer_title(plan, level)}</figcaption>
    <svg viewBox="{-margin} {-margin} {pallet.width + 2 * margin} {pallet.depth + 2 * margin}">
    <rect width="{pallet.width}" height="{pallet.depth}" fill="#ddd" stroke="#888" stroke-width="{pen}"/>
    <g stroke="#000" stroke-width="{2 * pen}">{shapes}</g>
    <g fill="none" stroke="#000" opacity="0.3" stroke-width="{pen}" stroke-dasharray="{4 * pen}">{faint}</g>
    <g stroke="#d00" stroke-width="{3 * pen}">{lines}</g>
    <g text-anchor="middle">{labels}</g>
    </svg>
    <p>front</p>
    </figure>

    """
}

fn outline(rect: Rect) -> Html {
  "<rect x='{rect.x}' y='{rect.y}' width='{rect.size.width}' height='{rect.size.depth}'/>"
}

fn carton_shape(rect: Rect, finding: Finding) -> Html {
  fill = match finding.role {
    _ if finding.is_marked => "#f4a6a6"
    :tie => "#dff2dc"
    :held => "#e2ecf8"
    :loose => "#fdeec4"
  }

  "<g class='carton' fill='{fill}'>{outline(rect)}</g>"
}

// The words carry all that the colours do, for a printer that has only black.
fn carton_label(carton: Stacked, finding: Finding) -> Html {
  rect = carton.rect
  size = min(rect.size.width, rect.size.depth) / 7
  (x, y) = (rect.x + rect.size.width / 2, rect.y + rect.size.depth / 2)
  name = text(x, y - size / 2, size, "{carton.index + 1} {finding.role.name}")
  place = text(x, y + size * 3 / 4, size, "{rect.x}, {rect.y}")
  if not finding.is_marked { return "{name}{place}" }
  mark = text(x, y + size * 9 / 4, size * 5 / 4, "! {carton.supported_percent()}%")
  "{name}{place}<g font-weight='bold'>{mark}</g>"
}

fn text(x: Int, y: Int, size: Int, words: Str) -> Html {
  "<text x='{x}' y='{y}' font-size='{size}'>{words}</text>"
}

fn split_line(plan: Plan, split: Split) -> Html {
  at = (split.gap.near + split.gap.far) / 2
  match split.axis {
    :x => "<line x1='{at}' y1='0' x2='{at}' y2='{plan.setup.pallet.depth}'/>"
    :y => "<line x1='0' y1='{at}' x2='{plan.setup.pallet.width}' y2='{at}'/>"
  }
}
