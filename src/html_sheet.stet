// The packers' sheet as a page to print: the totals, the warnings and a picture of each pattern.
import markup
import ./analysis { Analysis, Finding }
import ./geometry { Extent, Rect }
import ./plan { Plan, Setup }
import ./repeats
import ./splits { Split }
import ./support { Stacked }
import ./wording

const style: Html = embed "sheet_style.html"

// The room that the style gives a picture on A4 with 10 mm margins, in mm.
table Room | width: Int | height: Int {
  half     | 89         | 110
  wide     | 190        | 250
}

// The longest line of a label, such as "2450 × 450", is less than this many times its font size.
// Only a carton that's a metre or more both ways has a longer one, and its label has room to spare.
const label_span = 6

// How every layer of a plan is printed. `least_size` is 7 pt, in the picture's units. Cartons that
// are too small to hold a label of that size are listed.
data Layout { room: Room, least_size: Int, is_listed: Bool }

fn Layout.of(setup: Setup) -> Layout {
  half = Layout.within(:half, setup)
  if half.is_listed { Layout.within(:wide, setup) } else { half }
}

fn Layout.within(room: Room, setup: Setup) -> Layout {
  (width, depth) = view_size(setup.pallet)
  least_size = max(seven_points(width, room.width), seven_points(depth, room.height))
  Layout { room, least_size, is_listed: shorter_side(setup.carton) < label_span * least_size }
}

// 7 pt in the units of a picture, when `units` of them take `mm` on paper. 720 points are 254 mm.
fn seven_points(units: Int, mm: Int) -> Int { (7 * 254 * units).ceil_div(720 * mm) }

fn shorter_side(size: Extent) -> Int { min(size.width, size.depth) }

fn pen_width(pallet: Extent) -> Int { max(pallet.width, pallet.depth).ceil_div(400) }

fn margin_around(pallet: Extent) -> Int { 3 * pen_width(pallet) }

fn view_size(pallet: Extent) -> (Int, Int) {
  (pallet.width + 2 * margin_around(pallet), pallet.depth + 2 * margin_around(pallet))
}

pub fn page(plan: Plan, found: Analysis) -> Html {
  problems = wording.problems(plan, found)
  items: List<Html> = problems.map(line => list_item(line))
  verdict: Html = if problems.is_empty() {
    "<p>{wording.all_clear(found)}.</p>"
  } else {
    "<ul class='warnings'>{items}</ul>"
  }

  load_note = if plan.setup.limits.load is none { "" } else { " A # marks one that's overloaded." }
  layout = Layout.of(plan.setup)
  var layers = List<Html>()
  for level, layer in plan.loaded_layers() {
    if plan.original_of(level) is some(original) {
      layers.push(repeat(plan, found, level, original))
      continue
    }

    layers.push(figure(plan, found, level, layout))
    if layout.is_listed and not layer.cartons.is_empty() { layers.push(carton_list(found, level)) }
  }

  """
    <!doctype html>
    <html lang="en">
    <meta charset="utf-8">
    <title>Packing sheet</title>
    {style}
    <h1>Packing sheet</h1>
    <p class="totals">{wording.totals(plan).join(" · ")}</p>
    <p>{wording.measurements(plan.setup).join(". ")}.</p>
    {verdict}
    <p>Layer 1 goes on the pallet. Dashes show the layer below. Each carton gives its distance in mm
    from the pallet's left and back edges, and a ! gives its support where that's too little.{load_note}</p>
    <p>{wording.place_key}</p>
    {layers}
    </html>

    """
}

// Every version of the program has begun its sheets with this. If `page` changes what `is_page`
// looks for, `is_page` has to go on knowing the earlier sheets too.
pub const opening = """
  <!doctype html>
  <html lang="en">
  <meta charset="utf-8">
  <title>Packing sheet</title>
  <style>
  """

// Whether a file holds one whole sheet, from this version or an earlier one, and nothing else.
pub fn is_page(contents: [u8]) -> Bool {
  (body, some(rest)) = contents.cut_bytes("</html>") else return false
  body.starts_with(opening)
    and not body[opening.size..].contains(opening)
    and body.contains("<h1>Packing sheet</h1>\n<p class=\"totals\">")
    and body.contains("<p>Layer 1 goes on the pallet.")
    and rest == "\n"
}

fn list_item(line: Str) -> Html { "<li>{line}</li>" }

// It names its layer, since it may run on to another page.
fn carton_list(found: Analysis, level: Size) -> Html {
  items: List<Html> = wording.carton_lines(found, level).map(line => list_item(line))
  """
    <p>The cartons of layer {level + 1}, with their places in mm from the left and the back:</p>
    <ul class='cartons'>{items}</ul>

    """
}

fn repeat(plan: Plan, found: Analysis, level: Size, original: Size) -> Html {
  marks = repeats.marks(plan, found, level, original)
  items: List<Html> = marks.cartons.map(line => list_item(line))
  var parts: List<Html> = ["<h2>{wording.layer_title(plan, level, original)}</h2>\n"]
  if not marks.sentences.is_empty() { parts.push("<p>{marks.sentences.join(" ")}</p>\n") }
  if not items.is_empty() { parts.push("<ul class='cartons'>{items}</ul>\n") }
  "{parts}"
}

// The picture's units are millimetres.
fn figure(plan: Plan, found: Analysis, level: Size, layout: Layout) -> Html {
  pallet = plan.setup.pallet
  (pen, margin) = (pen_width(pallet), margin_around(pallet))
  (width, depth) = view_size(pallet)
  var shapes = List<Html>(), labels = List<Html>()
  for (carton, finding) in found.cartons_in(level) {
    shapes.push(carton_shape(carton.rect, finding))
    labels.push(
      if layout.is_listed {
        short_label(carton, finding, layout.least_size)
      } else {
        carton_label(carton, finding, layout.least_size)
      }
    )
  }

  faint = plan.cartons_below(level).map(rect => outline(rect))
  lines = found.splits_in(level).map(split => split_line(plan, split))
  """
    <figure class='{layout.room.name}'>
    <figcaption>{wording.layer_title(plan, level, none)}</figcaption>
    <svg viewBox="{-margin} {-margin} {width} {depth}">
    <rect width="{pallet.width}" height="{pallet.depth}" fill="#ddd" stroke="#888" stroke-width="{pen}"/>
    <g stroke="#000" stroke-width="{2 * pen}">{shapes}</g>
    <g fill="none" stroke="#000" opacity="0.3" stroke-width="{pen}" stroke-dasharray="{4 * pen}">{faint}</g>
    <g stroke="#d00" stroke-width="{3 * pen}">{lines}</g>
    <g text-anchor="middle">{labels}</g>
    </svg>
    <p>front</p>
    </figure>

    """
}

fn outline(rect: Rect) -> Html {
  "<rect x='{rect.x}' y='{rect.y}' width='{rect.size.width}' height='{rect.size.depth}'/>"
}

fn carton_shape(rect: Rect, finding: Finding) -> Html {
  fill = match finding.role {
    _ if finding.is_marked() => "#f4a6a6"
    :tie => "#dff2dc"
    :held => "#e2ecf8"
    :loose => "#fdeec4"
  }

  "<g class='carton' fill='{fill}'>{outline(rect)}</g>"
}

// The words carry all that the colours do, for a printer that has only black.
fn carton_label(carton: Stacked, finding: Finding, least_size: Int) -> Html {
  rect = carton.rect
  size = max(shorter_side(rect.size) / 7, least_size)
  (x, y) = (rect.x + rect.size.width / 2, rect.y + rect.size.depth / 2)
  name = text(x, y - size, size, "{carton.index + 1} {finding.role.name}")
  place = text(x, y + size / 4, size, "{rect.x}, {rect.y}")
  sides = text(x, y + size * 3 / 2, size, wording.size_text(rect))
  if not finding.is_marked() { return "{name}{place}{sides}" }
  mark = text(x, y + size * 11 / 4, size * 5 / 4, wording.marks_in_full(carton, finding))
  "{name}{place}{sides}<g font-weight='bold'>{mark}</g>"
}

// A listed carton has just its number, if there's room for four digits, and any ! or #.
fn short_label(carton: Stacked, finding: Finding, size: Int) -> Html {
  rect = carton.rect
  var lines = List<Text>()
  if shorter_side(rect.size) >= 3 * size { lines.push("{carton.index + 1}") }
  if finding.is_marked() { lines.push(finding.marks()) }
  x = rect.x + rect.size.width / 2
  first_y = rect.y + (rect.size.depth - lines.size * size) / 2 + size * 7 / 8
  texts = List.filled_by(lines.size, at => text(x, first_y + at * size, size, lines[at]))
  "{texts}"
}

fn text(x: Int, y: Int, size: Int, words: Str) -> Html {
  "<text x='{x}' y='{y}' font-size='{size}'>{words}</text>"
}

fn split_line(plan: Plan, split: Split) -> Html {
  at = split.gap.middle()
  match split.axis {
    :x => "<line x1='{at}' y1='0' x2='{at}' y2='{plan.setup.pallet.depth}'/>"
    :y => "<line x1='0' y1='{at}' x2='{plan.setup.pallet.width}' y2='{at}'/>"
  }
}
