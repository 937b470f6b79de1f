// Draws one layer from above in character cells, with the layer below showing faintly through it.
import extra/tui { Color, Frame, Style }
import ./analysis { Analysis, Finding, Role }
import ./geometry { Extent, Rect }
import ./plan { Plan }
import ./splits { Split }
import ./support { Stacked }
import ./wording

// A cell's glyph is chosen by the sum of the directions in which lines leave it.
const up: u8 = 1
const down: u8 = 2
const left: u8 = 4
const right: u8 = 8

pub const marked_style = Style { color: :numbered(231), background: :numbered(124) }
const faint_color = Color.numbered(246)
const bare_style = Style { color: :numbered(240), dim: true }
const split_style = Style { color: :red, bold: true }
const selected_style = Style { color: :cyan, bold: true }

pub fn role_style(role: Role) -> Style {
  background: u8 = match role {
    :tie => 22
    :held => 24
    :loose => 94
  }

  Style { color: :numbered(231), background: :numbered(background) }
}

// The cells that a rectangle's sides run through. Cartons that touch share a side.
data Outline { left: Int, top: Int, right: Int, bottom: Int }

// The pallet's own outline runs from cell (0, 0) to cell (columns, rows).
data Scale { pallet: Extent, columns: Size, rows: Size }

// The largest picture that fits, given that a cell is about twice as tall as it's wide.
fn Scale.fitting(pallet: Extent, frame: Frame) -> Scale {
  columns = min(frame.columns - 1, (frame.rows - 1) * 2 * pallet.width / pallet.depth)
  rows = (columns * pallet.depth).ceil_div(2 * pallet.width)
  Scale { pallet, columns, rows }
}

fn Scale.column(self, x: Int) -> Int { (x * @columns + @pallet.width / 2) / @pallet.width }

fn Scale.row(self, y: Int) -> Int { (y * @rows + @pallet.depth / 2) / @pallet.depth }

fn Scale.outline(self, rect: Rect) -> Outline {
  Outline {
    left: @column(rect.x),
    top: @row(rect.y),
    right: @column(rect.right()),
    bottom: @row(rect.front()),
  }
}

// For each cell that an outline passes through, the directions in which lines leave it.
fn lines_of(outlines: [Outline]) -> Map<(Int, Int), u8> {
  var lines = Map<(Int, Int), u8>()
  for outline in outlines {
    for column in outline.left..outline.right {
      for row in [outline.top, outline.bottom] {
        lines.get_or_insert((column, row), 0) |= right
        lines.get_or_insert((column + 1, row), 0) |= left
      }
    }

    for row in outline.top..outline.bottom {
      for column in [outline.left, outline.right] {
        lines.get_or_insert((column, row), 0) |= down
        lines.get_or_insert((column, row + 1), 0) |= up
      }
    }
  }

  lines
}

table solid_glyph(directions: u8) -> Str {
  1..=3 => "│"
  5     => "┘"
  6     => "┐"
  7     => "┤"
  9     => "└"
  10    => "┌"
  11    => "├"
  13    => "┴"
  14    => "┬"
  15    => "┼"
  else  => "─"
}

table faint_glyph(directions: u8) -> Str {
  3    => "┊"
  12   => "┈"
  else => "·"
}

table selected_glyph(directions: u8) -> Str {
  1..=3 => "║"
  5     => "╝"
  6     => "╗"
  9     => "╚"
  10    => "╔"
  else  => "═"
}

// `selected` is a carton's index in the layer. Returns false if some carton is too small to hold
// its number and its marks, and so may not be told from its neighbours.
pub fn draw(
  edit frame: Frame,
  plan: Plan,
  found: Analysis,
  level: Size,
  selected: Size? = none,
) -> Bool {
  if frame.columns == 0 or frame.rows == 0 { return plan.layers[level].cartons.is_empty() }
  scale = Scale.fitting(plan.setup.pallet, frame)
  outlines = plan.layers[level].cartons.map(carton => scale.outline(carton))
  faint = lines_of(plan.cartons_below(level).map(carton => scale.outline(carton)))
  cartons = found.cartons_in(level)

  // Bare places are shaded, or a hole among cartons would look like one more of them.
  deck = Outline { left: 0, top: 0, right: scale.columns, bottom: scale.rows }
  for row in 1..scale.rows {
    frame.put(1, row, "░".repeat(max(scale.columns - 1, 0)), bare_style)
  }

  draw_lines(edit frame, faint, faint_glyph, Style { color: faint_color })
  for (carton, finding) in cartons {
    fill(edit frame, outlines[carton.index], style_of(finding), faint)
  }

  solid = lines_of(outlines + [deck])
  draw_lines(edit frame, solid, solid_glyph, Style {})
  for split in found.splits_in(level) { draw_split(edit frame, scale, split, solid) }

  if selected is some(index) {
    draw_lines(edit frame, lines_of([outlines[index]]), selected_glyph, selected_style)
  }

  // Marked cartons come last, so that no neighbour hides the mark of one that's too small to see.
  names_tower = found.tower_count > 1
  var are_all_numbered = true
  for is_marked in [false, true] {
    for (carton, finding) in cartons {
      if finding.is_marked() != is_marked { continue }
      if not label(edit frame, outlines[carton.index], carton, finding, names_tower) {
        are_all_numbered = false
      }
    }
  }

  are_all_numbered
}

fn style_of(finding: Finding) -> Style {
  if finding.is_marked() { marked_style } else { role_style(finding.role) }
}

fn draw_lines(edit frame: Frame, lines: Map<(Int, Int), u8>, glyph: fn(u8) -> Str, style: Style) {
  for (column, row), directions in lines { frame.put(column, row, glyph(directions), style) }
}

// Colours a carton's inside, and keeps the faint lines that pass under it.
fn fill(edit frame: Frame, outline: Outline, style: Style, faint: Map<(Int, Int), u8>) {
  for row in outline.top + 1..outline.bottom {
    for column in outline.left + 1..outline.right {
      glyph = if faint.get((column, row)) is some(directions) {
        faint_glyph(directions)
      } else {
        " "
      }

      frame.put(column, row, glyph, Style { ..style, color: faint_color })
    }
  }
}

// A red line across the pallet, with an arrow at each end.
fn draw_split(edit frame: Frame, scale: Scale, split: Split, solid: Map<(Int, Int), u8>) {
  middle = split.gap.middle()
  (length, first, dash, last) = match split.axis {
    :x => (scale.rows, "▼", "╎", "▲")
    :y => (scale.columns, "►", "╌", "◄")
  }

  for step in 0..=length {
    cell = if split.axis is :x { (scale.column(middle), step) } else { (step, scale.row(middle)) }
    glyph = if step == 0 {
      first
    } else if step == length {
      last
    } else if solid.get(cell) is some(directions) {
      solid_glyph(directions)
    } else {
      dash
    }

    frame.put(cell.0, cell.1, glyph, split_style)
  }
}

// Writes as much about a carton as fits inside it. Its marks are drawn even if nothing fits.
// Returns true if its number and its marks are inside it.
fn label(
  edit frame: Frame,
  outline: Outline,
  carton: Stacked,
  finding: Finding,
  names_tower: Bool,
) -> Bool {
  (width, height) = (outline.right - outline.left - 1, outline.bottom - outline.top - 1)
  (number, role) = (carton.index + 1, finding.role.name)

  marks = finding.marks()
  if finding.is_marked() and (width < marks.size or height < 1) {
    column = (outline.left + outline.right + 1 - marks.size) / 2
    frame.put(column, (outline.top + outline.bottom) / 2, marks, marked_style)
    return false
  }

  // Each line has its wordings, the longest first.
  var lines = List<List<Text>>()
  if finding.is_marked() { lines.push([wording.marks_in_full(carton, finding), marks]) }
  lines.push(["{number} {role}", "{number}{role[..1]}", "{number}"])
  is_numbered = "{number}".size <= width and lines.size <= height
  if names_tower {
    lines.push(["tower {finding.tower + 1}", "T{finding.tower + 1}"])
  }

  fitting = lines.filter_map(line => line.first_where(text => text.size <= width))
  shown = fitting.first_items(max(height, 0))
  for offset, text in shown {
    column = outline.left + 1 + (width - text.size) / 2
    frame.put(column, outline.top + 1 + (height - shown.size) / 2 + offset, text, style_of(finding))
  }

  is_numbered
}
