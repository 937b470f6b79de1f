// The screen: one layer, what was found about the whole stack, and the selected carton.
import extra/term_ui as ui
import extra/tui { Run, Style }
import ./analysis { Role }
import ./editor { Editor }
import ./keys
import ./picture
import ./plan { Plan, Setup }
import ./setup_form { Field, Form }
import ./wording

type Dialog = help | setup(Form)

pub data App {
  editor: Editor,
  dialog: Dialog? = none,
  // The answer to the last key, which the next one clears.
  notice: Text = "",
  // Why the plan isn't saved, for as long as it isn't.
  save_problem: Text = "",
}

const sidebar_width = 30
const form_width = 56
const bold = Style { bold: true }
const dim = Style { dim: true }
const alarm = Style { color: :red, bold: true }

// This runs again after every key, so change the state only inside a handler.
pub fn show(edit app: App) {
  ui.with_size((columns, rows) => show_within(edit app, columns, rows))
}

fn show_within(edit app: App, columns: Size, rows: Size) {
  heading(app.editor)
  ui.row(height: :fill, gap: 1, () => {
    now = app.editor.now
    ui.canvas((edit frame) => {
      _ = picture.draw(
        edit frame,
        now.plan.value,
        app.editor.found.value,
        now.level,
        now.selection(),
      )
    })

    ui.column(width: :fixed(sidebar_width), gap: 1, () => {
      summary(app.editor)
      layer_table(app.editor)
    })
  })

  ui.with_size(
    height: :fixed(2),
    (_, height) => ui.text(selection_text(app.editor, columns, height)),
  )
  if not app.save_problem.is_empty() { ui.label(app.save_problem, style: alarm) }
  ui.label(app.notice, style: Style { color: :yellow, bold: true })
  ui.label("arrows slide  t turn  Tab pick  n layer  m mirror  p print  ? help  q quit", style: dim)

  match app.dialog {
    none => handle_keys(edit app)
    some(:help) => help_dialog(edit app)
    some(:setup(_)) => setup_dialog(edit app, columns, rows)
  }
}

fn handle_keys(edit app: App) {
  ui.intercept_keys(event => {
    :key(key, mods) = event else return false
    app.notice.clear()
    action = keys.action_for(key, mods) else return false
    app.editor.apply(action) catch refusal { app.notice = refusal.message }
    true
  })

  if ui.is_pressed(:char('b')) { app.notice = app.editor.build() }
  if ui.is_pressed(:char('?')) { app.dialog = :help }
  if ui.is_pressed(:char('e')) { app.dialog = :setup(Form.new(app.editor.now.plan.setup)) }
  if ui.is_pressed(:char('q')) { ui.quit() }
}

fn heading(editor: Editor) {
  (pallet, carton) = (editor.now.plan.setup.pallet, editor.now.plan.setup.carton)
  sizes = "pallet {pallet.width} × {pallet.depth}   carton {carton.width} × {carton.depth}"
  ui.styled_text(
    [
      Run { text: "Layer {editor.now.level + 1} of {editor.now.plan.layers.size}", style: bold },
      Run { text: "   {sizes}   step {editor.step()} mm", style: dim },
    ],
    wraps: false,
  )
}

// The warnings come first, so that they're the last thing that a small terminal loses.
fn summary(editor: Editor) {
  (plan, found) = (editor.now.plan.value, editor.found.value)
  warnings = wording.warnings(plan, found)
  ui.column(() => {
    for line in warnings { ui.label(line, style: alarm) }
    if warnings.is_empty() {
      ui.label(wording.all_clear(found), style: Style { color: :green, bold: true })
    }

    for line in wording.totals(plan) { ui.label(line) }
    ui.text("{wording.kilograms(found.grams_on_pallet)} kg reaches the pallet")
  })
}

// The width of each of the table's columns. They close up to make room for # under a load limit.
fn column_widths(setup: Setup) -> List<Size> {
  if setup.limits.load is none { [7, 6, 6, 6, 5] } else { [5, 4, 5, 6, 5, 5] }
}

// A row for each layer, the highest first. Its titles double as the key to the picture's colours.
fn layer_table(editor: Editor) {
  widths = column_widths(editor.now.plan.setup)
  ui.with_size((_, rows) => {
    names = Role.all.map(role => Run { text: role.name, style: picture.role_style(role) })
      + ["!", "#"].map(mark => Run { text: mark, style: picture.marked_style })
    var titles: List<Run> = [Run { text: "layer".pad_start(widths[0]) }]
    for at, width in widths[1..] {
      titles.extend([
        Run { text: " " },
        Run { ..names[at], text: names[at].text.pad_start(width - 1) },
      ])
    }

    ui.styled_text(titles, wraps: false)

    count = editor.now.plan.layers.size
    shown = min(max(rows - 1, 0), count)
    lowest = (editor.now.level - shown / 2).clamp(0, count - shown)
    for level in reverse lowest..lowest + shown { layer_row(editor, level, widths) }
  })
}

fn layer_row(editor: Editor, level: Size, widths: [Size]) {
  findings = editor.found.findings_in(level)
  counts = Role.all.map(role => findings.count(finding => finding.role == role))
    + [findings.count(each => each.lacks_support), findings.count(each => each.is_overloaded)]

  // A count that's too long for its column takes spare room from the next ones.
  var row = "{level + 1}".pad_start(widths[0] - 1), end = widths[0] - 1
  for at, width in widths[1..] {
    end += width
    tally = if counts[at] == 0 { " -" } else { " {counts[at]}" }
    row.add(tally.pad_start(max(end - row.size, 0)))
  }

  is_current = level == editor.now.level
  pointer = if is_current { "►" } else { " " }
  ui.label(pointer + row, style: Style { bold: is_current })
}

fn selection_text(editor: Editor, columns: Size, rows: Size) -> Text {
  index = editor.now.selection()
    else return "This layer is empty. Press f to fill it with a pattern, or a to add one carton. "
      + "Press e to set the sizes and weights."
  (found, id) = (editor.found.value, editor.found.first_id(editor.now.level) + index)
  full = wording.carton_text(found, id)
  if rows_for(full, columns) <= rows {
    full
  } else {
    wording.carton_text(found, id, is_brief: true)
  }
}

// How many rows a paragraph takes once it's wrapped.
fn rows_for(text: Str, columns: Size) -> Size { tui.wrap([Run { text }], columns).size }

fn help_dialog(edit app: App) {
  ui.dialog("help", "Keys (Esc closes)", width: :fixed(78), () => {
    for (names, effect) in keys.help { explain(names, bold, effect) }
    ui.separator()
    for role in Role.all { explain(role.name, picture.role_style(role), role.meaning) }
    explain("!", picture.marked_style, "has less than the chosen share of its base supported")
    explain("#", picture.marked_style, "is overloaded: it carries more than the load limit")
    explain("► ◄", alarm, "a split that no carton bridges by more than 10 mm")
    explain("┈┈┈", dim, "the layer below")
    if ui.is_pressed(:escape) or ui.is_pressed(:char('?')) or ui.is_pressed(:char('q')) {
      app.dialog = none
    }
  })
}

fn explain(name: Str, style: Style, meaning: Str) {
  ui.styled_text([Run { text: name.pad_end(12), style }, Run { text: " {meaning}" }])
}

// On a short screen the fields scroll, so that the message under them stays whole.
fn setup_dialog(edit app: App, columns: Size, rows: Size) {
  some(:setup(form)) = edit app.dialog else return
  room = rows_for_fields(form, columns, rows)
  var is_done = false
  ui.dialog("setup", "Pallet and carton", width: :fixed(form_width), () => {
    ui.scroll("fields", takes_focus: false, height: :fixed(room else 1), () => {
      for field in Field.all {
        ui.row(gap: 1, () => {
          ui.label(field.title, width: :fixed(14))
          if ui.text_input(field.name, edit form.entries[Int(field)], width: :fixed(10)) {
            is_done = submit(edit form, edit app.editor, is_message_whole: room is not none)
          }

          ui.label(field.unit, style: dim)
        })
      }
    })

    ui.text(form.problem?.message() else "", style: alarm)
    ui.label("Tab next  Ctrl-U clear  Enter apply  Esc cancel", style: dim)
    if ui.is_pressed(:escape) { is_done = true }
  })

  if is_done { app.dialog = none }
}

// How many fields to show, so that the whole of the form's message fits on this screen. Returns
// none if it can't. The border takes two rows, and with its padding, four columns.
fn rows_for_fields(form: Form, columns: Size, rows: Size) -> Size? {
  problem = form.problem else return Field.all.size
  width = min(columns, form_width) - 4
  if width < 1 { return none }
  spare = rows - 2 - rows_for(problem.message(), width)

  // The line of keys under the message is left out before the last field is.
  if spare < 1 { none } else { (spare - 1).clamp(1, Field.all.size) }
}

// Returns true if the plan now has the form's measurements.
fn submit(edit form: Form, edit editor: Editor, is_message_whole: Bool) -> Bool {
  setup = form.read() catch invalid {
    form.problem = :invalid(invalid.message)
    return false
  }

  resized = editor.now.plan.with_setup(setup)
  is_warned = is_message_whole and form.problem == :wont_fit(setup)
  if resized is none and not is_warned {
    form.problem = :wont_fit(setup)
    return false
  }

  editor.replace_plan(resized else Plan.new(setup))
  true
}
