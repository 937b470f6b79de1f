// Presses keys and collects what the program then shows. A Session runs the view with no terminal.
import extra/term_ui as ui
import ../editor { Editor }
import ../html_sheet
import ../plan { Plan, Setup }
import ../setup_form { Field }
import ../text_sheet
import ../view { App }

pub const right = "\x1b[C"
pub const shift_right = "\x1b[1;2C"
pub const shift_tab = "\x1b[Z"
pub const page_up = "\x1b[5~"
pub const page_down = "\x1b[6~"
pub const delete = "\x1b[3~"
pub const clear = "\x15"
pub const escape = "\x1b"

// The keys that open the form, and replace what one field holds.
pub fn entering(field: Field, text: Str) -> Text { "e{"\t".repeat(Int(field))}{clear}{text}" }

// The keys that set all three limits, and apply the form.
pub fn limiting(height: Str, weight: Str = "", load: Str = "") -> Text {
  "{entering(:height_limit, height)}\t{clear}{weight}\t{clear}{load}\r"
}

// The keys that set the pallet's length and width, and the carton's.
pub fn sizing(pallet: (Int, Int), carton: (Int, Int)) -> Text {
  "{entering(:pallet_width, "{pallet.0}")}\t{clear}{pallet.1}\t\t\t{clear}{carton.0}\t{clear}{carton.1}\r"
}

// The keys that set the carton's height in mm, and its weight in kg.
pub fn weighing(height: Int, weight: Str) -> Text {
  "{entering(:carton_height, "{height}")}\t{clear}{weight}\r"
}

pub fn render(edit session: ui.Session, edit app: App) -> Text {
  session.render((edit provider) => with ui.View = edit provider { view.show(edit app) }).text()
}

pub data Outcome { app: App, screen: Text, has_quit: Bool }

pub fn after_keys_on(plan: Plan, typed: Str, size: (Int, Int) = (80, 24)) -> Outcome {
  var app = App { editor: Editor.new(plan) }, session = ui.Session.new(size)
  session.send_keys(typed, uses_alt: false)
  screen = render(edit session, edit app)
  Outcome { app, screen, has_quit: session.has_quit() }
}

// This and the next two start from a new plan.
pub fn after_keys(typed: Str, size: (Int, Int) = (80, 24)) -> Outcome {
  after_keys_on(Plan.new(Setup {}), typed, size)
}

pub fn screen_after(typed: Str) -> Text { after_keys(typed).screen }

pub fn plan_after(typed: Str) -> Plan { after_keys(typed).app.editor.now.plan.value }

// The screen as a plan opens, and its two sheets.
pub data Outputs { screen: Text, html: Text, text: Text }

pub fn Outputs.all(self) -> List<Text> { [@screen, @html, @text] }

pub fn Outputs.sheets(self) -> List<Text> { [@html, @text] }

pub fn outputs_for(plan: Plan) -> Outputs {
  shown = after_keys_on(plan, "")
  found = shown.app.editor.found.value
  Outputs {
    screen: shown.screen,
    html: html_sheet.page(plan, found).text(),
    text: text_sheet.text(plan, found),
  }
}
