// pallet PLAN [--sheet FILE] [--print]
//
// Arranges cartons in pallet layers, on the whole of the terminal. The plan is saved as it changes.
import cli
import io
import screen_io { ScreenIo }
import terminal
import extra/term_ui as ui
import ./analysis { analyse }
import ./editor { Editor }
import ./html_sheet
import ./plan_file { PlanFile }
import ./text_sheet
import ./view { App }

// Arranges cartons in pallet layers, and saves the plan in PLAN.
data Options {
  plan: cli.File,
  sheet: cli.File?,  // where the p key writes the packers' sheet, in place of packing-sheet.html
  print: Bool,       // print the sheet as text, and don't open the screen
} where sheet is none or not print, "--print writes to standard output, so it takes no --sheet"

Options is cli.Cli { plan as "PLAN", sheet as "--sheet FILE" }

// How long the program has to finish after a signal such as SIGTERM.
const time_to_stop = 5s
const save_interval = 500ms

data State { app: App, file: PlanFile }

fn save(edit state: State, path: Path) {
  state.app.save_problem.clear()
  state.file.save(path, state.app.editor.now.plan) catch e {
    state.app.save_problem = "Not saved: {e}"
  }
}

// A failure stays on the screen, and the save is tried again until it works.
fn autosave(edit state: State, path: Path) {
  is_settled = state.file.holds(state.app.editor.now.plan) and state.app.save_problem.is_empty()
  if not is_settled and ui.every("save", save_interval) { save(edit state, path) }
}

data NotASheet {}

// Replaces nothing but an empty file or an earlier sheet.
fn save_sheet(path: Path, page: Str) {
  // An update reads the whole file, so first rule out a pipe, a device or something like a film.
  if io.stat(path) is some(stat) {
    if stat.kind is not :file { fail NotASheet {} }
    if io.open(path).read_exact(0, html_sheet.opening.size) is some(start)
        and start != html_sheet.opening.bytes {
      fail NotASheet {}
    }
  }

  io.update(path, contents => {
    if contents is some(earlier) and not earlier.is_empty() and not html_sheet.is_page(earlier) {
      fail NotASheet {}
    }

    copy page.bytes
  })
}

// Returns what to tell the user.
fn write_sheet(edit state: State, path: Path, sheet_path: Path) -> Text {
  if state.app.editor.found.stack.is_empty() { return "There are no cartons to print." }

  // Only files that exist can be compared, so a new plan has to be saved first.
  save(edit state, path)
  editor = state.app.editor
  {
    if io.is_same_file(path, sheet_path) { return "Not written: the sheet would replace the plan." }
    save_sheet(sheet_path, html_sheet.page(editor.now.plan.value, editor.found.value).text())
  } catch e {
    return match e {
      NotASheet(_) => "Not written: {sheet_path.display()} isn't a packing sheet."
      io.Error(reason) => "Not written: {reason}"
    }
  }

  "Wrote {sheet_path.display()}. Open it in a browser to print it."
}

// Takes over the terminal, runs the view until it ends, and then puts the terminal back. Returns
// the exit code.
fn run_on_screen(edit state: State, path: Path, sheet_path: Path) -> u8 {
  (ending, received) = terminal.full_screen(time_to_stop, screen => with ScreenIo = screen.io() {
    options = ui.Options { uses_mouse: false, uses_alt: false }
    ui.run(edit state, options, (edit draft, edit provider) => with ui.View = edit provider {
      view.show(edit draft.app)
      autosave(edit draft, path)
      if ui.is_pressed(:char('p')) { draft.app.notice = write_sheet(edit draft, path, sheet_path) }
    })
  })

  // If a signal stopped the program, it exits by that signal once main has returned.
  if received is some(signal) { Signals.exit_with_signal(signal) }
  match ending {
    :quit => 0
    :interrupted => 130  // as a shell reports Ctrl-C
  }
}

fn edit_plan(take file: PlanFile, path: Path, sheet_path: Path) -> u8 {
  var state = State { app: App { editor: Editor.new(file.plan.value) }, file }
  exit_code: u8 = run_on_screen(edit state, path, sheet_path) catch e {
    io.report(1, "pallet: can't use the terminal: {e}")
  }

  // The work is saved however the screen ended.
  plan = state.app.editor.now.plan
  state.file.save(path, plan) catch e {
    Console.print(plan_file.encode(plan.value).trim_end())
    return io.report(1, "pallet: can't save the plan, so it's printed above: {e}")
  }

  exit_code
}

fn print_plan(path: Path) -> u8 {
  plan = plan_file.decode(io.read(path)) catch e {
    return io.report(1, "pallet: can't read the plan: {e}")
  }

  io.write_stdout(text_sheet.text(plan, analyse(plan))) catch e {
    return io.report(1, "pallet: can't print the sheet: {e}")
  }

  0
}

fn main() -> u8 {
  options = cli.read<Options>("pallet") catch e { return cli.report(e) }
  path = options.plan.path()
  if options.print { return print_plan(path) }

  file = plan_file.load(path) catch e { return io.report(1, "pallet: can't read the plan: {e}") }
  sheet_path: Path = if options.sheet is some(chosen) {
    chosen.path()
  } else {
    "packing-sheet.html"
  }

  edit_plan(file, path, sheet_path)
}
