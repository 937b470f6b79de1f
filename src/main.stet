// pallet PLAN
//
// Arranges cartons in pallet layers, on the whole of the terminal. The plan is saved as it changes.
import cli
import io
import screen_io { ScreenIo }
import terminal
import extra/term_ui as ui
import ./editor { Editor }
import ./plan_file { PlanFile }
import ./view { App }

// Arranges cartons in pallet layers, and saves the plan in PLAN.
data Options { plan: cli.File }

Options is cli.Cli { plan as "PLAN" }

// How long the program has to finish after a signal such as SIGTERM.
const time_to_stop = 5s
const save_interval = 500ms

data State { app: App, file: PlanFile }

// A failure stays on the screen, and the save is tried again until it works.
fn autosave(edit state: State, path: Path) {
  plan = state.app.editor.now.plan
  is_settled = state.file.holds(plan) and state.app.save_problem.is_empty()
  if not is_settled and ui.every("save", save_interval) {
    state.app.save_problem.clear()
    state.file.save(path, plan) catch e { state.app.save_problem = "Not saved: {e}" }
  }
}

// Takes over the terminal, runs the view until it ends, and then puts the terminal back. Returns
// the exit code.
fn run_on_screen(edit state: State, path: Path) -> u8 {
  (ending, received) = terminal.full_screen(time_to_stop, screen => with ScreenIo = screen.io() {
    options = ui.Options { uses_mouse: false, uses_alt: false }
    ui.run(edit state, options, (edit draft, edit provider) => with ui.View = edit provider {
      view.show(edit draft.app)
      autosave(edit draft, path)
    })
  })

  // If a signal stopped the program, it exits by that signal once main has returned.
  if received is some(signal) { Signals.exit_with_signal(signal) }
  match ending {
    :quit => 0
    :interrupted => 130  // as a shell reports Ctrl-C
  }
}

fn edit_plan(take file: PlanFile, path: Path) -> u8 {
  var state = State { app: App { editor: Editor.new(file.plan.value) }, file }
  exit_code: u8 = run_on_screen(edit state, path) catch e {
    io.report(1, "pallet: can't use the terminal: {e}")
  }

  // The work is saved however the screen ended.
  plan = state.app.editor.now.plan
  state.file.save(path, plan) catch e {
    Console.print(plan_file.encode(plan.value).trim_end())
    return io.report(1, "pallet: can't save the plan, so it's printed above: {e}")
  }

  exit_code
}

fn main() -> u8 {
  options = cli.read<Options>("pallet") catch e { return cli.report(e) }
  path = options.plan.path()
  file = plan_file.load(path) catch e { return io.report(1, "pallet: can't read the plan: {e}") }
  edit_plan(file, path)
}
