// survival-board [--demo] FOLDER
//
// Shows the life test that FOLDER holds until the user quits.
import cli
import io
import screen_io { ScreenIo }
import terminal
import extra/term_ui as ui
import ./actions
import ./app { App }
import ./decision_store
import ./demo { Rig }
import ./view

// Follows a thermal cycling test, and draws a survival curve for each design.
data Options {
  folder: cli.File,  // the test's folder, which holds plan.json and readings.csv
  demo: Bool,        // run a simulated test, in a new or empty folder
}

Options is cli.Cli { folder as "FOLDER" }

// **A real test's readings are never changed.** These are the only functions that write, and each
// has a claim that says where, or when.
claim never uses files except [
  files.read,
  io.lock,
  decision_store.save,
  App.save_results,
  set_up_demo,
  Rig.advance,
]

// **No decision is saved over,** since only these two save them.
claim never uses decision_store.save except [App.decide, App.undo]

// **Nothing is undone without a question.**
claim never uses App.undo except [actions.ask]

// **Every table comes from a fresh start,** unless the log can't be read.
claim never uses App.save_results except [App.save]

// How long the program has to finish after a signal such as SIGTERM.
const time_to_stop = 5s

type Failure { message: LogLine }

type State { test: App, rig: Rig?, controls: view.Controls = view.Controls {} }
  // **A question about undoing is about the chosen sample's latest decision,** while it's open.
  claim @controls.suit(@test)

fn run_rig(edit state: State) {
  edit rig = state.rig else return
  if not rig.is_finished() and ui.every("demo", demo.tick) {
    rig.advance() catch e { state.controls.exchange.refuse("The demo can't log: {e}") }
  }
}

fn run_on_screen(take state: State) -> ui.Ending {
  (ending, received) = terminal.full_screen(time_to_stop, screen => with ScreenIo = screen.io() {
    ui.run(edit state, (edit draft, edit provider) => with ui.View = edit provider {
      run_rig(edit draft)
      view.show(edit draft.test, edit draft.controls, Clock.now())
    })
  })

  // If a signal stopped the program, it exits by that signal once main has returned.
  if received is some(signal) { Signals.exit_with_signal(signal) }
  ending
}

fn set_up_demo(folder: Path) -> Rig {
  io.make_folders(folder)
  Rig.set_up(folder, Moment.from_seconds(Clock.now().seconds()))
}

fn run(folder: Path, is_demo: Bool) -> ui.Ending {
  // Made-up readings are written only on request.
  claim if not is_demo { set_up_demo never called and Rig.set_up never called }
  claim before run_on_screen(state) { is_demo or state.rig is none }

  // The decisions are read only by a board that has taken the lock.
  claim before App.open(_) { io.lock returned _ }

  var rig: Rig? = none
  if is_demo {
    rig = set_up_demo(folder) catch e {
      fail Failure { message: "the demo needs a new or empty folder: {e}" }
    }
  }

  // Two boards on one test would save over each other's decisions.
  _lock = io.lock("{folder}/", 0s) catch e {
    if e.reason is :busy {
      fail Failure { message: "another board already has that test open" }
    }

    fail Failure { message: "can't open the test: {e}" }
  }

  test = App.open(folder) catch unreadable { fail Failure { message: unreadable.message } }
  run_on_screen(State { test, rig }) catch e {
    fail Failure { message: "can't use the terminal: {e}" }
  }
}

fn main() -> u8 {
  options = cli.read<Options>("survival-board") catch e { return cli.report(e) }
  ending = run(options.folder.path(), options.demo) catch failure {
    return io.report(1, "survival-board: {failure.message}")
  }

  match ending {
    :quit => 0
    :interrupted => 130  // as a shell reports Ctrl-C
  }
}
