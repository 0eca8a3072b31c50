// survival-board FOLDER
//
// Shows the life test that FOLDER holds until the user quits.
import cli
import io
import screen_io { ScreenIo }
import terminal
import extra/term_ui as ui
import ./app { App }
import ./view

// Follows a thermal cycling test, and draws a survival curve for each design.
data Options {
  folder: cli.File,  // the test's folder, which holds plan.json and readings.csv
}

Options is cli.Cli { folder as "FOLDER" }

// How long the program has to finish after a signal such as SIGTERM.
const time_to_stop = 5s

type Failure { message: LogLine }

fn run_on_screen(take test: App) -> ui.Ending {
  var state = (test, view.Controls {})
  (ending, received) = terminal.full_screen(time_to_stop, screen => with ScreenIo = screen.io() {
    ui.run(edit state, (edit draft, edit provider) => with ui.View = edit provider {
      view.show(edit draft.0, edit draft.1, Clock.now())
    })
  })

  // If a signal stopped the program, it exits by that signal once main has returned.
  if received is some(signal) { Signals.exit_with_signal(signal) }
  ending
}

fn run(folder: Path) -> ui.Ending {
  // Two boards on one test would save over each other's decisions.
  _lock = io.lock("{folder}/", 0s) catch e {
    if e.reason is :busy {
      fail Failure { message: "another board already has that test open" }
    }

    fail Failure { message: "can't open the test: {e}" }
  }

  test = App.open(folder) catch unreadable { fail Failure { message: unreadable.message } }
  run_on_screen(test) catch e { fail Failure { message: "can't use the terminal: {e}" } }
}

fn main() -> u8 {
  options = cli.read<Options>("survival-board") catch e { return cli.report(e) }
  ending = run(options.folder.path()) catch failure {
    return io.report(1, "survival-board: {failure.message}")
  }

  match ending {
    :quit => 0
    :interrupted => 130  // as a shell reports Ctrl-C
  }
}
