// These tests run the real main on a simulated machine, so waiting takes no time.
import extra/tui
import server/scenarios { HostProcess, becomes_true, run_command, start_command, write_file }
import ./fixtures { log_of, plan_json }

const readme: [u8] = embed "../README.md"

fn screen(board: HostProcess) -> Text {
  var pane = tui.Pane.new(80, 24, 0)
  _ = pane.push(board.terminal_output().bytes)
  pane.frame(0).text()
}

fn shows(board: HostProcess, text: Str) -> Bool {
  becomes_true(2s, () => screen(board).contains(text))
}

fn write_trial(cycles: [Str]) {
  write_file("trial/plan.json", plan_json)
  write_file("trial/readings.csv", log_of(cycles))
}

fn start_board() -> HostProcess {
  board = start_command("trial", has_terminal: true)
  expect shows(board, "Trial")
  board
}

test "q quits, and Ctrl-C isn't a success" with scenarios {
  (key, exit_code) = each(("q", 0), ("\x03", 130))
  scenarios.run(main, autostart: false, () => {
    write_file("trial/plan.json", plan_json)
    board = start_board()
    board.type_text(key)
    expect board.wait_for_exit(1s) == exit_code
  })
}

test "it says why it can't start" with scenarios {
  scenarios.run(main, autostart: false, () => {
    write_file("trial/plan.json", plan_json.replace("B2", "A1"))
    refused = run_command("trial", has_terminal: false)
    expect refused.exit_code == 1 and refused.stderr.contains("the name A1 is used twice")

    write_file("trial/plan.json", plan_json)
    piped = run_command("trial", has_terminal: false)
    expect piped.exit_code == 1 and piped.stderr.contains("can't use the terminal")
  })
}

test "a wrong b_life stops a start, and is named" with scenarios {
  (wrong, name) = each(
    (`{"percent": 0, "shape": 3}`, "percent"),
    (`{"percent": 100, "shape": 3}`, "percent"),
    (`{"percent": 63.2, "shape": 3}`, "percent"),
    (`{"percent": 63, "shape": 0.5}`, "shape"),
    (`{"percent": 63, "shape": 21}`, "shape"),
    (`{"percent": 63}`, "shape"),
  )
  scenarios.run(main, autostart: false, () => {
    write_file("trial/plan.json", plan_json.replace(`"Trial"`, `"Trial", "b_life": ` + wrong))
    refused = run_command("trial", has_terminal: false)
    expect refused.exit_code == 1
    expect refused.stderr.contains("b_life") and refused.stderr.contains(name)
  })
}

test "the screen follows the log as it grows" with scenarios {
  scenarios.run(main, autostart: false, () => {
    write_file("trial/plan.json", plan_json)
    board = start_board()
    expect shows(board, "Waiting for readings.csv")
    write_file("trial/readings.csv", log_of(["....", "...."]))
    expect shows(board, "2 cycles")
    write_file("trial/readings.csv", log_of(["....", "....", "x..."]))
    expect shows(board, "3 cycles") and shows(board, "FAILED")
  })
}

test "a second board can't open the same test until the first has gone" with scenarios {
  scenarios.run(main, autostart: false, () => {
    write_file("trial/plan.json", plan_json)
    first = start_board()
    second = run_command("trial")
    expect second.exit_code == 1 and second.stderr.contains("another board")
    first.signal(:kill)
    _ = start_board()
  })
}

test "a removal that was confirmed survives a power cut" with scenarios {
  scenarios.run(main, autostart: false, () => {
    write_trial(["....", "...."])
    board = start_board()
    expect shows(board, "2 cycles")
    board.type_text("ry")
    expect shows(board, "Recorded the removal of A1.")
    scenarios.power_loss()

    write_trial(["....", "....", "x..."])
    restarted = start_board()
    expect shows(restarted, "3 cycles") and shows(restarted, "A1 was removed intact after 2 cycles")
  })
}

test "of several boards that start at once, one gets the test" with scenarios {
  scenarios.run(main, autostart: false, () => {
    write_trial(["...."])
    boards = simulate(only: [], () => {
      started = List.filled_by(3, _ => start_command("trial", has_terminal: true))

      // The simulation may start a board many seconds late.
      expect becomes_true(
        10m,
        () => started.all(
          board => board.exit_code() is not none or screen(board).contains("Trial")
        ),
      )
      started
    })

    expect boards.count(board => board.exit_code() is none) == 1
    expect boards.count(board => board.stderr().contains("another board")) == 2
  })
}

// Removes A1, types these keys while anything may fail, and restarts after a power cut. The counts
// are those of A1's design, once the keys have taken effect.
fn expect_kept_through_faults(keys: Str, confirmation: Str, counts: Str) {
  write_trial(["....", "...."])
  board = start_board()
  expect shows(board, "2 cycles")
  board.type_text("ry")
  expect shows(board, "Recorded the removal of A1.")

  was_confirmed = simulate(() => {
    board.type_text(keys)
    shows(board, confirmation)
  })

  scenarios.power_loss()
  restarted = start_board()
  expect shows(restarted, "2 cycles")
  words = screen(restarted).words().list().join(" ")
  expect words.contains("1 Lead {counts}") or (not was_confirmed and words.contains("1 Lead 1 0 1"))
  expect scenarios.read_file("trial/readings.csv") == log_of(["....", "...."])
}

test "whatever fails during a decision, none that was confirmed is lost" with scenarios {
  set_time_limit(120s)
  scenarios.run(main, autostart: false, () => {
    expect_kept_through_faults("\x1b[Bry", "Recorded the removal of A2.", "0 0 2")
  })
}

test "whatever fails during an undo, it holds if it was confirmed" with scenarios {
  set_time_limit(120s)
  scenarios.run(main, autostart: false, () => {
    expect_kept_through_faults("uy", "Undid the removal of A1.", "2 0 0")
  })
}

test "s saves each sample's age and outcome, and the log is left as it was" with scenarios {
  scenarios.run(main, autostart: false, () => {
    cycles = ["....", "..x.", "x...", "xx..", "xx.."]
    write_trial(cycles)
    board = start_board()
    expect shows(board, "5 cycles")
    board.type_text("ndindys")
    expect shows(board, "Saved results.csv at 5 cycles.")
    expect scenarios.read_file("trial/results.csv")?.lines() == [
      "sample,design,age_cycles,outcome,failed,ended,faults_dismissed,baseline_ohms,failed_by",
      "A1,Lead,2,failed,1,1970-01-01T00:14:00.000Z,0,,run",
      "A2,Lead,3,removed,0,1970-01-01T00:29:00.000Z,0,,",
      "B1,Tin,5,running,0,,1,,",
      "B2,Tin,5,running,0,,0,,",
    ]
    expect scenarios.read_file("trial/readings.csv") == log_of(cycles)
  })
}

// The text in README.md between these two marks.
fn in_readme(start: Str, end: Str) -> Text {
  (_, some(rest)) = readme.cut_bytes(start) else panic("README.md has that example")
  rest.cut_bytes(end).0.utf8_lossy()
}

test "the example in README.md gives the table that it shows" with scenarios {
  scenarios.run(main, autostart: false, () => {
    write_file("tmp/lot7/plan.json", in_readme("tmp/lot7/plan.json <<'EOF'\n", "EOF\n"))
    write_file("tmp/lot7/readings.csv", in_readme("tmp/lot7/readings.csv <<'EOF'\n", "EOF\n"))
    board = start_command("tmp/lot7", has_terminal: true)
    expect shows(board, "2 cycles") and shows(board, "A1 failed")
    board.type_text("\x1b[Brysq")
    expect board.wait_for_exit(1s) == 0
    expect scenarios.read_file("tmp/lot7/results.csv")?.lines()
      == in_readme("```csv\n", "```").lines()
  })
}

test "the demo runs by itself, but never in a real test's folder" with scenarios {
  scenarios.run(main, autostart: false, () => {
    write_trial(["...."])
    refused = run_command("--demo trial")
    expect refused.exit_code == 1 and refused.stderr.contains("new or empty folder")
    expect scenarios.read_file("trial/readings.csv") == log_of(["...."])

    board = start_command("--demo new", has_terminal: true)
    expect shows(board, "1 cycle") and shows(board, "2 cycles") and shows(board, "SAC305")
  })
}
