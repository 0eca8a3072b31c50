// The bench that runs the view with no terminal. The tests are in view/, with a file for each
// subject. Each one opens a plan and a log, presses keys, and looks at the screen or the table:
//
//   lot = cracked_lot.with_cells("A2", "open", from: 1802)
//   var bench = Bench.open(lot.plan(), lot.log())
//   expect bench.press(down).contains("A2 failed after 60 cycles")
//   expect bench.save().ages[1] == "60 failed"
//
// That test's files come from lot.tests. One that's drawn many times, or needs only a few cycles,
// uses the smaller Trial in fixtures.tests, as in
// `Bench.open(plan_json, log_of(["....", "x..."]))`.
import csv
import io
import system { FakeDisk }
import ./decision_store { decisions_file }
import ./decisions
import ./results

with Fs, Disk, FileInfo, FileControl = FakeDisk.new()

pub const up = "\x1b[A"
pub const down = "\x1b[B"

pub data Bench {
  state: App,
  controls: Controls = Controls {},
  session: ui.Session,
  now: Moment = Moment.epoch(),
}

// What results.csv has for each sample: its whole row, and its age and outcome, as in "50 failed".
pub data Table { rows: List<Text>, ages: List<Text> }

// Writes the test's two files, and starts a board on them.
pub fn Bench.open(test_plan: Str, log: Str, size: (Int, Int) = (80, 24)) -> Bench {
  io.save(app.plan_file, test_plan)
  io.save(app.log_file, log)
  Bench.start(size)
}

// Starts a board on the folder as it is, for a restart or a second board.
pub fn Bench.start(size: (Int, Int) = (80, 24)) -> Bench {
  var bench = Bench { state: App.open("."), session: ui.Session.new(size) }
  _ = bench.press("")
  _ = bench.wait()
  bench
}

// Returns the screen, with each run of spaces made into one.
pub fn Bench.press(edit self, keys: Str) -> Text {
  @session.send_keys(keys)
  frame = @session.render((edit provider) => with ui.View = edit provider {
    show(edit @state, edit @controls, @now)
  })

  frame.text().lines().map(line => line.words().list().join(" ")).join("\n")
}

// Gives the board one look at the log.
pub fn Bench.wait(edit self) -> Text {
  @session.advance(poll_interval)
  @press("")
}

// Appends to the log, as the logger would.
pub fn Bench.log(edit self, rows: Str) -> Text {
  io.append_lines(app.log_file, rows)
  @wait()
}

// Waits until the board has noticed a change in the log, and has read it all.
pub fn Bench.settle(edit self) -> Text {
  _ = @wait()
  while @state.is_catching_up() { _ = @wait() }
  @press("")
}

// Lets a notice run out.
pub fn Bench.outlast_notice(edit self) { @session.advance(notice_time) }

pub fn Bench.warning_count(self) -> Int { warnings(@state, @now).size }

// Presses s, expects it to save, and reads the table back.
pub fn Bench.save(edit self) -> Table {
  expect @press("s").contains("Saved")
  saved = io.read_text(app.results_file)
  Table {
    rows: saved.lines()[1..].map(line => Text(line)),
    ages: csv.rows(saved, ',')[1..].map(cells => cells[2..4].join(" ")),
  }
}

pub fn Bench.finish_saving(edit self) -> Text {
  while @controls.saving is not none { _ = @wait() }
  @press("")
}

// The table that a board which started now would save, if any.
pub fn table_after_restart() -> Text? {
  var restarted = App.open(".") catch _ { return none }
  while restarted.is_catching_up() { restarted.poll() }
  if restarted.hold_up() is not none { return none }
  results.to_csv(restarted.board)
}

pub fn decisions_on_disk() -> List<decisions.Decision> { decisions.decode(io.read(decisions_file)) }

// Writes over the file from its first byte, without cutting it first.
pub fn write_in_place(path: Path, text: Str) {
  Fs.time += 1_000_000_000
  file = io.open_to_write(path)
  file.write_at(0, text)
}

// The lines of a screen that are about the Trial's samples and designs.
pub fn panels_in(screen: Str) -> List<Text> {
  screen.lines()
    .filter(line => line.contains("Lead") or line.contains("Tin"))
    .map(line => Text(line))
}
