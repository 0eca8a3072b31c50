// A Session runs the view with no terminal.
import csv
import io
import system { FakeDisk }
import ./decisions
import ./fixtures { log_header, log_of, log_rows, long_log_of, plan_json, time_of_row }
import ./results

with Fs, Disk, FileInfo, FileControl = FakeDisk.new()

pub const up = "\x1b[A"
pub const down = "\x1b[B"

pub data Bench {
  state: App,
  controls: Controls = Controls {},
  session: ui.Session,
  now: Moment = Moment.epoch(),
}

// What results.csv has for each sample: its whole row, and its age and outcome, as in "50 failed".
pub data Table { rows: List<Text>, ages: List<Text> }

// Writes the test's two files, and starts a board on them.
pub fn Bench.open(test_plan: Str, log: Str, size: (Int, Int) = (80, 24)) -> Bench {
  io.save(app.plan_file, test_plan)
  io.save(app.log_file, log)
  Bench.start(size)
}

// Starts a board on the folder as it is, for a restart or a second board.
pub fn Bench.start(size: (Int, Int) = (80, 24)) -> Bench {
  var bench = Bench { state: App.open("."), session: ui.Session.new(size) }
  _ = bench.press("")
  _ = bench.wait()
  bench
}

// Returns the screen, with each run of spaces made into one.
pub fn Bench.press(edit self, keys: Str) -> Text {
  @session.send_keys(keys)
  frame = @session.render((edit provider) => with ui.View = edit provider {
    show(edit @state, edit @controls, @now)
  })

  frame.text().lines().map(line => line.words().list().join(" ")).join("\n")
}

// Gives the board one look at the log.
pub fn Bench.wait(edit self) -> Text {
  @session.advance(poll_interval)
  @press("")
}

// Appends to the log, as the logger would.
pub fn Bench.log(edit self, rows: Str) -> Text {
  io.append_lines(app.log_file, rows)
  @wait()
}

// Waits until the board has noticed a change in the log, and has read it all.
pub fn Bench.settle(edit self) -> Text {
  _ = @wait()
  while @state.is_catching_up() { _ = @wait() }
  @press("")
}

// Lets a notice run out.
pub fn Bench.outlast_notice(edit self) { @session.advance(notice_time) }

pub fn Bench.warning_count(self) -> Int { warnings(@state, @now).size }

// Presses s, expects it to save, and reads the table back.
pub fn Bench.save(edit self) -> Table {
  expect @press("s").contains("Saved")
  saved = io.read_text(app.results_file)
  Table {
    rows: saved.lines()[1..].map(line => Text(line)),
    ages: csv.rows(saved, ',')[1..].map(cells => cells[2..4].join(" ")),
  }
}

pub fn Bench.finish_saving(edit self) -> Text {
  while @controls.saving is not none { _ = @wait() }
  @press("")
}

// The table that a board which started now would save, if any.
pub fn table_after_restart() -> Text? {
  var restarted = App.open(".") catch _ { return none }
  while restarted.is_catching_up() { restarted.poll() }
  if restarted.hold_up() is not none { return none }
  results.to_csv(restarted.board)
}

pub fn decisions_on_disk() -> List<decisions.Decision> {
  decisions.decode(io.read(app.decisions_file))
}

// Writes over the file from its first byte, without cutting it first.
pub fn write_in_place(path: Path, text: Str) {
  Fs.time += 1_000_000_000
  file = io.open_to_write(path)
  file.write_at(0, text)
}

// The lines of a screen that are about the Trial's samples and designs.
pub fn panels_in(screen: Str) -> List<Text> {
  screen.lines()
    .filter(line => line.contains("Lead") or line.contains("Tin"))
    .map(line => Text(line))
}

test "each sample shows its reading, age and state" {
  var bench = Bench.open(plan_json, log_of(["....", "x..."]))
  screen = bench.log("{time_of_row(12)},20,open,0.01234,7.5,\n")
  expect screen.contains("Samples: 1 failed, latest A1")
  expect screen.contains("A1 Lead open 1 FAILED") and screen.contains("A2 Lead 0.0123 2 running")
  expect screen.contains("B1 Tin 7.5000 2 bad 1/3") and screen.contains("B2 Tin 2 no data")
  expect screen.contains("A1 failed after 1 cycle, confirmed on 1970-01-01 00:08:00 UTC.")
}

test "the chamber shows its count, its hold and what didn't count" {
  var bench = Bench.open(plan_json, log_of(["...."]))
  expect bench.press("").contains("1 cycle Between cycles -40.0 °C")
  expect bench.press("").contains("███▁▁▁")
  var rows = ""
  for step, celsius in [125, -40, 126, 127] {
    rows.add("{time_of_row(6 + step)},{celsius},1,1,1,1\n")
  }

  expect bench.log(rows).contains("1 cycle 1 not counted Holding hot 1:00 of 2:00 127.0 °C")
  expect bench.log("{time_of_row(10)},,1,1,1,1\n").contains("No temperature")
}

test "the arrows choose a sample, and n goes round the ones that need a look" {
  var bench = Bench.open(plan_json, log_of(["....", ".x..", "... "]))
  expect bench.press("n").contains("A2 failed after 1 cycle, confirmed on 1970-01-01 00:08:00 UTC.")
  expect bench.press("n").contains("B2 has survived 2 cycles.")
  expect bench.press("n{down}").contains("B1 has survived 3 cycles.")
}

test "a median appears only when its design's curve reaches one half" {
  var bench = Bench.open(plan_json, log_of(["....", "....", "...."]))
  expect bench.press("").contains("1 Lead 2 0 0 100.0% -")
  screen = bench.log(log_rows(["x..."], 3))
  expect screen.contains("1 Lead 1 1 0 50.0% 3") and screen.contains("2 Tin 2 0 0 100.0% -")
}

test "z gives the curves the whole screen, and takes it back" {
  var bench = Bench.open(plan_json, log_of(["...."]))
  zoomed = bench.press("z")
  expect zoomed.contains("Median") and not zoomed.contains("Samples")
  expect bench.press("z{down}").contains("A2 has survived")
}

test "the selected sample's design stays in a table that's too short for all" {
  var bench = Bench.open(plan_json, log_of(["...."]), (80, 14))
  expect not bench.press("").contains("2 Tin 2 0 0")
  expect bench.press(down + down).contains("2 Tin 2 0 0")
}

test "a screen of any size can be drawn" (columns: u8, rows: u8) {
  _ = Bench.open(plan_json, log_of(["....", "x..."]), (Int(columns), Int(rows)))
}

// A plain model of a sample. Its history has a mark for each cycle, as in `log_rows`, and a d or an
// r for each dismissal or removal that stands.
data Modeled { outcome: Text, age: Int }

fn survived(history: Str) -> Int {
  last_good = history.find_last('.') else return 0
  history[..=last_good].bytes.count(mark => mark != 'd')
}

fn modeled(history: Str) -> Modeled {
  if history.find('r') is some(at) {
    return Modeled { outcome: "removed", age: survived(history[..at]) }
  }

  dismissal = history.find_last('d') else 0
  if history[dismissal..].find('x') is some(at) {
    return Modeled { outcome: "failed", age: survived(history[..dismissal + at]) }
  }

  Modeled { outcome: "running", age: survived(history) }
}

// A design's line under the curves, by the textbook.
fn modeled_figures(samples: [Modeled]) -> Text {
  var survivors = 1, total = 1, median = "-"
  for age in 0..=(samples.map(sample => sample.age).max() else 0) {
    at_risk = samples.count(sample => sample.age >= age)
    survivors *= at_risk - samples.count(sample => sample == Modeled { outcome: "failed", age })
    total *= at_risk
    if median == "-" and 2 * survivors <= total { median = "{age}" }
  }

  counts = ["running", "failed", "removed"].map(
    outcome => "{samples.count(sample => sample.outcome == outcome)}"
  )
  "{counts.join(" ")} {(100.0 * F64(survivors) / F64(total)).to_fixed(1)}% {median}"
}

const six_names: List<Text> = ["A1", "A2", "A3", "B1", "B2", "B3"]

// The screen and results.csv both have to show what the model does.
fn Bench.expect_results(edit self, histories: [Text]) {
  screen = @press("s")
  saved = csv.rows(io.read_text(app.results_file), ',')
  samples = histories.map(history => modeled(history))
  expect saved.size == samples.size + 1
  for row, sample in samples {
    (name, design) = (six_names[row], if row < 3 { "Lead" } else { "Tin" })
    has_failed = sample.outcome == "failed"
    expect saved[row + 1][..5].join(" ")
      == "{name} {design} {sample.age} {sample.outcome} {Int(has_failed)}"

    line = screen.lines().first_where(line => line.contains("{name} {design} "))
      else panic("it has a row")
    state = if has_failed { "FAILED" } else { sample.outcome }
    expect line.replace("no data", "running").contains(" {sample.age} {state}")
  }

  expect screen.contains("1 Lead {modeled_figures(samples[..3])}")
  expect screen.contains("2 Tin {modeled_figures(samples[3..])}")
}

type Row = Size where it < 6
type Key = remove | dismiss | unplug | undo
type Happening = cycle(open: Row?, blank: Row?) | key(Row, Key) | restart
type Happenings = List<Happening> where it.size <= 12

test "the screen and results.csv agree with a plain model, through any keys and restarts" (
  happenings: Happenings,
) {
  // Two samples begin as failed, and the columns aren't in the plan's order.
  var bench = Bench.open(
    plan_json.replace(`"A2"`, `"A2", "A3"`).replace(`"B2"`, `"B2", "B3"`),
    "time,celsius,B3,B2,B1,A3,A2,A1\n" + log_rows(["......", "..x..x"]),
  )
  var histories: List<Text> = [".x", "..", "..", ".x", "..", ".."]
  var cycles = 2
  for happening in happenings {
    match happening {
      :cycle(open, blank) => {
        marks =
          List.filled_by(6, row => if open == row { "x" } else if blank == row { " " } else { "." })
        for row, mark in marks { histories[row].add(mark) }
        _ = bench.log(log_rows([marks.reversed().join("")], cycles))
        cycles += 1
      }
      :key(row, key) => {
        edit history = histories[row]
        outcome = modeled(history).outcome
        (keys, is_allowed) = match key {
          :remove => ("ry", outcome == "running")
          :dismiss => ("dy", outcome == "failed")
          :unplug => ("di", outcome == "failed")
          :undo => ("uy", history.has('d') or history.has('r'))
        }

        _ = bench.press(up.repeat(5) + down.repeat(row) + keys)
        _ = bench.wait()
        if is_allowed {
          history = match key {
            :remove | :unplug => "{history}r"
            :dismiss => "{history}d"
            :undo => without_last_decision(history)
          }
        }
      }
      :restart => bench = Bench.start()
    }

    bench.expect_results(histories)
  }
}

fn without_last_decision(history: Str) -> Text {
  at = history.bytes.find_last_where(mark => mark is 'd' | 'r') else panic("it has a decision")
  history[..at] + history[at + 1..]
}
