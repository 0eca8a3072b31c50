// A Session runs the view with no terminal.
import csv
import io
import system { FakeDisk }
import time
import ./decisions
import ./fixtures { log_header, log_of, log_rows, long_log_of, plan_json, time_of_row }
import ./results

with Fs, Disk, FileInfo, FileControl = FakeDisk.new()

pub const up = "\x1b[A"
pub const down = "\x1b[B"

pub data Bench {
  state: App,
  controls: Controls = Controls {},
  session: ui.Session,
  now: Moment = Moment.epoch(),
}

// What results.csv has for each sample: its whole row, and its age and outcome, as in "50 failed".
pub data Table { rows: List<Text>, ages: List<Text> }

// Writes the test's two files, and starts a board on them.
pub fn Bench.open(test_plan: Str, log: Str, size: (Int, Int) = (80, 24)) -> Bench {
  io.save(app.plan_file, test_plan)
  io.save(app.log_file, log)
  Bench.start(size)
}

// Starts a board on the folder as it is, for a restart or a second board.
pub fn Bench.start(size: (Int, Int) = (80, 24)) -> Bench {
  var bench = Bench { state: App.open("."), session: ui.Session.new(size) }
  _ = bench.press("")
  _ = bench.wait()
  bench
}

// Returns the screen, with each run of spaces made into one.
pub fn Bench.press(edit self, keys: Str) -> Text {
  @session.send_keys(keys)
  frame = @session.render((edit provider) => with ui.View = edit provider {
    show(edit @state, edit @controls, @now)
  })

  frame.text().lines().map(line => line.words().list().join(" ")).join("\n")
}

// Gives the board one look at the log.
pub fn Bench.wait(edit self) -> Text {
  @session.advance(poll_interval)
  @press("")
}

// Appends to the log, as the logger would.
pub fn Bench.log(edit self, rows: Str) -> Text {
  io.append_lines(app.log_file, rows)
  @wait()
}

// Waits until the board has noticed a change in the log, and has read it all.
pub fn Bench.settle(edit self) -> Text {
  _ = @wait()
  while @state.is_catching_up() { _ = @wait() }
  @press("")
}

// Lets a notice run out.
pub fn Bench.outlast_notice(edit self) { @session.advance(notice_time) }

pub fn Bench.warning_count(self) -> Int { warnings(@state, @now).size }

// Presses s, expects it to save, and reads the table back.
pub fn Bench.save(edit self) -> Table {
  expect @press("s").contains("Saved")
  saved = io.read_text(app.results_file)
  Table {
    rows: saved.lines()[1..].map(line => Text(line)),
    ages: csv.rows(saved, ',')[1..].map(cells => cells[2..4].join(" ")),
  }
}

pub fn Bench.finish_saving(edit self) -> Text {
  while @controls.saving is not none { _ = @wait() }
  @press("")
}

// The table that a board which started now would save, if any.
pub fn table_after_restart() -> Text? {
  var restarted = App.open(".") catch _ { return none }
  while restarted.is_catching_up() { restarted.poll() }
  if restarted.hold_up() is not none { return none }
  results.to_csv(restarted.board)
}

pub fn decisions_on_disk() -> List<decisions.Decision> {
  decisions.decode(io.read(app.decisions_file))
}

// Writes over the file from its first byte, without cutting it first.
pub fn write_in_place(path: Path, text: Str) {
  Fs.time += 1_000_000_000
  file = io.open_to_write(path)
  file.write_at(0, text)
}

// The lines of a screen that are about the Trial's samples and designs.
pub fn panels_in(screen: Str) -> List<Text> {
  screen.lines()
    .filter(line => line.contains("Lead") or line.contains("Tin"))
    .map(line => Text(line))
}

test "each sample shows its reading, age and state" {
  var bench = Bench.open(plan_json, log_of(["....", "x..."]))
  screen = bench.log("{time_of_row(12)},20,open,0.01234,7.5,\n")
  expect screen.contains("Samples: 1 failed, latest A1")
  expect screen.contains("A1 Lead open 1 FAILED") and screen.contains("A2 Lead 0.0123 2 running")
  expect screen.contains("B1 Tin 7.5000 2 bad 1/3") and screen.contains("B2 Tin 2 no data")
  expect screen.contains("A1 failed after 1 cycle, confirmed on 1970-01-01 00:08:00 UTC.")
}

test "the chamber shows its count, its hold and what didn't count" {
  var bench = Bench.open(plan_json, log_of(["...."]))
  expect bench.press("").contains("1 cycle Between cycles -40.0 °C")
  expect bench.press("").contains("███▁▁▁")
  var rows = ""
  for step, celsius in [125, -40, 126, 127] {
    rows.add("{time_of_row(6 + step)},{celsius},1,1,1,1\n")
  }

  expect bench.log(rows).contains("1 cycle 1 not counted Holding hot 1:00 of 2:00 127.0 °C")
  expect bench.log("{time_of_row(10)},,1,1,1,1\n").contains("No temperature")
}

test "the arrows choose a sample, and n goes round the ones that need a look" {
  var bench = Bench.open(plan_json, log_of(["....", ".x..", "... "]))
  expect bench.press("n").contains("A2 failed after 1 cycle, confirmed on 1970-01-01 00:08:00 UTC.")
  expect bench.press("n").contains("B2 has survived 2 cycles.")
  expect bench.press("n{down}").contains("B1 has survived 3 cycles.")
}

test "a median appears only when its design's curve reaches one half" {
  var bench = Bench.open(plan_json, log_of(["....", "....", "...."]))
  expect bench.press("").contains("1 Lead 2 0 0 100.0% -")
  screen = bench.log(log_rows(["x..."], 3))
  expect screen.contains("1 Lead 1 1 0 50.0% 3") and screen.contains("2 Tin 2 0 0 100.0% -")
}

test "z gives the curves the whole screen, and takes it back" {
  var bench = Bench.open(plan_json, log_of(["...."]))
  zoomed = bench.press("z")
  expect zoomed.contains("Median") and not zoomed.contains("Samples")
  expect bench.press("z{down}").contains("A2 has survived")
}

test "the selected sample's design stays in a table that's too short for all" {
  var bench = Bench.open(plan_json, log_of(["...."]), (80, 14))
  expect not bench.press("").contains("2 Tin 2 0 0")
  expect bench.press(down + down).contains("2 Tin 2 0 0")
}

test "a removal is asked about first, and then outlasts the empty channel's readings" {
  var bench = Bench.open(plan_json, log_of(["....", "...."]))
  expect bench.press("r").contains("Was it removed intact, after 2 cycles?")
  expect bench.press(each("n", "\x1b")).contains("A1 Lead 1.0000 2 running")
  expect bench.press("ry").contains("Recorded the removal of A1.")
  screen = bench.log(log_rows(["x..."], 2))
  expect screen.contains("A1 Lead 2 removed") and screen.contains("1 Lead 1 0 1 100.0% -")

  bench.outlast_notice()
  expect bench.press("").contains("A1 was removed intact after 2 cycles")
}

test "dismissing a fault takes the failure and its median off the board" {
  (key, figures) = each(("y", "1 Lead 2 0 0 100.0% -"), ("i", "1 Lead 1 0 1 100.0% -"))
  var bench = Bench.open(plan_json, log_of(["....", "x...", "...."]))
  expect bench.press("r").contains("A1 has failed, so it can't be removed intact.")
  expect bench.press("d{key}").contains(figures)

  expect bench.press("u").contains(
    "Undo its {if key == "y" { "dismissal" } else { "removal" }} at 1970-01-01 00:17:00 UTC?"
  )
  _ = bench.press("y")
  expect bench.wait().contains("1 Lead 1 1 0 50.0% 1")
  expect bench.press("u").contains("There's nothing to undo for A1.")
}

test "a notice gives way when another sample is chosen" {
  var bench = Bench.open(plan_json, log_of(["...."]))
  expect bench.press("d").contains("A1 has no failure to dismiss.")
  expect bench.press(down).contains("A2 has survived 1 cycle.")
}

test "a sample that fails while its removal is being asked about stays failed" {
  var bench = Bench.open(plan_json, log_of(["...."]))
  _ = bench.press("r")
  _ = bench.log(log_rows(["x..."], 1))
  screen = bench.press("y")
  expect screen.contains("A1 has failed") and screen.contains("A1 Lead open 1 FAILED")
}

test "no keys or clicks turn a sound sample into a failure" (choices: List<u8>) {
  var bench = Bench.open(plan_json, log_of(["....", "x..."]))
  for choice in choices.first_items(25) {
    events = bench.session.active_events()
    bench.session.send_event(events[choice % events.size])
    _ = bench.wait()
    expect bench.state.board.channels[1..].all(channel => channel.sample.outcome is not :failed)
  }
}

test "a screen of any size can be drawn" (columns: u8, rows: u8) {
  _ = Bench.open(plan_json, log_of(["....", "x..."]), (Int(columns), Int(rows)))
}

// A plain model of a sample. Its history has a mark for each cycle, as in `log_rows`, and a d or an
// r for each dismissal or removal that stands.
data Modeled { outcome: Text, age: Int }

fn survived(history: Str) -> Int {
  last_good = history.find_last('.') else return 0
  history[..=last_good].bytes.count(mark => mark != 'd')
}

fn modeled(history: Str) -> Modeled {
  if history.find('r') is some(at) {
    return Modeled { outcome: "removed", age: survived(history[..at]) }
  }

  dismissal = history.find_last('d') else 0
  if history[dismissal..].find('x') is some(at) {
    return Modeled { outcome: "failed", age: survived(history[..dismissal + at]) }
  }

  Modeled { outcome: "running", age: survived(history) }
}

// A design's line under the curves, by the textbook.
fn modeled_figures(samples: [Modeled]) -> Text {
  var survivors = 1, total = 1, median = "-"
  for age in 0..=(samples.map(sample => sample.age).max() else 0) {
    at_risk = samples.count(sample => sample.age >= age)
    survivors *= at_risk - samples.count(sample => sample == Modeled { outcome: "failed", age })
    total *= at_risk
    if median == "-" and 2 * survivors <= total { median = "{age}" }
  }

  counts = ["running", "failed", "removed"].map(
    outcome => "{samples.count(sample => sample.outcome == outcome)}"
  )
  "{counts.join(" ")} {(100.0 * F64(survivors) / F64(total)).to_fixed(1)}% {median}"
}

const six_names: List<Text> = ["A1", "A2", "A3", "B1", "B2", "B3"]

// The screen and results.csv both have to show what the model does.
fn Bench.expect_results(edit self, histories: [Text]) {
  screen = @press("s")
  saved = csv.rows(io.read_text(app.results_file), ',')
  samples = histories.map(history => modeled(history))
  expect saved.size == samples.size + 1
  for row, sample in samples {
    (name, design) = (six_names[row], if row < 3 { "Lead" } else { "Tin" })
    has_failed = sample.outcome == "failed"
    expect saved[row + 1][..5].join(" ")
      == "{name} {design} {sample.age} {sample.outcome} {Int(has_failed)}"

    line = screen.lines().first_where(line => line.contains("{name} {design} "))
      else panic("it has a row")
    state = if has_failed { "FAILED" } else { sample.outcome }
    expect line.replace("no data", "running").contains(" {sample.age} {state}")
  }

  expect screen.contains("1 Lead {modeled_figures(samples[..3])}")
  expect screen.contains("2 Tin {modeled_figures(samples[3..])}")
}

type Row = Size where it < 6
type Key = remove | dismiss | unplug | undo
type Happening = cycle(open: Row?, blank: Row?) | key(Row, Key) | restart
type Happenings = List<Happening> where it.size <= 12

test "the screen and results.csv agree with a plain model, through any keys and restarts" (
  happenings: Happenings,
) {
  // Two samples begin as failed, and the columns aren't in the plan's order.
  var bench = Bench.open(
    plan_json.replace(`"A2"`, `"A2", "A3"`).replace(`"B2"`, `"B2", "B3"`),
    "time,celsius,B3,B2,B1,A3,A2,A1\n" + log_rows(["......", "..x..x"]),
  )
  var histories: List<Text> = [".x", "..", "..", ".x", "..", ".."]
  var cycles = 2
  for happening in happenings {
    match happening {
      :cycle(open, blank) => {
        marks =
          List.filled_by(6, row => if open == row { "x" } else if blank == row { " " } else { "." })
        for row, mark in marks { histories[row].add(mark) }
        _ = bench.log(log_rows([marks.reversed().join("")], cycles))
        cycles += 1
      }
      :key(row, key) => {
        edit history = histories[row]
        outcome = modeled(history).outcome
        (keys, is_allowed) = match key {
          :remove => ("ry", outcome == "running")
          :dismiss => ("dy", outcome == "failed")
          :unplug => ("di", outcome == "failed")
          :undo => ("uy", history.has('d') or history.has('r'))
        }

        _ = bench.press(up.repeat(5) + down.repeat(row) + keys)
        _ = bench.wait()
        if is_allowed {
          history = match key {
            :remove | :unplug => "{history}r"
            :dismiss => "{history}d"
            :undo => without_last_decision(history)
          }
        }
      }
      :restart => bench = Bench.start()
    }

    bench.expect_results(histories)
  }
}

fn without_last_decision(history: Str) -> Text {
  at = history.bytes.find_last_where(mark => mark is 'd' | 'r') else panic("it has a decision")
  history[..at] + history[at + 1..]
}

// The plan in README.md.
const lot_plan = """
  \{
    "name": "Lot 7",
    "cycle": \{"hot_celsius": 125, "cold_celsius": -40, "dwell_seconds": 600, "max_gap_seconds": 180},
    "bad_readings_to_fail": 5,
    "designs": [
      \{"name": "SnPb", "max_ohms": 1.2, "samples": ["A1", "A2"]},
      \{"name": "SAC305", "max_ohms": 1.2, "samples": ["B1"]}
    ]
  }
  """

// A row a minute and 30 to a cycle. `b1` gives B1's cell in each cycle, counted from 1.
fn lot_rows(first: Int, count: Int, b1: fn(Int) -> Text) -> Text {
  start = time.parse("2027-01-01T00:00:00Z") else panic("the time is valid")
  var rows = ""
  for row in first..first + count {
    celsius = match row % 30 {
      3..=14 => 126
      18..=29 => -41
      else => 40
    }

    rows.add("{start + 1m * row},{celsius},1.0,1.0,{b1(row / 30 + 1)}\n")
  }

  rows
}

fn loose_in_21(cycle: Int) -> Text {
  if cycle == 21 { "open" } else { "1.0" }
}

// A board that has read 100 cycles of that plan, with B1 selected.
fn lot_bench(b1: fn(Int) -> Text) -> Bench {
  io.save(app.plan_file, lot_plan)
  io.save(app.log_file, "time,celsius,A1,A2,B1\n" + lot_rows(0, 3000, b1))
  lot_restarted()
}

fn lot_restarted() -> Bench {
  var bench = Bench.start()
  _ = bench.press(down + down)
  bench
}

test "a sample taken out long after a fixture fault keeps the cycles that it survived since" {
  var bench = lot_bench(loose_in_21)
  expect bench.save().rows[2] == "B1,SAC305,20,failed,1,2027-01-01T10:04:00.000Z,0,,run"
  expect bench.press("").contains("2 SAC305 0 1 0 0.0% 20")

  expect bench.press("di").contains("2 SAC305 0 0 1 100.0% -")
  removed = "B1,SAC305,100,removed,0,2027-01-03T01:59:00.000Z,0,,"
  expect bench.save().rows[2] == removed
  expect bench.log(lot_rows(3000, 300, loose_in_21)).contains("110 cycles")
  expect bench.save().rows[2] == removed
}

test "the question about a fault gives the age that the sample would get" {
  var bench = lot_bench(loose_in_21)
  expect bench.press("d").contains("its age will be 100 cycles")
}

test "a dismissal gives the sample its age at once, with no further reading" {
  var bench = lot_bench(loose_in_21)
  expect bench.press("dy").contains("B1 SAC305 1.0000 100 running")
  expect bench.save().rows[2] == "B1,SAC305,100,running,0,,1,,"
  expect bench.press("r").contains("Was it removed intact, after 100 cycles?")
  _ = bench.press("y")
  expect bench.save().rows[2] == "B1,SAC305,100,removed,0,2027-01-03T01:59:00.000Z,1,,"
}

test "a sample that cracked behind an old fault fails again at the age of its crack" {
  var bench = lot_bench(cycle => if cycle >= 61 { "open" } else { loose_in_21(cycle) })
  _ = bench.press("dy")
  expect bench.save().rows[2] == "B1,SAC305,60,running,0,,1,,"
  _ = bench.log(lot_rows(3000, 4, _ => "open"))
  expect bench.save().rows[2] == "B1,SAC305,60,running,0,,1,,"
  _ = bench.log(lot_rows(3004, 1, _ => "open"))

  if each(false, true) { bench = lot_restarted() }
  expect bench.save().rows[2] == "B1,SAC305,60,failed,1,2027-01-03T02:04:00.000Z,1,,run"
  expect bench.press("").contains("2 SAC305 0 1 0 0.0% 60")
}

test "a dismissal gives no age for cycles in which the sample wasn't measured" {
  var bench = lot_bench(cycle => if cycle >= 71 { "" } else { loose_in_21(cycle) })
  _ = bench.press("dy")
  expect bench.save().rows[2] == "B1,SAC305,70,running,0,,1,,"
}

test "a sample that never read good again is taken out at the age of its failure" {
  var bench = lot_bench(cycle => if cycle >= 51 { "open" } else { "1.0" })
  _ = bench.press("di")
  expect bench.save().rows[2] == "B1,SAC305,50,removed,0,2027-01-03T01:59:00.000Z,0,,"
}

test "undo brings back a failure with its old age and time" {
  var bench = lot_bench(loose_in_21)
  _ = bench.press(each("diuy", "dyuy"))
  _ = bench.wait()
  expect bench.save().rows[2] == "B1,SAC305,20,failed,1,2027-01-01T10:04:00.000Z,0,,run"
}

test "a saved decision gives the cycles that were survived up to its own reading" {
  saved = """
    \{
      "decisions": [
        \{
          "sample": "B1",
          "action": "unplugged_intact",
          "after_reading": "2027-01-02T15:59:00.000Z",
          "recorded": "2027-01-08T17:34:30.211663Z"
        }
      ]
    }
    """

  io.save(app.decisions_file, saved)
  var bench = lot_bench(loose_in_21)
  expect bench.save().rows[2] == "B1,SAC305,80,removed,0,2027-01-02T15:59:00.000Z,0,,"
}

test "a removal isn't recorded at an old age while the log can't be read" {
  var bench = Bench.open(plan_json, log_of(["...."]))
  (before, after) = each(("", "ry"), ("r", "y"))
  _ = bench.press(before)
  io.rename(app.log_file, "elsewhere.csv")
  io.append_lines("elsewhere.csv", log_rows(["....", "...."], 1))
  _ = bench.wait()
  _ = bench.press(after)

  io.rename("elsewhere.csv", app.log_file)
  expect bench.wait().contains("A1 Lead 1.0000 3 running")
  expect bench.press("ry").contains("A1 Lead 3 removed")
}

// A log of README.md's plan, up to this line. `change` is given each sound row with its line
// number, and returns what's logged in its place.
fn lot_log(last_line: Int, change: fn(Int, Text) -> Text) -> Text {
  var log = "time,celsius,A1,A2,B1\n"
  for line in 2..=last_line { log.add(change(line, lot_rows(line - 2, 1, _ => "1.0"))) }
  log
}

fn lot_opened(log: Str) -> Bench {
  io.save(app.plan_file, lot_plan)
  io.save(app.log_file, log)
  Bench.start()
}

fn with_ohms(row: Str, a1: Str, a2: Str = "1.0") -> Text { row.replace(",1.0,1.0,", ",{a1},{a2},") }

test "s saves the last results of a log that's missing or can't be read" {
  var bench = lot_opened(lot_log(3001, (_, row) => row))
  io.remove(app.log_file)
  if each(false, true) { io.make_folders(app.log_file) }
  if each(false, true) { io.save(app.plan_file, "") }
  if each(false, true) { _ = bench.wait() }
  expect bench.save().ages == ["100 running", "100 running", "100 running"]
  expect bench.wait().contains("A1 SnPb 1.0000 100 running")
}

type Sample = Size where it < 4

test "a log that goes missing during a long save leaves the last results to be saved" {
  var bench = Bench.open(plan_json, long_log_of(["....", "x..."]))
  _ = bench.settle()
  _ = bench.press("s")
  io.remove(app.log_file)
  screen = bench.finish_saving()
  expect screen.contains("Saved results.csv at 2 cycles. The log wasn't read again.")
  expect screen.contains("Waiting for readings.csv.") and screen.contains("1 Lead 1 1 0 50.0% 1")
}

test "u undoes the chosen sample's decisions, latest first, and never another's" {
  log = lot_log(1501, (line, row) => if 302 <= line <= 306 { with_ohms(row, "open") } else { row })
  lines = log.lines().map(line => "{line}\n")
  var bench = lot_opened(lines[..601].join(""))
  for step, keys in ["dy", "ry", "{down}ry{up}"] {
    _ = bench.press(keys)
    _ = bench.log(lines[601 + 300 * step..901 + 300 * step].join(""))
  }

  for a1 in ["A1,SnPb,50,running,0,,1,,", "A1,SnPb,10,failed,1,2027-01-01T05:04:00.000Z,0,,run"] {
    _ = bench.press("uy")
    _ = bench.settle()
    expect bench.save().ages[1..] == ["40 removed", "50 running"]
    expect io.read_text(app.results_file).lines()[1] == a1
  }

  expect bench.press("u").contains("There's nothing to undo for A1.")
}

// README.md's plan, with the settings that catch more cracks.
fn crack_plan() -> Text {
  lot_plan
    .replace(`"SnPb", "max_ohms": 1.2`, `"SnPb", "max_ohms": 5, "max_rise_percent": 20`)
    .replace(`"designs"`, `"intermittent": {"events": 3, "within_cycles": 10}, "designs"`)
}

// These lines of a log of that plan. `cells` is given a line's number and whether it's at 126 °C,
// and returns what A1, A2 and B1 read.
fn crack_rows(first: Int, last: Int, cells: fn(Int, Bool) -> Text) -> Text {
  var rows = ""
  for line in first..=last {
    row = lot_rows(line - 2, 1, _ => "1.0")
    rows.add(row.replace("1.0,1.0,1.0", cells(line, row.contains(",126,"))))
  }

  rows
}

fn crack_bench(last_line: Int, cells: fn(Int, Bool) -> Text) -> Bench {
  io.save(app.plan_file, crack_plan())
  io.save(app.log_file, "time,celsius,A1,A2,B1\n" + crack_rows(2, last_line, cells))
  Bench.start()
}

const two_dropped = "2 decisions were dropped"

test "s says how many decisions it dropped, until the next key" {
  var bench = crack_bench(3001, (_, _) => "1,1,1")
  _ = bench.press("ry{down}ry{each("", "z")}")
  io.remove(app.decisions_file)
  expect bench.save().ages == ["100 running", "100 running", "100 running"]

  for _ in 0..10 { bench.outlast_notice() }
  expect bench.log(crack_rows(3002, 3010, (_, _) => "1,1,1")).contains(two_dropped)
  screen = bench.press(each("x", "z", "s", "r", "\x1b", up))
  expect not screen.contains("dropped")
}

test "the key that ends the warning also does its own job, and a click doesn't end it" {
  var bench = Bench.open(plan_json, log_of(["...."]))
  _ = bench.press("ry{down}ry{up}")
  io.remove(app.decisions_file)
  _ = bench.press("s")
  expect bench.press("\x1b[<0;3;10M\x1b[<0;3;10m").contains(two_dropped)
  expect bench.controls.selected == 2
  expect bench.press(down).contains("B2 has survived 1 cycle.")
}

test "only decisions that stood, and no longer do, count as dropped" {
  var bench = Bench.open(plan_json, log_of(["...."]))
  _ = bench.press("ry{down}ry")
  older = io.read(app.decisions_file)
  _ = bench.press("uy")
  _ = bench.settle()
  _ = bench.press("{down}ry{down}ryuy")
  _ = bench.settle()
  expect not bench.press("s").contains("dropped")

  // The older copy has as many that stand, but A2's takes the place of B1's.
  io.save(app.decisions_file, older)
  expect bench.press("s").contains("1 decision was dropped")
}

test "dropped decisions are told of even if the table then isn't saved" {
  var bench = Bench.open(plan_json, log_of(["...."]))
  _ = bench.press("ry{down}ry")
  io.remove(app.decisions_file)
  match each(0..3) {
    0 => Fs.free_bytes = 0
    1 => io.append_lines(app.log_file, log_rows(["...."]))
    else => io.save(app.log_file, log_header)
  }

  screen = bench.press("s")
  expect screen.contains(two_dropped) and not screen.contains("Saved")
}

test "a long save tells of dropped decisions when it ends, and one that keeps the board drops none" {
  var bench = Bench.open(plan_json, long_log_of(["....", "x..."]))
  _ = bench.settle()
  _ = bench.press("di{down}ry")
  io.remove(app.decisions_file)
  _ = bench.press("s")
  has_log = each(true, false)
  if not has_log { io.remove(app.log_file) }
  screen = bench.finish_saving()
  expect screen.contains("Saved") and screen.contains(two_dropped) == has_log
}

test "the warning of dropped decisions takes no more room than the confirmation" {
  var bench = Bench.open(plan_json, log_of(["....", "x..."]))
  _ = bench.press("{down}ry")
  io.remove(app.decisions_file)
  screen = bench.press("s")
  expect screen.lines().has("1 decision was dropped. Saved results.csv at 2 cycles.")
  expect panels_in(screen) == panels_in(bench.press("s"))
}

// README.md's first plan with four samples of SnPb.
fn wide_plan() -> Text { lot_plan.replace(`"A2"`, `"A2", "A3", "A4"`) }

// These lines of a log of that plan. `is_open` is given a sample, a line's number and whether it's
// at 126 °C.
fn wide_rows(first: Int, last: Int, is_open: fn(Str, Int, Bool) -> Bool) -> Text {
  crack_rows(first, last, (line, is_hot) => {
    ["A1", "A2", "A3", "A4", "B1"]
      .map(name => Text(if is_open(name, line, is_hot) { "open" } else { "1" }))
      .join(",")
  })
}

fn wide_bench(test_plan: Str, last_line: Int, is_open: fn(Str, Int, Bool) -> Bool) -> Bench {
  io.save(app.plan_file, test_plan)
  io.save(app.log_file, "time,celsius,A1,A2,A3,A4,B1\n" + wide_rows(2, last_line, is_open))
  Bench.start()
}

fn with_b_life(test_plan: Str, percent: Int = 63, shape: F64 = 3.0) -> Text {
  test_plan.replace(
    `"designs"`,
    "\"b_life\": \{\"percent\": {percent}, \"shape\": {shape}}, \"designs\"",
  )
}

fn a1_cracks(name: Str, line: Int, _is_hot: Bool) -> Bool { name == "A1" and line >= 1502 }

// The test in the ticket's cases, in which A1 has cracked at 50 of 100 cycles.
fn cracked_bench() -> Bench { wide_bench(with_b_life(wide_plan()), 3001, a1_cracks) }

test "an undo is refused while the log is missing, and the last results can still be saved" {
  var bench = cracked_bench()
  _ = bench.press("{down}ry")
  saved = io.read(app.decisions_file)

  (before, after) = each(("", "uy"), ("u", "y"))
  _ = bench.press(before)
  io.rename(app.log_file, "elsewhere.csv")
  if each(true, false) { _ = bench.wait() }
  expect bench.press(after).contains("Nothing can be undone until readings.csv can be read again.")
  expect io.read(app.decisions_file) == saved and bench.wait().contains("1 SnPb 2 1 1 75.0% -")
  expect bench.save().ages
    == ["50 failed", "100 removed", "100 running", "100 running", "100 running"]

  io.rename("elsewhere.csv", app.log_file)
  _ = bench.settle()
  _ = bench.press("uy")
  expect bench.settle().contains("A2 SnPb 1.0000 100 running")
}

// A key, or none for a pause in which the board looks at the log.
table Stroke | text: Str? {
  remove     | "r"
  dismiss    | "d"
  undo       | "u"
  yes        | "y"
  intact     | "i"
  next       | "\x1b[B"
  save       | "s"
  pause      | none
}

type Strokes = List<Stroke> where it.size == 12

test "once the log has gone, no keys take the last results away" (
  strokes: Strokes,
  is_unreadable: Bool,
) {
  // Every sample has a decision to undo, and any question may be open as the log goes.
  var bench = Bench.open(plan_json, log_of(["....", "xx.."]))
  _ = bench.press("dy{down}di{down}ry{down}ry{up.repeat(3)}{each("", "r", "u")}")
  io.remove(app.log_file)
  if is_unreadable { io.make_folders(app.log_file) }
  for stroke in strokes {
    _ = if stroke.text is some(key) { bench.press(key) } else { bench.wait() }
    expect bench.state.hold_up() is none
  }

  expect bench.press("n").contains("Median")
  expect bench.press("s").contains("Saved results.csv at 2 cycles.")
}

const unread = "Not recorded: decisions.json has a decision that the board hasn't read. Press s."

test "decisions that are put back aren't saved over, and s takes them in" {
  var bench = cracked_bench()
  _ = bench.press("{down}ry{down}ry")
  io.rename(app.decisions_file, "elsewhere.json")
  if each(true, false) { _ = bench.press("s") } else { bench = Bench.start() }
  io.rename("elsewhere.json", app.decisions_file)
  saved = io.read(app.decisions_file)

  _ = bench.log(wide_rows(3002, 3301, (name, _, _) => ["A1", "A2", "A3"].has(name)))
  for keys in ["{up.repeat(4)}dy", "di", "{down.repeat(4)}ry"] {
    expect bench.press(keys).contains(unread) and io.read(app.decisions_file) == saved
  }

  ages: List<Text> = ["50 failed", "100 removed", "100 removed", "110 running"]
  expect bench.save().ages == ages + ["110 running"]
  expect bench.press("ry").contains("Recorded the removal of B1.")
  if each(false, true) { bench = Bench.start() }
  expect bench.save().ages == ages + ["110 removed"]
}

test "a second board's decision isn't saved over, as after the folder is replaced by a copy" {
  var first = cracked_bench()
  _ = first.press("{down.repeat(3)}ry")
  var second = Bench.start()
  _ = second.press("{down}ry")
  expect first.press(each("{down}ry", "uy")).contains(unread)

  var restarted = Bench.start()
  expect restarted.save().ages
    == ["50 failed", "100 removed", "100 running", "100 removed", "100 running"]
}

test "a decisions.json that can't be read isn't saved over, since it may hold decisions" {
  var bench = Bench.open(plan_json, log_of(["...."]))
  _ = bench.press("ry")
  damaged = io.read_text(app.decisions_file).first_bytes(each(0, 60))
  io.save(app.decisions_file, damaged)
  expect bench.press(each("{down}ry", "uy")).contains("Not recorded: can't read decisions.json")
  expect io.read_text(app.decisions_file) == damaged
}

// Two boards have the same folder. At each visit something may happen first, and then one of them
// removes a sample, or undoes its removal.
data Visit { first: Handling?, on_second: Bool, row: Sample }
type Handling = save | back_up | restore | lose
type Visits = List<Visit> where it.size == 12

fn decisions_in_folder() -> List<decisions.Decision> {
  if io.exists(app.decisions_file) { decisions_on_disk() } else { [] }
}

test "taking or undoing a decision never wipes out another that was in the folder" (
  visits: Visits,
) {
  var boards = [Bench.open(plan_json, log_of(["...."])), Bench.start()]
  var backup = List<decisions.Decision>()
  for step, visit in visits {
    edit bench = boards[Int(visit.on_second)]
    bench.now = time_of_row(step)
    match visit.first {
      some(:save) => _ = bench.press("s")
      some(:back_up) => backup = decisions_in_folder()
      some(:restore) => io.save(app.decisions_file, decisions.encode(backup))
      some(:lose) => io.remove(app.decisions_file)
      none => {}
    }

    (before, known) = (decisions_in_folder(), copy bench.state.made)
    name = bench.state.board.channels[visit.row].name
    is_undo = bench.state.last_decision(visit.row) is not none
    _ = bench.press(up.repeat(3) + down.repeat(visit.row) + if is_undo { "uy" } else { "ry" })

    after = decisions_in_folder()
    for decision in before {
      undone = decisions.Decision { ..decision, undone: bench.now }
      expect after.has(decision) or (is_undo and decision.sample == name and after.has(undone))
    }

    // A file that only lacks decisions is no reason to refuse.
    expect (bench.state.made != known) == before.all(decision => known.has(decision))
  }
}
