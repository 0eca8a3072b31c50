// A log that goes missing, or can't be read, while the board is open.
import io
import system { FakeDisk }
import ../app
import ../decision_store { decisions_file }
import ../fixtures { log_of, log_rows, long_log_of, plan_json }
import ../lot { cracked_lot, plain_lot }
import ../view { Bench, down, up }

with Fs, Disk, FileInfo, FileControl = FakeDisk.new()

test "s saves the last results of a log that's missing or can't be read" {
  var bench = Bench.open(plain_lot.plan(), plain_lot.log())
  io.remove(app.log_file)
  if each(false, true) { io.make_folders(app.log_file) }
  if each(false, true) { io.save(app.plan_file, "") }
  if each(false, true) { _ = bench.wait() }
  expect bench.save().ages == ["100 running", "100 running", "100 running"]
  expect bench.wait().contains("A1 SnPb 1.0000 100 running")
}

test "a log that goes missing during a long save leaves the last results to be saved" {
  var bench = Bench.open(plan_json, long_log_of(["....", "x..."]))
  _ = bench.settle()
  _ = bench.press("s")
  io.remove(app.log_file)
  screen = bench.finish_saving()
  expect screen.contains("Saved results.csv at 2 cycles. The log wasn't read again.")
  expect screen.contains("Waiting for readings.csv.") and screen.contains("1 Lead 1 1 0 50.0% 1")
}

test "a removal isn't recorded at an old age while the log can't be read" {
  var bench = Bench.open(plan_json, log_of(["...."]))
  (before, after) = each(("", "ry"), ("r", "y"))
  _ = bench.press(before)
  io.rename(app.log_file, "elsewhere.csv")
  io.append_lines("elsewhere.csv", log_rows(["....", "...."], 1))
  _ = bench.wait()
  _ = bench.press(after)

  io.rename("elsewhere.csv", app.log_file)
  expect bench.wait().contains("A1 Lead 1.0000 3 running")
  expect bench.press("ry").contains("A1 Lead 3 removed")
}

test "an undo is refused while the log is missing, and the last results can still be saved" {
  var bench = Bench.open(cracked_lot.plan(), cracked_lot.log())
  _ = bench.press("{down}ry")
  saved = io.read(decisions_file)

  (before, after) = each(("", "uy"), ("u", "y"))
  _ = bench.press(before)
  io.rename(app.log_file, "elsewhere.csv")
  if each(true, false) { _ = bench.wait() }
  expect bench.press(after).contains("Nothing can be undone until readings.csv can be read again.")
  expect io.read(decisions_file) == saved and bench.wait().contains("1 SnPb 2 1 1 75.0% -")
  expect bench.save().ages
    == ["50 failed", "100 removed", "100 running", "100 running", "100 running"]

  io.rename("elsewhere.csv", app.log_file)
  _ = bench.settle()
  _ = bench.press("uy")
  expect bench.settle().contains("A2 SnPb 1.0000 100 running")
}

// A key, or none for a pause in which the board looks at the log.
table Stroke | text: Str? {
  remove     | "r"
  dismiss    | "d"
  undo       | "u"
  yes        | "y"
  intact     | "i"
  next       | "\x1b[B"
  save       | "s"
  pause      | none
}

type Strokes = List<Stroke> where it.size == 12

test "once the log has gone, no keys take the last results away" (
  strokes: Strokes,
  is_unreadable: Bool,
) {
  // Every sample has a decision to undo, and any question may be open as the log goes.
  var bench = Bench.open(plan_json, log_of(["....", "xx.."]))
  _ = bench.press("dy{down}di{down}ry{down}ry{up.repeat(3)}{each("", "r", "u")}")
  io.remove(app.log_file)
  if is_unreadable { io.make_folders(app.log_file) }
  for stroke in strokes {
    _ = if stroke.text is some(key) { bench.press(key) } else { bench.wait() }
    expect bench.state.hold_up() is none
  }

  expect bench.press("n").contains("Median")
  expect bench.press("s").contains("Saved results.csv at 2 cycles.")
}
