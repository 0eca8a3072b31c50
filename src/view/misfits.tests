// Decisions that no longer fit the log once it has changed, and those that still do.
import io
import system { FakeDisk }
import ../app
import ../decision_store { decisions_file }
import ../fixtures { log_header, log_of, log_rows, plan_json, time_of_row }
import ../lot { Lot, cracked_lot }
import ../view { Bench, decisions_on_disk, down, up }

with Fs, Disk, FileInfo, FileControl = FakeDisk.new()

// A2's fixture is loose for five rows, and A3 is unplugged after 70 cycles.
const handled_lot =
  cracked_lot.with_cells("A2", "open", from: 1802, to: 1806).with_cells("A3", "open", from: 2102)

// Follows such a log, dismissing A2's fault at line 1816 and removing A3 at line 2101.
fn dismissed_and_removed(lot: Lot) -> Bench {
  var bench = Bench.open(lot.plan(), lot.log(to: 1816))
  _ = bench.press("{down}dy")
  _ = bench.log(lot.lines(1817, 2101))
  _ = bench.press("{down}ry")
  _ = bench.log(lot.lines(from: 2102))
  bench
}

// Follows the log in which only A1 cracks, removing A2 at line 2101.
fn removed_at_70() -> Bench {
  var bench = Bench.open(cracked_lot.plan(), cracked_lot.log(to: 2101))
  _ = bench.press("{down}ry")
  _ = bench.log(cracked_lot.lines(from: 2102))
  bench
}

// Presses s, here or after a restart, and expects it to name a decision and save nothing.
fn Bench.expect_misfit(edit self, sample: Str) {
  if each(false, true) { self = Bench.start() }
  io.remove(app.results_file)
  screen = @press("s")
  expect not io.exists(app.results_file) and not screen.contains("Median")
  expect screen.contains("A decision about {sample}, made at") and screen.contains("no longer fits")
}

test "a decision made under a wrong date can be undone once the date is corrected" {
  var bench = Bench.open(plan_json, log_of(["....", "...."]))
  _ = bench.log(log_rows(["...."], 1_000_000))
  expect bench.press("{down}ry{up}").contains("A2 Lead 3 removed")

  io.save(app.log_file, log_of(["....", "....", "....", "...."]))
  if each(false, true) { bench = Bench.start() }
  _ = bench.wait()
  expect bench.wait().contains("ends before a decision")
  expect bench.press("u").contains("Undo its removal")
  _ = bench.press("y")
  expect bench.wait().contains("A2 Lead 1.0000 4 running")
}

test "a logger that starts its file afresh doesn't take away a removed sample's cycles" {
  var bench = Bench.open(plan_json, log_of(["....", "....", "...."]))
  _ = bench.press("ry")
  removed = "A1,Lead,3,removed"
  expect bench.press("s").contains("Saved") and io.read_text(app.results_file).contains(removed)

  io.save(app.log_file, log_header + log_rows(["x..."], 3))
  if each(false, true) { bench = Bench.start() }
  _ = bench.wait()
  _ = bench.wait()
  screen = bench.press("s")
  expect io.read_text(app.results_file).contains(removed)
  expect screen.contains("readings.csv begins after a decision about A1")

  io.save(app.log_file, log_of(["....", "....", "....", "x..."]))
  _ = bench.wait()
  expect bench.wait().contains("A1 Lead 3 removed")
}

// In each of six cycles, one sample's failure is set aside by y or by i.
type Turns = List<(Row, Bool)> where it.size == 6
type Row = Size where it < 4

test "whatever part of the log is left, the keys bring the board back with the decisions in it" (
  turns: Turns,
) {
  var bench = Bench.open(plan_json, log_of(["...."]))
  for cycle, (row, is_taken_out) in turns {
    _ = bench.log(log_rows(["xxxx"], cycle + 1))
    _ = bench.press(up.repeat(3) + down.repeat(row) + if is_taken_out { "di" } else { "dy" })
  }

  // The decisions are at rows 11, 17, 23, 29, 35 and 41.
  (start, end) = each((0, 42), (0, 2), (11, 24), (12, 23), (18, 22), (40, 42))
  rows = io.read_text(app.log_file).lines()[1..].map(line => "{line}\n")
  io.save(app.log_file, log_header + rows[start..end].join(""))
  for _ in turns {
    _ = bench.wait()
    if not bench.wait().contains("Median") { _ = bench.press("uy") }
  }

  _ = bench.wait()
  expect bench.press("s").contains("Saved")
  for decision in decisions_on_disk() {
    expect (decision.undone is none)
      == (time_of_row(start) <= decision.after_reading < time_of_row(end))
  }
}

test "a log that has lost its start, but spans every decision, is still taken as the whole test" {
  var bench = dismissed_and_removed(handled_lot)
  io.save(app.log_file, handled_lot.without_lines(2, 1201).log())
  expect bench.save().ages[..3] == ["10 failed", "60 running", "30 removed"]
}

test "deleting a sound row above a decision stops the results until it's put back, but not one below" {
  var bench = removed_at_70()
  io.save(app.log_file, cracked_lot.without_lines(2500, 2500).log())
  expect bench.save().ages[1] == "70 removed"

  io.save(app.log_file, cracked_lot.without_lines(1000, 1000).log())
  expect bench.settle().contains("A decision about A2")
  bench.expect_misfit("A2")

  io.save(app.log_file, cracked_lot.log())
  expect bench.settle().contains("A2 SnPb 70 removed")
  expect bench.save().ages[1] == "70 removed"
}

test "a decision that doesn't fit can't be undone while the log is missing" {
  var bench = removed_at_70()
  io.save(app.log_file, cracked_lot.without_lines(1000, 1000).log())
  expect bench.settle().contains("A decision about A2")
  saved = io.read(decisions_file)

  io.rename(app.log_file, "elsewhere.csv")
  _ = bench.wait()
  expect bench.press("u").contains("Nothing can be undone until readings.csv can be read again.")
  expect io.read(decisions_file) == saved

  io.rename("elsewhere.csv", app.log_file)
  _ = bench.settle()
  expect bench.press("uy").contains("Undid the removal of A2.")
  expect bench.save().ages[1] == "100 running"
}

test "decisions made while the clock was behind don't move when its dates are corrected" {
  var bench = dismissed_and_removed(handled_lot.with_clock_off(-1h, from: 902))
  expect bench.save().ages[1..3] == ["98 running", "68 removed"]

  io.save(app.log_file, handled_lot.log())
  bench.expect_misfit("A3")
  _ = bench.press("uy")
  bench.expect_misfit("A2")

  // They can be undone and taken again.
  _ = bench.press("uy")
  _ = bench.press("{up.repeat(4)}{down}dy{down}di")
  expect bench.save().ages[1..3] == ["100 running", "70 removed"]
}

test "a dismissal made while the clock was ahead doesn't hide a later failure once that's corrected" {
  lot = cracked_lot
    .with_cells("A2", "open", from: 1802, to: 1806)
    .with_cells("A2", "open", from: 1832, to: 1840)
  ahead = lot.with_clock_off(1h, from: 902)
  var bench = Bench.open(ahead.plan(), ahead.log(to: 1816))
  _ = bench.press("{down}dy")
  _ = bench.log(ahead.lines(from: 1817))
  expect bench.save().ages[1] == "61 failed"

  io.save(app.log_file, lot.log())
  bench.expect_misfit("A2")
}

// The dismissal and the removal, as they were saved before a decision had a place.
const placeless_decisions = """
  \{
    "decisions": [
      \{
        "sample": "A2",
        "action": "fault_dismissed",
        "after_reading": "2027-01-02T06:14:00.000Z",
        "recorded": "2027-01-09T02:00:00.000Z"
      },
      \{
        "sample": "A3",
        "action": "removed_intact",
        "after_reading": "2027-01-02T10:59:00.000Z",
        "recorded": "2027-01-09T02:01:00.000Z"
      }
    ]
  }
  """

test "decisions outlast a mended or deleted line, a corrected resistance and a changed plan" {
  // Line 490 has an extra cell.
  damaged = handled_lot.with_cells_on("B1", "1,1", [490])
  var bench = dismissed_and_removed(damaged)
  if each(false, true) { io.save(decisions_file, placeless_decisions) }

  repaired = each(
    damaged,
    handled_lot,
    handled_lot.without_lines(490, 490),
    damaged.with_cells_on("A4", "1.1", [2101]),
  )
  io.save(app.log_file, repaired.log())
  screen = bench.press("s")
  expect screen.contains("Saved") and not screen.contains("dropped")
  expect bench.save().rows[1..3]
    == ["A2,SnPb,100,running,0,,1,,", "A3,SnPb,70,removed,0,2027-01-02T10:59:00.000Z,0,,"]

  io.save(app.plan_file, Lot { ..repaired, dwell_seconds: 700, b_life: none }.plan())
  expect bench.save().ages == ["0 failed", "0 running", "0 removed", "0 running", "0 running"]
}
