// Unreadable cells, damaged lines, gaps and headings partway through the log.
import io
import system { FakeDisk }
import ../app
import ../fixtures { log_of, plan_json, time_of_row }
import ../lot { cracked_lot, large_lot, plain_lot }
import ../view { Bench, down }

with Fs, Disk, FileInfo, FileControl = FakeDisk.new()

// What line 1001 has in place of the heading `time`, when a logger restarts there.
fn each_broken_start() -> Text {
  each(
    "2027-01-01T16:39:00Z,12time",
    "2027-01-01T16:39:00Z,126,1,1,1,1,1time",
    "\0".repeat(40) + "time",
    "Time",
  )
}

test "trouble with the log is shown" {
  var bench = Bench.open(plan_json, log_of(["...."]))
  expect bench.log("oops\n").contains("1 problem in the log. Line 8: expected 6 cells, but found 1")
  expect not bench.wait().contains("No reading")
  bench.now = time_of_row(5) + 90m + 20s
  expect bench.wait().contains("No reading for 1 h 30 min.")
  io.remove(app.log_file)
  expect bench.wait().contains("Waiting for readings.csv.")
}

test "a negative overload is an open circuit, and any other negative resistance is unreadable" {
  lot = plain_lot.with_cells("A1", "-9.9E+37", from: 1502).with_cells("A2", "-0.5", from: 1502)
  var bench = Bench.open(lot.plan(), lot.log())
  screen = bench.press("")
  expect screen.contains("A1 failed after 50 cycles, confirmed on 2027-01-02 01:04:00 UTC.")
  expect screen.contains("1,500 problems in the log. Line 3001: the resistance of A2 is unreadable")
  expect screen.contains("1 SnPb 1 1 0 50.0% 50")
  expect bench.save().ages == ["50 failed", "50 running", "100 running"]
}

test "an outage is shown, with every other stretch that has no temperature for too long" {
  (last_blank, summary) =
    each((0, "1 gap, 10 h 1 min"), (33, "1 gap, 10 h 1 min"), (34, "2 gaps, 10 h 5 min"))
  lot = plain_lot.without_lines(1202, 1801).with_cells("celsius", "", from: 32, to: last_blank)
  var bench = Bench.open(lot.plan(), lot.log())
  screen = bench.press("")
  expect screen.lines().has("{summary} in all. Latest began 2027-01-01 19:59:00 UTC.")
  expect screen.contains("80 cycles")
  expect bench.save().ages == ["80 running", "80 running", "80 running"]
  expect bench.press("ry").contains("Recorded the removal of A1.")
}

test "gaps are among the rows that stand, and their seconds add up before they're rounded down" {
  var bench = Bench.open(plan_json, log_of(["...."]))
  expect not bench.log("{time_of_row(999)},20,1,1,1,1\n{time_of_row(6)},20,1,1,1,1\n")
    .contains("gap")

  rows = [100s, 200s, 201s].map(later => "{time_of_row(6) + later},20,1,1,1,1\n").join("")
  expect bench.log(rows).contains("2 gaps, 0 h 3 min in all. Latest began 1970-01-01 00:07:40 UTC.")
}

test "the line about gaps can be read whole, however many and long they are" {
  var rows = ""
  for step in 0..=1000 { rows.add("{Moment.epoch() + 70_000h * step},20,1,1,1,1\n") }
  var bench = Bench.open(plan_json, log_of([]))
  screen = bench.log("{rows}{Moment.epoch() + 70_000_000h + 1m},20,1,1,1,1\n")
  expect screen.lines().any(
    line => line.starts_with("1,000 gaps, 70000000 h 0 min in all.") and line.ends_with(":00 UTC.")
  )
}

test "moved headings that follow a broken row, or say Time, give no results and name their line" {
  // The new headings give the last column to A1, so that's where its crack shows.
  lot = large_lot.with_line(1001, "{each_broken_start()},celsius,B1,A4,A3,A2,A1\n")
    .with_cells("B1", "open", from: 1502)
  var bench = Bench.open(lot.plan(), lot.log())
  screen = bench.press("s")
  expect not io.exists(app.results_file) and not screen.contains("Median")
  expect screen.contains("Can't use readings.csv: line 1001 seems to have new headings")
}

test "such headings in the old order cost only their own line" {
  lot = cracked_lot.with_line(1001, "{each_broken_start()},celsius,A1,A2,A3,A4,B1\n")
  var bench = Bench.open(lot.plan(), lot.log())
  expect bench.press("").contains("1 problem in the log. Line 1001:")
  expect bench.save().ages
    == ["50 failed", "100 running", "100 running", "100 running", "100 running"]
}

test "a note in the log is just a problem if it names one sample, and stops the results if two" {
  var bench = Bench.open(cracked_lot.plan(), cracked_lot.log())
  _ = bench.press("{down}ry")
  (above, below) = (cracked_lot.log(to: 1000), cracked_lot.lines(from: 1001))

  io.save(app.log_file, "{above}checked,A2\n{below}")
  expect bench.settle().contains("1 problem in the log. Line 1001: expected 7 cells, but found 2")
  expect bench.save().ages[1] == "100 removed"

  io.remove(app.results_file)
  io.save(app.log_file, "{above}checked,A2,A3\n{below}")
  expect bench.settle().contains("line 1001 seems to have new headings")
  expect not bench.press("s").contains("Saved") and not io.exists(app.results_file)

  io.save(app.log_file, above + below)
  expect bench.save().ages[1] == "100 removed"
}
