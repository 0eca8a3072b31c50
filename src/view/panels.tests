// The panels of the chamber, the samples and the curves, and the keys that move about in them.
import system { FakeDisk }
import ../fixtures { log_of, log_rows, plan_json, time_of_row }
import ../lot { Lot, cracked_lot }
import ../view { Bench, down }

with Fs, Disk, FileInfo, FileControl = FakeDisk.new()

test "each sample shows its reading, age and state" {
  var bench = Bench.open(plan_json, log_of(["....", "x..."]))
  screen = bench.log("{time_of_row(12)},20,open,0.01234,7.5,\n")
  expect screen.contains("Samples: 1 failed, latest A1")
  expect screen.contains("A1 Lead open 1 FAILED") and screen.contains("A2 Lead 0.0123 2 running")
  expect screen.contains("B1 Tin 7.5000 2 bad 1/3") and screen.contains("B2 Tin 2 no data")
  expect screen.contains("A1 failed after 1 cycle, confirmed on 1970-01-01 00:08:00 UTC.")
}

test "a resistance of any size fits its column, and the title names the latest failure" {
  lot = cracked_lot.with_cells("A2", "open", from: 1802)
    .with_cells_on("A1", "1000000", [3001])
    .with_cells_on("A2", "9.5", [3001])
    .with_cells_on("A3", "12.345678", [3001])
    .with_cells_on("A4", "1234.6", [3001])
    .with_cells_on("B1", "", [3001])
  var bench = Bench.open(lot.plan(), lot.log())
  screen = bench.press("")
  expect screen.contains("Samples: 2 failed, latest A2")
  expect screen.contains("A1 SnPb >999k 50 FAILED") and screen.contains("A2 SnPb 9.5000 60 FAILED")
  expect screen.contains("A3 SnPb 12.35 100 bad 1/5")
    and screen.contains("A4 SnPb 1235 100 bad 1/5")
  expect screen.contains("B1 SAC305 100 no data")
}

test "a cycle that starts cold leaves out the log's first hot hold" {
  lot = Lot { ..cracked_lot, starts_cold: true }
  var bench = Bench.open(lot.plan(), lot.log())
  screen = bench.press("s")
  expect screen.contains("Saved results.csv at 99 cycles.")
  expect screen.lines().has("SnPb B63: about 144 cycles (forecast)")
  expect bench.save().ages == ["49 failed", "99 running", "99 running", "99 running", "99 running"]
}

test "the chamber shows its count, its hold and what didn't count" {
  var bench = Bench.open(plan_json, log_of(["...."]))
  expect bench.press("").contains("1 cycle Between cycles -40.0 °C")
  expect bench.press("").contains("███▁▁▁")
  var rows = ""
  for step, celsius in [125, -40, 126, 127] {
    rows.add("{time_of_row(6 + step)},{celsius},1,1,1,1\n")
  }

  expect bench.log(rows).contains("1 cycle 1 not counted Holding hot 1:00 of 2:00 127.0 °C")
  expect bench.log("{time_of_row(10)},,1,1,1,1\n").contains("No temperature")
}

test "the arrows choose a sample, and n goes round the ones that need a look" {
  var bench = Bench.open(plan_json, log_of(["....", ".x..", "... "]))
  expect bench.press("n").contains("A2 failed after 1 cycle, confirmed on 1970-01-01 00:08:00 UTC.")
  expect bench.press("n").contains("B2 has survived 2 cycles.")
  expect bench.press("n{down}").contains("B1 has survived 3 cycles.")
}

test "a median appears only when its design's curve reaches one half" {
  var bench = Bench.open(plan_json, log_of(["....", "....", "...."]))
  expect bench.press("").contains("1 Lead 2 0 0 100.0% -")
  screen = bench.log(log_rows(["x..."], 3))
  expect screen.contains("1 Lead 1 1 0 50.0% 3") and screen.contains("2 Tin 2 0 0 100.0% -")
}

test "z gives the curves the whole screen, and takes it back" {
  var bench = Bench.open(plan_json, log_of(["...."]))
  zoomed = bench.press("z")
  expect zoomed.contains("Median") and not zoomed.contains("Samples")
  expect bench.press("z{down}").contains("A2 has survived")
}

test "the selected sample's design stays in a table that's too short for all" {
  var bench = Bench.open(plan_json, log_of(["...."]), (80, 14))
  expect not bench.press("").contains("2 Tin 2 0 0")
  expect bench.press(down + down).contains("2 Tin 2 0 0")
}

test "a screen of any size can be drawn" (columns: u8, rows: u8) {
  _ = Bench.open(plan_json, log_of(["....", "x..."]), (Int(columns), Int(rows)))
}
