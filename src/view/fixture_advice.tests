// When the screen says to check a failed sample's fixture.
import system { FakeDisk }
import ../fixtures { log_of, log_rows, plan_json }
import ../lot { Lot, large_lot, sensitive_lot }
import ../view { Bench, down }

with Fs, Disk, FileInfo, FileControl = FakeDisk.new()

test "a fixture is suspected two cycles after the latest bad reading, so never for a hot crack" {
  confirmed = "confirmed on 2027-01-02 01:04:00 UTC."
  suspected = "but reads good now. Check its fixture."
  (last_line, ending) = each((1559, confirmed), (1560, suspected), (3001, suspected))
  lot = Lot { ..large_lot, b_life: none }.with_cells("A1", "open", from: 1502, to: 1506)
    .with_hot_cells("A2", "open", from: 1502)
  var bench = Bench.open(lot.plan(), lot.log(to: last_line))
  expect bench.press("").lines().has("A1 failed after 50 cycles, {ending}")
  expect bench.press(down)
    .lines()
    .has("A2 failed after 50 cycles, confirmed on 2027-01-02 01:07:00 UTC.")
}

test "a fixture is suspected only while the sample reads good, and any bad reading starts the wait again" {
  // The last bad reading is the one that completes cycle 2.
  var bench = Bench.open(plan_json, log_of(["....", "x..."]))
  for step, (marks, is_suspected) in [
    ("....", false),
    ("....", true),
    (" ...", false),
    ("....", true),
    ("x...", false),
    ("....", false),
    ("....", true),
  ] {
    expect bench.log(log_rows([marks], 2 + step)).contains("Check its fixture") == is_suspected
  }
}

test "neither a rise that shows only when hot nor an old set of events is blamed on the fixture" {
  lot = sensitive_lot.with_cells_on("A1", "open", [1510, 1660, 1810])
    .with_hot_cells("A2", "1.6", from: 1502)
  var bench = Bench.open(lot.plan(), lot.log())
  expect bench.press("").contains("A1 failed after 50 cycles, confirmed on")
  expect bench.press(down).contains("A2 failed after 50 cycles, confirmed on")
}
