// The line with the chosen design's B-life.
import io
import system { FakeDisk }
import ../app
import ../fixtures { log_of, long_log_of, plan_json }
import ../lot { Lot, cracked_lot, flickering_lot, large_lot }
import ../view { Bench, down }

with Fs, Disk, FileInfo, FileControl = FakeDisk.new()

const first_forecast = "SnPb B63: about 146 cycles (forecast)"

fn trial_plan_with_b63() -> Text {
  plan_json.replace(`"designs"`, `"b_life": {"percent": 63, "shape": 3}, "designs"`)
}

test "the chosen sample's design shows its B-life, under z too, and only if the plan asks" {
  lot = Lot { ..cracked_lot, b_life: (10, 3.0) }
  var bench = Bench.open(lot.plan(), lot.log())
  for (steps, line) in [
    (0, "SnPb B10: 50 cycles"),
    (3, "SnPb B10: 50 cycles"),
    (1, "SAC305 B10: -"),
  ] {
    for keys in [down.repeat(steps), "z", "z"] {
      screen = bench.press(keys)
      expect screen.lines().has(line)
        and screen.count("B10") == 1
        and not screen.contains("forecast")
    }
  }

  _ = bench.save()
  saved = io.read_text(app.results_file)
  io.save(app.plan_file, Lot { ..lot, b_life: none }.plan())
  _ = bench.save()
  expect io.read_text(app.results_file) == saved
  expect not bench.press("").contains("B10") and not bench.press("z").contains("B10")
}

test "a curve at exactly 75% has a B25, and a forecast B26 that's no less than its greatest age" {
  (percent, line) = each((25, "SnPb B25: 50 cycles"), (26, "SnPb B26: about 100 cycles (forecast)"))
  lot = Lot { ..cracked_lot, b_life: (percent, 3.0) }
  var bench = Bench.open(lot.plan(), lot.log())
  screen = bench.press("")
  expect screen.lines().has(line) and screen.contains("1 SnPb 3 1 0 75.0% -")
}

test "B50 is a dash while the curve is above one half, and its neighbors are forecasts" {
  (percent, line) = each(
    (49, "SnPb B49: about 128 cycles (forecast)"),
    (50, "SnPb B50: -"),
    (51, "SnPb B51: about 131 cycles (forecast)"),
  )
  lot = Lot { ..cracked_lot, b_life: (percent, 3.0) }
  var bench = Bench.open(lot.plan(), lot.log())
  screen = bench.press(each("", "z"))
  expect screen.lines().has(line) and screen.contains("1 SnPb 3 1 0 75.0% -")
}

test "B50 comes and goes with the median" {
  lot = Lot { ..cracked_lot, b_life: (50, 3.0) }.with_cells("A2", "open", from: 1802)
  var bench = Bench.open(lot.plan(), lot.log())
  reached = bench.press("")
  expect reached.lines().has("SnPb B50: 60 cycles") and reached.contains("1 SnPb 2 2 0 50.0% 60")
  set_aside = bench.press("{down}di")
  expect set_aside.lines().has("SnPb B50: -") and set_aside.contains("1 SnPb 2 1 1 75.0% -")
}

test "more failures lower a forecast, until the curve has the life" {
  (has_third, expected) =
    each((false, "SnPb B63: about 105 cycles (forecast)"), (true, "SnPb B63: 70 cycles"))
  var lot = cracked_lot.with_cells("A2", "open", from: 1802)
  if has_third { lot = lot.with_cells("A3", "open", from: 2102) }
  var bench = Bench.open(lot.plan(), lot.log())
  expect bench.press("").lines().has(expected)
}

test "s takes in a new shape, and keeps the old one if the new is wrong" {
  var bench = Bench.open(cracked_lot.plan(), cracked_lot.log())
  expect bench.press(each("", "z")).lines().has(first_forecast)
  for (shape, age, notice) in [
    (2.5, 158, "Saved"),
    (1.0, 348, "Saved"),
    (21.0, 348, "b_life.shape"),
  ] {
    io.save(app.plan_file, Lot { ..cracked_lot, b_life: (63, shape) }.plan())
    screen = bench.press("s")
    expect screen.lines().has("SnPb B63: about {age} cycles (forecast)") and screen.contains(notice)
  }
}

test "a forecast follows a removal, a restart and an undo" {
  var bench = Bench.open(cracked_lot.plan(), cracked_lot.log(to: 601))
  expect bench.press("{down}ry").lines().has("SnPb B63: -")
  lower = "SnPb B63: about 128 cycles (forecast)"
  expect bench.log(cracked_lot.lines(from: 602)).lines().has(lower)

  bench = Bench.start()
  expect bench.press(down).lines().has(lower)
  _ = bench.press("uy")
  expect bench.settle().lines().has(first_forecast)
}

test "dismissing a design's only failure takes its forecast away, until that's undone" {
  lot = large_lot.with_cells("A1", "open", from: 1502, to: 1506)
  var bench = Bench.open(lot.plan(), lot.log())
  expect bench.press("").lines().has(first_forecast)
  expect bench.press(each("dy", "di")).lines().has("SnPb B63: -")
  _ = bench.press("uy")
  expect bench.settle().lines().has(first_forecast)
}

test "no B-life is shown while there are no results" {
  var bench = Bench.open(trial_plan_with_b63(), long_log_of(["....", "x..."]))
  expect not bench.press("").contains("B63")
  expect bench.settle().lines().has("Lead B63: about 2 cycles (forecast)")
  expect not bench.press("{down}rys").contains("B63")
  expect bench.finish_saving().contains("B63")

  io.save(app.log_file, log_of(["x..."]))
  screen = bench.settle()
  expect screen.contains("ends before a decision") and not screen.contains("B63")
}

test "a forecast is called one at any width, however long its design's name is" {
  name = each(
    "L",
    "Lead ".repeat(30) + "x",
    "鉛".repeat(50),
    `a\t\u0001`.repeat(30) + "x",
    "👩‍🔬".repeat(50),
  )
  columns = each(0, 12, 20, 31, 32, 33, 40, 79, 80, 200)
  var bench =
    Bench.open(trial_plan_with_b63().replace("Lead", name), log_of(["....", "x..."]), (columns, 24))
  screen = bench.press("")
  expect screen.contains("B63") == (columns >= 32)
  expect screen.contains("B63: about 2 cycles (forecast)") == (columns >= 32)
}

test "the B-life and the curves both fit at 80 by 24 with every warning, and no question hides it" {
  lot = flickering_lot
  var bench = Bench.open(lot.plan(), lot.log())
  io.save(app.plan_file, Lot { ..lot, b_life: (63, 3.0) }.plan())
  _ = bench.press("s{down}d")
  _ = bench.log(lot.lines(3100, 3101) + lot.lines(2, 3))
  io.remove(app.log_file)
  expect bench.wait().lines().has("SnPb B63: 55 cycles")
  screen = bench.press("n")
  expect bench.warning_count() == 5
  expect screen.lines().has("SnPb B63: 55 cycles") and screen.contains("100%┤")
}
