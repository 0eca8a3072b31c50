// What s saves, however the files have changed, and a save that takes several steps.
import io
import system { FakeDisk }
import ../app
import ../decision_store { decisions_file }
import ../fixtures { log_header, log_of, log_rows, long_log_of, plan_json }
import ../lot { cracked_lot, plain_lot }
import ../view { Bench, down, panels_in, table_after_restart, up, write_in_place }

with Fs, Disk, FileInfo, FileControl = FakeDisk.new()

type PlanEdit = original | tighter | reordered | shorter | unlogged | damaged

fn edited_plan(change: PlanEdit) -> Text {
  match change {
    :original => plan_json
    :tighter => plan_json.replace("2.4", "0.5")
    :reordered => plan_json.replace(`"A1", "A2"`, `"A2", "A1"`)
    :shorter => plan_json.replace(`"B1", "B2"`, `"B1"`)
    :unlogged => plan_json.replace("A2", "C7")
    :damaged => ""
  }
}

test "a table that can't be saved, or would be incomplete, leaves the last one alone" {
  var bench = Bench.open(plan_json, log_of(["...."]))
  io.save(app.results_file, "earlier")
  if each(true, false) {
    Fs.free_bytes = 0
    expect bench.press("s").contains("Not saved")
  } else {
    io.save(app.log_file, log_header)
    _ = bench.wait()
    expect not bench.press("s").contains("Saved")
  }

  expect io.read_text(app.results_file) == "earlier"
}

test "names that a spreadsheet would change are marked in the table, but not on the screen" {
  var bench = Bench.open(
    cracked_lot.plan().replace("B1", "001").replace("SAC305", "63/37"),
    cracked_lot.log().replace("B1", "001"),
  )
  screen = bench.press("")
  expect screen.contains("001 63/37 1.0000 100 running") and not screen.contains("'")
  expect bench.save().rows[3..]
    == ["A4,SnPb,100,running,0,,0,,", `"'001","'63/37","100","running","0","","0","",""`]
}

test "s saves a correction that was written in place along with new rows" {
  lot = plain_lot.with_cells("A1", "9", from: 302, to: 306)
  var bench = Bench.open(lot.plan(), lot.log())
  expect bench.press("").contains("A1 SnPb 1.0000 10 FAILED")

  write_in_place(app.log_file, plain_lot.log(to: 3031))
  if each(true, false) { _ = bench.settle() }
  expect bench.save().ages == ["101 running", "101 running", "101 running"]
  expect bench.press("").contains("A1 SnPb 1.0000 101 running")
}

test "the chosen sample stays chosen through a change of plan, if it's still there" {
  (keys, version, chosen) =
    each((1, PlanEdit.reordered, "A2"), (3, PlanEdit.shorter, "A1"), (2, PlanEdit.shorter, "B1"))
  var bench = Bench.open(plan_json, log_of(["...."]))
  io.save(app.plan_file, edited_plan(version))
  expect bench.press(down.repeat(keys) + "s").contains("Saved")
  expect bench.press("ry").contains("Recorded the removal of {chosen}.")
}

// What's done to the test's folder while the board is open. `correct` flips an early reading in
// place, and may add a cycle too.
type Change =
  | correct(Row, adds_rows: Bool)
  | plan(PlanEdit)
  | lose_decisions
  | damage_decisions
  | remove(Row)

type Changes = List<Change> where it.size == 6
type Row = Size where it < 4

test "however the files are changed, s saves what a restart would, or nothing" (changes: Changes) {
  // The blank line keeps the corrections far from the log's end.
  var early = ["1", "1", "1", "1"], cycles = 3
  var later = " ".repeat(70_000) + "\n" + log_rows(["...."], 2)
  var bench = Bench.open(plan_json, log_of(["...."]))
  for change in [Change.correct(0, adds_rows: false)] + changes {
    match change {
      :correct(row, adds_rows) => {
        early[row] = if early[row] == "1" { "9" } else { "1" }
        if adds_rows {
          later.add(log_rows(["...."], cycles))
          cycles += 1
        }

        second = log_rows(["...."], 1).replace(",1,1,1,1\n", ",{early.join(",")}\n")
        write_in_place(app.log_file, log_of(["...."]) + second + later)
      }
      :plan(version) => io.save(app.plan_file, edited_plan(version))
      :lose_decisions => io.remove(decisions_file)
      :damage_decisions => io.save(decisions_file, "")
      :remove(row) => _ = bench.press(up.repeat(3) + down.repeat(row) + "ry")
    }

    _ = bench.settle()
    io.save(app.results_file, "earlier")
    screen = bench.press("s")
    expected = table_after_restart()
    expect io.read_text(app.results_file) == (expected else "earlier")
    expect screen.contains("Saved") == (expected is not none)
    if expected is not none {
      var restarted = Bench.start()
      expect panels_in(screen) == panels_in(restarted.press("s"))
    }
  }
}

test "a long save shows that it's working, takes no decision, and can be quit" {
  var bench = Bench.open(plan_json, long_log_of(["....", "x..."]))
  _ = bench.settle()
  screen = bench.press("{down}sry")
  expect screen.contains("Reading readings.csv again: 41%") and screen.ends_with("\nq quit")
  if each(true, false) {
    _ = bench.press("q")
    expect bench.session.has_quit() and not io.exists(app.results_file)
  } else {
    expect bench.finish_saving().contains("Saved results.csv at 2 cycles.")
    expect not io.exists(decisions_file)
    expect bench.press("ry").contains("Recorded the removal of A2.")
  }
}

test "a long save takes in a plan or decisions that change meanwhile" {
  var bench = Bench.open(plan_json, long_log_of(["....", "x..."]))
  _ = bench.settle()
  _ = bench.press("dis")
  if each(true, false) {
    io.remove(decisions_file)
  } else {
    io.save(app.plan_file, edited_plan(each(PlanEdit.tighter, PlanEdit.damaged)))
  }

  _ = bench.finish_saving()
  expect io.exists(app.results_file) == (table_after_restart() is not none)
  if table_after_restart() is some(expected) { expect io.read_text(app.results_file) == expected }
}

test "a long save ends even though the log grows at every step" {
  var bench = Bench.open(plan_json, long_log_of(["....", "x..."]))
  _ = bench.settle()
  _ = bench.press("s")
  _ = bench.log(log_rows(["...."], 2))
  expect bench.log(log_rows(["...."], 3)).contains("Saved results.csv at 4 cycles.")
}

test "a correction in place that lands at any step of a long save is in the table" {
  var bench = Bench.open(plan_json, long_log_of(["....", "x..."]))
  _ = bench.settle()
  _ = bench.press("s")
  for _ in 0..each(0, 1) { _ = bench.wait() }

  corrected = long_log_of(["....", "x..."]).replace("open", "1.00")
  write_in_place(app.log_file, corrected + log_rows(["...."], 2))
  expect bench.finish_saving().contains("Saved results.csv at 3 cycles.")
  expect io.read_text(app.results_file) == table_after_restart()
}

test "wherever and whenever a long log is corrected, s saves one version of it" {
  // Each cycle is in a piece of its own, and the last is added with the correction.
  padding = "{" ".repeat(9999)}\n".repeat(105)
  corrected = each(0..3)
  var before = Text(log_header), after = Text(log_header)
  for cycle in 0..3 {
    rows = log_rows([if cycle == corrected { "x..." } else { "...." }], cycle)
    before.add(rows + padding)
    after.add(rows.replace("open", "1.00") + padding)
  }

  var bench = Bench.open(plan_json, before)
  _ = bench.press("s")
  for _ in 0..each(0..3) { _ = bench.wait() }
  write_in_place(app.log_file, after + log_rows(["...."], 3))
  expect bench.finish_saving().contains("Saved results.csv at 4 cycles.")
  expect io.read_text(app.results_file) == table_after_restart()
}
