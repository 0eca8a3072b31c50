// A decisions.json that's lost, put back or shared while the board is open.
import io
import system { FakeDisk }
import ../app
import ../decision_store { decisions_file }
import ../decisions
import ../fixtures { log_header, log_of, log_rows, long_log_of, plan_json, time_of_row }
import ../lot { cracked_lot, sensitive_lot }
import ../view { Bench, decisions_on_disk, down, panels_in, up }

with Fs, Disk, FileInfo, FileControl = FakeDisk.new()

const two_dropped = "2 decisions were dropped"
const unread = "Not recorded: decisions.json has a decision that the board hasn't read. Press s."

test "s says how many decisions it dropped, until the next key" {
  var bench = Bench.open(sensitive_lot.plan(), sensitive_lot.log())
  _ = bench.press("ry{down}ry{each("", "z")}")
  io.remove(decisions_file)
  expect bench.save().ages == ["100 running", "100 running", "100 running"]

  for _ in 0..10 { bench.outlast_notice() }
  expect bench.log(sensitive_lot.lines(3002, 3010)).contains(two_dropped)
  screen = bench.press(each("x", "z", "s", "r", "\x1b", up))
  expect not screen.contains("dropped")
}

test "the key that ends the warning also does its own job, and a click doesn't end it" {
  var bench = Bench.open(plan_json, log_of(["...."]))
  _ = bench.press("ry{down}ry{up}")
  io.remove(decisions_file)
  _ = bench.press("s")
  expect bench.press("\x1b[<0;3;10M\x1b[<0;3;10m").contains(two_dropped)
  expect bench.controls.selected == 2
  expect bench.press(down).contains("B2 has survived 1 cycle.")
}

test "a failure of the demo's logger waits behind the warning" {
  var bench = Bench.open(plan_json, log_of(["...."]))
  _ = bench.press("ry{down}ry")
  io.remove(decisions_file)
  _ = bench.press("s")
  bench.controls.exchange.refuse("The demo can't log")
  bench.outlast_notice()
  screen = bench.press("")
  expect screen.contains(two_dropped) and not screen.contains("demo")
  expect bench.press("x").contains("The demo can't log")
}

test "only decisions that stood, and no longer do, count as dropped" {
  var bench = Bench.open(plan_json, log_of(["...."]))
  _ = bench.press("ry{down}ry")
  older = io.read(decisions_file)
  _ = bench.press("uy")
  _ = bench.settle()
  _ = bench.press("{down}ry{down}ryuy")
  _ = bench.settle()
  expect not bench.press("s").contains("dropped")

  // The older copy has as many that stand, but A2's takes the place of B1's.
  io.save(decisions_file, older)
  expect bench.press("s").contains("1 decision was dropped")
}

test "dropped decisions are told of even if the table then isn't saved" {
  var bench = Bench.open(plan_json, log_of(["...."]))
  _ = bench.press("ry{down}ry")
  io.remove(decisions_file)
  match each(0..3) {
    0 => Fs.free_bytes = 0
    1 => io.append_lines(app.log_file, log_rows(["...."]))
    else => io.save(app.log_file, log_header)
  }

  screen = bench.press("s")
  expect screen.contains(two_dropped) and not screen.contains("Saved")
}

test "a long save tells of dropped decisions when it ends, and one that keeps the board drops none" {
  var bench = Bench.open(plan_json, long_log_of(["....", "x..."]))
  _ = bench.settle()
  _ = bench.press("di{down}ry")
  io.remove(decisions_file)
  _ = bench.press("s")
  has_log = each(true, false)
  if not has_log { io.remove(app.log_file) }
  screen = bench.finish_saving()
  expect screen.contains("Saved") and screen.contains(two_dropped) == has_log
}

test "the warning of dropped decisions takes no more room than the confirmation" {
  var bench = Bench.open(plan_json, log_of(["....", "x..."]))
  _ = bench.press("{down}ry")
  io.remove(decisions_file)
  screen = bench.press("s")
  expect screen.lines().has("1 decision was dropped. Saved results.csv at 2 cycles.")
  expect panels_in(screen) == panels_in(bench.press("s"))
}

test "decisions that are put back aren't saved over, and s takes them in" {
  var bench = Bench.open(cracked_lot.plan(), cracked_lot.log())
  _ = bench.press("{down}ry{down}ry")
  io.rename(decisions_file, "elsewhere.json")
  if each(true, false) { _ = bench.press("s") } else { bench = Bench.start() }
  io.rename("elsewhere.json", decisions_file)
  saved = io.read(decisions_file)

  unplugged = cracked_lot.with_cells("A2", "open").with_cells("A3", "open")
  _ = bench.log(unplugged.lines(3002, 3301))
  for keys in ["{up.repeat(4)}dy", "di", "{down.repeat(4)}ry"] {
    expect bench.press(keys).contains(unread) and io.read(decisions_file) == saved
  }

  ages: List<Text> = ["50 failed", "100 removed", "100 removed", "110 running"]
  expect bench.save().ages == ages + ["110 running"]
  expect bench.press("ry").contains("Recorded the removal of B1.")
  if each(false, true) { bench = Bench.start() }
  expect bench.save().ages == ages + ["110 removed"]
}

test "a decision that's undone by hand counts as unread, until s drops it" {
  var bench = Bench.open(cracked_lot.plan(), cracked_lot.log())
  _ = bench.press("{down}ry")
  edited = io.read_text(decisions_file)
    .replace(`"recorded"`, `"undone": "2027-01-09T00:00:00Z", "recorded"`)
  io.save(decisions_file, edited)
  expect bench.press("{down}ry").contains(unread)

  expect bench.press("s").contains("1 decision was dropped. Saved results.csv at 100 cycles.")
  expect bench.save().ages[1] == "100 running"
  expect bench.press("ry").contains("Recorded the removal of A3.")
  expect decisions_on_disk().map(decision => "{decision.sample} {decision.undone is none}")
    == ["A2 false", "A3 true"]
}

test "a second board's decision isn't saved over, as after the folder is replaced by a copy" {
  var first = Bench.open(cracked_lot.plan(), cracked_lot.log())
  _ = first.press("{down.repeat(3)}ry")
  var second = Bench.start()
  _ = second.press("{down}ry")
  expect first.press(each("{down}ry", "uy")).contains(unread)

  var restarted = Bench.start()
  expect restarted.save().ages
    == ["50 failed", "100 removed", "100 running", "100 removed", "100 running"]
}

test "a decisions.json that can't be read isn't saved over, since it may hold decisions" {
  var bench = Bench.open(plan_json, log_of(["...."]))
  _ = bench.press("ry")
  damaged = io.read_text(decisions_file).first_bytes(each(0, 60))
  io.save(decisions_file, damaged)
  expect bench.press(each("{down}ry", "uy")).contains("Not recorded: can't read decisions.json")
  expect io.read_text(decisions_file) == damaged
}

// Two boards have the same folder. At each visit something may happen first, and then one of them
// removes a sample, or undoes its removal.
data Visit { first: Handling?, on_second: Bool, row: Row }
type Handling = save | back_up | restore | lose
type Visits = List<Visit> where it.size == 12
type Row = Size where it < 4

fn decisions_in_folder() -> List<decisions.Decision> {
  if io.exists(decisions_file) { decisions_on_disk() } else { [] }
}

test "taking or undoing a decision never wipes out another that was in the folder" (
  visits: Visits,
) {
  var boards = [Bench.open(plan_json, log_of(["...."])), Bench.start()]
  var backup = List<decisions.Decision>()
  for step, visit in visits {
    edit bench = boards[Int(visit.on_second)]
    bench.now = time_of_row(step)
    match visit.first {
      some(:save) => _ = bench.press("s")
      some(:back_up) => backup = decisions_in_folder()
      some(:restore) => io.save(decisions_file, decisions.encode(backup))
      some(:lose) => io.remove(decisions_file)
      none => {}
    }

    (before, known) = (decisions_in_folder(), copy bench.state.made)
    name = bench.state.board.channels[visit.row].name
    is_undo = bench.state.last_decision(visit.row) is not none
    _ = bench.press(up.repeat(3) + down.repeat(visit.row) + if is_undo { "uy" } else { "ry" })

    after = decisions_in_folder()
    for decision in before {
      undone = decisions.Decision { ..decision, undone: bench.now }
      expect after.has(decision) or (is_undo and decision.sample == name and after.has(undone))
    }

    // A file that only lacks decisions is no reason to refuse.
    expect (bench.state.made != known) == before.all(decision => known.has(decision))
  }
}
