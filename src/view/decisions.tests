// Removing a sample, dismissing a fault and undoing either, and the ages that those give.
import io
import system { FakeDisk }
import ../app
import ../decision_store { decisions_file }
import ../fixtures { log_of, log_rows, plan_json }
import ../lot { cracked_lot, plain_lot }
import ../view { Bench, down, up }

with Fs, Disk, FileInfo, FileControl = FakeDisk.new()

// B1's fixture is loose throughout cycle 21.
const loose_lot = plain_lot.with_cells("B1", "open", from: 602, to: 631)

const to_b1 = down + down

test "a removal is asked about first, and then outlasts the empty channel's readings" {
  var bench = Bench.open(plan_json, log_of(["....", "...."]))
  expect bench.press("r").contains("Was it removed intact, after 2 cycles?")
  expect bench.press(each("n", "\x1b")).contains("A1 Lead 1.0000 2 running")
  expect bench.press("ry").contains("Recorded the removal of A1.")
  screen = bench.log(log_rows(["x..."], 2))
  expect screen.contains("A1 Lead 2 removed") and screen.contains("1 Lead 1 0 1 100.0% -")

  bench.outlast_notice()
  expect bench.press("").contains("A1 was removed intact after 2 cycles")
}

test "a sample that fails while its removal is being asked about stays failed" {
  var bench = Bench.open(plan_json, log_of(["...."]))
  _ = bench.press("r")
  _ = bench.log(log_rows(["x..."], 1))
  screen = bench.press("y")
  expect screen.contains("A1 has failed") and screen.contains("A1 Lead open 1 FAILED")
}

test "a notice gives way when another sample is chosen" {
  var bench = Bench.open(plan_json, log_of(["...."]))
  expect bench.press("d").contains("A1 has no failure to dismiss.")
  expect bench.press(down).contains("A2 has survived 1 cycle.")
}

test "under z no decision is asked about or taken, and s still works" {
  var bench = Bench.open(cracked_lot.plan(), cracked_lot.log())
  _ = bench.press("{down}ryz")
  saved = io.read(decisions_file)
  for key in ["u", "y", "d", "y", "r", "y"] {
    expect not bench.press(key).contains("?") and io.read(decisions_file) == saved
  }

  expect bench.save().ages
    == ["50 failed", "100 removed", "100 running", "100 running", "100 running"]
}

test "no keys or clicks turn a sound sample into a failure" (choices: List<u8>) {
  var bench = Bench.open(plan_json, log_of(["....", "x..."]))
  for choice in choices.first_items(25) {
    events = bench.session.active_events()
    bench.session.send_event(events[choice % events.size])
    _ = bench.wait()
    expect bench.state.board.channels[1..].all(channel => channel.sample.outcome is not :failed)
  }
}

test "dismissing a fault takes the failure and its median off the board" {
  (key, figures) = each(("y", "1 Lead 2 0 0 100.0% -"), ("i", "1 Lead 1 0 1 100.0% -"))
  var bench = Bench.open(plan_json, log_of(["....", "x...", "...."]))
  expect bench.press("r").contains("A1 has failed, so it can't be removed intact.")
  expect bench.press("d{key}").contains(figures)

  expect bench.press("u").contains(
    "Undo its {if key == "y" { "dismissal" } else { "removal" }} at 1970-01-01 00:17:00 UTC?"
  )
  _ = bench.press("y")
  expect bench.wait().contains("1 Lead 1 1 0 50.0% 1")
  expect bench.press("u").contains("There's nothing to undo for A1.")
}

test "the question about a fault gives the age that the sample would get" {
  var bench = Bench.open(loose_lot.plan(), loose_lot.log())
  expect bench.press("{to_b1}d").contains("its age will be 100 cycles")
}

test "a dismissal gives the sample its age at once, with no further reading" {
  var bench = Bench.open(loose_lot.plan(), loose_lot.log())
  expect bench.press("{to_b1}dy").contains("B1 SAC305 1.0000 100 running")
  expect bench.save().rows[2] == "B1,SAC305,100,running,0,,1,,"
  expect bench.press("r").contains("Was it removed intact, after 100 cycles?")
  _ = bench.press("y")
  expect bench.save().rows[2] == "B1,SAC305,100,removed,0,2027-01-03T01:59:00.000Z,1,,"
}

test "a dismissal gives no age for cycles in which the sample wasn't measured" {
  lot = loose_lot.with_cells("B1", "", from: 2102)
  var bench = Bench.open(lot.plan(), lot.log())
  _ = bench.press("{to_b1}dy")
  expect bench.save().rows[2] == "B1,SAC305,70,running,0,,1,,"
}

test "a sample that cracked behind an old fault fails again at the age of its crack" {
  lot = loose_lot.with_cells("B1", "open", from: 1802)
  var bench = Bench.open(lot.plan(), lot.log())
  _ = bench.press("{to_b1}dy")
  expect bench.save().rows[2] == "B1,SAC305,60,running,0,,1,,"
  _ = bench.log(lot.lines(3002, 3005))
  expect bench.save().rows[2] == "B1,SAC305,60,running,0,,1,,"
  _ = bench.log(lot.lines(3006, 3006))

  if each(false, true) { bench = Bench.start() }
  expect bench.save().rows[2] == "B1,SAC305,60,failed,1,2027-01-03T02:04:00.000Z,1,,run"
  expect bench.press(to_b1).contains("2 SAC305 0 1 0 0.0% 60")
}

test "a sample taken out long after a fixture fault keeps the cycles that it survived since" {
  var bench = Bench.open(loose_lot.plan(), loose_lot.log())
  expect bench.save().rows[2] == "B1,SAC305,20,failed,1,2027-01-01T10:04:00.000Z,0,,run"
  expect bench.press(to_b1).contains("2 SAC305 0 1 0 0.0% 20")

  expect bench.press("di").contains("2 SAC305 0 0 1 100.0% -")
  removed = "B1,SAC305,100,removed,0,2027-01-03T01:59:00.000Z,0,,"
  expect bench.save().rows[2] == removed
  expect bench.log(loose_lot.lines(3002, 3301)).contains("110 cycles")
  expect bench.save().rows[2] == removed
}

test "a sample that never read good again is taken out at the age of its failure" {
  lot = plain_lot.with_cells("B1", "open", from: 1502)
  var bench = Bench.open(lot.plan(), lot.log())
  _ = bench.press("{to_b1}di")
  expect bench.save().rows[2] == "B1,SAC305,50,removed,0,2027-01-03T01:59:00.000Z,0,,"
}

test "a saved decision gives the cycles that were survived up to its own reading" {
  saved = """
    \{
      "decisions": [
        \{
          "sample": "B1",
          "action": "unplugged_intact",
          "after_reading": "2027-01-02T15:59:00.000Z",
          "recorded": "2027-01-08T17:34:30.211663Z"
        }
      ]
    }
    """

  io.save(decisions_file, saved)
  var bench = Bench.open(loose_lot.plan(), loose_lot.log())
  expect bench.save().rows[2] == "B1,SAC305,80,removed,0,2027-01-02T15:59:00.000Z,0,,"
}

test "undo brings back a failure with its old age and time" {
  var bench = Bench.open(loose_lot.plan(), loose_lot.log())
  _ = bench.press(to_b1 + each("diuy", "dyuy"))
  _ = bench.wait()
  expect bench.save().rows[2] == "B1,SAC305,20,failed,1,2027-01-01T10:04:00.000Z,0,,run"
}

test "u undoes the chosen sample's decisions, latest first, and never another's" {
  lot = plain_lot.with_cells("A1", "open", from: 302, to: 306)
  var bench = Bench.open(lot.plan(), lot.log(to: 601))
  for step, keys in ["dy", "ry", "{down}ry{up}"] {
    _ = bench.press(keys)
    _ = bench.log(lot.lines(602 + 300 * step, 901 + 300 * step))
  }

  for a1 in ["A1,SnPb,50,running,0,,1,,", "A1,SnPb,10,failed,1,2027-01-01T05:04:00.000Z,0,,run"] {
    _ = bench.press("uy")
    _ = bench.settle()
    expect bench.save().ages[1..] == ["40 removed", "50 running"]
    expect io.read_text(app.results_file).lines()[1] == a1
  }

  expect bench.press("u").contains("There's nothing to undo for A1.")
}
