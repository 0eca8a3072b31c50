// A history has a character for each cycle, from cycle 0: a dot for a good reading, x for a bad
// one, a space for none, d for a dismissal and r for a removal. Three bad readings are a failure.
fn sample_after(history: Str, intermittent: Intermittent?, run: RunLength = 3) -> Sample {
  var joint = Sample.new(run, intermittent)
  for cycles, mark in history.bytes {
    match mark {
      '.' => joint.observe(:good, cycles)
      'x' => joint.observe(:bad, cycles)
      'd' => joint.dismiss_fault()
      'r' => joint.remove()
      else => {}
    }
  }

  joint
}

fn after(history: Str) -> (Outcome, Int) {
  joint = sample_after(history, none)
  (joint.outcome, joint.age)
}

test "a failure takes bad readings in a row, and dates from the last good one" {
  expect after("...xx") == (:running, 2)
  expect after("...xxx") == (:failed, 2)
  expect after(".xx.xx.") == (:running, 6)
  expect after("xxx") == (:failed, 0)
}

test "a missing reading neither ends a bad run nor adds age" {
  expect after("..x x x") == (:failed, 1)
  expect after("..   ") == (:running, 1)
}

test "a crack that closes again is still a failure" { expect after("..xxx...") == (:failed, 1) }

test "a removed sample keeps its age, whatever its empty channel reads" {
  expect after("...rxxxx..d") == (:removed, 2)
  expect after("...xxxxr") == (:removed, 2)
}

test "a failure that's set aside leaves the age of the last good reading before the decision" {
  expect after("..xxx..d") == (:running, 6)
  expect after("..xxx..x d") == (:running, 6)
  expect after("..xxx..xr..r") == (:removed, 6)
  expect after("..xxx..xxxdxxx..") == (:failed, 6)
}

test "after a dismissal a sample ages again, and needs a whole new run to fail" {
  expect after("..xxxd..") == (:running, 7)
  expect after("..xxxdxx") == (:running, 1)
  expect after("..xxxdxxx") == (:failed, 1)
}

const three_in_six = Intermittent { events: 3, within_cycles: 6 }

fn flickered(history: Str) -> (Cause?, Int) {
  joint = sample_after(history, three_in_six)
  (joint.failed_by, joint.age)
}

test "a full set of recent events is a failure, at the age of the earliest" {
  expect flickered("..x.x.") == (none, 5)
  expect flickered("..x.x.x") == (:events, 1)
  expect flickered("..x.x.x..xxx") == (:events, 1)
  expect after("..x.x.x") == (:running, 5)
}

test "an event is recent up to the window's very end" {
  expect flickered("..x.x...x") == (:events, 1)
  expect flickered("..x.x....x") == (none, 8)
  expect flickered("..x..x...x.x") == (:events, 4)
}

test "a missing reading neither ends an event nor makes it old" {
  expect flickered(".x x.x") == (none, 4)
  expect flickered(".x.x.         x") == (:events, 0)
}

test "whichever rule is met first stands" {
  expect flickered("..x.xxx.x") == (:run, 3)
  expect flickered("..x.x.xxx") == (:events, 1)
  expect sample_after("..x.x.x", three_in_six, run: 1).failed_by == :run
}

test "setting events aside gives the age of the last good reading, and a whole new set" {
  expect flickered("..x.x.xr") == (none, 5)
  expect flickered("..x.x.x..d") == (none, 8)
  expect flickered("..x.x.xdx.x") == (none, 9)
  expect flickered("..x.x.xdx.x.x") == (:events, 5)
  expect flickered("..x.xdx.x") == (none, 7)
}
