// A history has a character for each cycle, from cycle 0: a dot for a good reading, x for a bad
// one, a space for none, d for a dismissal and r for a removal. Three bad readings are a failure.
fn after(history: Str) -> (Outcome, Int) {
  var joint = Sample.new(3)
  for cycles, mark in history.bytes {
    match mark {
      '.' => joint.observe(:good, cycles)
      'x' => joint.observe(:bad, cycles)
      'd' => joint.dismiss_fault()
      'r' => joint.remove()
      else => {}
    }
  }

  (joint.outcome, joint.age)
}

test "a failure takes bad readings in a row, and dates from the last good one" {
  expect after("...xx") == (:running, 2)
  expect after("...xxx") == (:failed, 2)
  expect after(".xx.xx.") == (:running, 6)
  expect after("xxx") == (:failed, 0)
}

test "a missing reading neither ends a bad run nor adds age" {
  expect after("..x x x") == (:failed, 1)
  expect after("..   ") == (:running, 1)
}

test "a crack that closes again is still a failure" { expect after("..xxx...") == (:failed, 1) }

test "a removed sample keeps its age, whatever its empty channel reads" {
  expect after("...rxxxx..d") == (:removed, 2)
  expect after("...xxxxr") == (:removed, 2)
}

test "a failure that's set aside leaves the age of the last good reading before the decision" {
  expect after("..xxx..d") == (:running, 6)
  expect after("..xxx..x d") == (:running, 6)
  expect after("..xxx..xr..r") == (:removed, 6)
  expect after("..xxx..xxxdxxx..") == (:failed, 6)
}

test "after a dismissal a sample ages again, and needs a whole new run to fail" {
  expect after("..xxxd..") == (:running, 7)
  expect after("..xxxdxx") == (:running, 1)
  expect after("..xxxdxxx") == (:failed, 1)
}
