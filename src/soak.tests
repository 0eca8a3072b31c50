import ./fixtures { small_plan, time_of_row }

// A trace has a character for each minute. H is at the hot limit, h just short of it, C is cold and
// a space has no reading. The result has a ^ under each soaked one. A hold takes three readings.
fn soaked(trace: Str, profile: Profile = small_plan().cycle) -> Text {
  var soak = Soak.new(profile), marks = ""
  for minute, mark in trace.bytes {
    celsius = if mark == 'H' { 125.0 } else if mark == 'h' { 124.99 } else { -40.0 }
    is_soaked = mark != ' ' and soak.add(Point { time: time_of_row(minute), celsius })
    marks.add(if is_soaked { "^" } else { "." })
  }

  marks
}

test "a hot hold is soaked from the dwell time to its end" {
  expect soaked("CHHHHHCCC") == "...^^^..."
}

test "a dip or a gap starts the hold again" {
  expect soaked(each("HHHhHHH", "HHH HHH")) == "..^...^"
  expect soaked("H H", Profile { ..small_plan().cycle, max_gap_seconds: 2m }) == "..^"
}

test "a hold that no cycle is waiting for is soaked too" {
  expect soaked("HHHCCC", Profile { ..small_plan().cycle, starts: :cold }) == "..^..."
}
