// A trace has a character for each minute. H and C are at the limits, h and c just short of them,
// a dash is in the middle, and a space has no reading. A hold takes three readings. The hot and
// cold thirds of the range begin at W and K, and w and k are just outside them.

const hot_first = Profile {
  hot_celsius: 125.0,
  cold_celsius: -40.0,
  dwell_seconds: 2m,
  max_gap_seconds: 90s,
}

table temperature(mark: Char) -> Celsius? {
  'H'  => 125.0
  'h'  => 124.99
  'W'  => 70.0
  'w'  => 69.99
  '-'  => 40.0
  'k'  => 15.01
  'K'  => 15.0
  'c'  => -39.99
  'C'  => -40.0
  else => none
}

fn after(trace: Str, profile: Profile = hot_first) -> Counter {
  var counter = Counter.new(profile)
  for minute, mark in trace.char_list() {
    if temperature(mark) is some(celsius) {
      counter.add(Point { time: Moment.epoch() + 1m * minute, celsius })
    }
  }

  counter
}

fn counts(trace: Str) -> (Int, Int) {
  counter = after(trace)
  (counter.completed, counter.rejected)
}

test "a cycle counts as soon as its second hold is long enough" {
  expect counts("-HHH-CC") == (0, 0)
  expect counts("-HHH-CCC") == (1, 0)
  expect counts("HHHCCCHHHCCC") == (2, 0)
}

test "a hold that's short, shallow or broken spoils its cycle" {
  spoiled = each("HH-CCC", "HHH-CC", "hhh-CCC", "HHH-ccc", "HHhHH-CCC", "HHH-CC CC")
  expect counts("{spoiled}-HHH-CCC") == (1, 1)
}

test "two spoiled cycles don't add up to a good one" {
  expect counts("HHH-ccc-hhh-CCC-H") == (0, 2)
  expect counts("HH-CCC-HHH-CC-H") == (0, 2)
}

test "a long or repeated hold counts once" {
  expect counts("HHHHHHHHH-CCCCCCCCC") == (1, 0)
  expect counts("HHH-HHH-CCC-CCC-HHH") == (1, 0)
}

test "a wobble after a hold doesn't spoil it" { expect counts("HHHhH-h-c-CCC") == (1, 0) }

test "a swing ends only on a return from the far third to the starting third" {
  expect counts("HHH-KW-CCC") == (0, 1)
  expect counts(each("HHH-kW-CCC", "HHH-Kw-CCC")) == (1, 0)
}

test "a gap of exactly the limit is allowed" {
  expect after("H H-C C", Profile { ..hot_first, max_gap_seconds: 2m }).completed == 1
}

test "a cycle begins at the extreme that the plan names" {
  expect counts("CCC-HHH") == (0, 0)
  expect after("CCC-HHH", Profile { ..hot_first, starts: :cold }).completed == 1
}

test "the hold in progress is timed" {
  expect after("-HH").held() == 1m and after("-HH").awaited() == :hot
  expect after("HHH-").held() is none and after("HHH-").awaited() == :cold
}

// The model cuts a trace where it turns warm again, and looks for both holds in each piece.
fn plain_count(trace: Str) -> Int {
  var swings: List<Text> = [""]
  for mark in trace.chars {
    last = swings[swings.size - 1]
    if mark is 'H' | 'h' and (last.has('C') or last.has('c')) { swings.push("") }
    swings[swings.size - 1].push_char(mark)
  }

  swings.count(swing => swing.contains("HHH") and swing.contains("CCC"))
}

test "the count agrees with a plain model" (runs: List<u8>) {
  pieces = ["HHH", "CCC", "HHH", "CCC", "H", "C", "h", "c", "-", " "]
  trace = runs.map(run => pieces[run % pieces.size]).join("")
  expect after(trace).completed == plain_count(trace)

  mirrored = trace.bytes.map(mark => "CcHh- "["HhCc- ".find(mark) else panic("a mark of a piece")])
  cold_first = Profile { ..hot_first, starts: :cold }
  expect after(mirrored.utf8_lossy(), cold_first).completed == plain_count(trace)
}
