import ./fixtures { time_of_row }
import ./problems { Problem }

const header = "time,celsius,A1,A2\n"

fn new_parser() -> Parser { Parser.new(["A1", "A2"], 90s) }

fn read_all(log: [u8]) -> (List<Reading>, Parser) {
  var parser = new_parser()
  readings = parser.add(log).map(row => row.reading)
  (readings, parser)
}

fn times_of(minutes: [Int]) -> List<Moment> { minutes.map(minute => time_of_row(minute)) }

fn sound_rows(minutes: [Int]) -> Text {
  minutes.map(minute => "{time_of_row(minute)},20,1,1\n").join("")
}

fn times_read(minutes: [Int]) -> List<Moment> {
  read_all(header + sound_rows(minutes)).0.map(reading => reading.time)
}

test "columns are found by name, as a spreadsheet or a logger writes them" {
  row = "+1.5E+00,\"a, b\", -40.5,1970-01-01T01:01:00+01:00,0.25\r\n"
  (readings, parser) =
    read_all("\u{feff}A2,note, celsius,time,A1\r\n\r\n{row},,,{time_of_row(2)},\r\n")
  expect readings == [
    Reading { time: time_of_row(1), celsius: -40.5, resistances: [:ohms(0.25), :ohms(1.5)] },
    Reading { time: time_of_row(2), celsius: none, resistances: [none, none] },
  ]
  expect parser.problems.count == 0
}

test "a header has to name each column once" {
  (names, reason) = each(
    ("time,celsius,A1", "it has no column named A2"),
    ("time,A1,A2", "it has no column named celsius"),
    ("time,celsius,A1,A2,A1", "it has two columns named A1"),
  )
  (readings, parser) = read_all("{names}\n{header}{sound_rows([1])}")
  expect readings.is_empty() and parser.header_problem() == reason
}

test "a blank cell is just missing, and an unreadable one is reported" {
  (readings, parser) = read_all("{header}{time_of_row(1)},,,1\n{time_of_row(2)},20,1,ERR\n")
  expect readings == [
    Reading { time: time_of_row(1), celsius: none, resistances: [none, :ohms(1.0)] },
    Reading { time: time_of_row(2), celsius: 20.0, resistances: [:ohms(1.0), none] },
  ]
  expect parser.problems.count == 1
  expect parser.problems.latest == Problem { line: 3, reason: "the resistance of A2 is unreadable" }
}

test "a thermocouple's error code is reported, and the row's resistances still count" {
  (readings, parser) = read_all("{header}{sound_rows([1])}{time_of_row(2)},9.9E+37,1,open\n")
  expect readings[1]
    == Reading { time: time_of_row(2), celsius: none, resistances: [:ohms(1.0), :open] }
  expect parser.problems.latest == Problem { line: 3, reason: "its temperature is unreadable" }
}

test "a damaged, repeated or backward row is left out and reported" {
  damaged = each(
    "{time_of_row(2)},20,1",
    "noon,20,1,1",
    "{time_of_row(2)},\"20,1,1",
    "{time_of_row(1)},20,1,1",
    "{time_of_row(0)},20,1,1",
  )
  (readings, parser) = read_all("{header}{sound_rows([0, 1])}{damaged}\n{sound_rows([2])}")
  expect readings.map(reading => reading.time) == times_of([0, 1, 2])
  expect parser.problems.count == 1 and parser.problems.latest?.line == 4
}

test "a lone time in the future is left out, and not the rows after it" {
  minutes = each([999_999, 0, 1, 2], [0, 999_999, 1, 2], [0, 1, 999_999, 2])
  expect times_read(minutes) == times_of([0, 1, 2])
  expect read_all(header + sound_rows(minutes)).1.problems.count == 1
}

test "a real gap delays one row, and loses none" {
  expect times_read([0, 1, 60]) == times_of([0, 1])
  expect times_read([0, 1, 60, 120, 121]) == times_of([0, 1, 60, 120, 121])
}

test "readings always come out in order of time" (minutes: List<u8>) {
  times = times_read(minutes.map(minute => Int(minute % 8)))
  for i in 1..times.size { expect times[i - 1] < times[i] }
}

test "it doesn't matter where the log is cut into pieces" {
  log = "{header}{time_of_row(1)},125,0.5,open\r\n"
    + "{time_of_row(2)},12.5,10.25,1\n{time_of_row(3)},20,1,1"
  cut = each(0..log.size)
  var parser = new_parser(), uncut = new_parser()
  first = parser.add(log.bytes[..cut])
  expect first + parser.add(log.bytes[cut..]) == uncut.add(log)
  expect read_all(log).0.size == 2
}

test "no bytes but new headings stop it from reading the rows after them" (noise: List<u8>) {
  (readings, parser) = read_all(concat([header, noise, "\n{sound_rows([1, 2])}"]))
  text = noise.utf8_lossy().lower_ascii().replace("\"", "")
  cells = text.replace("\n", ",").split(',').list()
  has_headings = ["time", "celsius", "a1", "a2"].count(name => text.contains(name)) >= 2
    or ["time", "celsius"].any(name => cells.count(cell => cell.trim().ends_with(name)) >= 2)
  is_reported =
    parser.header_problem() is not none or parser.problems.latest?.line == parser.line_number
  expect readings.last()?.time == time_of_row(2) or (has_headings and is_reported)
}

test "two different cells that end in the same name, or a name with a stray quote, count as names" {
  line = each("time,\0time", `A"2,A1`)
  (readings, parser) = read_all("{header}{line}\n{sound_rows([1, 2])}")
  expect readings.is_empty()
  expect parser.header_problem() is some(reason) and reason.starts_with("line 2 ")
}

test "later headings that are cut short are refused, by their line" {
  (readings, parser) = read_all("{header}time,celsius\n{sound_rows([1, 2])}")
  expect readings.is_empty() and parser.header_problem() == "from line 2, it has no column named A1"
}

test "a logger that restarts with its columns in another order doesn't swap two samples" {
  (readings, parser) =
    read_all("{header}{sound_rows([0, 1])}time,celsius,A2,A1\n{time_of_row(2)},20,open,1\n")
  expect readings[2].resistances == [:ohms(1.0), :open] and parser.problems.count == 0
}

test "a column that's given to something else is no longer read as the sample's" {
  (readings, parser) =
    read_all("{header}{sound_rows([0, 1])}time,celsius,A1,C7\n{time_of_row(2)},20,1,open\n")
  expect readings.size == 2
  expect parser.header_problem() == "from line 4, it has no column named A2"
}

// A run of the logger writes its headings, with two pairs of columns swapped, and then two rows.
data Run { swaps: [(Column, Column); 2], has_mark: Bool }
type Column = Size where it < 6
type Runs = List<Run> where 1 <= it.size <= 5

test "each value is read by the headings above it, however often they change" (runs: Runs) {
  // The last two columns are ignored, although their cells look like headings.
  names = ["time", "celsius", "A1", "A2", "trigger", "unit"]
  var log = "", order = [0, 1, 2, 3, 4, 5], logged = List<Reading>()
  for run in runs {
    for (one, other) in run.swaps { order.swap(one, other) }
    if run.has_mark { log.add("\u{feff}") }
    log.add(order.map(column => Text(names[column])).join(",") + "\n")
    for _ in 0..2 {
      moment = time_of_row(logged.size)
      cells: List<Text> = ["{moment}", "20", "1", "open", "time", "celsius"]
      log.add(order.map(column => cells[column]).join(",") + "\n")
      logged.push(Reading { time: moment, celsius: 20.0, resistances: [:ohms(1.0), :open] })
    }
  }

  (readings, parser) = read_all(log)
  expect readings == logged and parser.problems.count == 0
}

// How a logger restarts: what's left of the row that it was writing, and how it writes its
// headings.
data Outage { kept_bytes: KeptBytes, has_nuls: Bool, swaps: Swaps, style: Style }
type KeptBytes = Size where it <= 48
type Swaps = List<(Column, Column)> where it.size <= 2
type Style = plain | capitals | quoted | marked

test "whatever headings follow a broken row, the rows below are read rightly or the line is named" (
  outage: Outage,
  are_numbers: Bool,
) {
  (first, second) = if are_numbers { ("1", "2") } else { ("A1", "A2") }
  names = ["time", "celsius", first, second, "set_celsius", "unit"]
  row = "{time_of_row(0)},20,1,open,125,celsius"
  var order = [0, 1, 2, 3, 4, 5]
  for (one, other) in outage.swaps { order.swap(one, other) }

  plain = order.map(column => Text(names[column])).join(",")
  headings = match outage.style {
    :plain => plain
    :capitals => plain.replace("time", "Time").replace("celsius", "CELSIUS")
    :quoted => "\"{plain.replace(",", `","`)}\""
    :marked => "\u{feff}{plain}"
  }

  var log = "{names.join(",")}\n{row}\n{row.replace("{time_of_row(0)}", "{time_of_row(1)}")}\n"
  log.add(row.replace("{time_of_row(0)}", "{time_of_row(2)}").first_bytes(outage.kept_bytes))
  log.add("{"\0".repeat(if outage.has_nuls { 40 } else { 0 })}{headings}\n")
  cells = row.replace("{time_of_row(0)}", "{time_of_row(2)}").split(',').map(cell => Text(cell))
  log.add(order.map(column => cells[column]).join(",") + "\n")

  var parser = Parser.new([first, second], 90s)
  readings = parser.add(log).map(parsed => parsed.reading)
  expect readings.all(reading => {
    reading.celsius == 20.0 and reading.resistances == [:ohms(1.0), :open]
  })

  if parser.header_problem() is some(reason) {
    expect reason.contains("line 4") and not order.is_sorted()
  } else {
    expect readings.size == 3 and parser.problems.count <= 1
  }
}

test "a damaged row isn't taken for headings by its numbers, one name, or the words of every row" {
  sound = "20,1,2,time,celsius"
  damaged = each("{sound},1", "20,1,2", "20,1,2,A1", "checked A1 and 2 at this time")
  var parser = Parser.new(["1", "2", "A1"], 90s)
  readings = parser.add(
    "time,A1,celsius,1,2,trigger,unit\n{time_of_row(0)},1,{sound}\n"
      + "{time_of_row(1)},1,{damaged}\n{time_of_row(1)},1,{sound}\n"
  )
  expect readings.size == 2 and parser.problems.count == 1
}

test "moved headings are noticed by their samples' names alone" {
  (readings, parser) = read_all("{header}Date,Temp,A2,A1\n{sound_rows([0, 1])}")
  expect readings.is_empty()
  expect parser.header_problem() is some(reason) and reason.starts_with("line 2 ")
}
