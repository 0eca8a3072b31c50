// Lot 7: the test in README.md, as a plan and a log that a test can vary.
//
// Line 1 of the log has the headings, and rows come once a minute from 2027-01-01T00:00:00Z. A
// cycle is 30 rows: 3 at 40 °C, 12 at 126, 3 at 40 and 12 at -41. So cycle 50 ends at line 1501,
// and the whole log of 100 cycles at line 3001. Every resistance is 1, unless a test changes it.
import time

pub const last_line = 3001

// The defaults are README.md's first plan. The design SAC305 always has just B1.
pub data Lot {
  snpb_samples: List<Text> = ["A1", "A2"],
  snpb_max_ohms: F64 = 1.2,
  snpb_max_rise_percent: Int? = none,
  // If so, 3 events within 10 cycles fail a sample.
  has_intermittent: Bool = false,
  // The percentage and the shape.
  b_life: (Int, F64)? = none,
  starts_cold: Bool = false,
  dwell_seconds: Int = 600,
  // Where two change the same cell, the later one wins.
  changes: List<Change> = [],
}

pub data Change { from: Int, to: Int, effect: Effect }

pub type Effect =
  | cell(column: Text, text: Text)
  | hot_cell(column: Text, text: Text)
  | clock_off(Duration)
  | written_as(Text)

pub const plain_lot = Lot {}

// With both of README.md's settings that catch more cracks.
pub const sensitive_lot = Lot {
  snpb_max_ohms: 5.0,
  snpb_max_rise_percent: 20,
  has_intermittent: true,
}

// The same, in which each sample has three or four events from 50 cycles on.
pub const flickering_lot = sensitive_lot
  .with_cells_on("A1", "open", [1510, 1660, 1810])
  .with_cells_on("A2", "open", [1510, 1660, 1840, 1960])
  .with_cells_on("B1", "open", [1510, 1660, 1840])

// With four samples of SnPb, and its B63.
pub const large_lot = Lot { snpb_samples: ["A1", "A2", "A3", "A4"], b_life: (63, 3.0) }

// The same, in which A1 cracks after 50 cycles.
pub const cracked_lot = large_lot.with_cells("A1", "open", from: 1502)

// The column has this text on these lines, or on all of them.
pub fn Lot.with_cells(
  self,
  column: Str,
  text: Str,
  from: Int = 2,
  to: Int = Int.max_value(),
) -> Lot {
  @with_change(from, to, :cell(column, text))
}

// The same, but only on the rows at 126 °C.
pub fn Lot.with_hot_cells(self, column: Str, text: Str, from: Int = 2) -> Lot {
  @with_change(from, Int.max_value(), :hot_cell(column, text))
}

// The same, on each of these single lines.
pub fn Lot.with_cells_on(self, column: Str, text: Str, lines: [Int]) -> Lot {
  added = lines.map(line => Change { from: line, to: line, effect: :cell(column, text) })
  Lot { ..self, changes: @changes + added }
}

pub fn Lot.with_clock_off(self, offset: Duration, from: Int, to: Int = Int.max_value()) -> Lot {
  @with_change(from, to, :clock_off(offset))
}

// This text, with its line breaks, stands in the line's place. Later lines keep their numbers here.
pub fn Lot.with_line(self, line: Int, text: Str) -> Lot {
  @with_change(line, line, :written_as(text))
}

pub fn Lot.without_lines(self, from: Int, to: Int) -> Lot {
  @with_change(from, to, :written_as(""))
}

fn Lot.with_change(self, from: Int, to: Int, take effect: Effect) -> Lot {
  Lot { ..self, changes: @changes + [Change { from, to, effect }] }
}

// The text of plan.json.
pub fn Lot.plan(self) -> Text {
  starts = if @starts_cold { `, "starts": "cold"` } else { "" }
  rise = @snpb_max_rise_percent.map(percent => "\"max_rise_percent\": {percent},") else ""
  intermittent = if @has_intermittent {
    `"intermittent": {"events": 3, "within_cycles": 10},`
  } else {
    ""
  }

  b_life = @b_life.map(
    ((percent, shape)) => "\"b_life\": \{\"percent\": {percent}, \"shape\": {shape}},"
  ) else ""
  samples = @snpb_samples.map(name => "\"{name}\"").join(", ")
  """
    \{
      "name": "Lot 7",
      "cycle": \{
        "hot_celsius": 125, "cold_celsius": -40,
        "dwell_seconds": {@dwell_seconds}, "max_gap_seconds": 180{starts}
      },
      "bad_readings_to_fail": 5,
      {intermittent}
      {b_life}
      "designs": [
        \{"name": "SnPb", "max_ohms": {@snpb_max_ohms}, {rise} "samples": [{samples}]},
        \{"name": "SAC305", "max_ohms": 1.2, "samples": ["B1"]}
      ]
    }
    """
}

// The text of readings.csv, up to this line.
pub fn Lot.log(self, to: Int = last_line) -> Text { "{@headings().join(",")}\n{@lines(2, to)}" }

// Just these lines, for the logger to append.
pub fn Lot.lines(self, from: Int, to: Int = last_line) -> Text {
  start = time.parse("2027-01-01T00:00:00Z") else panic("the time is valid")
  headings = @headings()
  var text = ""
  for line in from..=to { text.add(@line(line, start, headings)) }
  text
}

fn Lot.headings(self) -> List<Text> { ["time", "celsius"] + @snpb_samples + ["B1"] }

fn Lot.line(self, line: Int, start: Moment, headings: [Text]) -> Text {
  (logged, celsius) = (start + 1m * (line - 2), celsius_at((line - 2) % 30))
  var cells = List.filled(headings.size, Text("1"))
  (cells[0], cells[1]) = ("{logged}", "{celsius}")
  for change in @changes {
    if line < change.from or line > change.to { continue }
    match change.effect {
      :hot_cell(_, _) if celsius != 126 => {}
      :cell(column, text) | :hot_cell(column, text) => {
        cells[headings.find(column) else panic("the log has that column")] = text
      }
      :clock_off(offset) => cells[0] = "{logged + offset}"
      :written_as(text) => return text
    }
  }

  cells.join(",") + "\n"
}

table celsius_at(row_of_cycle: Int) -> Int {
  3..=14  => 126
  18..=29 => -41
  else    => 40
}
