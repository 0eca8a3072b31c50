// The Trial: a small test, with its plan and its log, that the other tests share.
import ./parser { Parser }
import ./plan { Plan }
import ./row_order { Row }
import ./survival { Life }

pub const plan_json = """
  \{
    "name": "Trial",
    "cycle": \{"hot_celsius": 125, "cold_celsius": -40, "dwell_seconds": 120, "max_gap_seconds": 90},
    "bad_readings_to_fail": 3,
    "designs": [
      \{"name": "Lead", "max_ohms": 1.2, "samples": ["A1", "A2"]},
      \{"name": "Tin", "max_ohms": 2.4, "samples": ["B1", "B2"]}
    ]
  }
  """

pub fn small_plan() -> Plan {
  plan.parse(plan_json) catch e { panic("the plan is valid: {e}") }
}

pub const log_header = "time,celsius,A1,A2,B1,B2\n"

pub const rows_per_cycle = 6

pub fn time_of_row(row: Int) -> Moment { Moment.epoch() + 1m * row }

// One row of the log, counted from 0, with these cells for the samples.
pub fn log_row(row: Int, cells: Str, clock_off: Duration = 0s) -> Text {
  celsius = if row % rows_per_cycle < 3 { 125 } else { -40 }
  "{time_of_row(row) + clock_off},{celsius},{cells}\n"
}

// The log's rows for some whole cycles, the first of which is cycle number `first`, from 0. Each
// cycle has a character for each sample: a dot if it's sound, x if it's open, and a space if it
// isn't measured.
pub fn log_rows(cycles: [Str], first: Int = 0) -> Text {
  var rows = ""
  for index, marks in cycles {
    cells = marks.replace(".", ",1").replace("x", ",open").replace(" ", ",").trim_prefix(",")
    start = (first + index) * rows_per_cycle
    for row in start..start + rows_per_cycle { rows.add(log_row(row, cells)) }
  }

  rows
}

// A whole log of these cycles.
pub fn log_of(cycles: [Str]) -> Text { log_header + log_rows(cycles) }

// The same, with enough blank lines after it that it takes three steps to read.
pub fn long_log_of(cycles: [Str]) -> Text { log_of(cycles) + "{" ".repeat(9999)}\n".repeat(250) }

pub fn rows_of(cycles: [Str]) -> List<Row> {
  var parser = Parser.new(small_plan().sample_names(), 90s)
  parser.add(log_of(cycles))
}

pub fn lives_of(failed: [Size], censored: [Size]) -> List<Life> {
  failed.map(age => Life { age, has_failed: true })
    + censored.map(age => Life { age, has_failed: false })
}
